// Whole stories of a couple who asks about a photo that's in several products, and drops that.
import keys
import server/scenarios
import ./studio { Wedding, added, begin, due, send, staff, with_album_and_print }

with scenarios
with Keys, keys.KeyChecks = studio.fake_keys()

const p = 1
const q = 2
const album = 1
const print = 2

fn with_begun_album(scene: fn(Wedding)) {
  with_album_and_print(wedding => {
    begin(1)
    scene(wedding)
  })
}

fn slots(wedding: Wedding, product_id: Int) -> Text {
  wedding.couple.get("{wedding.path}/products/{product_id}/approvals").json_at("items")
}

// The album keeps version 1 of P, and the print takes version 2.
fn split_versions(wedding: Wedding) {
  wedding.go_back(p, wedding.retouch(p), only: [print])
  wedding.go_back(p, version: 1, only: [album])
}

test "where products differ, a question has to be dropped for each by name" {
  with_begun_album(wedding => {
    split_versions(wedding)
    begin(added(send([print], [(p, 2)])))
    wedding.request(p)
    unseen = `{"images":[{"photo_id":1,"version":1}]}`
    expect wedding.couple.post("{wedding.path}/approvals", unseen).text_at("code")
      == "newer_revision"
    for version in [1, 2] {
      refusal = wedding.keep([(p, version)])
      expect refusal.status() == 409 and refusal.text_at("code") == "products_differ"
      expect refusal.text_at("error").contains("photo 1 ")
    }

    expect slots(wedding, album)
      .contains(`"approved_version":1,"revision":3,"awaits_approval":true`)
    expect slots(wedding, print)
      .contains(`"approved_version":2,"revision":3,"awaits_approval":true`)

    wedding.go_back(p, version: 1, only: [album])
    wedding.go_back(p, version: 2, only: [print])
    expect due(wedding) == "nothing"
  })
}

test "products that differ can all take the newest version, or one that none of them has" {
  with_begun_album(wedding => {
    wedding.go_back(p, wedding.retouch(p), only: [print])
    wedding.approve([(p, 2)])
    expect due(wedding) == "studio: studio_retouch 1"
    wedding.go_back(p, version: 1)
    expect due(wedding) == "nothing"

    // A product that has no version approved doesn't differ.
    _ = wedding.add_product("framed_print", "Lee", [p])
    wedding.request(p)
    wedding.go_back(p, version: 1)
  })
}

test "where products differ in one photo, another's refusal comes first, and nothing is saved" {
  with_begun_album(wedding => {
    split_versions(wedding)
    expect wedding.retouch(q) == 2
    before = slots(wedding, album)
    expect wedding.keep([(p, 1), (q, 3)]).status() == 400
    stale = `{"images":[{"photo_id":1,"version":1,"seen_revision":2},{"photo_id":2,"version":1}]}`
    expect wedding.couple.post("{wedding.path}/approvals", stale).text_at("code")
      == "newer_revision"

    refusal = wedding.keep([(q, 2), (p, 1)])
    expect refusal.text_at("code") == "products_differ"
    expect refusal.text_at("error").contains("photo 1 ") and slots(wedding, album) == before
  })
}

type Gone = removed | canceled

test "a product that no longer has the photo doesn't differ" {
  gone = each(Gone.all)
  with_begun_album(wedding => {
    split_versions(wedding)
    match gone {
      :removed => wedding.change_to([q], print)
      :canceled => expect staff().delete("{wedding.path}/products/{print}").status() == 204
    }

    wedding.request(p)
    expect wedding.keep([(p, 1)]).int_at("recorded") == 1
  })
}
