// Whole stories of a couple who asks about a photo that's in several products, and drops that.
import keys
import server/scenarios
import ./studio { Wedding, added, begin, p, q, send, staff, with_album }

with scenarios
with Keys, keys.KeyChecks = studio.fake_keys()

const album = 1
const print = 2

// The print has another price, so that a charge shows which product it's for.
const print_cost = 2000

fn slots(wedding: Wedding, product_id: Int) -> Text {
  wedding.couple.get("{wedding.path}/products/{product_id}/approvals").json_at("items")
}

// The album keeps version 1 of P, and the print takes version 2.
fn split_versions(wedding: Wedding) {
  wedding.approve([(p, wedding.retouch(p))], only: [print])
  wedding.keep(p, version: 1, only: [album])
}

test "where products differ, a question has to be dropped for each by name" {
  with_album(wedding => {
    wedding.add_print(p, print_cost)
    begin(1)
    split_versions(wedding)
    begin(added(send([print], [(p, 2)])))
    wedding.request(p)
    unseen = `{"images":[{"photo_id":1,"version":1}]}`
    expect wedding.couple.post("{wedding.path}/approvals", unseen).text_at("code")
      == "newer_revision"
    for version in [1, 2] {
      refusal = wedding.try_keep([(p, version)])
      expect refusal.status() == 409 and refusal.text_at("code") == "products_differ"
      expect refusal.text_at("error").contains("photo 1 ")
    }

    expect slots(wedding, album)
      .contains(`"approved_version":1,"revision":3,"awaits_approval":true`)
    expect slots(wedding, print)
      .contains(`"approved_version":2,"revision":3,"awaits_approval":true`)

    wedding.keep(p, version: 1, only: [album])
    wedding.keep(p, version: 2, only: [print])
    expect wedding.due().is_empty()
  })
}

test "products that differ can all take the newest version, or one that none of them has" {
  with_album(wedding => {
    wedding.add_print(p, print_cost)
    begin(1)
    wedding.approve([(p, wedding.retouch(p))], only: [print])
    wedding.approve([(p, 2)])
    expect wedding.due() == ["item 1: studio pays for studio_retouch 1"]
    wedding.keep(p, version: 1)
    expect wedding.due().is_empty()

    // A product that has no version approved doesn't differ.
    _ = wedding.add_product("framed_print", "Lee", [p])
    wedding.request(p)
    wedding.keep(p, version: 1)
  })
}

test "where products differ in one photo, another's refusal comes first, and nothing is saved" {
  with_album(wedding => {
    wedding.add_print(p, print_cost)
    begin(1)
    split_versions(wedding)
    expect wedding.retouch(q) == 2
    before = slots(wedding, album)
    expect wedding.try_keep([(p, 1), (q, 3)]).status() == 400
    stale = `{"images":[{"photo_id":1,"version":1,"seen_revision":2},{"photo_id":2,"version":1}]}`
    expect wedding.couple.post("{wedding.path}/approvals", stale).text_at("code")
      == "newer_revision"

    refusal = wedding.try_keep([(q, 2), (p, 1)])
    expect refusal.text_at("code") == "products_differ"
    expect refusal.text_at("error").contains("photo 1 ") and slots(wedding, album) == before
  })
}

type Gone = removed | canceled

test "a product that no longer has the photo doesn't differ" {
  gone = each(Gone.all)
  with_album(wedding => {
    wedding.add_print(p, print_cost)
    begin(1)
    split_versions(wedding)
    match gone {
      :removed => wedding.change_to([q], print)
      :canceled => expect staff().delete("{wedding.path}/products/{print}").status() == 204
    }

    wedding.request(p)
    expect wedding.try_keep([(p, 1)]).int_at("recorded") == 1
  })
}

// The couple puts P back in the album, and approves this version of it there.
fn put_back(wedding: Wedding, version: Int) {
  wedding.change_to([p, q])
  expect wedding.due().is_empty()
  wedding.keep(p, version, only: [album])
}

type Dropping = everywhere | naming_the_print | after_an_answer

test "the studio pays for its retouch, if the question was dropped while the album lacked the photo" {
  dropping = each(Dropping.all)
  with_album(wedding => {
    wedding.add_print(p, print_cost)
    begin(1)
    wedding.change_to([q])
    wedding.request(p)
    if dropping is :after_an_answer { _ = wedding.retouch(p) }
    only: List<Int>? = if dropping is :naming_the_print { [print] } else { none }
    expect wedding.try_keep([(p, 1)], only).int_at("recorded") == 1

    version = wedding.retouch(p)
    wedding.change_to([p, q])
    wedding.approve([(p, version)])
    expect wedding.due() == ["item 1: studio pays for studio_retouch 1"]
    _ = added(send([album], [(p, version), (q, 1)]))
    expect wedding.costs() == (0, 9000, 0)
  })
}

type Open = never_dropped | asked_again | dropped_for_the_print

test "the couple pays for a retouch that came while a request was open" {
  open = each(Open.all)
  with_album(wedding => {
    wedding.add_print(p, print_cost)
    begin(1)
    if open is not :dropped_for_the_print { wedding.change_to([q]) }
    wedding.request(p)
    if open is not :never_dropped { wedding.keep(p, version: 1, only: [print]) }
    if open is :asked_again { wedding.request(p) }

    version = wedding.retouch(p)
    if open is not :dropped_for_the_print { wedding.change_to([p, q]) }
    wedding.approve([(p, version)])
    expect wedding.due() == ["item 1: couple pays for late_change 1"]
  })
}

test "a request stays open while a product that has the photo has yet to drop it" {
  keeps_again = each(false, true)
  with_album(wedding => {
    wedding.add_print(p, print_cost)
    begin(1)
    other = wedding.add_product("framed_print", "Lee", [p])
    wedding.change_to([q])
    wedding.request(p)
    wedding.keep(p, version: 1, only: [print])

    // Only an approval closes it, even one that has nothing new to save.
    expect staff().delete("{wedding.path}/products/{other.id}").status() == 204
    if keeps_again { expect wedding.try_keep([(p, 1)]).int_at("recorded") == 0 }
    put_back(wedding, wedding.retouch(p))
    bill = if keeps_again {
      "studio pays for studio_retouch"
    } else {
      "couple pays for late_change"
    }

    expect wedding.due() == ["item 1: {bill} 1"]
  })
}

test "a request can't be dropped while no product has the photo" {
  with_album(wedding => {
    wedding.add_print(p, print_cost)
    begin(1)
    for product_id in [album, print] { wedding.change_to([q], product_id) }
    wedding.request(p)
    expect wedding.try_keep([(p, 1)]).status() == 400
    put_back(wedding, wedding.retouch(p))
    expect wedding.due() == ["item 1: couple pays for late_change 1"]
  })
}

test "dropping a question doesn't make the studio's earlier retouch the couple's" {
  with_album(wedding => {
    wedding.add_print(p, print_cost)
    begin(1)
    wedding.change_to([q])
    version = wedding.retouch(p)
    wedding.request(p)
    wedding.keep(p, version: 1)
    put_back(wedding, version)
    expect wedding.due() == ["item 1: studio pays for studio_retouch 1"]
  })
}

type Later = takes_the_answer | asks_again

test "a question that was dropped before production doesn't make a later change early" {
  later = each(Later.all)
  with_album(wedding => {
    wedding.add_print(p, print_cost)
    wedding.change_to([q])
    wedding.request(p)
    if later is :takes_the_answer { _ = wedding.retouch(p) }
    wedding.keep(p, version: 1)
    begin(1)
    if later is :asks_again {
      wedding.request(p)
      _ = wedding.retouch(p)
    }

    put_back(wedding, version: 2)
    expect wedding.due() == ["item 1: couple pays for late_change 1"]
  })
}

test "a request for an earlier version keeps its date in an album that lacked the photo" {
  with_album(wedding => {
    wedding.add_print(p, print_cost)
    expect wedding.recall(1).status() == 204
    wedding.approve([(p, wedding.retouch(p))])
    batch = added(send([album], [(p, 2), (q, 1)]))
    wedding.change_to([q])
    wedding.request(p)
    wedding.keep(p, version: 1)
    begin(batch)
    put_back(wedding, version: 1)
    expect wedding.due() == ["item 1: studio pays for early_change 1"]
  })
}

test "a photo that returns awaits approval, even after a request that was dropped elsewhere" {
  with_album(wedding => {
    wedding.add_print(p)
    wedding.change_to([q])
    wedding.request(p)
    wedding.keep(p, version: 1)
    wedding.change_to([p, q])
    expect wedding.status(album) == "needs_recall" and wedding.status(print) == "ready_to_send"

    again = wedding.try_keep([(p, 1)])
    expect again.status() == 200 and again.int_at("recorded") == 1
    expect wedding.status(album) == "at_lab"
  })
}

test "a request stays met, though the one product that took its answer is canceled" {
  with_album(wedding => {
    wedding.add_print(p)
    begin(1)
    wedding.request(p)
    wedding.approve([(p, wedding.retouch(p))], only: [print])
    expect staff().delete("{wedding.path}/products/{print}").status() == 204
    wedding.approve([(p, wedding.retouch(p))])
    expect wedding.due() == ["item 1: studio pays for studio_retouch 1"]
  })
}
