import keys
import server/db
import server/scenarios { Reply }
import server/test_db
import ./studio { Wedding, added, begin, new_wedding, send, staff, with_server }

with scenarios
with Keys, keys.KeyChecks = studio.fake_keys()

fn post(wedding: Wedding, body: Str) -> Reply {
  wedding.couple.post("{wedding.path}/approvals", body)
}

fn first_slot(wedding: Wedding, product_id: Int) -> Text {
  wedding.couple.get("{wedding.path}/products/{product_id}/approvals").json_at("items.0")
}

// Photo 1 is in products 1 and 2, and photo 2 is in neither.
fn with_two_products(scene: fn(Wedding)) {
  with_server(() => {
    wedding = new_wedding()
    (kiss, _) = (wedding.add_photo("kiss"), wedding.add_photo("cake"))
    for kind in ["main_album", "framed_print"] { _ = wedding.add_product(kind, "Couple", [kiss]) }
    scene(wedding)
  })
}

test "an approval covers each product with that photo, unless it names some" {
  with_two_products(wedding => {
    expect first_slot(wedding, 1) == `{"photo_id":1,"revision":1,"awaits_approval":true}`
    body = `{"images":[{"photo_id":1,"version":1}]}`
    expect post(wedding, body).int_at("recorded") == 2
    expect post(wedding, body).int_at("recorded") == 0

    _ = wedding.retouch(1)
    _ = post(wedding, `{"images":[{"photo_id":1,"version":2}],"product_ids":[2]}`)
    expect first_slot(wedding, 1)
      .contains(`"approved_version":1,"revision":2,"awaits_approval":true`)
    expect first_slot(wedding, 2)
      .contains(`"approved_version":2,"revision":2,"awaits_approval":false`)
  })
}

test "an approval from a stale page doesn't pass over a retouch" {
  with_two_products(wedding => {
    _ = wedding.retouch(1)
    expect post(wedding, `{"images":[{"photo_id":1,"version":1}]}`).status() == 409
    expect post(wedding, `{"images":[{"photo_id":1,"version":1,"seen_revision":2}]}`).status()
      == 200
  })
}

test "a bad approval saves nothing, and staff can't approve" {
  with_two_products(wedding => {
    body = `{"images":[{"photo_id":1,"version":1}]}`
    expect staff().post("{wedding.path}/approvals", body).status() == 403

    bad_bodies = [
      `{"images":[]}`,
      `{"images":[{"photo_id":1,"version":2}]}`,
      `{"images":[{"photo_id":1,"version":1},{"photo_id":1,"version":1}]}`,
      `{"images":[{"photo_id":1,"version":1},{"photo_id":2,"version":1}]}`,
      `{"images":[{"photo_id":1,"version":1}],"product_ids":[1,3]}`,
      `{"images":[{"photo_id":1,"version":1}],"product_ids":[]}`,
      `{"images":[{"photo_id":1,"version":1}],"product_ids":null}`,
    ]

    for bad in bad_bodies { expect post(wedding, bad).status() == 400 }
    expect first_slot(wedding, 1).contains(`"awaits_approval":true`)
  })
}

// Saves each of a product's approvals this many more times.
fn repeat_approvals(product_id: Int, times: Int) {
  with db.Pool = db.new_pool(), db.Db = test_db.of_scene() {
    _ = db.execute(db.unchecked("""
      insert into approval (order_id, product_id, photo_id, version, revision, at)
      select order_id, product_id, photo_id, version, revision, at
      from approval, generate_series(1, {times}::int) where product_id = {product_id}
      """))
  }
}

test "a product takes 10,000 approvals, and one more is refused for every product" {
  with_two_products(wedding => {
    wedding.approve([(1, 1)])
    repeat_approvals(2, times: 9998)
    second = `{"images":[{"photo_id":1,"version":2}]}`
    expect wedding.retouch(1) == 2 and post(wedding, second).int_at("recorded") == 2

    // A full product can still be sent, and a repeat that saves nothing isn't refused.
    expect post(wedding, second).int_at("recorded") == 0
    expect send([2], [(1, 2)]).status() == 201

    expect wedding.retouch(1) == 3
    expect post(wedding, `{"images":[{"photo_id":1,"version":3}]}`).text_at("code") == "over_quota"
    for id in [1, 2] {
      expect first_slot(wedding, id).contains(`"approved_version":2`)
    }

    expect post(wedding, `{"images":[{"photo_id":1,"version":3}],"product_ids":[1]}`)
        .int_at("recorded")
      == 1
  })
}

test "each product's limit only stops a call that changes a version in it" {
  with_two_products(wedding => {
    _ = wedding.add_product("parent_album", "Lee", [1, 2])
    wedding.approve([(1, 1), (2, 1)])
    repeat_approvals(3, times: 4999)
    for id in [1, 2] { _ = wedding.retouch(id) }
    elsewhere = `{"images":[{"photo_id":1,"version":2}],"product_ids":[1]}`
    expect post(wedding, elsewhere).int_at("recorded") == 1

    // Product 3 is full. This keeps one version there, but changes the other.
    expect wedding.try_keep([(1, 1), (2, 2)], seen: 2).text_at("code") == "products_differ"
    expect wedding.try_keep([(1, 1), (2, 2)], only: [1, 2, 3]).text_at("code") == "over_quota"
    expect first_slot(wedding, 3).contains(`"awaits_approval":true`)

    // This is only a change in product 1, and it takes product 3 above its limit.
    expect wedding.try_keep([(1, 1), (2, 1)], only: [1, 2, 3]).int_at("recorded") == 4
    expect wedding.try_keep([(1, 1), (2, 1)], seen: 2).int_at("recorded") == 0
    expect wedding.try_keep([(2, 2)], seen: 2).text_at("code") == "over_quota"

    // Nor does product 3 stop a call that names none of its photos.
    rings = wedding.add_photo("rings")
    _ = wedding.add_product("framed_print", "Lee", [rings])
    expect wedding.try_keep([(rings, 1)], seen: 1).int_at("recorded") == 1
  })
}

test "a lost album is remade, though its product has used all of its approvals" {
  set_time_limit(5m)
  with_server(() => {
    wedding = new_wedding()
    photos = List.filled_by(500, _ => wedding.add_photo("page"))
    for id in photos { _ = wedding.retouch(id) }
    _ = wedding.add_product("main_album", "Couple", photos)
    for turn in 0..20 {
      expect wedding.try_keep(photos.map(id => (id, 2 - turn % 2)), seen: 2).int_at("recorded")
        == 500
    }

    firsts = photos.map(id => (id, 1))
    begin(added(send([1], firsts)))
    expect wedding.inspect(1, [], ["lost_in_transit"]).status() == 200
    wedding.request(1)

    refusal = wedding.try_keep([(1, 2)], seen: 3)
    expect refusal.status() == 409 and refusal.text_at("code") == "over_quota"
    again = wedding.try_keep([(1, 1)], seen: 3)
    expect again.status() == 200 and again.int_at("recorded") == 1
    expect wedding.status(1) == "ready_to_remake"
    expect send([1], firsts).status() == 201 and wedding.costs() == (0, 0, 9000)
  })
}

test "the approvals of a photo that was removed still count toward its product's limit" {
  with_two_products(wedding => {
    wedding.approve([(1, 1)])
    repeat_approvals(2, times: 9998)
    wedding.change_to([2], product_id: 2)
    expect wedding.try_keep([(2, 1)], seen: 1).int_at("recorded") == 1
    expect wedding.try_keep([(2, wedding.retouch(2))], seen: 2).text_at("code") == "over_quota"
    expect wedding.try_keep([(2, 1)], seen: 2).int_at("recorded") == 1
  })
}
