import keys
import server/scenarios
import ./studio {
  added, new_wedding, p, product_body, refusal, send, staff, with_album, with_print, with_server,
}

with scenarios
with Keys, keys.KeyChecks = studio.fake_keys()

test "each copy of a product is an item" {
  with_server(() => {
    wedding = new_wedding()
    album = wedding.add_product("parent_album", "Lee", [wedding.add_photo("kiss")], quantity: 2)
    expect album.item_ids.size == 2

    listed = wedding.couple.get("{wedding.path}/products")
    expect listed.text_at("items.0.family") == "Lee" and listed.int_at("items.0.quantity") == 2
  })
}

test "a product has this order's photos, once each" {
  with_server(() => {
    (wedding, other) = (new_wedding("ann"), new_wedding("bo"))
    (ours, theirs) = (wedding.add_photo("kiss"), other.add_photo("cake"))
    layouts: List<List<Int>> = [[], [ours, ours], [ours, theirs]]
    for layout in layouts {
      body = product_body("main_album", "Couple", layout, 1)
      expect staff().post("{wedding.path}/products", body).status() == 400
    }
  })
}

test "an order has at most 100 items" {
  with_server(() => {
    wedding = new_wedding()
    kiss = wedding.add_photo("kiss")
    _ = wedding.add_product("framed_print", "Couple", [kiss], quantity: 100)
    body = product_body("framed_print", "Couple", [kiss], 1)
    expect staff().post("{wedding.path}/products", body).status() == 409
  })
}

test "a canceled product's copies leave room, and a family's name is taken as it's spelled" {
  with_album(wedding => {
    wedding.add_print(p)
    studio.begin(1)
    many = wedding.add_product("framed_print", "Roy", [p], quantity: 98)
    one_more = product_body("framed_print", "Roy", [p], quantity: 1)
    expect refusal(staff().post("{wedding.path}/products", one_more)) == "409 over_quota"

    expect staff().delete("{wedding.path}/products/{many.id}").status() == 204
    for family in ["Lee", "lee"] {
      _ = wedding.add_product("framed_print", family, [p], quantity: 49)
    }

    shown = staff().get("{wedding.path}/families")
    expect List.filled_by(shown.int_at("items.size"), i => shown.text_at("items.{i}.name"))
      == ["Couple", "Lee", "lee"]
  })
}

fn status_of(
  wedding: studio.Wedding,
  family: Str = "Lee",
  quantity: Int = 1,
  cost: Int = 1,
) -> Int {
  body = product_body("framed_print", family, [p], quantity, cost)
  staff().post("{wedding.path}/products", body).status()
}

test "a product's family, cost and quantity have limits, and a name's is in characters" {
  with_album(wedding => {
    expect status_of(wedding, family: "é".repeat(200)) == 201
    expect status_of(wedding, family: "é".repeat(201)) == 400
    expect status_of(wedding, family: "   ") == 400
    expect [-1, 0, 100_000_000, 100_000_001].map(cost => status_of(wedding, cost: cost))
      == [400, 201, 201, 400]
    expect status_of(wedding, quantity: 0) == 400
  })
}

test "a product can be canceled unless it's with the lab, and is then gone" {
  with_print(wedding => {
    path = "{wedding.path}/products/1"
    _ = added(send([1], [(1, 1)]))
    expect staff().delete(path).text_at("code") == "already_sent"

    _ = wedding.recall(1)
    expect staff().delete(path).status() == 204 and staff().delete(path).status() == 404
    expect send([1], [(1, 1)]).status() == 400
    expect wedding.couple.get("{wedding.path}/items/1").status() == 404
    expect wedding.couple.get("{wedding.path}/families").int_at("items.size") == 0
  })
}
