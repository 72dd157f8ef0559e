import keys
import server/scenarios
import ./studio { added, new_wedding, product_body, send, staff, with_print, with_server }

with scenarios
with Keys, keys.KeyChecks = studio.fake_keys()

test "each copy of a product is an item" {
  with_server(() => {
    wedding = new_wedding()
    album = wedding.add_product("parent_album", "Lee", [wedding.add_photo("kiss")], quantity: 2)
    expect album.item_ids.size == 2

    listed = wedding.couple.get("{wedding.path}/products")
    expect listed.text_at("items.0.family") == "Lee" and listed.int_at("items.0.quantity") == 2
  })
}

test "a product has this order's photos, once each" {
  with_server(() => {
    (wedding, other) = (new_wedding("ann"), new_wedding("bo"))
    (ours, theirs) = (wedding.add_photo("kiss"), other.add_photo("cake"))
    layouts: List<List<Int>> = [[], [ours, ours], [ours, theirs]]
    for layout in layouts {
      body = product_body("main_album", "Couple", layout, 1)
      expect staff().post("{wedding.path}/products", body).status() == 400
    }
  })
}

test "an order has at most 100 items" {
  with_server(() => {
    wedding = new_wedding()
    kiss = wedding.add_photo("kiss")
    _ = wedding.add_product("framed_print", "Couple", [kiss], quantity: 100)
    body = product_body("framed_print", "Couple", [kiss], 1)
    expect staff().post("{wedding.path}/products", body).status() == 409
  })
}

test "a product can be canceled unless it's with the lab, and is then gone" {
  with_print(wedding => {
    path = "{wedding.path}/products/1"
    _ = added(send([1], [(1, 1)]))
    expect staff().delete(path).text_at("code") == "already_sent"

    _ = wedding.recall(1)
    expect staff().delete(path).status() == 204 and staff().delete(path).status() == 404
    expect send([1], [(1, 1)]).status() == 400
    expect wedding.couple.get("{wedding.path}/items/1").status() == 404
    expect wedding.couple.get("{wedding.path}/families").int_at("items.size") == 0
  })
}
