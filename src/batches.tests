import keys
import tasks
import server/scenarios
import ./studio { added, new_wedding, send, staff, with_print, with_server }

with scenarios
with Keys, keys.KeyChecks = studio.fake_keys()

test "an item goes to the lab only with the versions that are approved" {
  with_server(() => {
    wedding = new_wedding()
    (kiss, cake) = (wedding.add_photo("kiss"), wedding.add_photo("cake"))
    album = wedding.add_product("main_album", "Couple", [kiss, cake]).item_ids
    wedding.approve([(kiss, 1)])
    expect send(album, [(kiss, 1), (cake, 1)]).text_at("code") == "needs_approval"

    wedding.approve([(cake, wedding.retouch(cake))])
    expect send(album, [(kiss, 1), (cake, 1)]).text_at("code") == "unapproved_image"
    expect send(album, [(cake, 2), (kiss, 1)]).text_at("code") == "unapproved_image"
    expect send(album, [(kiss, 1)]).text_at("code") == "unapproved_image"

    id = added(send(album, [(kiss, 1), (cake, 2)]))
    expect staff().get("/batches/{id}").json_at("jobs.0.images")
      == studio.images([(kiss, 1), (cake, 2)])
    expect staff().get("/batches").int_at("items.size") == 1
  })
}

test "a couple's open request holds an item back" {
  with_print(wedding => {
    wedding.request(1)
    expect send([1], [(1, 1)]).text_at("code") == "needs_approval"
  })
}

test "a batch goes whole or not at all" {
  with_print(_ => {
    other = new_wedding("bo")
    _ = other.add_product("framed_print", "Couple", [other.add_photo("cake")])
    expect send([1, 2], [(1, 1)]).status() == 409
    expect send([1, 9], [(1, 1)]).status() == 400
    expect send([1, 1], [(1, 1)]).status() == 400
    expect staff().get("/batches").int_at("items.size") == 0
    expect send([1], [(1, 1)]).status() == 201
  })
}

test "when staff send an item at once, it only goes once" {
  with_print(_ => {
    expect tasks.map_index(3, _ => send([1], [(1, 1)]).status()).sorted() == [201, 409, 409]
  })
}
