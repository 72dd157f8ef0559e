import keys
import tasks
import server/scenarios
import ./studio { added, new_wedding, p, refusal, send, staff, with_album, with_print, with_server }

with scenarios
with Keys, keys.KeyChecks = studio.fake_keys()

test "an item goes to the lab only with the versions that are approved" {
  with_server(() => {
    wedding = new_wedding()
    (kiss, cake) = (wedding.add_photo("kiss"), wedding.add_photo("cake"))
    album = wedding.add_product("main_album", "Couple", [kiss, cake]).item_ids
    wedding.approve([(kiss, 1)])
    expect send(album, [(kiss, 1), (cake, 1)]).text_at("code") == "needs_approval"

    wedding.approve([(cake, wedding.retouch(cake))])
    expect send(album, [(kiss, 1), (cake, 1)]).text_at("code") == "unapproved_image"
    expect send(album, [(cake, 2), (kiss, 1)]).text_at("code") == "unapproved_image"
    expect send(album, [(kiss, 1)]).text_at("code") == "unapproved_image"

    id = added(send(album, [(kiss, 1), (cake, 2)]))
    expect staff().get("/batches/{id}").json_at("jobs.0.images")
      == studio.images([(kiss, 1), (cake, 2)])
    expect staff().get("/batches").int_at("items.size") == 1
  })
}

test "a couple's open request holds an item back" {
  with_print(wedding => {
    wedding.request(1)
    expect send([1], [(1, 1)]).text_at("code") == "needs_approval"
  })
}

test "a batch goes whole or not at all" {
  with_print(_ => {
    other = new_wedding("bo")
    _ = other.add_product("framed_print", "Couple", [other.add_photo("cake")])
    expect send([1, 2], [(1, 1)]).status() == 409
    expect send([1, 9], [(1, 1)]).status() == 400
    expect send([1, 1], [(1, 1)]).status() == 400
    expect staff().get("/batches").int_at("items.size") == 0
    expect send([1], [(1, 1)]).status() == 201
  })
}

test "when staff send an item at once, it only goes once" {
  with_print(_ => {
    expect tasks.map_index(3, _ => send([1], [(1, 1)]).status()).sorted() == [201, 409, 409]
  })
}

test "production begins once for each job, between its sending and now" {
  with_print(wedding => {
    wedding.add_print(1)
    path = "/batches/{added(send([1, 2], [(1, 1)]))}/start"
    expect staff().post(path, `{"began_at":"2020-01-01T00:00:00Z"}`).status() == 400
    expect staff().post(path, `{"began_at":"2099-01-01T00:00:00Z"}`).status() == 400
    expect staff().post(path, `{"job_ids":[2,3]}`).status() == 409
    expect staff().post(path, `{"job_ids":[2]}`).json_at("job_ids") == "[2]"
    expect staff().post(path, `{}`).json_at("job_ids") == "[1]"
    expect staff().post(path, `{}`).status() == 409
  })
}

test "a start that's refused begins no job" {
  with_album(wedding => {
    wedding.add_print(p)
    _ = added(send([2], [(p, 1)]))
    for body in [`{"job_ids":[]}`, `{"job_ids":[1,1]}`, `{"job_ids":[1,2]}`] {
      expect refusal(staff().post("/batches/1/start", body)) == "409 not_waiting"
    }

    too_early = `{"job_ids":[],"began_at":"2020-01-01T00:00:00Z"}`
    for body in [`{"job_ids":null}`, `{"began_at":null}`, too_early] {
      expect staff().post("/batches/1/start", body).status() == 400
    }

    expect staff().post("/batches/9/start", `{}`).status() == 404
    expect wedding.status(1) == "at_lab" and wedding.status(2) == "at_lab"
  })
}
