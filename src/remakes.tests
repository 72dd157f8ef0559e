import keys
import tasks
import server/scenarios { wait }
import ./studio {
  Wedding, added, begin, new_wedding, send, staff, with_album, with_print, with_server,
}

with scenarios
with Keys, keys.KeyChecks = studio.fake_keys()

test "a change to a shared photo reaches just the items that have it, each by its own start" {
  with_server(() => {
    wedding = new_wedding()
    (kiss, cake) = (wedding.add_photo("kiss"), wedding.add_photo("cake"))
    _ = wedding.add_product("main_album", "Couple", [kiss, cake])
    _ = wedding.add_product("parent_album", "Lee", [kiss], quantity: 2)
    _ = wedding.add_product("framed_print", "Couple", [cake])
    wedding.approve([(kiss, 1), (cake, 1)])
    begin(added(send([1], [(kiss, 1), (cake, 1)])))
    begin(added(send([4], [(cake, 1)])))
    parents = added(send([2, 3], [(kiss, 1)]))

    wedding.request(kiss)
    begin(parents)
    wedding.approve([(kiss, wedding.retouch(kiss))])
    expect wedding.due() == [
      "item 1: couple pays for late_change 1",
      "item 2: studio pays for early_change 1",
      "item 3: studio pays for early_change 1",
    ]

    expect wedding.costs() == (0, 0, 0)

    _ = added(send([1], [(kiss, 2), (cake, 1)]))
    _ = added(send([2, 3], [(kiss, 2)]))
    expect wedding.due().is_empty() and wedding.costs() == (9000, 18_000, 0)

    sent = wedding.couple.get("{wedding.path}/remakes")
    expect sent.int_at("items.size") == 3 and sent.int_at("items.0.replaces_job_id") == 1
    expect sent.json_at("items.0.mismatches")
      == `[{"step":"approval","cause":"late_change","photo_id":1,"approved":2,"sent":1}]`
  })
}

test "the studio pays for its own retouch, though the couple approves it late" {
  with_print(wedding => {
    begin(added(send([1], [(1, 1)])))
    wedding.approve([(1, wedding.retouch(1))])
    expect wedding.due() == ["item 1: studio pays for studio_retouch 1"]
  })
}

test "the studio pays for its own retouch, after a request that was only met for another product" {
  with_print(wedding => {
    other = wedding.add_product("framed_print", "Lee", [1])
    wedding.approve([(1, 1)])
    begin(added(send([1, 2], [(1, 1)])))

    wedding.request(1)
    wedding.approve([(1, wedding.retouch(1))], only: [other.id])
    expect wedding.due() == ["item 2: couple pays for late_change 1"]

    wedding.approve([(1, wedding.retouch(1))])
    expect wedding.due() == [1, 2].map(id => "item {id}: studio pays for studio_retouch 1")
  })
}

test "what counts is when production began, and not when staff recorded that" {
  with_print(wedding => {
    batch = added(send([1], [(1, 1)]))
    sent_at = staff().get("/batches/{batch}").json_at("sent_at")
    wait(1m)
    wedding.request(1)
    wedding.approve([(1, wedding.retouch(1))])
    expect wedding.due().is_empty()
    expect staff().post("/batches/{batch}/start", "\{\"began_at\":{sent_at}\}").status() == 200
    expect wedding.due() == ["item 1: couple pays for late_change 1"]
  })
}

test "a request at the very moment that production began isn't late" {
  with_print(wedding => {
    batch = added(send([1], [(1, 1)]))
    wait(1500us)
    wedding.request(1)
    asked_at = wedding.couple.get("{wedding.path}/photos/1").json_at("revisions.1.at")
    wait(1m)
    wedding.approve([(1, wedding.retouch(1))])
    expect staff().post("/batches/{batch}/start", "\{\"began_at\":{asked_at}\}").status() == 200
    expect wedding.due() == ["item 1: studio pays for early_change 1"]
  })
}

test "a change that's undone before the remake is sent costs nothing" {
  with_print(wedding => {
    begin(added(send([1], [(1, 1)])))
    wedding.request(1)
    wedding.approve([(1, wedding.retouch(1))])
    wedding.keep(1, version: 1)
    expect wedding.due().is_empty() and send([1], [(1, 1)]).text_at("code") == "in_production"
  })
}

test "a photo is put back by approving its first version, and not by uploading that file again" {
  with_album(wedding => {
    begin(1)
    wedding.change(1)
    wedding.request(1)
    refusal = wedding.upload(1, wedding.first_file(1))
    expect refusal.status() == 409 and refusal.text_at("code") == "same_file"
    expect refusal.text_at("error") == "photo 1 already has that file, as version 1"
    expect wedding.revision(1) == 4

    wedding.keep(1, version: 1)
    expect wedding.status(1) == "in_production"
    expect wedding.due().is_empty() and wedding.costs() == (0, 0, 0)
  })
}

test "a remake that staff send at once is made and charged once" {
  with_print(wedding => {
    begin(added(send([1], [(1, 1)])))
    wedding.request(1)
    wedding.approve([(1, wedding.retouch(1))])
    expect tasks.map_index(3, _ => send([1], [(1, 2)]).status()).sorted() == [201, 409, 409]
    expect wedding.costs() == (9000, 0, 0) and new_wedding("bo").costs() == (0, 0, 0)
  })
}
