import keys
import tasks
import server/scenarios
import ./studio { Wedding, added, begin, causes, send, staff, with_album, with_print }

with scenarios
with Keys, keys.KeyChecks = studio.fake_keys()

test "an item is delivered once, after it has passed inspection" {
  with_print(wedding => {
    batch = added(send([1], [(1, 1)]))
    expect wedding.inspect(1, [(1, 1)]).text_at("code") == "not_begun"
    begin(batch)
    expect wedding.deliver(1).text_at("code") == "in_production"
    expect wedding.inspect(1, [(1, 2)]).status() == 400
    expect wedding.inspect(1, [(1, 1)], ["lost_in_transit"]).status() == 400
    expect wedding.inspect(1, [(1, 1)]).text_at("status") == "ready_to_deliver"
    expect tasks.map_index(2, _ => wedding.deliver(1).status()).sorted() == [204, 409]
  })
}

test "the lab pays for its misprint, and the remake takes the original's place" {
  with_print(wedding => {
    wedding.approve([(1, wedding.retouch(1))])
    begin(added(send([1], [(1, 2)])))
    expect wedding.inspect(1, [(1, 1)]).json_at("mismatches")
      == `[{"step":"production","cause":"wrong_version","photo_id":1,"approved":2,"sent":2,"arrived":1}]`

    expect wedding.deliver(1).text_at("code") == "ready_to_remake"
    begin(added(send([1], [(1, 2)])))
    expect wedding.inspect(1, [(1, 2)]).text_at("code") == "replaced"
    expect wedding.deliver(1).text_at("code") == "replaced"

    expect wedding.inspect(2, [(1, 2)]).status() == 200 and wedding.deliver(2).status() == 204
    expect wedding.costs() == (0, 0, 9000)
  })
}

test "the studio pays for an album that it ruined, however few of its images are left" {
  with_album(wedding => {
    begin(1)
    expect causes(wedding.inspect(1, [(1, 1)])) == "missing_image 2"
    expect wedding.due() == ["item 1: lab pays for missing_image 2"]

    remains: List<List<(Int, Int)>> = [[], [(1, 1)]]
    for arrived in remains {
      expect causes(wedding.inspect(1, arrived, ["damaged_at_studio"])) == "damaged_at_studio"
      expect wedding.due() == ["item 1: studio pays for damaged_at_studio"]
    }

    _ = added(send([1], [(1, 1), (2, 1)]))
    expect wedding.costs() == (0, 9000, 0)
  })
}

test "the lab pays for a misprint in what's left of an album that the studio ruined" {
  with_album(wedding => {
    begin(1)
    wedding.decline_retouch(2)
    found = wedding.inspect(1, [(2, 2)], ["damaged_at_studio"])
    expect causes(found) == "wrong_version 2, damaged_at_studio"
    expect wedding.due() == ["item 1: lab pays for wrong_version 2, damaged_at_studio"]
  })
}

test "an inspection's defects are listed once each, in a fixed order" {
  with_album(wedding => {
    wedding.add_print(1)
    begin(1)
    found = wedding.inspect(1, [(1, 1), (2, 1)], ["damaged_at_studio", "print_flaw", "print_flaw"])
    expect causes(found) == "print_flaw, damaged_at_studio"
    expect staff().get("{wedding.path}/items/1").json_at("defects")
      == `["print_flaw","damaged_at_studio"]`
    expect wedding.due() == ["item 1: lab pays for print_flaw, damaged_at_studio"]
  })
}

test "a flaw that's found after delivery is remade too" {
  with_print(wedding => {
    begin(added(send([1], [(1, 1)])))
    expect wedding.inspect(1, [(1, 1)]).status() == 200 and wedding.deliver(1).status() == 204
    expect wedding.inspect(1, [(1, 1)], ["print_flaw"]).text_at("status") == "ready_to_remake"
  })
}

test "a later inspection clears a defect that was recorded by mistake" {
  with_print(wedding => {
    begin(added(send([1], [(1, 1)])))
    expect wedding.inspect(1, [], ["lost_in_transit"]).text_at("status") == "ready_to_remake"
    expect wedding.inspect(1, [(1, 1)]).int_at("mismatches.size") == 0
    expect wedding.deliver(1).status() == 204 and wedding.costs() == (0, 0, 0)
  })
}

test "a change before production begins is recalled and sent again for free" {
  with_print(wedding => {
    _ = added(send([1], [(1, 1)]))
    wedding.request(1)
    wedding.approve([(1, wedding.retouch(1))])
    expect send([1], [(1, 2)]).text_at("code") == "needs_recall"
    expect wedding.recall(1).status() == 204 and wedding.recall(1).text_at("code") == "recalled"

    begin(added(send([1], [(1, 2)])))
    expect wedding.recall(2).text_at("code") == "already_begun"
    expect wedding.costs() == (0, 0, 0)
  })
}

test "a job that's waiting at the lab needs a recall while a photo awaits approval" {
  with_album(wedding => {
    wedding.request(1)
    expect wedding.status(1) == "needs_recall"
    families = wedding.couple.get("{wedding.path}/families")
    expect families.text_at("items.0.awaiting_production.0.status") == "needs_recall"
    expect staff().get("/board").json_at("items.0.families") == families.json_at("items")
    expect wedding.due().is_empty()

    wedding.keep(1, version: 1)
    expect wedding.status(1) == "at_lab"
    expect wedding.retouch(2) == 2 and wedding.status(1) == "needs_recall"
    expect wedding.recall(1).status() == 204 and wedding.status(1) == "needs_approval"
    expect wedding.costs() == (0, 0, 0)
  })
}

test "a remake that's waiting at the lab needs a recall after a request too" {
  with_print(wedding => {
    begin(added(send([1], [(1, 1)])))
    wedding.change(1)
    _ = added(send([1], [(1, 2)]))
    wedding.request(1)
    expect wedding.status(1) == "needs_recall"
  })
}

test "a job that needs a recall can still be begun, and the studio then pays" {
  with_album(wedding => {
    wedding.request(1)
    begin(1)
    expect wedding.status(1) == "in_production"
    wedding.approve([(1, wedding.retouch(1))])
    expect wedding.due() == ["item 1: studio pays for early_change 1"]
  })
}

test "a remake that's recalled and sent again is charged once" {
  with_print(wedding => {
    begin(added(send([1], [(1, 1)])))
    wedding.request(1)
    wedding.approve([(1, wedding.retouch(1))])
    _ = added(send([1], [(1, 2)]))
    expect wedding.recall(2).status() == 204 and wedding.costs() == (0, 0, 0)

    _ = added(send([1], [(1, 2)]))
    expect wedding.costs() == (9000, 0, 0)
  })
}

// Takes the album as far as its delivery.
fn with_delivered_album(scene: fn(Wedding)) {
  with_album(wedding => {
    begin(1)
    expect wedding.inspect(1, [(1, 1), (2, 1)]).status() == 200
    expect wedding.deliver(1).status() == 204
    scene(wedding)
  })
}

test "a defect takes a delivery back, so an album that turns out right is delivered again" {
  defect = each("lost_in_transit", "print_flaw", "damaged_in_transit", "damaged_at_studio")
  with_delivered_album(wedding => {
    arrived: List<(Int, Int)> = if defect == "lost_in_transit" { [] } else { [(1, 1), (2, 1)] }
    expect wedding.inspect(1, arrived, [defect]).text_at("status") == "ready_to_remake"
    payer = if defect == "damaged_at_studio" { "studio" } else { "lab" }
    expect wedding.due() == ["item 1: {payer} pays for {defect}"]
    expect wedding.deliver(1).status() == 409
    wedding.deliver_again([(1, 1), (2, 1)])
  })
}

test "nothing but a defect takes a delivery back" {
  with_delivered_album(wedding => {
    expect wedding.inspect(1, [(1, 1), (2, 1)]).text_at("status") == "delivered"
    wedding.change(1)
    expect wedding.status(1) == "ready_to_remake"
    wedding.keep(1, version: 1)
    expect wedding.status(1) == "delivered" and wedding.deliver(1).status() == 409

    expect wedding.inspect(1, [(1, 1)]).text_at("status") == "ready_to_remake"
    expect wedding.inspect(1, [(1, 1), (2, 1)]).text_at("status") == "delivered"
  })
}
