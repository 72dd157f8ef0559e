import json
import keys
import tasks
import server/scenarios
import ./studio { Wedding, added, begin, send, staff, with_album, with_print }

with scenarios
with Keys, keys.KeyChecks = studio.fake_keys()

test "an item is delivered once, after it has passed inspection" {
  with_print(wedding => {
    batch = added(send([1], [(1, 1)]))
    expect wedding.inspect(1, [(1, 1)]).text_at("code") == "not_begun"
    begin(batch)
    expect wedding.deliver(1).text_at("code") == "in_production"
    expect wedding.inspect(1, [(1, 2)]).status() == 400
    expect wedding.inspect(1, [(1, 1)], ["lost_in_transit"]).status() == 400
    expect wedding.inspect(1, [(1, 1)]).text_at("status") == "ready_to_deliver"
    expect tasks.map_index(2, _ => wedding.deliver(1).status()).sorted() == [204, 409]
  })
}

test "the lab pays for its misprint, and the remake takes the original's place" {
  with_print(wedding => {
    wedding.approve([(1, wedding.retouch(1))])
    begin(added(send([1], [(1, 2)])))
    expect wedding.inspect(1, [(1, 1)]).json_at("mismatches")
      == `[{"step":"production","cause":"wrong_version","photo_id":1,"approved":2,"sent":2,"arrived":1}]`

    expect wedding.deliver(1).text_at("code") == "ready_to_remake"
    begin(added(send([1], [(1, 2)])))
    expect wedding.inspect(1, [(1, 2)]).text_at("code") == "replaced"
    expect wedding.deliver(1).text_at("code") == "replaced"

    expect wedding.inspect(2, [(1, 2)]).status() == 200 and wedding.deliver(2).status() == 204
    expect wedding.costs() == (0, 0, 12_000)
  })
}

// Inspects an album's job, and returns who would pay, with each cause and any photo.
fn verdict(wedding: Wedding, arrived: [(Int, Int)], defects: [Str]) -> Text {
  reply = json.parse(wedding.inspect(1, arrived, defects).body)
  var causes = List<Text>()
  for found in reply.at("mismatches").items() {
    causes.push(
      "{found.at("cause").text()}{found.at("photo_id").opt_int().map(id => " {id}") else ""}"
    )
  }

  payer = wedding.couple.get("{wedding.path}/remakes/due").text_at("items.0.payer")
  "{payer}: {causes.join(", ")}"
}

test "the studio pays for an album that it ruined, however few of its images are left" {
  with_album(wedding => {
    begin(1)
    expect verdict(wedding, [(1, 1)], []) == "lab: missing_image 2"
    expect verdict(wedding, [], ["damaged_at_studio"]) == "studio: damaged_at_studio"
    expect verdict(wedding, [(1, 1)], ["damaged_at_studio"]) == "studio: damaged_at_studio"

    _ = added(send([1], [(1, 1), (2, 1)]))
    expect wedding.costs() == (0, 12_000, 0)
  })
}

test "the lab pays for a misprint in what's left of an album that the studio ruined" {
  with_album(wedding => {
    begin(1)
    wedding.go_back(2, version: wedding.retouch(2) - 1)
    expect verdict(wedding, [(2, 2)], ["damaged_at_studio"])
      == "lab: wrong_version 2, damaged_at_studio"
  })
}

test "a flaw that's found after delivery is remade too" {
  with_print(wedding => {
    begin(added(send([1], [(1, 1)])))
    expect wedding.inspect(1, [(1, 1)]).status() == 200 and wedding.deliver(1).status() == 204
    expect wedding.inspect(1, [(1, 1)], ["print_flaw"]).text_at("status") == "ready_to_remake"
  })
}

test "a later inspection clears a defect that was recorded by mistake" {
  with_print(wedding => {
    begin(added(send([1], [(1, 1)])))
    expect wedding.inspect(1, [], ["lost_in_transit"]).text_at("status") == "ready_to_remake"
    expect wedding.inspect(1, [(1, 1)]).int_at("mismatches.size") == 0
    expect wedding.deliver(1).status() == 204 and wedding.costs() == (0, 0, 0)
  })
}

test "a change before production begins is recalled and sent again for free" {
  with_print(wedding => {
    _ = added(send([1], [(1, 1)]))
    wedding.request(1)
    wedding.approve([(1, wedding.retouch(1))])
    expect send([1], [(1, 2)]).text_at("code") == "needs_recall"
    expect wedding.recall(1).status() == 204 and wedding.recall(1).text_at("code") == "recalled"

    begin(added(send([1], [(1, 2)])))
    expect wedding.recall(2).text_at("code") == "already_begun"
    expect wedding.costs() == (0, 0, 0)
  })
}

test "a job that's waiting at the lab needs a recall while a photo awaits approval" {
  with_album(wedding => {
    wedding.request(1)
    expect wedding.status(1) == "needs_recall"
    families = wedding.couple.get("{wedding.path}/families")
    expect families.text_at("items.0.awaiting_production.0.status") == "needs_recall"
    expect staff().get("/board").json_at("items.0.families") == families.json_at("items")
    expect wedding.couple.get("{wedding.path}/remakes/due").int_at("items.size") == 0

    wedding.go_back(1, version: 1)
    expect wedding.status(1) == "at_lab"
    expect wedding.retouch(2) == 2 and wedding.status(1) == "needs_recall"
    expect wedding.recall(1).status() == 204 and wedding.status(1) == "needs_approval"
    expect wedding.costs() == (0, 0, 0)
  })
}

test "a remake that's waiting at the lab needs a recall after a request too" {
  with_print(wedding => {
    begin(added(send([1], [(1, 1)])))
    wedding.change(1)
    _ = added(send([1], [(1, 2)]))
    wedding.request(1)
    expect wedding.status(1) == "needs_recall"
  })
}

test "a job that needs a recall can still be begun, and the studio then pays" {
  with_album(wedding => {
    wedding.request(1)
    begin(1)
    expect wedding.status(1) == "in_production"
    wedding.approve([(1, wedding.retouch(1))])
    due = wedding.couple.get("{wedding.path}/remakes/due")
    expect due.text_at("items.0.payer") == "studio" and due.int_at("items.0.mismatches.size") == 1
    expect due.text_at("items.0.mismatches.0.cause") == "early_change"
  })
}

test "a remake that's recalled and sent again is charged once" {
  with_print(wedding => {
    begin(added(send([1], [(1, 1)])))
    wedding.request(1)
    wedding.approve([(1, wedding.retouch(1))])
    _ = added(send([1], [(1, 2)]))
    expect wedding.recall(2).status() == 204 and wedding.costs() == (0, 0, 0)

    _ = added(send([1], [(1, 2)]))
    expect wedding.costs() == (12_000, 0, 0)
  })
}
