import json { Json }
import keys
import server/scenarios
import ./studio {
  added, begin, images, new_wedding, p, q, send, staff, with_album, with_print, with_server,
}

with scenarios
with Keys, keys.KeyChecks = studio.fake_keys()

test "each family's items are listed by what they await" {
  with_server(() => {
    wedding = new_wedding()
    (kiss, cake) = (wedding.add_photo("kiss"), wedding.add_photo("cake"))
    _ = wedding.add_product("main_album", "Couple", [kiss, cake])
    _ = wedding.add_product("parent_album", "Lee", [kiss], quantity: 2)
    _ = wedding.add_product("framed_print", "Lee", [kiss])
    wedding.approve([(kiss, 1)])
    begin(added(send([2, 3, 4], [(kiss, 1)])))
    _ = wedding.inspect(1, [(kiss, 1)], ["damaged_in_transit"])
    for job_id in [2, 3] { _ = wedding.inspect(job_id, [(kiss, 1)]) }
    _ = wedding.deliver(3)

    shown = wedding.couple.get("{wedding.path}/families")
    expect shown.int_at("items.size") == 2 and shown.text_at("items.1.name") == "Lee"
    expect shown.int_at("items.0.awaiting_approval.0.item_id") == 1
    expect shown.text_at("items.1.awaiting_production.0.status") == "ready_to_remake"
    expect shown.int_at("items.1.awaiting_delivery.0.item_id") == 3
    expect shown.int_at("items.1.delivered.0.item_id") == 4
    expect staff().get("/board").json_at("items.0.families") == shown.json_at("items")
    expect wedding.couple.get("/board").status() == 403
  })
}

test "an item's trail sets what was approved beside what was sent and what arrived" {
  with_print(wedding => {
    begin(added(send([1], [(1, 1)])))
    _ = wedding.retouch(1)
    wedding.approve([(1, wedding.retouch(1))])
    _ = wedding.inspect(1, [(1, 2)])

    trail = wedding.couple.get("{wedding.path}/items/1")
    expect trail.json_at("approved") == images([(1, 3)])
    expect trail.json_at("sent") == images([(1, 1)])
      and trail.json_at("arrived") == images([(1, 2)])
    expect trail.text_at("mismatches.0.step") == "retouching"
    expect trail.text_at("mismatches.1.step") == "production"
  })
}

data Shown { id: Int }
data ShownPage is Json { items: List<Shown>, next: Text? = none }

// The ids on each page of a list.
fn pages(path: Str, limit: Int) -> List<List<Int>> {
  var found = List<List<Int>>(), after = ""
  loop {
    page = json.decode<ShownPage>(staff().get("{path}?limit={limit}{after}").body)
    found.push(page.items.map(item => item.id))
    next = page.next else return found
    after = "&after={next.percent_encode()}"
  }
}

test "photos are paged oldest first, and batches and the board newest first" {
  with_album(wedding => {
    wedding.add_print(p)
    begin(1)
    r = wedding.add_photo("R")
    expect pages("{wedding.path}/photos", limit: 2) == [[p, q], [r]]

    (prints_batch, other) = (added(send([2], [(p, 1)])), new_wedding("bo"))
    expect pages("/batches", limit: 1) == [[prints_batch], [1]]
    expect pages("/board", limit: 1) == [[other.id], [wedding.id]]
  })
}
