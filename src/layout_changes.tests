// Whole stories of an album whose layout changes after it has gone to the lab.
import keys
import server/scenarios { Reply }
import ./studio { Wedding, added, begin, causes, new_wedding, p, q, send, staff, with_album }

with scenarios
with Keys, keys.KeyChecks = studio.fake_keys()

fn firsts(photo_ids: [Int]) -> List<(Int, Int)> { photo_ids.map(id => (id, 1)) }

fn trail(wedding: Wedding) -> Reply { wedding.couple.get("{wedding.path}/items/1") }

test "the couple pays to swap a photo after the lab has begun" {
  with_album(wedding => {
    r = wedding.add_photo("R")
    begin(1)
    proposed = wedding.propose([p, r])
    expect proposed.status() == 201 and proposed.int_at("number") == 2
    expect wedding.status(1) == "in_production"

    late = `[{"step":"layout","cause":"late_layout_change"}]`
    expect wedding.decide(2, accept: true).status() == 204
    expect wedding.status(1) == "needs_approval"
      and wedding.due() == ["item 1: couple pays for late_layout_change"]
    expect trail(wedding).json_at("mismatches") == late

    wedding.approve(firsts([r]))
    expect wedding.status(1) == "ready_to_remake"
    expect wedding.inspect(1, firsts([p, q])).json_at("mismatches") == late
    expect wedding.deliver(1).status() == 409

    stale = send([1], firsts([p, q]))
    expect stale.status() == 409 and stale.text_at("code") == "unapproved_image"
    expect send([1], firsts([p, r])).status() == 201 and wedding.costs() == (9000, 0, 0)
    expect staff().get("{wedding.path}/remakes").json_at("items.0.mismatches") == late

    products = staff().get("{wedding.path}/products")
    expect products.int_at("items.size") == 1 and products.int_at("items.0.quantity") == 1
    expect staff().get("{wedding.path}/families").int_at("items.0.awaiting_production.size") == 1
  })
}

test "the studio pays for a layout that was proposed before the start, and accepted after it" {
  with_album(wedding => {
    expect wedding.propose([q, p]).status() == 201 and wedding.status(1) == "needs_recall"
    expect wedding.decide(2, accept: false).status() == 204 and wedding.status(1) == "at_lab"

    expect wedding.propose([q, p]).status() == 201
    begin(1)
    expect wedding.decide(3, accept: true).status() == 204
    expect wedding.status(1) == "ready_to_remake"
      and wedding.due() == ["item 1: studio pays for early_layout_change"]

    listed = wedding.couple.get("{wedding.path}/products/1/layouts")
    expect [0, 1, 2].map(at => listed.text_at("items.{at}.state")).join(" ")
      == "superseded declined current"
  })
}

test "the studio pays for its own proposal, until the job's layout is current again" {
  with_album(wedding => {
    begin(1)
    expect wedding.propose([q, p], by: staff()).status() == 201
    expect wedding.decide(2, accept: true, by: staff()).status() == 403
    second = wedding.propose([p])
    expect second.status() == 409 and second.text_at("code") == "proposal_open"

    expect wedding.decide(2, accept: true).status() == 204
    (again, same) = (wedding.decide(2, accept: true), wedding.propose([q, p]))
    expect again.status() == 409 and again.text_at("code") == "not_open"
    expect same.status() == 409 and same.text_at("code") == "same_layout"
    expect wedding.propose([p, p]).status() == 400 and wedding.propose([]).status() == 400

    wedding.change_to([q])
    expect wedding.due() == ["item 1: studio pays for studio_layout_change"]
    wedding.change_to([p, q])
    expect wedding.status(1) == "in_production" and wedding.due().is_empty()
    wedding.change_to([p])
    expect wedding.due() == ["item 1: couple pays for late_layout_change"]
  })
}

test "the lab pays for a photo that it left out, though the couple has since dropped it" {
  with_album(wedding => {
    r = wedding.add_photo("R")
    begin(1)
    wedding.change_to([p, r])
    wedding.approve(firsts([r]))
    expect causes(wedding.inspect(1, firsts([p]))) == "late_layout_change, missing_image {q}"
    expect wedding.due() == ["item 1: lab pays for late_layout_change, missing_image {q}"]
  })
}

test "the couple can accept the layout that arrived, and nothing is remade" {
  with_album(wedding => {
    begin(1)
    expect causes(wedding.inspect(1, firsts([p]))) == "missing_image {q}"
    expect wedding.propose([p], by: staff()).status() == 201
    expect wedding.decide(2, accept: true).status() == 204
    expect wedding.status(1) == "ready_to_deliver" and causes(trail(wedding)) == ""
    expect wedding.deliver(1).status() == 204 and wedding.costs() == (0, 0, 0)
  })
}

test "a retouch only counts while its photo is in the layout" {
  with_album(wedding => {
    begin(1)
    wedding.approve([(q, wedding.retouch(q))])
    wedding.change_to([q, p])
    expect wedding.due() == ["item 1: studio pays for studio_retouch {q}, late_layout_change"]
    wedding.change_to([p])
    expect wedding.due() == ["item 1: couple pays for late_layout_change"]

    expect wedding.retouch(q) == 3 and wedding.status(1) == "ready_to_remake"
    third = `{"images":[{"photo_id":2,"version":3}]}`
    expect wedding.couple.post("{wedding.path}/approvals", third).status() == 400

    wedding.change_to([p, q])
    expect wedding.status(1) == "needs_approval"
    expect trail(wedding).json_at("mismatches")
      == `[{"step":"retouching","cause":"studio_retouch","photo_id":2,"approved":2,"sent":1}]`
  })
}

test "a layout is for each copy of its own product, even one that was delivered" {
  with_album(wedding => {
    _ = wedding.add_product("parent_album", "Lee", [p, q], quantity: 2, cost: 4000)
    wedding.approve(firsts([p, q]))
    begin(added(send([2], firsts([p, q]))))
    expect wedding.inspect(2, firsts([p, q])).status() == 200 and wedding.deliver(2).status() == 204

    expect wedding.propose([p], product_id: 2).status() == 201
    expect wedding.status(2) == "delivered" and wedding.status(3) == "needs_approval"
    expect wedding.decide(2, accept: false, by: staff(), product_id: 2).status() == 403

    expect wedding.decide(2, accept: true, product_id: 2).status() == 204
    expect [1, 2, 3].map(id => wedding.status(id)).join(" ")
      == "at_lab ready_to_remake ready_to_send"
    expect send([2, 3], firsts([p])).status() == 201 and wedding.costs() == (4000, 0, 0)
  })
}

test "a couple's proposals run out without using up the studio's, and a recall is free" {
  with_album(wedding => {
    for number in 2..=51 {
      expect wedding.propose([q, p]).int_at("number") == number
      expect wedding.decide(number, accept: false).status() == 204
    }

    (couples, studios) = (wedding.propose([q, p]), wedding.propose([q, p], by: staff()))
    expect couples.status() == 409 and couples.text_at("code") == "over_quota"
    expect studios.status() == 201 and studios.int_at("number") == 52

    other = new_wedding("bo").couple
    expect other.get("{wedding.path}/products/1/layouts").status() == 404
    expect wedding.propose([p], by: other).status() == 404
    expect wedding.decide(52, accept: true, by: other).status() == 404

    expect wedding.decide(52, accept: true).status() == 204 and wedding.status(1) == "needs_recall"
    expect wedding.recall(1).status() == 204 and wedding.status(1) == "ready_to_send"
    expect wedding.costs() == (0, 0, 0)
  })
}
