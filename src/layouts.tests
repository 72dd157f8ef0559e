import keys
import time
import server/scenarios { TestClient }
import ./studio { Wedding, added, begin, new_wedding, send, staff, with_album }

with scenarios
with Keys, keys.KeyChecks = studio.fake_keys()

test "layout 1 is the one that a product was added with" {
  with_album(wedding => {
    _ = wedding.add_product("parent_album", "Lee", [2, 1])
    expect wedding.couple.get("{wedding.path}/products/2/layouts").json_at("items")
      == `[{"number":1,"photo_ids":[2,1],"state":"current"}]`

    expect staff().delete("{wedding.path}/products/2").status() == 204
    expect staff().get("{wedding.path}/products/2/layouts").status() == 404
  })
}

test "a proposal is listed with who made it, and when" {
  is_studios = each(false, true)
  with_album(wedding => {
    before = Clock.now()
    proposed = wedding.propose([2], by: if is_studios { staff() } else { none })
    expect proposed.status() == 201 and proposed.body == `{"number":2}`

    listed = wedding.couple.get("{wedding.path}/products/1/layouts")
    expect listed.json_at("items.1.photo_ids") == "[2]"
      and listed.text_at("items.1.state") == "open"
    expect listed.text_at("items.1.proposed_by") == if is_studios { "studio" } else { "couple" }
    expect time.parse(listed.text_at("items.1.at")) is some(at)
      and before - 1ms <= at <= Clock.now()
  })
}

test "a proposal is checked as a new product is, and then against the product's other layouts" {
  with_album(wedding => {
    theirs = new_wedding("bo").add_photo("rings")
    expect wedding.propose([1, 2]).text_at("code") == "same_layout"
    expect wedding.propose([1], product_id: 2).status() == 404
    expect wedding.propose([2, 1]).status() == 201

    bad: List<List<Int>> = [[], [1, 1], [1, theirs], List.filled_by(501, at => at + 1)]
    for photo_ids in bad { expect wedding.propose(photo_ids).status() == 400 }
    expect wedding.propose([1, 2], by: staff()).text_at("code") == "proposal_open"
  })
}

test "an open proposal holds back its own product's items, unless the lab has begun them" {
  with_album(wedding => {
    pages = [(1, 1), (2, 1)]
    parents = wedding.add_product("parent_album", "Lee", [1, 2], quantity: 3)
    wedding.approve(pages)
    begin(added(send([2], pages)))
    _ = added(send([3], pages))

    expect wedding.propose([1], product_id: parents.id).status() == 201
    expect [1, 2, 3, 4].map(id => wedding.status(id)).join(" ")
      == "at_lab in_production needs_recall needs_approval"

    expect send([4], pages).text_at("code") == "needs_approval"
    expect wedding.inspect(2, pages).status() == 200 and wedding.deliver(2).status() == 204
  })
}

// The state of each of product 1's layouts.
fn states(wedding: Wedding) -> Text {
  listed = wedding.couple.get("{wedding.path}/products/1/layouts")
  List.filled_by(listed.int_at("items.size"), at => listed.text_at("items.{at}.state")).join(" ")
}

test "the couple may decide any proposal, and staff may only decline the studio's" {
  (is_studios, staff_decide, accept) = (each(false, true), each(false, true), each(false, true))
  with_album(wedding => {
    _ = wedding.propose([2, 1], by: if is_studios { staff() } else { none })
    by: TestClient? = if staff_decide { staff() } else { none }
    replies = [0, 1].map(_ => wedding.decide(2, accept, by))
    if staff_decide and (accept or not is_studios) {
      expect replies.all(reply => reply.status() == 403) and states(wedding) == "current open"
    } else {
      expect replies[0].status() == 204 and replies[1].text_at("code") == "not_open"
      expect states(wedding) == if accept { "superseded current" } else { "current declined" }
    }
  })
}

test "a decision needs an answer, and a proposal of a product that's still ordered" {
  with_album(wedding => {
    expect wedding.decide(1, accept: false).text_at("code") == "not_open"
    expect wedding.decide(1, accept: false, by: staff()).status() == 403
    expect wedding.decide(2, accept: true).status() == 404

    _ = wedding.propose([2, 1])
    expect wedding.couple.post("{wedding.path}/products/1/layouts/2/decision", `{}`).status() == 400
    expect wedding.recall(1).status() == 204
    expect staff().delete("{wedding.path}/products/1").status() == 204
    expect wedding.decide(2, accept: true).status() == 404 and wedding.propose([1]).status() == 404
  })
}

test "a photo is only approved while it's in the layout, and keeps its approval if it returns" {
  with_album(wedding => {
    rings = wedding.add_photo("rings")
    approve = `{"images":[{"photo_id":3,"version":1}]}`
    expect wedding.recall(1).status() == 204 and wedding.propose([rings]).status() == 201
    expect wedding.couple.post("{wedding.path}/approvals", approve).status() == 400
    expect wedding.decide(2, accept: true).status() == 204 and wedding.status(1) == "needs_approval"

    wedding.approve([(rings, 1)])
    wedding.request(2)
    expect wedding.status(1) == "ready_to_send"

    wedding.change_to([1])
    expect wedding.couple.post("{wedding.path}/approvals", approve).status() == 400
    expect wedding.status(1) == "ready_to_send"
    wedding.change_to([1, 2])
    expect wedding.status(1) == "needs_approval"
  })
}

test "the studio's proposals run out without using up the couple's" {
  with_album(wedding => {
    for number in 2..=51 {
      expect wedding.propose([2, 1], by: staff()).int_at("number") == number
      if number == 51 {
        expect wedding.propose([1], by: staff()).text_at("code") == "proposal_open"
      }

      expect wedding.decide(number, accept: false, by: staff()).status() == 204
    }

    expect wedding.propose([1, 2], by: staff()).text_at("code") == "same_layout"
    expect wedding.propose([2, 1], by: staff()).text_at("code") == "over_quota"
    expect wedding.propose([2, 1]).int_at("number") == 52
  })
}
