import keys
import time
import server/scenarios
import server/test_db
import ./database
import ./main
import ./studio { Wedding, added, begin, new_wedding, send, staff, with_album }

with scenarios
with Keys, keys.KeyChecks = studio.fake_keys()

test "layout 1 is the one that a product was added with" {
  with_album(wedding => {
    _ = wedding.add_product("parent_album", "Lee", [2, 1])
    expect wedding.couple.get("{wedding.path}/products/2/layouts").json_at("items")
      == `[{"number":1,"photo_ids":[2,1],"state":"current"}]`

    expect staff().delete("{wedding.path}/products/2").status() == 204
    expect staff().get("{wedding.path}/products/2/layouts").status() == 404
  })
}

test "a product that was saved before there were layouts has its photos as layout 1" {
  old_steps = database.Migrations.steps[..40]  // those before create_layout
  old_rows: List<Sql> = [
    "insert into account (name, role) values ('ann', 'couple')",
    "insert into wedding_order (couple_id, title) values (2, 'June')",
    "insert into photo (order_id, name) values (1, 'kiss'), (1, 'cake')",
    """
      insert into revision (order_id, photo_id, number, version, sha256, note, at)
      select 1, id, 1, 1, repeat('ab', 32), '', now() from photo
      """,
    """
      with album as (
        insert into product (order_id, kind, family, quantity, remake_cost_cents)
        values (1, 'main_album', 'Couple', 1, 9000) returning id)
      insert into item (order_id, product_id, copy_number) select 1, id, 1 from album
      """,
    "insert into slot (order_id, product_id, position, photo_id) values (1, 1, 2, 1), (1, 1, 1, 2)",
    """
      insert into approval (order_id, product_id, photo_id, version, revision, at)
      select 1, 1, id, 1, 1, now() from photo
      """,
  ]

  test_db.run(main.main, old_steps, inserts: old_rows, scene: () => {
    wedding = Wedding { couple: staff(), id: 1, path: "/orders/1" }
    expect staff().get("/orders/1/products/1/layouts").json_at("items")
      == `[{"number":1,"photo_ids":[2,1],"state":"current"}]`

    begin(added(send([1], [(2, 1), (1, 1)])))
    expect wedding.inspect(1, [(2, 1), (1, 1)]).status() == 200
    expect wedding.deliver(1).status() == 204
  })
}

test "a proposal is listed with who made it, and when" {
  is_studios = each(false, true)
  with_album(wedding => {
    before = Clock.now()
    proposed = wedding.propose([2], by: if is_studios { staff() } else { none })
    expect proposed.status() == 201 and proposed.body == `{"number":2}`

    listed = wedding.couple.get("{wedding.path}/products/1/layouts")
    expect listed.json_at("items.1.photo_ids") == "[2]"
      and listed.text_at("items.1.state") == "open"
    expect listed.text_at("items.1.proposed_by") == if is_studios { "studio" } else { "couple" }
    expect time.parse(listed.text_at("items.1.at")) is some(at)
      and before - 1ms <= at <= Clock.now()
  })
}

test "a proposal is checked as a new product is, and then against the product's other layouts" {
  with_album(wedding => {
    theirs = new_wedding("bo").add_photo("rings")
    expect wedding.propose([1, 2]).text_at("code") == "same_layout"
    expect wedding.propose([1], product_id: 2).status() == 404
    expect wedding.propose([2, 1]).status() == 201

    bad: List<List<Int>> = [[], [1, 1], [1, theirs], List.filled_by(501, at => at + 1)]
    for photo_ids in bad { expect wedding.propose(photo_ids).status() == 400 }
    expect wedding.propose([1, 2], by: staff()).text_at("code") == "proposal_open"
  })
}

test "an open proposal holds back its own product's items, unless the lab has begun them" {
  with_album(wedding => {
    pages = [(1, 1), (2, 1)]
    parents = wedding.add_product("parent_album", "Lee", [1, 2], quantity: 3)
    wedding.approve(pages)
    begin(added(send([2], pages)))
    _ = added(send([3], pages))

    expect wedding.propose([1], product_id: parents.id).status() == 201
    expect [1, 2, 3, 4].map(id => wedding.status(id)).join(" ")
      == "at_lab in_production needs_recall needs_approval"

    expect send([4], pages).text_at("code") == "needs_approval"
    expect wedding.inspect(2, pages).status() == 200 and wedding.deliver(2).status() == 204
  })
}
