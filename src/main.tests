import tasks
import server/access_test { Customer }
import server/scenarios { Reply, anonymous, kill, start }
import server/test_db
import server/two_worlds
import ./studio { Wedding, added, begin, new_wedding, send, staff, with_print, with_server }

with scenarios
with Keys, KeyChecks = studio.fake_keys()

test "only staff hand out tokens, and a new token ends the last one" {
  with_server(() => {
    ann = new_wedding().couple
    expect ann.get("/orders").status() == 200 and anonymous().get("/orders").status() == 401
    expect ann.post("/accounts/2/token", "").status() == 403
    expect staff().post("/accounts/2/token", "").status() == 201
    expect ann.get("/orders").status() == 401
  })
}

test "a remake is sent and charged once, whatever fails while staff retry" {
  set_time_limit(5m)
  with_print(wedding => {
    begin(added(send([1], [(1, 1)])))
    wedding.request(1)
    wedding.approve([(1, wedding.retouch(1))])

    client = staff().with_header("idempotency-key", "k")
    _ = simulate(() => send([1], [(1, 2)], client))
    kill()
    start([])
    expect send([1], [(1, 2)], client).status() == 201
    expect wedding.costs() == (9000, 0, 0)
    expect staff().get("{wedding.path}/items/1").int_at("jobs.size") == 2
  })
}

test "a recall and a start that race never both succeed" {
  with_print(wedding => {
    _ = added(send([1], [(1, 1)]))
    statuses = tasks.map_index(2, i => {
      if i == 0 {
        wedding.recall(1).status()
      } else {
        staff().post("/batches/1/start", `{}`).status()
      }
    })

    expect statuses == [204, 409] or statuses == [409, 200]
  })
}

// Takes an order as far as one remake that's sent, one that's due and an open proposal, so each
// route has rows to show. Returns the reply to the remake's batch.
fn fill_order(wedding: Wedding, name: Str) -> Reply {
  kiss = wedding.add_photo("{name}'s kiss")
  items = wedding.add_product("parent_album", "{name}'s parents", [kiss], quantity: 2).item_ids
  wedding.approve([(kiss, 1)])
  begin(added(send(items, [(kiss, 1)])))
  wedding.change(kiss)

  remake = send(items[..1], [(kiss, 2)])
  expect remake.status() == 201

  cake = wedding.add_photo("{name}'s cake")
  album = wedding.add_product("main_album", "{name}'s own", [cake])
  wedding.change_to([kiss, cake], album.id)
  expect wedding.propose([cake, kiss], product_id: album.id).status() == 201
  remake
}

fn set_up_couple(name: Str) -> Customer {
  wedding = new_wedding(name)
  _ = fill_order(wedding, name)
  Customer {
    people: [wedding.couple],
    staff: [staff()],
    staff_only: [
      "/accounts/*",
      "/batches/*",
      "/board",
      "POST /orders",
      "POST /orders/:order/photos",
      "POST /orders/:order/photos/:id/versions",
      "POST /orders/:order/products",
      "DELETE /orders/:order/products/:id",
      "/orders/:order/jobs/*",
    ],
  }
}

// This finds each route by itself, and fails if one couple can see or change another's data.
test "each route keeps couples apart" {
  set_time_limit(5m)
  access_test.run(with_server, set_up_couple, read_rows: test_db.rows)
}

// This also compares totals and refusals, which have no names in them for that test to find.
test "nothing that a couple is sent depends on what's in another's order" {
  set_time_limit(5m)
  two_worlds.run(with_server, worlds => {
    bo = new_wedding("bo")
    _ = fill_order(bo, "bo")
    ann = new_wedding("ann")
    _ = worlds.secretly(
      owner: ann.couple,
      outsiders: [bo.couple, anonymous()],
      () => fill_order(ann, "ann"),
    )

    // Ann has photo 3 and product 3, and product 4 has her open proposal.
    tries = [
      `{"images":[{"photo_id":3,"version":1}]}`,
      `{"images":[{"photo_id":1,"version":2}],"product_ids":[3]}`,
    ]

    for body in tries { _ = bo.couple.post("{bo.path}/approvals", body) }
    _ = bo.propose([3])
    _ = bo.propose([1], product_id: 4)
    _ = bo.decide(3, accept: true, product_id: 4)
  })
}
