import keys
import tasks
import server/db { Schema }
import server/scenarios
import server/test_db
import ./database
import ./main
import ./studio { Wedding, added, begin, causes, send, staff, with_album, with_print }

with scenarios
with Keys, keys.KeyChecks = studio.fake_keys()

test "an item is delivered once, after it has passed inspection" {
  with_print(wedding => {
    batch = added(send([1], [(1, 1)]))
    expect wedding.inspect(1, [(1, 1)]).text_at("code") == "not_begun"
    begin(batch)
    expect wedding.deliver(1).text_at("code") == "in_production"
    expect wedding.inspect(1, [(1, 2)]).status() == 400
    expect wedding.inspect(1, [(1, 1)], ["lost_in_transit"]).status() == 400
    expect wedding.inspect(1, [(1, 1)]).text_at("status") == "ready_to_deliver"
    expect tasks.map_index(2, _ => wedding.deliver(1).status()).sorted() == [204, 409]
  })
}

test "the lab pays for its misprint, and the remake takes the original's place" {
  with_print(wedding => {
    wedding.approve([(1, wedding.retouch(1))])
    begin(added(send([1], [(1, 2)])))
    expect wedding.inspect(1, [(1, 1)]).json_at("mismatches")
      == `[{"step":"production","cause":"wrong_version","photo_id":1,"approved":2,"sent":2,"arrived":1}]`

    expect wedding.deliver(1).text_at("code") == "ready_to_remake"
    begin(added(send([1], [(1, 2)])))
    expect wedding.inspect(1, [(1, 2)]).text_at("code") == "replaced"
    expect wedding.deliver(1).text_at("code") == "replaced"

    expect wedding.inspect(2, [(1, 2)]).status() == 200 and wedding.deliver(2).status() == 204
    expect wedding.costs() == (0, 0, 9000)
  })
}

test "the studio pays for an album that it ruined, however few of its images are left" {
  with_album(wedding => {
    begin(1)
    expect causes(wedding.inspect(1, [(1, 1)])) == "missing_image 2"
    expect wedding.due() == ["item 1: lab pays for missing_image 2"]

    remains: List<List<(Int, Int)>> = [[], [(1, 1)]]
    for arrived in remains {
      expect causes(wedding.inspect(1, arrived, ["damaged_at_studio"])) == "damaged_at_studio"
      expect wedding.due() == ["item 1: studio pays for damaged_at_studio"]
    }

    _ = added(send([1], [(1, 1), (2, 1)]))
    expect wedding.costs() == (0, 9000, 0)
  })
}

test "the lab pays for a misprint in what's left of an album that the studio ruined" {
  with_album(wedding => {
    begin(1)
    wedding.decline_retouch(2)
    found = wedding.inspect(1, [(2, 2)], ["damaged_at_studio"])
    expect causes(found) == "wrong_version 2, damaged_at_studio"
    expect wedding.due() == ["item 1: lab pays for wrong_version 2, damaged_at_studio"]
  })
}

test "an inspection's defects are listed once each, in a fixed order" {
  with_album(wedding => {
    wedding.add_print(1)
    begin(1)
    found = wedding.inspect(1, [(1, 1), (2, 1)], ["damaged_at_studio", "print_flaw", "print_flaw"])
    expect causes(found) == "print_flaw, damaged_at_studio"
    expect staff().get("{wedding.path}/items/1").json_at("defects")
      == `["print_flaw","damaged_at_studio"]`
    expect wedding.due() == ["item 1: lab pays for print_flaw, damaged_at_studio"]
  })
}

test "a flaw that's found after delivery is remade too" {
  with_print(wedding => {
    begin(added(send([1], [(1, 1)])))
    expect wedding.inspect(1, [(1, 1)]).status() == 200 and wedding.deliver(1).status() == 204
    expect wedding.inspect(1, [(1, 1)], ["print_flaw"]).text_at("status") == "ready_to_remake"
  })
}

test "a later inspection clears a defect that was recorded by mistake" {
  with_print(wedding => {
    begin(added(send([1], [(1, 1)])))
    expect wedding.inspect(1, [], ["lost_in_transit"]).text_at("status") == "ready_to_remake"
    expect wedding.inspect(1, [(1, 1)]).int_at("mismatches.size") == 0
    expect wedding.deliver(1).status() == 204 and wedding.costs() == (0, 0, 0)
  })
}

test "a change before production begins is recalled and sent again for free" {
  with_print(wedding => {
    _ = added(send([1], [(1, 1)]))
    wedding.request(1)
    wedding.approve([(1, wedding.retouch(1))])
    expect send([1], [(1, 2)]).text_at("code") == "needs_recall"
    expect wedding.recall(1).status() == 204 and wedding.recall(1).text_at("code") == "recalled"

    begin(added(send([1], [(1, 2)])))
    expect wedding.recall(2).text_at("code") == "already_begun"
    expect wedding.costs() == (0, 0, 0)
  })
}

test "a job that's waiting at the lab needs a recall while a photo awaits approval" {
  with_album(wedding => {
    wedding.request(1)
    expect wedding.status(1) == "needs_recall"
    families = wedding.couple.get("{wedding.path}/families")
    expect families.text_at("items.0.awaiting_production.0.status") == "needs_recall"
    expect staff().get("/board").json_at("items.0.families") == families.json_at("items")
    expect wedding.due().is_empty()

    wedding.keep(1, version: 1)
    expect wedding.status(1) == "at_lab"
    expect wedding.retouch(2) == 2 and wedding.status(1) == "needs_recall"
    expect wedding.recall(1).status() == 204 and wedding.status(1) == "needs_approval"
    expect wedding.costs() == (0, 0, 0)
  })
}

test "a remake that's waiting at the lab needs a recall after a request too" {
  with_print(wedding => {
    begin(added(send([1], [(1, 1)])))
    wedding.change(1)
    _ = added(send([1], [(1, 2)]))
    wedding.request(1)
    expect wedding.status(1) == "needs_recall"
  })
}

test "a job that needs a recall can still be begun, and the studio then pays" {
  with_album(wedding => {
    wedding.request(1)
    begin(1)
    expect wedding.status(1) == "in_production"
    wedding.approve([(1, wedding.retouch(1))])
    expect wedding.due() == ["item 1: studio pays for early_change 1"]
  })
}

test "a remake that's recalled and sent again is charged once" {
  with_print(wedding => {
    begin(added(send([1], [(1, 1)])))
    wedding.request(1)
    wedding.approve([(1, wedding.retouch(1))])
    _ = added(send([1], [(1, 2)]))
    expect wedding.recall(2).status() == 204 and wedding.costs() == (0, 0, 0)

    _ = added(send([1], [(1, 2)]))
    expect wedding.costs() == (9000, 0, 0)
  })
}

// Takes the album as far as its delivery.
fn with_delivered_album(scene: fn(Wedding)) {
  with_album(wedding => {
    begin(1)
    expect wedding.inspect(1, [(1, 1), (2, 1)]).status() == 200
    expect wedding.deliver(1).status() == 204
    scene(wedding)
  })
}

fn deliver_again(wedding: Wedding) {
  expect wedding.inspect(1, [(1, 1), (2, 1)]).text_at("status") == "ready_to_deliver"
  expect wedding.due().is_empty()
  families = wedding.couple.get("{wedding.path}/families")
  expect families.int_at("items.0.awaiting_delivery.0.item_id") == 1
  expect wedding.deliver(1).status() == 204 and wedding.status(1) == "delivered"
  expect wedding.deliver(1).status() == 409
}

test "a defect takes a delivery back, so an album that turns out right is delivered again" {
  defect = each("lost_in_transit", "print_flaw", "damaged_in_transit", "damaged_at_studio")
  with_delivered_album(wedding => {
    arrived: List<(Int, Int)> = if defect == "lost_in_transit" { [] } else { [(1, 1), (2, 1)] }
    expect wedding.inspect(1, arrived, [defect]).text_at("status") == "ready_to_remake"
    payer = if defect == "damaged_at_studio" { "studio" } else { "lab" }
    expect wedding.due() == ["item 1: {payer} pays for {defect}"]
    expect wedding.deliver(1).status() == 409
    deliver_again(wedding)
  })
}

test "nothing but a defect takes a delivery back" {
  with_delivered_album(wedding => {
    expect wedding.inspect(1, [(1, 1), (2, 1)]).text_at("status") == "delivered"
    wedding.change(1)
    expect wedding.status(1) == "ready_to_remake"
    wedding.keep(1, version: 1)
    expect wedding.status(1) == "delivered" and wedding.deliver(1).status() == 409

    expect wedding.inspect(1, [(1, 1)]).text_at("status") == "ready_to_remake"
    expect wedding.inspect(1, [(1, 1), (2, 1)]).text_at("status") == "delivered"
  })
}

type Loss = still_due | remade

test "a loss that an older build recorded takes the delivery back, and no other is taken back" {
  loss = each(Loss.all)
  old_steps = database.Migrations.steps[..63]  // those of the last build that kept such a delivery

  // Jobs 1 and 2 were delivered, and job 1 was then lost. Each block is one transaction.
  var old_rows: List<Sql> = [
    """
      do $$ begin
      insert into account (name, role) values ('ann', 'couple');
      insert into wedding_order (couple_id, title) values (2, 'June');
      insert into photo (order_id, name) values (1, 'P'), (1, 'Q');
      insert into revision select 1, id, 1, 1, repeat('ab', 32), '', now() from photo;
      insert into product values (1, 1, 'main_album', 'Couple', 2, 9000);
      insert into item values (1, 1, 1, 1), (2, 1, 1, 2);
      insert into layout values (1, 1, 1, array[1, 2], 'current');
      insert into slot (order_id, product_id, photo_id) select 1, 1, id from photo;
      insert into approval (order_id, product_id, photo_id, version, revision, at)
        select 1, 1, id, 1, 1, now() from photo;
      insert into batch (lab, sent_at) values ('Acme', now());
      insert into job (order_id, item_id, batch_id, images)
        select 1, id, 1, '[\{"photo_id":1,"version":1\},\{"photo_id":2,"version":1\}]'
        from item order by id;
      end $$
      """,
    "update job set began_at = now(), arrived = images, delivered_at = now()",
    "update job set arrived = '[]', defects = array['lost_in_transit'] where id = 1",
  ]

  if loss is :remade {
    old_rows.push("""
      do $$ begin
      update job set state = 'replaced' where id = 1;
      insert into job (order_id, item_id, batch_id, images) select 1, 1, 1, images from job limit 1;
      insert into remake values (1, 3, 1, 'lab', 9000, '[\{"cause":"lost_in_transit"\}]');
      end $$
      """)
  }

  test_db.run(main.main, old_steps, inserts: old_rows, scene: () => {
    wedding = Wedding { couple: staff(), id: 1, path: "/orders/1" }
    if loss is :remade {
      expect wedding.costs() == (0, 0, 9000) and wedding.recall(3).status() == 204
    }

    expect wedding.status(2) == "delivered"
      and wedding.due() == ["item 1: lab pays for lost_in_transit"]
    deliver_again(wedding)
  })
}
