// The database refuses these writes itself, whichever route might one day send them.
import keys
import sql
import server/scenarios { wait }
import server/test_db
import ./studio { Wedding, added, begin, send, with_album, with_print }

with scenarios
with Keys, keys.KeyChecks = studio.fake_keys()

// Sends the statements in one transaction. Returns "saved", or else the name of the rule or the
// constraint that refused them, so that a slip in a statement can't pass for a refusal.
fn outcome(statements: [Sql]) -> Text {
  with db.Pool = db.new_pool(), db.Db = test_db.of_scene() {
    db.transaction(tx => {
      for statement in statements { tx.execute(db.unchecked(copy statement)) }
    }) catch e {
      return "{e.detail()}".cut_last(' ').1?.trim_suffix(")") else "no reason"
    }
  }

  "saved"
}

fn new_job(pairs: [(Int, Int)], state: Str = "current", item_id: Int = 1) -> Sql {
  """
    insert into job (order_id, item_id, batch_id, state, images)
    values (1, {item_id}, 1, {state}, {studio.images(pairs)}::text::jsonb)
    """
}

fn set_state(job_id: Int, state: Str) -> Sql {
  "update job set state = {state} where id = {job_id}"
}

// Makes the newest job a remake of job 1.
fn new_remake(
  payer: Str = "studio",
  cost: Int = studio.remake_cost,
  mismatches: Str = `[{"cause":"print_flaw"}]`,
) -> Sql {
  """
    insert into remake (order_id, job_id, replaces_id, payer, cost_cents, mismatches)
    select 1, max(id), 1, {payer}, {cost}, {mismatches}::text::jsonb from job
    """
}

// Remakes job 1 with these images, as a route would that asked none of src/rules/.
fn forge_remake(pairs: [(Int, Int)], payer: Str) -> Text {
  outcome([set_state(1, "replaced"), new_job(pairs), new_remake(payer)])
}

const unfair: Str = "couple_pays_only_for_late_versions"

test "the database stores no token for the account that ADMIN_TOKEN signs in" {
  with_print(_ => {
    expect outcome(["update account set token_hash = 'x' where id = 1"])
      == "admin_has_no_stored_token"
    expect outcome(["update account set token_hash = 'x' where id = 2"]) == "saved"
  })
}

test "the database refuses an unapproved job, a second copy and an unfair charge" {
  with_print(wedding => {
    begin(added(send([1], [(1, 1)])))
    _ = wedding.retouch(1)
    expect outcome([new_job([(1, 2)], "recalled")]) == "job_is_in_approved_layout"
    expect outcome([new_job([(1, 1)], "recalled")]) == "saved"
    expect outcome([new_job([(1, 1)])]) == "one_current_job"
    expect outcome(["insert into item (order_id, product_id, copy_number) values (1, 1, 2)"])
      == "one_item_for_each_copy"

    expect outcome(["update job set images = '[]'"]) == "sent_is_final"
    expect outcome(["update approval set version = 2"]) == "approval_is_final"
    expect forge_remake([(1, 1)], "couple") == unfair
    expect forge_remake([(1, 1)], "studio") == "saved"
    expect outcome([new_job([(1, 1)], "recalled"), new_remake()]) == "replaced_once"
  })
}

test "the database only lets a remake take the place of its own item's job" {
  with_print(wedding => {
    wedding.add_print(1)
    begin(added(send([1], [(1, 1)])))
    (replace, again) = (set_state(1, "replaced"), new_job([(1, 1)]))
    wrong: List<List<Sql>> = [
      [replace, new_job([(1, 1)], item_id: 2), new_remake()],
      [replace, new_job([(1, 1)], "recalled"), new_remake()],
      [replace, new_remake()],
    ]

    for statements in wrong { expect outcome(statements) == "remake_replaces_its_own_item" }
    expect outcome([replace, again]) == "replaced_job_has_a_remake"
    expect outcome([replace, again, new_remake(mismatches: "[]")]) == "remake_has_a_cause"
    expect outcome([replace, again, new_remake(cost: 9001)]) == "remake_costs_the_agreed_price"
    expect outcome([replace, again, new_remake()]) == "saved"
  })
}

// Takes item 1 as far as a remake for the couple's late change, which is job 2 and hasn't begun.
fn with_remake(scene: fn(Wedding)) {
  with_print(wedding => {
    begin(added(send([1], [(1, 1)])))
    wedding.change(1)
    _ = added(send([1], [(1, 2)]))
    scene(wedding)
  })
}

test "the database only recalls a remake if its charge goes and the original comes back" {
  with_remake(_ => {
    (recall, restore) = (set_state(2, "recalled"), set_state(1, "current"))
    expect outcome([recall]) == "remake_replaces_its_own_item"
    expect outcome([recall, restore]) == "remake_replaces_its_own_item"
    expect outcome([recall, "delete from remake"]) == "replaced_job_has_a_remake"
    expect outcome([recall, "delete from remake", restore]) == "saved"
  })
}

test "the database never lets a charge change, or what it rests on" {
  with_remake(wedding => {
    _ = wedding.add_photo("cake")
    _ = wedding.add_product("framed_print", "Lee", [2])
    refused: List<(Sql, Str)> = [
      ("update remake set payer = 'studio'", "charge_is_final"),
      ("update remake set cost_cents = 1", "charge_is_final"),
      ("update job set began_at = now() where id = 1", "charged_versions_stay_late"),
      ("update job set arrived = images where id = 1", "ended_job_keeps_its_record"),
      ("update job set defects = array['print_flaw'] where id = 1", "ended_job_keeps_its_record"),
      ("update job set batch_id = 2 where id = 1", "ended_job_keeps_its_record"),
      ("update product set remake_cost_cents = 1", "price_is_final"),
      ("update item set copy_number = 2", "item_is_final"),
      ("update slot set position = 2", "slot_is_final"),
      ("insert into slot values (1, 1, 2, 2)", "slot_is_for_the_current_layout"),
      ("delete from slot where product_id = 2", "slot_is_kept"),
      ("update revision set at = now()", "revision_is_final"),
      ("delete from revision where version is null", "revision_is_kept"),
      ("update approval set asked_at = now()", "approval_is_final"),
      ("delete from approval where version = 2", "approval_is_kept"),
    ]

    for (statement, rule) in refused { expect outcome([copy statement]) == rule }
    expect outcome(["delete from remake", new_remake("lab")]) == "charge_only_goes_with_a_recall"
    expect outcome([
      "update product set quantity = 2 where id = 1",
      "insert into item (order_id, product_id, copy_number) values (1, 1, 2)",
    ]) == "quantity_is_final"
  })
}

test "the database never opens a dropped request again" {
  with_print(wedding => {
    wedding.request(1)
    wedding.keep(1, version: 1)
    expect outcome(["update dropped_request set revision = 9"]) == "drop_is_final"
    expect outcome(["delete from dropped_request"]) == "drop_is_kept"
  })
}

fn new_version(photo_id: Int, version: Int, file: Str) -> Sql {
  """
    insert into revision (order_id, photo_id, number, version, sha256, note, at)
    values (1, {photo_id}, {version}, {version}, {file}, '', now())
    """
}

test "the database doesn't give a photo a second version of one file" {
  with_album(wedding => {
    (first, other) = (wedding.first_file(1), studio.new_file())
    expect outcome([new_version(1, 2, first)]) == "version_is_a_new_file"
    expect outcome([new_version(1, 2, other), new_version(1, 3, other)]) == "version_is_a_new_file"
    expect outcome([new_version(1, 2, other), new_version(2, 2, first)]) == "saved"
  })
}

test "the database keeps each job, and lets its start be corrected but not removed" {
  with_print(wedding => {
    _ = added(send([1], [(1, 1)]))
    expect wedding.recall(1).status() == 204
    expect outcome([set_state(1, "current")]) == "ended_job_keeps_its_record"

    begin(added(send([1], [(1, 1)])))
    expect outcome(["update job set began_at = now() where id = 2"]) == "saved"
    expect outcome(["update job set began_at = null where id = 2"]) == "start_is_kept"
    expect outcome(["delete from job where id = 2"]) == "job_is_kept"
  })
}

test "the database keeps a canceled product from the lab" {
  with_print(wedding => {
    _ = added(send([1], [(1, 1)]))
    cancel: Sql = "update product set canceled_at = now()"
    expect outcome([cancel]) == "canceled_product_is_not_made"
    expect wedding.recall(1).status() == 204 and outcome([cancel]) == "saved"
    expect outcome([new_job([(1, 1)])]) == "canceled_product_is_not_made"
  })
}

test "the database doesn't charge the couple for a late change that they undid" {
  with_album(wedding => {
    begin(1)
    wedding.change(1)
    wedding.keep(1, version: 1)
    expect forge_remake([(1, 1), (2, 1)], "couple") == unfair

    wedding.approve([(2, wedding.retouch(2))])
    expect forge_remake([(1, 1), (2, 2)], "couple") == unfair
    expect forge_remake([(1, 1), (2, 2)], "studio") == "saved"
  })
}

type Earlier = retouch | early_change | tied_change

test "the database doesn't charge the couple if the album was out of date anyway" {
  (earlier, photo) = (each(Earlier.all), each(1, 2))
  with_album(wedding => {
    if earlier is not :retouch { wedding.request(photo) }
    if earlier is :tied_change {
      expect outcome(["update job set began_at = (select max(at) from revision)"]) == "saved"
      wait(1s)
    } else {
      begin(1)
    }

    wedding.approve([(photo, wedding.retouch(photo))])
    wedding.change(1)
    wanted: List<(Int, Int)> = if photo == 1 { [(1, 3), (2, 1)] } else { [(1, 2), (2, 2)] }
    expect forge_remake(wanted, "couple") == unfair

    // Once that's undone, a late change is the only cause.
    wedding.keep(photo, version: 1)
    wedding.change(1)
    expect forge_remake([(1, if photo == 1 { 4 } else { 3 }), (2, 1)], "couple") == "saved"
  })
}

test "the database doesn't charge the couple for an album that was badly made" {
  with_album(wedding => {
    begin(1)
    wedding.decline_retouch(2)
    wedding.change(1)
    bad: List<(List<(Int, Int)>, List<Str>)> = [
      ([(1, 1), (2, 2)], []),
      ([(1, 1)], []),
      ([(1, 1), (2, 1), (2, 1)], []),
      ([(2, 1), (1, 1)], []),
      ([], ["lost_in_transit"]),
      ([(1, 1), (2, 1)], ["damaged_at_studio"]),
      ([(1, 2), (2, 1)], []),  // The lab happened to print what they now want.
    ]

    for (arrived, defects) in bad {
      expect wedding.inspect(1, arrived, defects).status() == 200
      expect forge_remake([(1, 2), (2, 1)], "couple") == unfair
    }

    expect wedding.inspect(1, [(1, 1), (2, 1)]).status() == 200
    expect forge_remake([(1, 2), (2, 1)], "couple") == "saved"
  })
}

test "the database only lets a job be delivered if it passed as approved, and until it has a defect" {
  with_album(wedding => {
    deliver: Sql = "update job set delivered_at = now()"
    (first, second) = ([(1, 1), (2, 1)], [(1, 2), (2, 1)])
    begin(1)
    expect outcome([deliver]) == "job_check2"  // It hasn't been inspected.

    expect wedding.inspect(1, first, ["print_flaw"]).status() == 200
    expect outcome([deliver]) == "delivered_job_has_no_defect"
    expect wedding.inspect(1, first.reversed()).status() == 200
    expect outcome([deliver]) == "each_delivery_is_as_approved"

    expect wedding.inspect(1, first).status() == 200
    wedding.change(1)
    expect outcome([deliver]) == "each_delivery_is_as_approved"

    expect wedding.inspect(1, second).status() == 200
    expect outcome([deliver]) == "saved"
    expect outcome(["update job set delivered_at = 'epoch'"]) == "each_delivery_is_as_approved"
    expect outcome(["update job set delivered_at = null"]) == "only_a_defect_takes_a_delivery_back"

    expect outcome(["update job set defects = array['print_flaw']"])
      == "delivered_job_has_no_defect"
    expect outcome(["update job set defects = array['print_flaw'], delivered_at = null"]) == "saved"
  })
}

test "the database doesn't take a job that's delivered from the start" {
  with_print(wedding => {
    _ = added(send([1], [(1, 1)]))
    expect wedding.recall(1).status() == 204
    delivered: Sql = """
      insert into job (order_id, item_id, batch_id, images, began_at, arrived, delivered_at)
      select 1, 1, 1, images, now(), '[]', now() from job
      """

    expect outcome([delivered]) == "job_is_added_unbegun"
  })
}

// The couple's proposal for product 1.
fn new_layout(number: Int, photo_ids: [Int], state: Str = "open") -> Sql {
  """
    insert into layout (order_id, product_id, number, photo_ids, state, proposed_by, at)
    values (1, 1, {number}, {photo_ids}::int8[], {state}, 'couple', now())
    """
}

fn set_layout(number: Int, state: Str) -> Sql {
  "update layout set state = {state} where number = {number}"
}

test "the database gives a product one layout at a time, and keeps the others as they were" {
  with_album(_ => {
    theirs = studio.new_wedding("bo").add_photo("rings")
    expect outcome([new_layout(2, [1, 1])]) == "layout_has_own_photos_once"
    expect outcome([new_layout(2, [1, theirs])]) == "layout_has_own_photos_once"
    expect outcome([new_layout(2, [1], "superseded")]) == "later_layout_is_added_open"
    expect outcome([new_layout(2, [1])]) == "saved"
    refused: List<(Sql, Str)> = [
      (new_layout(3, [2]), "one_open_layout"),
      (set_layout(2, "current"), "one_current_layout"),
      (set_layout(1, "superseded"), "product_has_a_layout"),
      (set_layout(2, "superseded"), "layout_is_final"),
      ("update layout set photo_ids = array[2] where number = 1", "layout_is_final"),
      ("update layout set state = 'declined', at = 'epoch' where number = 2", "layout_is_final"),
      ("delete from layout where number = 2", "layout_is_kept"),
    ]

    for (statement, rule) in refused { expect outcome([copy statement]) == rule }
    expect outcome([set_layout(1, "superseded"), set_layout(2, "current")]) == "saved"
    expect outcome([set_layout(2, "superseded"), set_layout(1, "current")]) == "layout_is_final"
  })
}

test "the database only lets a job be sent or delivered in the current layout" {
  with_album(wedding => {
    deliver: Sql = "update job set delivered_at = now()"
    (first, second) = ([(1, 1), (2, 1)], [(2, 1), (1, 1)])
    begin(1)
    expect wedding.inspect(1, first).status() == 200
    expect outcome([new_layout(2, [2, 1]), set_layout(1, "superseded"), set_layout(2, "current")])
      == "saved"

    expect outcome([deliver]) == "each_delivery_is_as_approved"
    expect outcome(["update job set arrived = {studio.images(second)}::text::jsonb", deliver])
      == "saved"

    expect forge_remake(first, "studio") == "job_is_in_approved_layout"
    expect forge_remake(second, "studio") == "saved"
  })
}

test "the database doesn't let a job be sent while a proposal is open" {
  with_album(wedding => {
    expect wedding.recall(1).status() == 204 and outcome([new_layout(2, [1])]) == "saved"
    expect outcome([new_job([(1, 1), (2, 1)])]) == "job_waits_for_a_decision"
    expect outcome([set_layout(2, "declined"), new_job([(1, 1), (2, 1)])]) == "saved"
  })
}

// Makes product 1's open proposal its current layout.
fn accept_layout() {
  expect outcome([
    "update layout set state = 'superseded' where state = 'current'",
    "update layout set state = 'current' where state = 'open'",
  ]) == "saved"
}

type Proposed = by_studio | early | tied

test "the database doesn't charge the couple for a layout that isn't their late change" {
  first = each(Proposed.all)
  with_album(wedding => {
    if first is :by_studio { begin(1) }
    _ = wedding.propose([2, 1], by: if first is :by_studio { studio.staff() } else { none })
    if first is :early { begin(1) }
    if first is :tied {
      expect outcome(["update job set began_at = (select max(at) from layout)"]) == "saved"
      wait(1s)
    }

    accept_layout()
    expect forge_remake([(2, 1), (1, 1)], "couple") == "couple_pays_only_for_late_layouts"
    _ = wedding.propose([2])
    accept_layout()
    expect forge_remake([(2, 1)], "couple") == "couple_pays_only_for_late_layouts"

    // Once that's undone there's no cause, and then a late change is the only one.
    _ = wedding.propose([1, 2])
    accept_layout()
    expect forge_remake([(1, 1), (2, 1)], "couple") == unfair
    _ = wedding.propose([2])
    accept_layout()
    expect forge_remake([(2, 1)], "couple") == "saved"
  })
}

test "the database doesn't charge the couple for a late layout if the album was wrong anyway" {
  with_album(wedding => {
    begin(1)
    wedding.approve([(1, wedding.retouch(1))])
    wedding.change(2)
    _ = wedding.propose([2, 1])
    accept_layout()
    expect forge_remake([(2, 2), (1, 2)], "couple") == unfair

    // This drops the photo that the studio retouched.
    _ = wedding.propose([2])
    accept_layout()
    bad: List<List<(Int, Int)>> = [
      [(2, 1)],
      [(2, 2)],
      [(1, 2), (2, 1)],
      [(1, 1), (2, 2)],
      [(2, 1), (1, 1)],
    ]
    for arrived in bad {
      expect wedding.inspect(1, arrived).status() == 200
      expect forge_remake([(2, 2)], "couple") == unfair
    }

    expect wedding.inspect(1, [(1, 1), (2, 1)]).status() == 200
    expect forge_remake([(2, 2)], "couple") == "saved"
  })
}

fn set_start(began_at: Moment) -> Sql { "update job set began_at = {began_at} where id = 1" }

type Changed = version | layout

test "the database doesn't move a start onto a change that the couple was charged for" {
  changed = each(Changed.all)
  with_album(wedding => {
    // They change the album and undo that, both before and after the change that they pay for.
    var asked = List<Moment>()
    begin(1)
    for round in 0..3 {
      asked.push(
        if changed is :version { wedding.dated_change(1) } else { wedding.dated_change_to([2]) }
      )
      wait(1s)
      if round == 1 {
        _ = added(send([1], if changed is :version { [(1, 3), (2, 1)] } else { [(2, 1)] }))
      }

      wait(1s)
      if changed is :version { wedding.keep(1, version: 1) } else { wedding.change_to([1, 2]) }
      wait(1s)
    }

    expect wedding.costs() == (9000, 0, 0)
    expect outcome([set_start(asked[1] - 1us)]) == "saved"
    expect outcome([set_start(asked[1])]) == "charged_{changed}s_stay_late"
    expect outcome([set_start(asked[2] - 1us)]) == "charged_{changed}s_stay_late"
    expect outcome([set_start(asked[0] - 1s)]) == "saved"
  })
}
