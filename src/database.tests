// The database refuses these writes itself, whichever route might one day send them.
import keys
import sql
import server/scenarios { wait }
import server/test_db
import ./studio { Wedding, added, begin, new_wedding, send, with_print, with_server }

with scenarios
with Keys, keys.KeyChecks = studio.fake_keys()

// Sends the statements in one transaction. Returns "saved", or else the name of the rule or the
// constraint that refused them, so that a slip in a statement can't pass for a refusal.
fn outcome(statements: [Sql]) -> Text {
  with db.Pool = db.new_pool(), db.Db = test_db.of_scene() {
    db.transaction(tx => {
      for statement in statements { tx.execute(db.unchecked(copy statement)) }
    }) catch e {
      return "{e.detail()}".cut_last(' ').1?.trim_suffix(")") else "no reason"
    }
  }

  "saved"
}

fn new_job(version: Int, state: Str) -> Sql {
  """
    insert into job (order_id, item_id, batch_id, state, images)
    values (1, 1, 1, {state},
      jsonb_build_array(jsonb_build_object('photo_id', 1, 'version', {version}::int)))
    """
}

fn new_remake(payer: Str) -> Sql {
  """
    insert into remake (order_id, job_id, replaces_id, payer, cost_cents, mismatches)
    select 1, max(id), 1, {payer}, 1, '[]' from job
    """
}

const unfair: Str = "couple_pays_only_for_late_changes"

test "the database refuses an unapproved job, a second copy and an unfair charge" {
  with_print(wedding => {
    begin(added(send([1], [(1, 1)])))
    _ = wedding.retouch(1)
    expect outcome([new_job(2, "recalled")]) == "job_is_approved"
    expect outcome([new_job(1, "recalled")]) == "saved"
    expect outcome([new_job(1, "current")]) == "one_current_job"
    expect outcome(["insert into item (order_id, product_id, copy_number) values (1, 1, 2)"])
      == "one_item_for_each_copy"

    expect outcome(["update job set images = '[]'"]) == "sent_is_final"
    expect outcome(["update approval set version = 2"]) == "approval_is_final"
    expect outcome([new_remake("couple")]) == unfair
    expect outcome([new_remake("studio")]) == "saved"
    expect outcome([new_job(1, "recalled"), new_remake("studio")]) == "replaced_once"
  })
}

// Runs a scene in which item 1 is an album of photos 1 and 2. It has been sent as job 1 in batch 1,
// with their first versions.
fn with_album(scene: fn(Wedding)) {
  with_server(() => {
    wedding = new_wedding()
    _ = wedding.add_product("main_album", "Couple", ["kiss", "cake"].map(n => wedding.add_photo(n)))
    wedding.approve([(1, 1), (2, 1)])
    _ = added(send([1], [(1, 1), (2, 1)]))
    scene(wedding)
  })
}

// Remakes job 1 with these images, as a route would that asked none of src/rules/.
fn forge_remake(pairs: [(Int, Int)], payer: Str) -> Text {
  outcome([
    "update job set state = 'replaced' where id = 1",
    """
      insert into job (order_id, item_id, batch_id, images)
      values (1, 1, 1, {studio.images(pairs)}::text::jsonb)
      """,
    new_remake(payer),
  ])
}

test "the database doesn't charge the couple for a late change that they undid" {
  with_album(wedding => {
    begin(1)
    wedding.change(1)
    wedding.go_back(1, version: 1)
    expect forge_remake([(1, 1), (2, 1)], "couple") == unfair

    wedding.approve([(2, wedding.retouch(2))])
    expect forge_remake([(1, 1), (2, 2)], "couple") == unfair
    expect forge_remake([(1, 1), (2, 2)], "studio") == "saved"
  })
}

type Earlier = retouch | early_change | tied_change

test "the database doesn't charge the couple if the album was out of date anyway" {
  (earlier, photo) = (each(Earlier.all), each(1, 2))
  with_album(wedding => {
    if earlier is not :retouch { wedding.request(photo) }
    if earlier is :tied_change {
      expect outcome(["update job set began_at = (select max(at) from revision)"]) == "saved"
      wait(1s)
    } else {
      begin(1)
    }

    wedding.approve([(photo, wedding.retouch(photo))])
    wedding.change(1)
    wanted: List<(Int, Int)> = if photo == 1 { [(1, 3), (2, 1)] } else { [(1, 2), (2, 2)] }
    expect forge_remake(wanted, "couple") == unfair

    // Once that's undone, a late change is the only cause.
    wedding.go_back(photo, version: 1)
    wedding.change(1)
    expect forge_remake([(1, if photo == 1 { 4 } else { 3 }), (2, 1)], "couple") == "saved"
  })
}

test "the database doesn't charge the couple for an album that was badly made" {
  with_album(wedding => {
    begin(1)
    _ = wedding.retouch(2)
    wedding.go_back(2, version: 1)
    wedding.change(1)
    bad: List<(List<(Int, Int)>, List<Str>)> = [
      ([(1, 1), (2, 2)], []),
      ([(1, 1)], []),
      ([(1, 1), (2, 1), (2, 1)], []),
      ([(2, 1), (1, 1)], []),
      ([], ["lost_in_transit"]),
      ([(1, 1), (2, 1)], ["damaged_at_studio"]),
      ([(1, 2), (2, 1)], []),  // The lab happened to print what they now want.
    ]

    for (arrived, defects) in bad {
      expect wedding.inspect(1, arrived, defects).status() == 200
      expect forge_remake([(1, 2), (2, 1)], "couple") == unfair
    }

    expect wedding.inspect(1, [(1, 1), (2, 1)]).status() == 200
    expect forge_remake([(1, 2), (2, 1)], "couple") == "saved"
  })
}
