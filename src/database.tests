// The database refuses these writes itself, whichever route might one day send them.
import keys
import sql
import server/scenarios
import server/test_db
import ./studio { added, begin, send, with_print }

with scenarios
with Keys, keys.KeyChecks = studio.fake_keys()

// Sends the statements in one transaction. Returns "saved", or else the name of the rule or the
// constraint that refused them, so that a slip in a statement can't pass for a refusal.
fn outcome(statements: [Sql]) -> Text {
  with db.Pool = db.new_pool(), db.Db = test_db.of_scene() {
    db.transaction(tx => {
      for statement in statements { tx.execute(db.unchecked(copy statement)) }
    }) catch e {
      return "{e.detail()}".cut_last(' ').1?.trim_suffix(")") else "no reason"
    }
  }

  "saved"
}

fn new_job(version: Int, state: Str) -> Sql {
  """
    insert into job (order_id, item_id, batch_id, state, images)
    values (1, 1, 1, {state},
      jsonb_build_array(jsonb_build_object('photo_id', 1, 'version', {version}::int)))
    """
}

fn new_remake(payer: Str) -> Sql {
  """
    insert into remake (order_id, job_id, replaces_id, payer, cost_cents, mismatches)
    select 1, max(id), 1, {payer}, 1, '[]' from job
    """
}

test "the database refuses an unapproved job, a second copy and an unfair charge" {
  with_print(wedding => {
    begin(added(send([1], [(1, 1)])))
    _ = wedding.retouch(1)
    expect outcome([new_job(2, "recalled")]) == "job_is_approved"
    expect outcome([new_job(1, "recalled")]) == "saved"
    expect outcome([new_job(1, "current")]) == "one_current_job"
    expect outcome(["insert into item (order_id, product_id, copy_number) values (1, 1, 2)"])
      == "one_item_for_each_copy"

    expect outcome(["update job set images = '[]'"]) == "sent_is_final"
    expect outcome(["update approval set version = 2"]) == "approval_is_final"
    expect outcome([new_remake("couple")]) == "couple_pays_only_if_late"
    expect outcome([new_remake("studio")]) == "saved"
    expect outcome([new_job(1, "recalled"), new_remake("studio")]) == "replaced_once"
  })
}
