// The database refuses these writes itself, whichever route might one day send them.
import keys
import sql
import server/scenarios
import server/test_db
import ./studio { added, begin, send, with_print }

with scenarios
with Keys, keys.KeyChecks = studio.fake_keys()

fn is_refused(statement: Sql) -> Bool {
  with db.Pool = db.new_pool(), db.Db = test_db.of_scene() {
    _ = db.execute(db.unchecked(statement)) catch _ { return true }
  }

  false
}

fn new_job(version: Int, state: Str) -> Sql {
  """
    insert into job (order_id, item_id, batch_id, state, images)
    values (1, 1, 1, {state},
      jsonb_build_array(jsonb_build_object('photo_id', 1, 'version', {version}::int)))
    """
}

fn new_remake(payer: Str) -> Sql {
  """
    insert into remake (order_id, job_id, replaces_id, payer, cost_cents, mismatches)
    select 1, max(id), 1, {payer}, 1, '[]' from job
    """
}

test "the database refuses an unapproved job, a second copy and an unfair charge" {
  with_print(wedding => {
    begin(added(send([1], [(1, 1)])))
    _ = wedding.retouch(1)
    expect is_refused(new_job(2, "recalled")) and not is_refused(new_job(1, "recalled"))
    expect is_refused(new_job(1, "current"))
    expect is_refused("insert into item (order_id, product_id, copy_number) values (1, 1, 2)")
    expect is_refused("update job set images = '[]'")
    expect is_refused("update approval set version = 2")
    expect is_refused(new_remake("couple")) and not is_refused(new_remake("studio"))

    expect not is_refused(new_job(1, "recalled"))
    expect is_refused(new_remake("studio"))
  })
}
