import keys
import sql
import server/scenarios
import server/test_db
import ./main
import ./studio { with_server }

with scenarios
with Keys, keys.KeyChecks = studio.fake_keys()

// ## What the migrations come to

const rules_file: Str = embed "database.stet"

test "the rules in database.stet are just those that are in force" {
  declared = rules_file.lines().filter_map(line => (try line.strip_prefix("const ")).cut(' ').0)
  with_server(() => {
    in_force = test_db.rows("""
      select distinct substring(tgname from '^st_rule_(.*)_[0-9]+$') from pg_trigger
      where not tgisinternal order by 1
      """)

    expect in_force.map(row => row[0] else "a trigger that isn't a rule") == declared.sorted()
  })
}

const tables_file: Sql = embed "tables.sql"

// Each column, constraint and index of the scene's database, apart from the library's.
fn catalog() -> List<List<Text?>> {
  test_db.rows("""
    with ours as (
      select oid, relname from pg_class
      where relnamespace = 'public'::regnamespace and relkind = 'r'
        and relname not in ('acted_once', 'st_step', 'st_rule_turns'))
    select relname, concat_ws(' ', column_name, udt_name, is_nullable, column_default)
    from ours join information_schema.columns on table_name = relname and table_schema = 'public'
    union all
    select relname, conname || ' ' || pg_get_constraintdef(pg_constraint.oid)
    from ours join pg_constraint on conrelid = ours.oid and contype <> 't'
    union all
    select relname, pg_get_indexdef(indexrelid) from ours join pg_index on indrelid = ours.oid
    order by 1, 2
    """)
}

test "the tables in tables.sql are just those that the migrations make" {
  var listed = List<List<Text?>>()
  test_db.run(main.main, [], autostart: false, existing: [tables_file], scene: () => {
    listed = catalog()
  })

  with_server(() => { expect not listed.is_empty() and catalog() == listed })
}
