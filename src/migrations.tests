import keys
import sql
import server/scenarios
import server/test_db
import ./main
import ./studio { Wedding, added, begin, p, q, send, staff, with_server, with_token }

with scenarios
with Keys, keys.KeyChecks = studio.fake_keys()

// ## What the migrations come to

const rules_file: Str = embed "database.stet"

test "the rules in database.stet are just those that are in force" {
  declared = rules_file.lines().filter_map(line => (try line.strip_prefix("const ")).cut(' ').0)
  with_server(() => {
    in_force = test_db.rows("""
      select distinct substring(tgname from '^st_rule_(.*)_[0-9]+$') from pg_trigger
      where not tgisinternal order by 1
      """)

    expect in_force.map(row => row[0] else "a trigger that isn't a rule") == declared.sorted()
  })
}

const tables_file: Sql = embed "tables.sql"

// Each column, constraint and index of the scene's database, apart from the library's.
fn catalog() -> List<List<Text?>> {
  test_db.rows("""
    with ours as (
      select oid, relname from pg_class
      where relnamespace = 'public'::regnamespace and relkind = 'r'
        and relname not in ('acted_once', 'st_step', 'st_rule_turns'))
    select relname, concat_ws(' ', column_name, udt_name, is_nullable, column_default)
    from ours join information_schema.columns on table_name = relname and table_schema = 'public'
    union all
    select relname, conname || ' ' || pg_get_constraintdef(pg_constraint.oid)
    from ours join pg_constraint on conrelid = ours.oid and contype <> 't'
    union all
    select relname, pg_get_indexdef(indexrelid) from ours join pg_index on indrelid = ours.oid
    order by 1, 2
    """)
}

test "the tables in tables.sql are just those that the migrations make" {
  var listed = List<List<Text?>>()
  test_db.run(main.main, [], autostart: false, existing: [tables_file], scene: () => {
    listed = catalog()
  })

  with_server(() => { expect not listed.is_empty() and catalog() == listed })
}

// ## Upgrades

// Runs a scene on a database that an older build left with these rows. Each statement is one
// transaction.
fn with_old_database(steps: [db.Step], rows: [Sql], scene: fn()) {
  test_db.run(main.main, steps, inserts: rows, scene: scene)
}

// Order 1 has photos p and q, each with one version.
const old_order: Sql = """
  do $$ begin
  insert into account (name, role) values ('ann', 'couple');
  insert into wedding_order (couple_id, title) values (2, 'June');
  insert into photo (order_id, name) values (1, 'P'), (1, 'Q');
  insert into revision select 1, id, 1, 1, repeat('ab', 32), '', now() from photo;
  end $$
  """

// Product 1 is an approved album of q and then p, with items 1 and 2. Builds before layouts kept
// the order of its pages in its slots.
const old_album: Sql = """
  do $$ begin
  insert into product values (1, 1, 'main_album', 'Couple', 2, 9000);
  insert into item values (1, 1, 1, 1), (2, 1, 1, 2);
  if to_regclass('layout') is null then
    insert into slot (order_id, product_id, position, photo_id) values (1, 1, 2, 1), (1, 1, 1, 2);
  else
    insert into layout values (1, 1, 1, array[2, 1], 'current');
    insert into slot (order_id, product_id, photo_id) select 1, 1, id from photo;
  end if;
  insert into approval (order_id, product_id, photo_id, version, revision, at)
    select 1, 1, id, 1, 1, now() from photo;
  end $$
  """

const pages: List<(Int, Int)> = [(q, 1), (p, 1)]

// The old couple has no token, so staff read their order.
fn old_wedding() -> Wedding { Wedding { couple: staff(), id: 1, path: "/orders/1" } }

test "a file that was saved twice before that was refused stays, and its earliest version is named" {
  twice: Sql = """
    insert into revision select 1, 1, n, n, repeat('cd', 32), '', now()
    from generate_series(3, 2, -1) n
    """

  with_old_database(before_same_file, [old_order, twice], () => {
    wedding = old_wedding()
    expect wedding.upload(p, "cd".repeat(32)).text_at("error").ends_with("version 2")
    expect wedding.revision(p) == 3 and wedding.retouch(p) == 4
  })
}

test "a product that was saved before there were layouts has its photos as layout 1" {
  with_old_database(before_layouts, [old_order, old_album], () => {
    wedding = old_wedding()
    expect staff().get("/orders/1/products/1/layouts").json_at("items")
      == `[{"number":1,"photo_ids":[2,1],"state":"current"}]`

    begin(added(send([1], pages)))
    expect wedding.inspect(1, pages).status() == 200 and wedding.deliver(1).status() == 204
  })
}

test "a token that an older build gave the first staff account is ended, and no other is" {
  old_rows: List<Sql> = [
    "insert into account (name, role) values ('sam', 'staff')",
    "update account set token_hash = sha256(convert_to('an old token for ' || name, 'utf8'))",
  ]

  with_old_database(before_fixed_token, old_rows, () => {
    expect with_token("sam", "an old token for sam").get("/orders").status() == 200
    expect with_token("someone", "an old token for admin").get("/orders").status() == 401
    expect staff().get("/batches").status() == 200
  })
}

type Loss = still_due | remade

test "a loss that an older build recorded takes the delivery back, and no other is taken back" {
  loss = each(Loss.all)

  // Jobs 1 and 2 were delivered, and job 1 was then lost.
  var old_rows: List<Sql> = [
    old_order,
    old_album,
    "insert into batch (lab, sent_at) values ('Acme', now())",
    """
      insert into job (order_id, item_id, batch_id, images)
      select 1, id, 1, '[\{"photo_id":2,"version":1\},\{"photo_id":1,"version":1\}]'
      from item order by id
      """,
    "update job set began_at = now(), arrived = images, delivered_at = now()",
    "update job set arrived = '[]', defects = array['lost_in_transit'] where id = 1",
  ]

  if loss is :remade {
    old_rows.push("""
      do $$ begin
      update job set state = 'replaced' where id = 1;
      insert into job (order_id, item_id, batch_id, images) select 1, 1, 1, images from job limit 1;
      insert into remake values (1, 3, 1, 'lab', 9000, '[\{"cause":"lost_in_transit"\}]');
      end $$
      """)
  }

  // These are the steps of the last build that kept such a delivery.
  with_old_database(before_fixed_token, old_rows, () => {
    wedding = old_wedding()
    if loss is :remade {
      expect wedding.costs() == (0, 0, 9000) and wedding.recall(3).status() == 204
    }

    expect wedding.status(2) == "delivered"
    expect wedding.due() == ["item 1: lab pays for lost_in_transit"]
    wedding.deliver_again(pages)
  })
}
