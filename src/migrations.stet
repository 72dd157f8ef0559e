// How the database came to be as it is. For what's in it today, see tables.sql and database.stet.
part of database

// These are the steps of the older builds that the tests upgrade from. Each is named for what the
// next build added.
const before_same_file: List<db.Step> = [
  // Another app has another id, so neither starts on the other's database. Only change it if you
  // copy this project to begin a new app.
  db.app_id("40b46b185c33d09a"),
  idempotency_sql.create_table,
  create_account,
  create_order,
  create_photo,
  revision_is_final,
  create_product,
  one_item_for_each_copy,
  quantity_is_final,
  create_approval,
  approval_is_final,
  create_job,
  job_is_approved,
  sent_is_final,
  create_remake,
  couple_pays_only_if_late,
  add_inspection,
  add_cancellation,
  couple_pays_only_for_late_changes,
  db_rules.drop("couple_pays_only_if_late"),
  remake_replaces_its_own_item,
  replaced_job_has_a_remake,
  remake_has_a_cause,
  remake_costs_the_agreed_price,
  canceled_product_is_not_made,
  charge_is_final,
  charge_only_goes_with_a_recall,
  start_is_final,
  ended_job_is_final,
  price_is_final,
  item_is_final,
  slot_is_final,
  sent_product_gains_no_photo,
  slot_is_kept,
  revision_is_kept,
  approval_is_kept,
  job_is_kept,
  job_is_added_unbegun,
  delivery_is_as_approved,
]

const before_layouts = before_same_file + [version_is_a_new_file]

const before_fixed_token = before_layouts + [
  create_layout,
  product_has_a_layout,
  layout_has_own_photos_once,
  later_layout_is_added_open,
  layout_is_final,
  layout_is_kept,
  job_is_in_approved_layout,
  db_rules.drop("job_is_approved"),
  delivery_is_in_approved_layout,
  db_rules.drop("delivery_is_as_approved"),
  retire_slot_position,
  job_waits_for_a_decision,
  couple_pays_only_for_late_versions,
  couple_pays_only_for_late_layouts,
  db_rules.drop("couple_pays_only_for_late_changes"),
  slot_is_for_the_current_layout,
  db_rules.drop("sent_product_gains_no_photo"),
  charged_versions_stay_late,
  charged_layouts_stay_late,
  start_is_kept,
  db_rules.drop("start_is_final"),
  ended_job_keeps_its_record,
  db_rules.drop("ended_job_is_final"),
]

pub type Migrations {}

// At startup the server runs any of these that it hasn't run before. Add a step at the end, and
// never edit one that has run. If it changes a table, bring tables.sql up to date.
pub Migrations is db.Schema {
  steps = before_fixed_token + [
    admin_has_no_stored_token,
    create_dropped_request,
    drop_is_final,
    drop_is_kept,
    delivered_job_has_no_defect,
    only_a_defect_takes_a_delivery_back,
    each_delivery_is_as_approved,
    db_rules.drop("delivery_is_in_approved_layout"),
    take_back_deliveries,
    check_deliveries,
  ]
}

// ## Changes to tables and their rows

const create_account = db.step(
  "create_account",
  """
    create table account (
      id bigserial primary key,
      name text not null,
      role text not null,
      token_hash bytea unique);
    insert into account (name, role) values ('admin', 'staff')
    """,
)

const create_order = db.step(
  "create_order",
  """
    create table wedding_order (
      id bigserial primary key,
      couple_id bigint not null references account,
      title text not null);
    create index order_by_couple on wedding_order (couple_id, id)
    """,
)

const create_photo = db.step(
  "create_photo",
  """
    create table photo (
      id bigserial primary key,
      order_id bigint not null references wedding_order,
      name text not null,
      unique (order_id, id));
    create table revision (
      order_id bigint not null,
      photo_id bigint not null,
      number bigint not null,
      version bigint,
      sha256 text,
      note text not null,
      at timestamptz not null,
      primary key (order_id, photo_id, number),
      unique (order_id, photo_id, version),
      foreign key (order_id, photo_id) references photo (order_id, id),
      check ((version is null) = (sha256 is null)))
    """,
)

const create_product = db.step(
  "create_product",
  """
    create table product (
      id bigserial primary key,
      order_id bigint not null references wedding_order,
      kind text not null,
      family text not null,
      quantity bigint not null check (quantity >= 1),
      remake_cost_cents bigint not null check (remake_cost_cents >= 0),
      unique (order_id, id));
    create table slot (
      order_id bigint not null,
      product_id bigint not null,
      position bigint not null,
      photo_id bigint not null,
      primary key (order_id, product_id, photo_id),
      unique (order_id, product_id, position),
      foreign key (order_id, product_id) references product (order_id, id),
      foreign key (order_id, photo_id) references photo (order_id, id));
    create table item (
      id bigserial primary key,
      order_id bigint not null,
      product_id bigint not null,
      copy_number bigint not null,
      unique (order_id, id),
      unique (order_id, product_id, copy_number),
      foreign key (order_id, product_id) references product (order_id, id))
    """,
)

const create_approval = db.step(
  "create_approval",
  """
    create table approval (
      id bigserial primary key,
      order_id bigint not null,
      product_id bigint not null,
      photo_id bigint not null,
      version bigint not null,
      revision bigint not null,
      asked_at timestamptz,
      at timestamptz not null,
      foreign key (order_id, product_id, photo_id)
        references slot (order_id, product_id, photo_id),
      foreign key (order_id, photo_id, version)
        references revision (order_id, photo_id, version));
    create index approval_by_slot on approval (order_id, product_id, photo_id, id)
    """,
)

const create_job = db.step(
  "create_job",
  """
    create table batch (
      id bigserial primary key,
      lab text not null,
      sent_at timestamptz not null);
    create table job (
      id bigserial primary key,
      order_id bigint not null,
      item_id bigint not null,
      batch_id bigint not null references batch,
      images jsonb not null,
      state text not null default 'current' check (state in ('current', 'replaced', 'recalled')),
      began_at timestamptz,
      unique (order_id, id),
      foreign key (order_id, item_id) references item (order_id, id));
    create unique index one_current_job on job (order_id, item_id) where state = 'current';
    create index job_by_item on job (order_id, item_id);
    create index job_by_batch on job (batch_id)
    """,
)

const create_remake = db.step(
  "create_remake",
  """
    create table remake (
      order_id bigint not null,
      job_id bigint not null,
      replaces_id bigint not null,
      payer text not null check (payer in ('couple', 'studio', 'lab')),
      cost_cents bigint not null,
      mismatches jsonb not null,
      primary key (order_id, job_id),
      constraint replaced_once unique (order_id, replaces_id),
      foreign key (order_id, job_id) references job (order_id, id),
      foreign key (order_id, replaces_id) references job (order_id, id))
    """,
)

const add_inspection = db.step(
  "add_inspection",
  """
    alter table job
      add column arrived jsonb,
      add column defects text[] not null default array[]::text[],
      add column delivered_at timestamptz,
      add check (state = 'current' or (state = 'replaced') = (began_at is not null)),
      add check (arrived is null or began_at is not null),
      add check (delivered_at is null or arrived is not null)
    """,
)

const add_cancellation =
  db.step("add_cancellation", "alter table product add column canceled_at timestamptz")

// An older build takes a product's slots for its layout, so it must not start.
const create_layout = db.step(
  "create_layout",
  """
    create table layout (
      order_id bigint not null,
      product_id bigint not null,
      number bigint not null,
      photo_ids bigint[] not null,
      state text not null check (state in ('open', 'current', 'superseded', 'declined')),
      proposed_by text check (proposed_by in ('couple', 'studio')),
      at timestamptz,
      primary key (order_id, product_id, number),
      foreign key (order_id, product_id) references product (order_id, id),
      check ((number = 1) = (proposed_by is null) and (number = 1) = (at is null)));
    create unique index one_current_layout on layout (order_id, product_id)
      where state = 'current';
    create unique index one_open_layout on layout (order_id, product_id) where state = 'open';
    insert into layout (order_id, product_id, number, photo_ids, state)
      select order_id, product_id, 1, array_agg(photo_id order by position), 'current'
      from slot group by order_id, product_id
    """,
).block_rollback()

// Layouts hold the order of the pages, so a new slot has no position.
const retire_slot_position =
  db.step("retire_slot_position", "alter table slot alter column position drop not null")

const admin_has_no_stored_token = db.step(
  "admin_has_no_stored_token",
  """
    update account set token_hash = null where id = 1;
    alter table account
      add constraint admin_has_no_stored_token check (id <> 1 or token_hash is null)
    """,
)

const create_dropped_request = db.step(
  "create_dropped_request",
  """
    create table dropped_request (
      order_id bigint not null,
      photo_id bigint not null,
      number bigint not null,
      revision bigint not null,
      kept bigint[] not null,
      primary key (order_id, photo_id, number),
      foreign key (order_id, photo_id, number) references revision (order_id, photo_id, number))
    """,
)

const delivered_job_has_no_defect = db.step(
  "delivered_job_has_no_defect",
  """
    alter table job add constraint delivered_job_has_no_defect
      check (delivered_at is null or cardinality(defects) = 0) not valid
    """,
)

// This includes a replaced job, which comes back if its remake is recalled.
const take_back_deliveries = db.step(
  "take_back_deliveries",
  "update job set delivered_at = null where delivered_at is not null and cardinality(defects) > 0",
)

const check_deliveries =
  db.step("check_deliveries", "alter table job validate constraint delivered_job_has_no_defect")

// ## Rules that were dropped
// None of these is in force. They only stay because a step that has run can't be taken out.

const couple_pays_only_if_late = db_rules.on_insert(
  "couple_pays_only_if_late",
  "remake",
  """
    new.payer <> 'couple' or exists (
      select 1 from job original
      join item on item.order_id = original.order_id and item.id = original.item_id
      join approval on approval.order_id = item.order_id and approval.product_id = item.product_id
      where original.order_id = new.order_id
        and original.id = new.replaces_id
        and approval.asked_at > original.began_at)
    """,
)

const job_is_approved = db_rules.on_insert(
  "job_is_approved",
  "job",
  """
    new.images = (
      select jsonb_agg(
        jsonb_build_object('photo_id', slot.photo_id, 'version', (
          select approval.version from approval
          where approval.order_id = slot.order_id
            and approval.product_id = slot.product_id
            and approval.photo_id = slot.photo_id
          order by approval.id desc limit 1))
        order by slot.position)
      from item join slot on slot.order_id = item.order_id and slot.product_id = item.product_id
      where item.order_id = new.order_id and item.id = new.item_id)
    """,
)

const delivery_is_as_approved = db_rules.on_update(
  "delivery_is_as_approved",
  "job",
  """
    new.delivered_at is not distinct from old.delivered_at or (
      old.delivered_at is null and new.state = 'current' and cardinality(new.defects) = 0
      and new.arrived = (
        select jsonb_agg(
          jsonb_build_object('photo_id', slot.photo_id, 'version', (
            select approval.version from approval
            where approval.order_id = slot.order_id
              and approval.product_id = slot.product_id
              and approval.photo_id = slot.photo_id
            order by approval.id desc limit 1))
          order by slot.position)
        from item join slot on slot.order_id = item.order_id and slot.product_id = item.product_id
        where item.order_id = new.order_id and item.id = new.item_id))
    """,
)

const couple_pays_only_for_late_changes = db_rules.on_insert(
  "couple_pays_only_for_late_changes",
  "remake",
  """
    new.payer <> 'couple' or (
      select bool_or(page.wanted not in (page.sent, page.made)) and bool_and(case
        when (page.made in (page.sent, page.wanted)) is not true then false
        when page.wanted in (page.sent, page.made) then true
        else (page.sent ->> 'version')::bigint is not distinct from (
          select approval.version from approval
          where approval.order_id = new.order_id
            and approval.product_id = item.product_id
            and approval.photo_id = (page.sent ->> 'photo_id')::bigint
            and (approval.version = (page.sent ->> 'version')::bigint
              or (approval.asked_at > original.began_at) is not true)
          order by approval.id desc limit 1)
        end)
      from job original
      join item on item.order_id = original.order_id and item.id = original.item_id
      join job remade on remade.order_id = new.order_id and remade.id = new.job_id
      cross join lateral (
        select jsonb_array_elements(original.images) as sent,
          jsonb_array_elements(coalesce(original.arrived, original.images)) as made,
          jsonb_array_elements(remade.images) as wanted) page
      where original.order_id = new.order_id
        and original.id = new.replaces_id
        and cardinality(original.defects) = 0)
    """,
)

const sent_product_gains_no_photo = db_rules.on_insert(
  "sent_product_gains_no_photo",
  "slot",
  """
    not exists (
      select 1 from item
      join job on job.order_id = item.order_id and job.item_id = item.id
      where item.order_id = new.order_id and item.product_id = new.product_id)
    """,
)

const start_is_final =
  db_rules.on_update("start_is_final", "job", "old.began_at is null or new.began_at = old.began_at")

const ended_job_is_final = db_rules.on_update(
  "ended_job_is_final",
  "job",
  """
    old.state = 'current' or (old.state = 'replaced' and new.state = 'current'
      and new.arrived is not distinct from old.arrived and new.defects = old.defects)
    """,
)

const delivery_is_in_approved_layout = db_rules.on_update(
  "delivery_is_in_approved_layout",
  "job",
  """
    new.delivered_at is not distinct from old.delivered_at or (
      old.delivered_at is null and new.state = 'current' and cardinality(new.defects) = 0
      and new.arrived = (
        select jsonb_agg(
          jsonb_build_object('photo_id', page.photo_id, 'version', (
            select approval.version from approval
            where approval.order_id = layout.order_id
              and approval.product_id = layout.product_id
              and approval.photo_id = page.photo_id
            order by approval.id desc limit 1))
          order by page.position)
        from item
        join layout on layout.order_id = item.order_id and layout.product_id = item.product_id
        cross join unnest(layout.photo_ids) with ordinality page (photo_id, position)
        where item.order_id = new.order_id and item.id = new.item_id
          and layout.state = 'current'))
    """,
)
