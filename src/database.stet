// The tables, and the rules that the database itself keeps.
import server/db
import server/db_rules
import server/idempotency_sql

pub type Migrations {}

// At startup the server runs any of these that it hasn't run before. To change a table, add a step
// at the end, and never edit one that has run.
pub Migrations is db.Schema {
  steps = [
    // Another app has another id, so neither starts on the other's database. Only change it if you
    // copy this project to begin a new app.
    db.app_id("40b46b185c33d09a"),
    idempotency_sql.create_table,
    db.step(
      "create_account",
      """
        create table account (
          id bigserial primary key,
          name text not null,
          role text not null,
          token_hash bytea unique);
        insert into account (name, role) values ('admin', 'staff')
        """,
    ),
    db.step(
      "create_order",
      """
        create table wedding_order (
          id bigserial primary key,
          couple_id bigint not null references account,
          title text not null);
        create index order_by_couple on wedding_order (couple_id, id)
        """,
    ),
    db.step(
      "create_photo",
      """
        create table photo (
          id bigserial primary key,
          order_id bigint not null references wedding_order,
          name text not null,
          unique (order_id, id));
        create table revision (
          order_id bigint not null,
          photo_id bigint not null,
          number bigint not null,
          version bigint,
          sha256 text,
          note text not null,
          at timestamptz not null,
          primary key (order_id, photo_id, number),
          unique (order_id, photo_id, version),
          foreign key (order_id, photo_id) references photo (order_id, id),
          check ((version is null) = (sha256 is null)))
        """,
    ),
    db_rules.on_update("revision_is_final", "revision", "false"),
    db.step(
      "create_product",
      """
        create table product (
          id bigserial primary key,
          order_id bigint not null references wedding_order,
          kind text not null,
          family text not null,
          quantity bigint not null check (quantity >= 1),
          remake_cost_cents bigint not null check (remake_cost_cents >= 0),
          unique (order_id, id));
        create table slot (
          order_id bigint not null,
          product_id bigint not null,
          position bigint not null,
          photo_id bigint not null,
          primary key (order_id, product_id, photo_id),
          unique (order_id, product_id, position),
          foreign key (order_id, product_id) references product (order_id, id),
          foreign key (order_id, photo_id) references photo (order_id, id));
        create table item (
          id bigserial primary key,
          order_id bigint not null,
          product_id bigint not null,
          copy_number bigint not null,
          unique (order_id, id),
          unique (order_id, product_id, copy_number),
          foreign key (order_id, product_id) references product (order_id, id))
        """,
    ),
    db_rules.always(
      "one_item_for_each_copy",
      "product",
      """
        quantity = (
          select count(*) from item
          where item.order_id = product.order_id and item.product_id = product.id)
        """,
    ),
    db_rules.on_update("quantity_is_final", "product", "new.quantity = old.quantity"),
    db.step(
      "create_approval",
      """
        create table approval (
          id bigserial primary key,
          order_id bigint not null,
          product_id bigint not null,
          photo_id bigint not null,
          version bigint not null,
          revision bigint not null,
          asked_at timestamptz,
          at timestamptz not null,
          foreign key (order_id, product_id, photo_id)
            references slot (order_id, product_id, photo_id),
          foreign key (order_id, photo_id, version)
            references revision (order_id, photo_id, version));
        create index approval_by_slot on approval (order_id, product_id, photo_id, id)
        """,
    ),
    db_rules.on_update("approval_is_final", "approval", "false"),
    db.step(
      "create_job",
      """
        create table batch (
          id bigserial primary key,
          lab text not null,
          sent_at timestamptz not null);
        create table job (
          id bigserial primary key,
          order_id bigint not null,
          item_id bigint not null,
          batch_id bigint not null references batch,
          images jsonb not null,
          state text not null default 'current' check (state in ('current', 'replaced', 'recalled')),
          began_at timestamptz,
          unique (order_id, id),
          foreign key (order_id, item_id) references item (order_id, id));
        create unique index one_current_job on job (order_id, item_id) where state = 'current';
        create index job_by_item on job (order_id, item_id);
        create index job_by_batch on job (batch_id)
        """,
    ),
    db_rules.on_insert(
      "job_is_approved",
      "job",
      """
        new.images = (
          select jsonb_agg(
            jsonb_build_object('photo_id', slot.photo_id, 'version', (
              select approval.version from approval
              where approval.order_id = slot.order_id
                and approval.product_id = slot.product_id
                and approval.photo_id = slot.photo_id
              order by approval.id desc limit 1))
            order by slot.position)
          from item join slot on slot.order_id = item.order_id and slot.product_id = item.product_id
          where item.order_id = new.order_id and item.id = new.item_id)
        """,
    ),
    db_rules.on_update(
      "sent_is_final",
      "job",
      "new.images = old.images and new.item_id = old.item_id",
    ),
    db.step(
      "create_remake",
      """
        create table remake (
          order_id bigint not null,
          job_id bigint not null,
          replaces_id bigint not null,
          payer text not null check (payer in ('couple', 'studio', 'lab')),
          cost_cents bigint not null,
          mismatches jsonb not null,
          primary key (order_id, job_id),
          constraint replaced_once unique (order_id, replaces_id),
          foreign key (order_id, job_id) references job (order_id, id),
          foreign key (order_id, replaces_id) references job (order_id, id))
        """,
    ),
    db_rules.on_insert(
      "couple_pays_only_if_late",
      "remake",
      """
        new.payer <> 'couple' or exists (
          select 1 from job original
          join item on item.order_id = original.order_id and item.id = original.item_id
          join approval on approval.order_id = item.order_id and approval.product_id = item.product_id
          where original.order_id = new.order_id
            and original.id = new.replaces_id
            and approval.asked_at > original.began_at)
        """,
    ),
    db.step(
      "add_inspection",
      """
        alter table job
          add column arrived jsonb,
          add column defects text[] not null default array[]::text[],
          add column delivered_at timestamptz,
          add check (state = 'current' or (state = 'replaced') = (began_at is not null)),
          add check (arrived is null or began_at is not null),
          add check (delivered_at is null or arrived is not null)
        """,
    ),
    db.step("add_cancellation", "alter table product add column canceled_at timestamptz"),
    // This compares three lists, page by page: what was sent, what was made of it, and what's
    // approved now, which is what the remake has. Some page has to be out of date, and none may be
    // misprinted. On each that's out of date, the approvals since the one that was sent are all
    // late.
    db_rules.on_insert(
      "couple_pays_only_for_late_changes",
      "remake",
      """
        new.payer <> 'couple' or (
          select bool_or(page.wanted not in (page.sent, page.made)) and bool_and(case
            when (page.made in (page.sent, page.wanted)) is not true then false
            when page.wanted in (page.sent, page.made) then true
            else (page.sent ->> 'version')::bigint is not distinct from (
              select approval.version from approval
              where approval.order_id = new.order_id
                and approval.product_id = item.product_id
                and approval.photo_id = (page.sent ->> 'photo_id')::bigint
                and (approval.version = (page.sent ->> 'version')::bigint
                  or (approval.asked_at > original.began_at) is not true)
              order by approval.id desc limit 1)
            end)
          from job original
          join item on item.order_id = original.order_id and item.id = original.item_id
          join job remade on remade.order_id = new.order_id and remade.id = new.job_id
          cross join lateral (
            select jsonb_array_elements(original.images) as sent,
              jsonb_array_elements(coalesce(original.arrived, original.images)) as made,
              jsonb_array_elements(remade.images) as wanted) page
          where original.order_id = new.order_id
            and original.id = new.replaces_id
            and cardinality(original.defects) = 0)
        """,
    ),
    db_rules.drop("couple_pays_only_if_late"),
    // With one_current_job, these two make an item's jobs that weren't recalled into one chain,
    // which ends in its current job and has one charge for each link.
    db_rules.always(
      "remake_replaces_its_own_item",
      "remake",
      """
        exists (
          select 1 from job original, job remade
          where original.order_id = remake.order_id and original.id = remake.replaces_id
            and remade.order_id = remake.order_id and remade.id = remake.job_id
            and remade.item_id = original.item_id and remade.id > original.id
            and original.state = 'replaced' and remade.state <> 'recalled')
        """,
    ),
    db_rules.always(
      "replaced_job_has_a_remake",
      "job",
      """
        state <> 'replaced' or exists (
          select 1 from remake where remake.order_id = job.order_id and remake.replaces_id = job.id)
        """,
    ),
    db_rules.on_insert("remake_has_a_cause", "remake", "jsonb_array_length(new.mismatches) > 0"),
    db_rules.on_insert(
      "remake_costs_the_agreed_price",
      "remake",
      """
        new.cost_cents = (
          select product.remake_cost_cents from job
          join item on item.order_id = job.order_id and item.id = job.item_id
          join product on product.order_id = item.order_id and product.id = item.product_id
          where job.order_id = new.order_id and job.id = new.job_id)
        """,
    ),
    db_rules.always(
      "canceled_product_is_not_made",
      "product",
      """
        canceled_at is null or not exists (
          select 1 from item
          join job on job.order_id = item.order_id and job.item_id = item.id
          where item.order_id = product.order_id and item.product_id = product.id
            and job.state = 'current')
        """,
    ),
    // The rules above check a row as it's added. These keep it, and all that it was checked
    // against, from changing afterward.
    db_rules.on_update("charge_is_final", "remake", "false"),
    db_rules.on_delete(
      "charge_only_goes_with_a_recall",
      "remake",
      """
        exists (
          select 1 from job
          where job.order_id = old.order_id and job.id = old.job_id and job.state = 'recalled')
        """,
    ),
    db_rules.on_update(
      "start_is_final",
      "job",
      "old.began_at is null or new.began_at = old.began_at",
    ),
    // All that can happen to one is that it comes back, when its remake is recalled.
    db_rules.on_update(
      "ended_job_is_final",
      "job",
      """
        old.state = 'current' or (old.state = 'replaced' and new.state = 'current'
          and new.arrived is not distinct from old.arrived and new.defects = old.defects)
        """,
    ),
    db_rules.on_update(
      "price_is_final",
      "product",
      "new.remake_cost_cents = old.remake_cost_cents",
    ),
    db_rules.on_update("item_is_final", "item", "false"),
    db_rules.on_update("slot_is_final", "slot", "false"),
    db_rules.on_insert(
      "sent_product_gains_no_photo",
      "slot",
      """
        not exists (
          select 1 from item
          join job on job.order_id = item.order_id and job.item_id = item.id
          where item.order_id = new.order_id and item.product_id = new.product_id)
        """,
    ),
    db_rules.on_delete("slot_is_kept", "slot", "false"),
    db_rules.on_delete("revision_is_kept", "revision", "false"),
    db_rules.on_delete("approval_is_kept", "approval", "false"),
    db_rules.on_delete("job_is_kept", "job", "false"),
    db_rules.on_insert("job_is_added_unbegun", "job", "new.began_at is null"),
    db_rules.on_update(
      "delivery_is_as_approved",
      "job",
      """
        new.delivered_at is not distinct from old.delivered_at or (
          old.delivered_at is null and new.state = 'current' and cardinality(new.defects) = 0
          and new.arrived = (
            select jsonb_agg(
              jsonb_build_object('photo_id', slot.photo_id, 'version', (
                select approval.version from approval
                where approval.order_id = slot.order_id
                  and approval.product_id = slot.product_id
                  and approval.photo_id = slot.photo_id
                order by approval.id desc limit 1))
              order by slot.position)
            from item join slot on slot.order_id = item.order_id and slot.product_id = item.product_id
            where item.order_id = new.order_id and item.id = new.item_id))
        """,
    ),
    // This isn't a unique index, since the duplicates that were saved before it stay.
    db_rules.on_insert(
      "version_is_a_new_file",
      "revision",
      """
        not exists (
          select 1 from revision other
          where other.order_id = new.order_id and other.photo_id = new.photo_id
            and other.sha256 = new.sha256 and other.number <> new.number)
        """,
    ),
    // An older build takes a product's slots for its layout, so it must not start.
    db.step(
      "create_layout",
      """
        create table layout (
          order_id bigint not null,
          product_id bigint not null,
          number bigint not null,
          photo_ids bigint[] not null,
          state text not null check (state in ('open', 'current', 'superseded', 'declined')),
          proposed_by text check (proposed_by in ('couple', 'studio')),
          at timestamptz,
          primary key (order_id, product_id, number),
          foreign key (order_id, product_id) references product (order_id, id),
          check ((number = 1) = (proposed_by is null) and (number = 1) = (at is null)));
        create unique index one_current_layout on layout (order_id, product_id)
          where state = 'current';
        create unique index one_open_layout on layout (order_id, product_id) where state = 'open';
        insert into layout (order_id, product_id, number, photo_ids, state)
          select order_id, product_id, 1, array_agg(photo_id order by position), 'current'
          from slot group by order_id, product_id
        """,
    ).block_rollback(),
    db_rules.always(
      "product_has_a_layout",
      "product",
      """
        exists (
          select 1 from layout
          where layout.order_id = product.order_id and layout.product_id = product.id
            and layout.state = 'current')
        """,
    ),
    db_rules.on_insert(
      "layout_has_own_photos_once",
      "layout",
      """
        cardinality(new.photo_ids) = (
          select count(*) from photo
          where photo.order_id = new.order_id and photo.id = any(new.photo_ids))
        """,
    ),
    db_rules.on_insert(
      "later_layout_is_added_open",
      "layout",
      "new.number = 1 or new.state = 'open'",
    ),
    // All that can happen to one is that it's decided, and then superseded.
    db_rules.on_update(
      "layout_is_final",
      "layout",
      """
        (new.order_id, new.product_id, new.number, new.photo_ids, new.proposed_by, new.at)
          is not distinct from
          (old.order_id, old.product_id, old.number, old.photo_ids, old.proposed_by, old.at)
        and (old.state, new.state)
          in (('open', 'current'), ('open', 'declined'), ('current', 'superseded'))
        """,
    ),
    db_rules.on_delete("layout_is_kept", "layout", "false"),
    db_rules.on_insert(
      "job_is_in_approved_layout",
      "job",
      """
        new.images = (
          select jsonb_agg(
            jsonb_build_object('photo_id', page.photo_id, 'version', (
              select approval.version from approval
              where approval.order_id = layout.order_id
                and approval.product_id = layout.product_id
                and approval.photo_id = page.photo_id
              order by approval.id desc limit 1))
            order by page.position)
          from item
          join layout on layout.order_id = item.order_id and layout.product_id = item.product_id
          cross join unnest(layout.photo_ids) with ordinality page (photo_id, position)
          where item.order_id = new.order_id and item.id = new.item_id and layout.state = 'current')
        """,
    ),
    db_rules.drop("job_is_approved"),
    db_rules.on_update(
      "delivery_is_in_approved_layout",
      "job",
      """
        new.delivered_at is not distinct from old.delivered_at or (
          old.delivered_at is null and new.state = 'current' and cardinality(new.defects) = 0
          and new.arrived = (
            select jsonb_agg(
              jsonb_build_object('photo_id', page.photo_id, 'version', (
                select approval.version from approval
                where approval.order_id = layout.order_id
                  and approval.product_id = layout.product_id
                  and approval.photo_id = page.photo_id
                order by approval.id desc limit 1))
              order by page.position)
            from item
            join layout on layout.order_id = item.order_id and layout.product_id = item.product_id
            cross join unnest(layout.photo_ids) with ordinality page (photo_id, position)
            where item.order_id = new.order_id and item.id = new.item_id
              and layout.state = 'current'))
        """,
    ),
    db_rules.drop("delivery_is_as_approved"),
    // A slot now only says that a product has, or has had, a photo. Its approvals refer to that.
    // Nothing reads its position any more, so a later release can drop that column.
    db.step("retire_slot_position", "alter table slot alter column position drop not null"),
    db_rules.on_insert(
      "job_waits_for_a_decision",
      "job",
      """
        not exists (
          select 1 from item
          join layout on layout.order_id = item.order_id and layout.product_id = item.product_id
          where item.order_id = new.order_id and item.id = new.item_id and layout.state = 'open')
        """,
    ),
    // Like couple_pays_only_for_late_changes, but it finds each page in the remake by its photo. In
    // another layout no page need be out of date, and the item has to have been made just as sent.
    db_rules.on_insert(
      "couple_pays_only_for_late_versions",
      "remake",
      """
        new.payer <> 'couple' or (
          select pages.are_late and case
            when jsonb_path_query_array(original.images, '$[*].photo_id')
              = jsonb_path_query_array(remade.images, '$[*].photo_id') then pages.is_any_outdated
            else coalesce(original.arrived, original.images) = original.images
            end
          from job original
          join item on item.order_id = original.order_id and item.id = original.item_id
          join job remade on remade.order_id = new.order_id and remade.id = new.job_id
          cross join lateral (
            select bool_or(wanted.image not in (page.sent, page.made)) as is_any_outdated,
              bool_and(case
                when (page.made in (page.sent, wanted.image)) is not true then false
                when wanted.image is null or wanted.image in (page.sent, page.made) then true
                else (page.sent ->> 'version')::bigint is not distinct from (
                  select approval.version from approval
                  where approval.order_id = new.order_id
                    and approval.product_id = item.product_id
                    and approval.photo_id = (page.sent ->> 'photo_id')::bigint
                    and (approval.version = (page.sent ->> 'version')::bigint
                      or (approval.asked_at > original.began_at) is not true)
                  order by approval.id desc limit 1)
                end) as are_late
            from (
              select jsonb_array_elements(original.images) as sent,
                jsonb_array_elements(coalesce(original.arrived, original.images)) as made) page
            left join jsonb_array_elements(remade.images) wanted (image)
              on wanted.image -> 'photo_id' = page.sent -> 'photo_id') pages
          where original.order_id = new.order_id
            and original.id = new.replaces_id
            and cardinality(original.defects) = 0)
        """,
    ),
    // Going back through the accepted layouts, the original's comes before any that isn't the
    // couple's late change.
    db_rules.on_insert(
      "couple_pays_only_for_late_layouts",
      "remake",
      """
        new.payer <> 'couple' or (
          select layout.photo_ids = sent.photo_ids
          from job original
          join item on item.order_id = original.order_id and item.id = original.item_id
          join layout on layout.order_id = item.order_id and layout.product_id = item.product_id
          cross join lateral (
            select array_agg((page.image ->> 'photo_id')::bigint order by page.position) as photo_ids
            from jsonb_array_elements(original.images) with ordinality page (image, position)) sent
          where original.order_id = new.order_id
            and original.id = new.replaces_id
            and layout.state in ('current', 'superseded')
            and (layout.photo_ids = sent.photo_ids
              or (layout.proposed_by = 'couple' and layout.at > original.began_at) is not true)
          order by layout.number desc limit 1)
        """,
    ),
    db_rules.drop("couple_pays_only_for_late_changes"),
    db_rules.on_insert(
      "slot_is_for_the_current_layout",
      "slot",
      """
        exists (
          select 1 from layout
          where layout.order_id = new.order_id and layout.product_id = new.product_id
            and layout.state = 'current' and new.photo_id = any(layout.photo_ids))
        """,
    ),
    db_rules.drop("sent_product_gains_no_photo"),
    // A start can be corrected, so the next two rules keep what the couple's charges rest on. Each
    // finds the last change from before the remake was sent, and goes back from there to what the
    // original had. No late change after that may stop being late.
    db_rules.on_update(
      "charged_versions_stay_late",
      "job",
      """
        (new.began_at > old.began_at) is not true or not exists (
          select 1 from remake
          join job remade on remade.order_id = remake.order_id and remade.id = remake.job_id
          join batch on batch.id = remade.batch_id
          join item on item.order_id = remade.order_id and item.id = remade.item_id
          cross join jsonb_to_recordset(remake.mismatches) page (photo_id bigint, sent bigint)
          cross join lateral (
            select coalesce(max(id), 0) as id from approval
            where order_id = item.order_id and product_id = item.product_id
              and photo_id = page.photo_id and version = page.sent
              and id < (
                select max(id) from approval
                where order_id = item.order_id and product_id = item.product_id
                  and photo_id = page.photo_id and version <> page.sent
                  and asked_at < batch.sent_at)) as_sent
          where remake.order_id = new.order_id and remake.replaces_id = new.id
            and remake.payer = 'couple'
            and new.began_at >= (
              select min(asked_at) from approval
              where order_id = item.order_id and product_id = item.product_id
                and photo_id = page.photo_id and version <> page.sent
                and id > as_sent.id and asked_at > old.began_at))
        """,
    ),
    db_rules.on_update(
      "charged_layouts_stay_late",
      "job",
      """
        (new.began_at > old.began_at) is not true or not exists (
          select 1 from remake
          join job remade on remade.order_id = remake.order_id and remade.id = remake.job_id
          join batch on batch.id = remade.batch_id
          join item on item.order_id = remade.order_id and item.id = remade.item_id
          cross join lateral (
            select array_agg((page.image ->> 'photo_id')::bigint order by page.position) as photo_ids
            from jsonb_array_elements(new.images) with ordinality page (image, position)) sent
          cross join lateral (
            select coalesce(max(number), 0) as number from layout
            where order_id = item.order_id and product_id = item.product_id
              and state in ('current', 'superseded') and photo_ids = sent.photo_ids
              and number < (
                select max(number) from layout
                where order_id = item.order_id and product_id = item.product_id
                  and state in ('current', 'superseded') and photo_ids <> sent.photo_ids
                  and at < batch.sent_at)) as_sent
          where remake.order_id = new.order_id and remake.replaces_id = new.id
            and remake.payer = 'couple'
            and remake.mismatches @> jsonb_build_array(jsonb_build_object('cause', 'late_layout_change'))
            and new.began_at >= (
              select min(at) from layout
              where order_id = item.order_id and product_id = item.product_id
                and state in ('current', 'superseded') and photo_ids <> sent.photo_ids
                and number > as_sent.number and at > old.began_at))
        """,
    ),
    db_rules.on_update("start_is_kept", "job", "old.began_at is null or new.began_at is not null"),
    db_rules.drop("start_is_final"),
    // All that can happen to a replaced job is that its start is corrected, or that it comes back.
    db_rules.on_update(
      "ended_job_keeps_its_record",
      "job",
      """
        old.state = 'current' or (old.state = 'replaced' and new.state <> 'recalled'
          and new.batch_id = old.batch_id
          and new.arrived is not distinct from old.arrived and new.defects = old.defects)
        """,
    ),
    db_rules.drop("ended_job_is_final"),
    // Account 1's one token is ADMIN_TOKEN, and every other account's is its `token_hash`.
    db.step(
      "admin_has_no_stored_token",
      """
        update account set token_hash = null where id = 1;
        alter table account
          add constraint admin_has_no_stored_token check (id <> 1 or token_hash is null)
        """,
    ),
    // A request that the couple dropped in every product that had its photo, when that had had
    // `revision` entries. `kept` is the versions that those products were left with.
    db.step(
      "create_dropped_request",
      """
        create table dropped_request (
          order_id bigint not null,
          photo_id bigint not null,
          number bigint not null,
          revision bigint not null,
          kept bigint[] not null,
          primary key (order_id, photo_id, number),
          foreign key (order_id, photo_id, number) references revision (order_id, photo_id, number))
        """,
    ),
    db_rules.on_update("drop_is_final", "dropped_request", "false"),
    db_rules.on_delete("drop_is_kept", "dropped_request", "false"),
    // So a job that's marked delivered has been delivered since a defect was last found in it.
    db.step(
      "delivered_job_has_no_defect",
      """
        alter table job add constraint delivered_job_has_no_defect
          check (delivered_at is null or cardinality(defects) = 0) not valid
        """,
    ),
    db_rules.on_update(
      "only_a_defect_takes_a_delivery_back",
      "job",
      "old.delivered_at is null or new.delivered_at is not null or cardinality(new.defects) > 0",
    ),
    // Like delivery_is_in_approved_layout, but it leaves taking one back to the rule above.
    db_rules.on_update(
      "each_delivery_is_as_approved",
      "job",
      """
        new.delivered_at is null or new.delivered_at is not distinct from old.delivered_at or (
          old.delivered_at is null and new.state = 'current' and cardinality(new.defects) = 0
          and new.arrived = (
            select jsonb_agg(
              jsonb_build_object('photo_id', page.photo_id, 'version', (
                select approval.version from approval
                where approval.order_id = layout.order_id
                  and approval.product_id = layout.product_id
                  and approval.photo_id = page.photo_id
                order by approval.id desc limit 1))
              order by page.position)
            from item
            join layout on layout.order_id = item.order_id and layout.product_id = item.product_id
            cross join unnest(layout.photo_ids) with ordinality page (photo_id, position)
            where item.order_id = new.order_id and item.id = new.item_id
              and layout.state = 'current'))
        """,
    ),
    db_rules.drop("delivery_is_in_approved_layout"),
    // This includes a replaced job, which comes back if its remake is recalled.
    db.step(
      "take_back_deliveries",
      "update job set delivered_at = null where delivered_at is not null and cardinality(defects) > 0",
    ),
    db.step("check_deliveries", "alter table job validate constraint delivered_job_has_no_defect"),
  ]
}
