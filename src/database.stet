// The rules that the database itself checks before each commit. Every rule in this file is in
// force. tables.sql has today's tables with their constraints, and migrations.stet has the history.
//
// Many only check a row as it's added. Those with "is_final" or "is_kept" in their names then keep
// it, and what it was checked against, from being changed or removed.
//
// Each rule is a migration, so never edit one that has run. To change it, add one under a new name,
// drop the old one, and move that to the end of migrations.stet.
import server/db
import server/db_rules
import server/idempotency_sql

part migrations

// ## Photos and approvals

// This isn't a unique index, since the duplicates that were saved before it stay.
const version_is_a_new_file = db_rules.on_insert(
  "version_is_a_new_file",
  "revision",
  """
    not exists (
      select 1 from revision other
      where other.order_id = new.order_id and other.photo_id = new.photo_id
        and other.sha256 = new.sha256 and other.number <> new.number)
    """,
)

const revision_is_final = db_rules.on_update("revision_is_final", "revision", "false")
const revision_is_kept = db_rules.on_delete("revision_is_kept", "revision", "false")
const drop_is_final = db_rules.on_update("drop_is_final", "dropped_request", "false")
const drop_is_kept = db_rules.on_delete("drop_is_kept", "dropped_request", "false")
const approval_is_final = db_rules.on_update("approval_is_final", "approval", "false")
const approval_is_kept = db_rules.on_delete("approval_is_kept", "approval", "false")

// ## Products and items

const one_item_for_each_copy = db_rules.always(
  "one_item_for_each_copy",
  "product",
  """
    quantity = (
      select count(*) from item
      where item.order_id = product.order_id and item.product_id = product.id)
    """,
)

const canceled_product_is_not_made = db_rules.always(
  "canceled_product_is_not_made",
  "product",
  """
    canceled_at is null or not exists (
      select 1 from item
      join job on job.order_id = item.order_id and job.item_id = item.id
      where item.order_id = product.order_id and item.product_id = product.id
        and job.state = 'current')
    """,
)

const quantity_is_final =
  db_rules.on_update("quantity_is_final", "product", "new.quantity = old.quantity")

const price_is_final =
  db_rules.on_update("price_is_final", "product", "new.remake_cost_cents = old.remake_cost_cents")

const item_is_final = db_rules.on_update("item_is_final", "item", "false")

// ## Layouts and slots

const product_has_a_layout = db_rules.always(
  "product_has_a_layout",
  "product",
  """
    exists (
      select 1 from layout
      where layout.order_id = product.order_id and layout.product_id = product.id
        and layout.state = 'current')
    """,
)

const layout_has_own_photos_once = db_rules.on_insert(
  "layout_has_own_photos_once",
  "layout",
  """
    cardinality(new.photo_ids) = (
      select count(*) from photo
      where photo.order_id = new.order_id and photo.id = any(new.photo_ids))
    """,
)

const later_layout_is_added_open =
  db_rules.on_insert("later_layout_is_added_open", "layout", "new.number = 1 or new.state = 'open'")

// All that can happen to one is that it's decided, and then superseded.
const layout_is_final = db_rules.on_update(
  "layout_is_final",
  "layout",
  """
    (new.order_id, new.product_id, new.number, new.photo_ids, new.proposed_by, new.at)
      is not distinct from
      (old.order_id, old.product_id, old.number, old.photo_ids, old.proposed_by, old.at)
    and (old.state, new.state)
      in (('open', 'current'), ('open', 'declined'), ('current', 'superseded'))
    """,
)

const layout_is_kept = db_rules.on_delete("layout_is_kept", "layout", "false")

const slot_is_for_the_current_layout = db_rules.on_insert(
  "slot_is_for_the_current_layout",
  "slot",
  """
    exists (
      select 1 from layout
      where layout.order_id = new.order_id and layout.product_id = new.product_id
        and layout.state = 'current' and new.photo_id = any(layout.photo_ids))
    """,
)

const slot_is_final = db_rules.on_update("slot_is_final", "slot", "false")
const slot_is_kept = db_rules.on_delete("slot_is_kept", "slot", "false")

// ## Jobs

// A job is sent with the current layout's photos, in order, each at its last approved version.
const job_is_in_approved_layout = db_rules.on_insert(
  "job_is_in_approved_layout",
  "job",
  """
    new.images = (
      select jsonb_agg(
        jsonb_build_object('photo_id', page.photo_id, 'version', (
          select approval.version from approval
          where approval.order_id = layout.order_id
            and approval.product_id = layout.product_id
            and approval.photo_id = page.photo_id
          order by approval.id desc limit 1))
        order by page.position)
      from item
      join layout on layout.order_id = item.order_id and layout.product_id = item.product_id
      cross join unnest(layout.photo_ids) with ordinality page (photo_id, position)
      where item.order_id = new.order_id and item.id = new.item_id and layout.state = 'current')
    """,
)

const job_waits_for_a_decision = db_rules.on_insert(
  "job_waits_for_a_decision",
  "job",
  """
    not exists (
      select 1 from item
      join layout on layout.order_id = item.order_id and layout.product_id = item.product_id
      where item.order_id = new.order_id and item.id = new.item_id and layout.state = 'open')
    """,
)

const job_is_added_unbegun =
  db_rules.on_insert("job_is_added_unbegun", "job", "new.began_at is null")

const sent_is_final = db_rules.on_update(
  "sent_is_final",
  "job",
  "new.images = old.images and new.item_id = old.item_id",
)

const start_is_kept =
  db_rules.on_update("start_is_kept", "job", "old.began_at is null or new.began_at is not null")

// A recalled job never changes. All that can happen to a replaced one is that its start is
// corrected, or that it comes back when its remake is recalled.
const ended_job_keeps_its_record = db_rules.on_update(
  "ended_job_keeps_its_record",
  "job",
  """
    old.state = 'current' or (old.state = 'replaced' and new.state <> 'recalled'
      and new.batch_id = old.batch_id
      and new.arrived is not distinct from old.arrived and new.defects = old.defects)
    """,
)

const job_is_kept = db_rules.on_delete("job_is_kept", "job", "false")

// ## Deliveries

// A job is only marked delivered if it's current, and arrived with no defects and with the approved
// images, in the current layout. Its time of delivery is never moved.
const each_delivery_is_as_approved = db_rules.on_update(
  "each_delivery_is_as_approved",
  "job",
  """
    new.delivered_at is null or new.delivered_at is not distinct from old.delivered_at or (
      old.delivered_at is null and new.state = 'current' and cardinality(new.defects) = 0
      and new.arrived = (
        select jsonb_agg(
          jsonb_build_object('photo_id', page.photo_id, 'version', (
            select approval.version from approval
            where approval.order_id = layout.order_id
              and approval.product_id = layout.product_id
              and approval.photo_id = page.photo_id
            order by approval.id desc limit 1))
          order by page.position)
        from item
        join layout on layout.order_id = item.order_id and layout.product_id = item.product_id
        cross join unnest(layout.photo_ids) with ordinality page (photo_id, position)
        where item.order_id = new.order_id and item.id = new.item_id
          and layout.state = 'current'))
    """,
)

const only_a_defect_takes_a_delivery_back = db_rules.on_update(
  "only_a_defect_takes_a_delivery_back",
  "job",
  "old.delivered_at is null or new.delivered_at is not null or cardinality(new.defects) > 0",
)

// ## Remakes

// With the index one_current_job, these two make an item's jobs that weren't recalled into one
// chain, which ends in its current job and has one charge for each link.
const remake_replaces_its_own_item = db_rules.always(
  "remake_replaces_its_own_item",
  "remake",
  """
    exists (
      select 1 from job original, job remade
      where original.order_id = remake.order_id and original.id = remake.replaces_id
        and remade.order_id = remake.order_id and remade.id = remake.job_id
        and remade.item_id = original.item_id and remade.id > original.id
        and original.state = 'replaced' and remade.state <> 'recalled')
    """,
)

const replaced_job_has_a_remake = db_rules.always(
  "replaced_job_has_a_remake",
  "job",
  """
    state <> 'replaced' or exists (
      select 1 from remake where remake.order_id = job.order_id and remake.replaces_id = job.id)
    """,
)

const remake_has_a_cause =
  db_rules.on_insert("remake_has_a_cause", "remake", "jsonb_array_length(new.mismatches) > 0")

const remake_costs_the_agreed_price = db_rules.on_insert(
  "remake_costs_the_agreed_price",
  "remake",
  """
    new.cost_cents = (
      select product.remake_cost_cents from job
      join item on item.order_id = job.order_id and item.id = job.item_id
      join product on product.order_id = item.order_id and product.id = item.product_id
      where job.order_id = new.order_id and job.id = new.job_id)
    """,
)

const charge_is_final = db_rules.on_update("charge_is_final", "remake", "false")

const charge_only_goes_with_a_recall = db_rules.on_delete(
  "charge_only_goes_with_a_recall",
  "remake",
  """
    exists (
      select 1 from job
      where job.order_id = old.order_id and job.id = old.job_id and job.state = 'recalled')
    """,
)

// ## The couple's charges

// For each page of the original, this compares the image that was sent, the one that was made, and
// the one that's wanted now, which is the remake's image of that photo. None may be misprinted, and
// on each that's out of date, the approvals since the one that was sent are all late. If the layout
// is the same, some page has to be out of date. If it isn't, the item has to have been made just as
// it was sent.
const couple_pays_only_for_late_versions = db_rules.on_insert(
  "couple_pays_only_for_late_versions",
  "remake",
  """
    new.payer <> 'couple' or (
      select pages.are_late and case
        when jsonb_path_query_array(original.images, '$[*].photo_id')
          = jsonb_path_query_array(remade.images, '$[*].photo_id') then pages.is_any_outdated
        else coalesce(original.arrived, original.images) = original.images
        end
      from job original
      join item on item.order_id = original.order_id and item.id = original.item_id
      join job remade on remade.order_id = new.order_id and remade.id = new.job_id
      cross join lateral (
        select bool_or(wanted.image not in (page.sent, page.made)) as is_any_outdated,
          bool_and(case
            when (page.made in (page.sent, wanted.image)) is not true then false
            when wanted.image is null or wanted.image in (page.sent, page.made) then true
            else (page.sent ->> 'version')::bigint is not distinct from (
              select approval.version from approval
              where approval.order_id = new.order_id
                and approval.product_id = item.product_id
                and approval.photo_id = (page.sent ->> 'photo_id')::bigint
                and (approval.version = (page.sent ->> 'version')::bigint
                  or (approval.asked_at > original.began_at) is not true)
              order by approval.id desc limit 1)
            end) as are_late
        from (
          select jsonb_array_elements(original.images) as sent,
            jsonb_array_elements(coalesce(original.arrived, original.images)) as made) page
        left join jsonb_array_elements(remade.images) wanted (image)
          on wanted.image -> 'photo_id' = page.sent -> 'photo_id') pages
      where original.order_id = new.order_id
        and original.id = new.replaces_id
        and cardinality(original.defects) = 0)
    """,
)

// Going back through the accepted layouts, the original's comes before any that isn't the couple's
// late change.
const couple_pays_only_for_late_layouts = db_rules.on_insert(
  "couple_pays_only_for_late_layouts",
  "remake",
  """
    new.payer <> 'couple' or (
      select layout.photo_ids = sent.photo_ids
      from job original
      join item on item.order_id = original.order_id and item.id = original.item_id
      join layout on layout.order_id = item.order_id and layout.product_id = item.product_id
      cross join lateral (
        select array_agg((page.image ->> 'photo_id')::bigint order by page.position) as photo_ids
        from jsonb_array_elements(original.images) with ordinality page (image, position)) sent
      where original.order_id = new.order_id
        and original.id = new.replaces_id
        and layout.state in ('current', 'superseded')
        and (layout.photo_ids = sent.photo_ids
          or (layout.proposed_by = 'couple' and layout.at > original.began_at) is not true)
      order by layout.number desc limit 1)
    """,
)

// A start can be corrected, so these two keep what the couple's charges rest on. Each finds the
// last change from before the remake was sent, and goes back from there to what the original had.
// No late change after that may stop being late.
const charged_versions_stay_late = db_rules.on_update(
  "charged_versions_stay_late",
  "job",
  """
    (new.began_at > old.began_at) is not true or not exists (
      select 1 from remake
      join job remade on remade.order_id = remake.order_id and remade.id = remake.job_id
      join batch on batch.id = remade.batch_id
      join item on item.order_id = remade.order_id and item.id = remade.item_id
      cross join jsonb_to_recordset(remake.mismatches) page (photo_id bigint, sent bigint)
      cross join lateral (
        select coalesce(max(id), 0) as id from approval
        where order_id = item.order_id and product_id = item.product_id
          and photo_id = page.photo_id and version = page.sent
          and id < (
            select max(id) from approval
            where order_id = item.order_id and product_id = item.product_id
              and photo_id = page.photo_id and version <> page.sent
              and asked_at < batch.sent_at)) as_sent
      where remake.order_id = new.order_id and remake.replaces_id = new.id
        and remake.payer = 'couple'
        and new.began_at >= (
          select min(asked_at) from approval
          where order_id = item.order_id and product_id = item.product_id
            and photo_id = page.photo_id and version <> page.sent
            and id > as_sent.id and asked_at > old.began_at))
    """,
)

const charged_layouts_stay_late = db_rules.on_update(
  "charged_layouts_stay_late",
  "job",
  """
    (new.began_at > old.began_at) is not true or not exists (
      select 1 from remake
      join job remade on remade.order_id = remake.order_id and remade.id = remake.job_id
      join batch on batch.id = remade.batch_id
      join item on item.order_id = remade.order_id and item.id = remade.item_id
      cross join lateral (
        select array_agg((page.image ->> 'photo_id')::bigint order by page.position) as photo_ids
        from jsonb_array_elements(new.images) with ordinality page (image, position)) sent
      cross join lateral (
        select coalesce(max(number), 0) as number from layout
        where order_id = item.order_id and product_id = item.product_id
          and state in ('current', 'superseded') and photo_ids = sent.photo_ids
          and number < (
            select max(number) from layout
            where order_id = item.order_id and product_id = item.product_id
              and state in ('current', 'superseded') and photo_ids <> sent.photo_ids
              and at < batch.sent_at)) as_sent
      where remake.order_id = new.order_id and remake.replaces_id = new.id
        and remake.payer = 'couple'
        and remake.mismatches @> jsonb_build_array(jsonb_build_object('cause', 'late_layout_change'))
        and new.began_at >= (
          select min(at) from layout
          where order_id = item.order_id and product_id = item.product_id
            and state in ('current', 'superseded') and photo_ids <> sent.photo_ids
            and number > as_sent.number and at > old.began_at))
    """,
)
