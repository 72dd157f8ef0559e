// Staff record when the lab began a batch's jobs, and may correct that later. A job's start decides
// which of the couple's changes were late.
import error
import json { AsText, Json }
import sql { Row }
import server/db { Tx }
import server/http { Staff }
import server/verbs { Verbs }
import ./access { Call, Order }
import ./batches
import ./records { Layout }
import ./rules/approval { Approval, Image }
import ./rules/correction { Acceptance }
import ./rules/mismatch { Mismatch }

pub fn add_routes(edit router: http.Router<Call>) {
  router.change("POST /batches/:id/start", start_production)

  // A correction may go through as many approvals as a batch does.
  router.with(http.Options { cpu: 1s }, group => {
    group.change("POST /batches/:id/start/correction", correct_start)
  })
}

data Start { began_at: Moment? = none, job_ids: List<Int>? = none }
Start is Json { null_is_none = false }
data Started is Json { began_at: Moment, job_ids: List<Int> }

// Records that the lab has begun a batch's waiting jobs, or some of them. Staff may hear of that
// later, so they can give the time.
fn start_production(staff: Staff<Call>, edit tx: Tx, id: Int, start: Start) -> Started {
  began_at = start.began_at else staff.id.arrived_at
  check_time(staff, edit tx, id, began_at)
  chosen = choose_jobs(staff, edit tx, id, :waiting, start.job_ids) else fail error.conflict(
    "those jobs aren't waiting to begin in this batch",
    code: "not_waiting",
  )

  save(edit tx, chosen, began_at)
}

data Correction { began_at: Moment, job_ids: List<Int>? = none }
Correction is Json { null_is_none = false }

// Gives another time to a batch's jobs that have a start, or some of them, even if they've been
// delivered or replaced. If any job is refused, none is corrected.
fn correct_start(staff: Staff<Call>, edit tx: Tx, id: Int, new: Correction) -> Started {
  check_time(staff, edit tx, id, new.began_at)
  chosen = choose_jobs(staff, edit tx, id, :begun, new.job_ids)
    else fail error.conflict("those jobs have no start to correct in this batch", code: "not_begun")

  for jobs in chosen {
    check_charges(staff, edit tx, jobs.order, jobs.ids, new.began_at)
  }

  save(edit tx, chosen, new.began_at)
}

fn check_time(staff: Staff<Call>, edit tx: Tx, batch_id: Int, began_at: Moment) {
  if not (batches.find(staff, edit tx, batch_id).sent_at <= began_at <= staff.id.arrived_at) {
    fail error.bad_request("began_at has to be between the batch's sent_at and now")
  }
}

type Eligible = waiting | begun

data OrderJobs { order: Order, ids: List<Int> }

// A batch's eligible jobs, or just those that are `wanted`, by order. It's none if that leaves no
// job, or if `wanted` has one twice or one that isn't eligible.
fn choose_jobs(
  staff: Staff<Call>,
  edit tx: Tx,
  batch_id: Int,
  eligible: Eligible,
  wanted: List<Int>?,
) -> List<OrderJobs>? {
  // Orders are locked in the order of their ids, so that two calls can't deadlock.
  order_ids = tx.all<Int>("""
    select distinct order_id from {access.all_jobs(staff)} where batch_id = {batch_id}
    order by order_id
    """)

  var chosen = List<OrderJobs>()
  for order_id in order_ids {
    order = access.order_for_staff(staff, edit tx, order_id)
    jobs = access.jobs(order).where(match eligible {
      :waiting => "state = 'current' and began_at is null"
      :begun => "began_at is not null"
    })

    ids = tx.all<Int>("select id from {jobs} where batch_id = {batch_id} order by id")
    chosen.push(OrderJobs { order, ids: ids.filter(id => wanted?.has(id) else true) })
  }

  count = chosen.sum(jobs => jobs.ids.size)
  if count == 0 or (wanted is some(named) and named.size != count) { return none }
  chosen
}

fn save(edit tx: Tx, chosen: [OrderJobs], began_at: Moment) -> Started {
  for jobs in chosen {
    tx.execute(
      "update {access.jobs(jobs.order)} set began_at = {began_at} where id = any({jobs.ids})"
    )
  }

  Started { began_at, job_ids: chosen.flat_map(jobs => copy jobs.ids) }
}

// ## A correction can't leave the couple charged for a change that wasn't late

// A job that was remade at the couple's cost. Each mismatch is one of their late changes.
data ChargedJob is Row {
  job_id: Int,
  product_id: Int,
  images: AsText<List<Image>>,
  began_at: Moment?,
  remade_at: Moment,
  mismatches: AsText<List<Mismatch>>,
}

// Fails with 409 if one of these jobs can't have its start moved to `began_at`.
fn check_charges(staff: Staff<Call>, edit tx: Tx, order: Order, job_ids: [Int], began_at: Moment) {
  // Only a later start can make a change early.
  charged = tx.all<ChargedJob>("""
    select original.id as job_id, item.product_id, original.images, original.began_at,
      batch.sent_at as remade_at, remake.mismatches
    from {access.remakes(order)}
    join {access.jobs(order)} original on original.id = remake.replaces_id
    join {access.jobs(order)} remade on remade.id = remake.job_id
    join {access.batches(staff)} on batch.id = remade.batch_id
    join {access.items(order)} on item.id = original.item_id
    where remake.payer = 'couple' and original.id = any({job_ids})
      and original.began_at < {began_at}
    order by original.id
    """)

  for product_id, copies in charged.group_by(each => each.product_id) {
    layouts = records.layouts(edit tx, order, product_id).filter(layout => layout.was_accepted())
    photo_ids =
      Set.of(copies.flat_map(each => each.mismatches.value.filter_map(found => found.photo_id)))
    wanted = access.approvals(order)
      .where("product_id = {product_id} and photo_id = any({photo_ids.keys()})")
    approvals = records.approvals_by_photo(edit tx, wanted)
    if copies.first_where(each => not each.stays_late(layouts, approvals, began_at))
        is some(upset) {
      fail error.conflict(
        "the couple was charged to remake job {upset.job_id}, for a change that wouldn't be late with that start",
        code: "couple_charged",
      )
    }
  }
}

// Whether each change that the couple was charged for is still late, with this start.
fn ChargedJob.stays_late(
  self,
  layouts: [Layout],
  approvals: Map<Int, List<Approval>>,
  corrected: Moment,
) -> Bool {
  recorded = @began_at else panic("a job is only replaced once it has begun")
  @mismatches.value.all(mismatch => {
    // The couple only pays for two causes. A late_change names its photo, and a late_layout_change
    // is about the whole item, so it names none.
    history = if mismatch.photo_id is some(photo_id) {
      approvals[photo_id].map(approval => {
        Acceptance { is_as_sent: mismatch.sent == approval.version, asked_at: approval.asked_at }
      })
    } else {
      sent = @images.value.map(image => image.photo_id)
      layouts.map(layout => Acceptance {
        is_as_sent: layout.photo_ids == sent,
        asked_at: layout.at,
      })
    }

    correction.stays_late(history, @remade_at, recorded, corrected)
  })
}
