// Staff send items to a lab in batches, which may span orders. Each item in a batch gets a job.
import error
import json { AsText, Json }
import sql { Row }
import server/db { Page, Tx }
import server/http { Created, Staff }
import server/row
import server/verbs { Verbs }
import ./access { Call, Order }
import ./api { Images, Name, Paging }
import ./charges
import ./records { JobState }
import ./rules/approval { Image }
import ./rules/item { Dispatch }

pub fn add_routes(edit router: http.Router<Call>) {
  // The largest batch lists 50,000 images.
  router.with(http.Options { max_body: 4 << 20, cpu: 1s }, group => {
    group.change("POST /batches", send_batch)
    group.query("GET /batches/:id", show_batch)
  })

  router.read("GET /batches", list_batches)
  router.change("POST /batches/:id/start", start_production)

  // A correction may go through as many approvals as a batch does.
  router.with(http.Options { cpu: 1s }, group => {
    group.change("POST /batches/:id/start/correction", correct_start)
  })
}

const max_jobs = 100  // in one batch

// `images` is what the files for the lab have in them, which is checked against the approvals.
data Line { item_id: Int, images: Images }
type Lines = List<Line> where 1 <= it.size <= max_jobs
data NewBatch is Json { lab: Name, items: Lines }

data SentJob { id: Int, item_id: Int }
data Sent is Json { id: Int, jobs: List<SentJob> }
data Place is Row { order_id: Int, product_id: Int }

// If any item is refused, none is sent.
fn send_batch(staff: Staff<Call>, edit tx: Tx, new: NewBatch) -> Created<Sent> {
  lines = Map.of(new.items, line => (line.item_id, line.images[..]))
  if lines.size != new.items.size { fail error.bad_request("an item is listed twice") }

  batch_id = row.required(tx.execute_one<Int>("""
    insert into {access.batches(staff)} (lab, sent_at) values ({new.lab}, {staff.id.arrived_at})
    returning id
    """))

  // Orders are locked in the order of their ids, so that two batches can't deadlock.
  places = tx.all<Place>("""
    select distinct order_id, product_id from {access.all_items(staff)}
    where id = any({lines.keys()}) order by order_id, product_id
    """)

  var jobs = List<SentJob>()
  for place in places {
    Place { order_id, product_id } = place
    order = access.order_for_staff(staff, edit tx, order_id)

    // If it was canceled while this waited for the lock, its items are refused below.
    product = records.product(edit tx, order, product_id) catch error.Error { status: 404, .. } {
      continue
    }

    for each_item in product.items {
      images = lines.get(each_item.id) else continue
      dispatch = item.dispatch(product.design, each_item.job, images) catch refusal {
        fail refused(each_item.id, refusal)
      }

      id = save_job(edit tx, order, batch_id, each_item.id, dispatch, product.remake_cost_cents)
      jobs.push(SentJob { id, item_id: each_item.id })
    }
  }

  if jobs.size != lines.size { fail error.bad_request("an item_id doesn't name an item") }
  Created(Sent { id: batch_id, jobs })
}

fn refused(item_id: Int, refusal: item.Refusal) -> error.Error {
  match refusal {
    :not_ready(status) => api.wrong_status(item_id, status)
    :unapproved_image(index) => error.conflict(
      "item {item_id} differs from what's approved, at image {index + 1}",
      code: "unapproved_image",
    )
  }
}

fn save_job(
  edit tx: Tx,
  order: Order,
  batch_id: Int,
  item_id: Int,
  dispatch: Dispatch,
  remake_cost_cents: Int,
) -> Int {
  jobs = access.jobs(order)
  if dispatch.remake is some(remake) {
    tx.must_change("update {jobs} set state = 'replaced' where id = {remake.replaces}")
  }

  id = row.required(tx.execute_one<Int>("""
    insert into {jobs} (batch_id, item_id, images)
    values ({batch_id}, {item_id}, {AsText(copy dispatch.images)}) returning id
    """))

  if dispatch.remake is some(remake) {
    tx.execute("""
      insert into {access.remakes(order)} (job_id, replaces_id, payer, cost_cents, mismatches)
      values ({id}, {remake.replaces}, {remake.payer}, {remake_cost_cents},
        {AsText(copy remake.mismatches)})
      """)
  }

  id
}

data Start { began_at: Moment? = none, job_ids: List<Int>? = none }
Start is Json { null_is_none = false }
data Started is Json { began_at: Moment, job_ids: List<Int> }

// Records that the lab has begun a batch's waiting jobs, or some of them. Staff may hear of that
// later, so they can give the time.
fn start_production(staff: Staff<Call>, edit tx: Tx, id: Int, start: Start) -> Started {
  batch = error.found(tx.find<Batch>(access.batches(staff), id))
  began_at = start.began_at else staff.id.arrived_at
  check_start_time(batch, began_at, now: staff.id.arrived_at)

  var job_ids = List<Int>()
  for order_id in orders_in(staff, edit tx, id) {
    jobs = access.jobs(access.order_for_staff(staff, edit tx, order_id))
    waiting = tx.all<Int>("""
      select id from {jobs} where batch_id = {id} and state = 'current' and began_at is null
      order by id
      """)

    chosen = waiting.filter(job_id => start.job_ids?.has(job_id) else true)
    tx.execute("update {jobs} set began_at = {began_at} where id = any({chosen})")
    job_ids.extend(chosen)
  }

  if job_ids.is_empty() or (start.job_ids is some(wanted) and wanted.size != job_ids.size) {
    fail error.conflict("those jobs aren't waiting to begin in this batch", code: "not_waiting")
  }

  Started { began_at, job_ids }
}

fn check_start_time(batch: Batch, began_at: Moment, now: Moment) {
  if not (batch.sent_at <= began_at <= now) {
    fail error.bad_request("began_at has to be between the batch's sent_at and now")
  }
}

// By id, which is the order to lock them in.
fn orders_in(staff: Staff<Call>, edit tx: Tx, batch_id: Int) -> List<Int> {
  tx.all<Int>("""
    select distinct order_id from {access.all_jobs(staff)} where batch_id = {batch_id}
    order by order_id
    """)
}

data Correction { began_at: Moment, job_ids: List<Int>? = none }
Correction is Json { null_is_none = false }

// Gives another time to a batch's jobs that have a start, or some of them, even if they've been
// delivered or replaced. If any job is refused, none is corrected.
fn correct_start(staff: Staff<Call>, edit tx: Tx, id: Int, correction: Correction) -> Started {
  began_at = correction.began_at
  batch = error.found(tx.find<Batch>(access.batches(staff), id))
  check_start_time(batch, began_at, now: staff.id.arrived_at)

  var by_order = List<(Order, List<Int>)>()
  for order_id in orders_in(staff, edit tx, id) {
    order = access.order_for_staff(staff, edit tx, order_id)
    begun = tx.all<Int>("""
      select id from {access.jobs(order)} where batch_id = {id} and began_at is not null order by id
      """)

    by_order.push((order, begun.filter(job_id => correction.job_ids?.has(job_id) else true)))
  }

  job_ids = by_order.flat_map(((_, chosen)) => copy chosen)
  if job_ids.is_empty() or (correction.job_ids is some(wanted) and wanted.size != job_ids.size) {
    fail error.conflict("those jobs have no start to correct in this batch", code: "not_begun")
  }

  for (order, chosen) in by_order {
    charges.check_correction(staff, edit tx, order, chosen, began_at)
    tx.execute("update {access.jobs(order)} set began_at = {began_at} where id = any({chosen})")
  }

  Started { began_at, job_ids }
}

data Batch is Json, Row { id: Int, lab: Text, sent_at: Moment }

fn list_batches(staff: Staff<Call>, paging: Paging) -> Page<Batch> {
  db.page<Batch>(access.batches(staff), "id desc", paging.page())
}

data BatchJob is Json, Row {
  id: Int,
  order_id: Int,
  item_id: Int,
  state: JobState,
  began_at: Moment?,
  images: AsText<List<Image>>,
}

data Manifest is Json { id: Int, lab: Text, sent_at: Moment, jobs: List<BatchJob> }

fn show_batch(staff: Staff<Call>, edit tx: Tx, id: Int) -> Manifest {
  batch = error.found(tx.find<Batch>(access.batches(staff), id))
  jobs =
    tx.all<BatchJob>("select * from {access.all_jobs(staff)} where batch_id = {id} order by id")
  Manifest { id, lab: batch.lab, sent_at: batch.sent_at, jobs }
}
