// Staff send items to a lab in batches, which may span orders. Each item in a batch gets a job.
import error
import json { AsText, Json }
import sql { Row }
import server/db { Page, Tx }
import server/http { Created, Staff }
import server/row
import server/verbs { Verbs }
import ./access { Call, Order }
import ./api { Images, Name, Paging }
import ./records { JobState }
import ./rules/approval { Image }
import ./rules/item { Dispatch }

pub fn add_routes(edit router: http.Router<Call>) {
  // The largest batch lists 50,000 images.
  router.with(http.Options { max_body: 4 << 20, cpu: 1s }, group => {
    group.change("POST /batches", send_batch)
    group.query("GET /batches/:id", show_batch)
  })

  router.read("GET /batches", list_batches)
}

const max_jobs = 100  // in one batch

// `images` is what the files for the lab have in them, which is checked against the approvals.
data Line { item_id: Int, images: Images }
type Lines = List<Line> where 1 <= it.size <= max_jobs
data NewBatch is Json { lab: Name, items: Lines }

data SentJob { id: Int, item_id: Int }
data Sent is Json { id: Int, jobs: List<SentJob> }
data Place is Row { order_id: Int, product_id: Int }

// If any item is refused, none is sent.
fn send_batch(staff: Staff<Call>, edit tx: Tx, new: NewBatch) -> Created<Sent> {
  lines = Map.of(new.items, line => (line.item_id, line.images[..]))
  if lines.size != new.items.size { fail error.bad_request("an item is listed twice") }

  batch_id = row.required(tx.execute_one<Int>("""
    insert into {access.batches(staff)} (lab, sent_at) values ({new.lab}, {staff.id.arrived_at})
    returning id
    """))

  // Orders are locked in the order of their ids, so that two batches can't deadlock.
  places = tx.all<Place>("""
    select distinct order_id, product_id from {access.all_items(staff)}
    where id = any({lines.keys()}) order by order_id, product_id
    """)

  var jobs = List<SentJob>()
  for place in places {
    Place { order_id, product_id } = place
    order = access.order_for_staff(staff, edit tx, order_id)

    // If it was canceled while this waited for the lock, its items are refused below.
    product = records.product(edit tx, order, product_id) catch error.Error { status: 404, .. } {
      continue
    }

    for each_item in product.items {
      images = lines.get(each_item.id) else continue
      dispatch = item.dispatch(product.design, each_item.job, images) catch refusal {
        fail refused(each_item.id, refusal)
      }

      id = save_job(edit tx, order, batch_id, each_item.id, dispatch, product.remake_cost_cents)
      jobs.push(SentJob { id, item_id: each_item.id })
    }
  }

  if jobs.size != lines.size { fail error.bad_request("an item_id doesn't name an item") }
  Created(Sent { id: batch_id, jobs })
}

fn refused(item_id: Int, refusal: item.Refusal) -> error.Error {
  match refusal {
    :not_ready(status) => api.wrong_status(item_id, status)
    :unapproved_image(index) => error.conflict(
      "item {item_id} differs from what's approved, at image {index + 1}",
      code: "unapproved_image",
    )
  }
}

fn save_job(
  edit tx: Tx,
  order: Order,
  batch_id: Int,
  item_id: Int,
  dispatch: Dispatch,
  remake_cost_cents: Int,
) -> Int {
  jobs = access.jobs(order)
  if dispatch.remake is some(remake) {
    tx.must_change("update {jobs} set state = 'replaced' where id = {remake.replaces}")
  }

  id = row.required(tx.execute_one<Int>("""
    insert into {jobs} (batch_id, item_id, images)
    values ({batch_id}, {item_id}, {AsText(copy dispatch.images)}) returning id
    """))

  if dispatch.remake is some(remake) {
    tx.execute("""
      insert into {access.remakes(order)} (job_id, replaces_id, payer, cost_cents, mismatches)
      values ({id}, {remake.replaces}, {remake.payer}, {remake_cost_cents},
        {AsText(copy remake.mismatches)})
      """)
  }

  id
}

pub data Batch is Json, Row { id: Int, lab: Text, sent_at: Moment }

// Fails with 404 if there's no such batch.
pub fn find(staff: Staff<Call>, edit tx: Tx, id: Int) -> Batch {
  error.found(tx.find<Batch>(access.batches(staff), id))
}

fn list_batches(staff: Staff<Call>, paging: Paging) -> Page<Batch> {
  db.page<Batch>(access.batches(staff), "id desc", paging.page())
}

data BatchJob is Json, Row {
  id: Int,
  order_id: Int,
  item_id: Int,
  state: JobState,
  began_at: Moment?,
  images: AsText<List<Image>>,
}

data Manifest is Json { id: Int, lab: Text, sent_at: Moment, jobs: List<BatchJob> }

fn show_batch(staff: Staff<Call>, edit tx: Tx, id: Int) -> Manifest {
  batch = find(staff, edit tx, id)
  jobs =
    tx.all<BatchJob>("select * from {access.all_jobs(staff)} where batch_id = {id} order by id")
  Manifest { id, lab: batch.lab, sent_at: batch.sent_at, jobs }
}
