// What staff do with a job once it's been sent: recall it, inspect what came back, and hand it
// over.
import error
import json { AsText, Json }
import sql { Row }
import server/db { Tx }
import server/http
import server/verbs { Verbs }
import ./access { Call, Order, Studio }
import ./api { Finding }
import ./records { JobState }
import ./rules/approval { Image }
import ./rules/item { Status }
import ./rules/job { Defect, Job }
import ./rules/layout { Design }
import ./rules/trace

pub fn add_routes(edit router: http.Router<Call>) {
  router.change("POST /orders/:order/jobs/:id/recall", recall)
  router.change("POST /orders/:order/jobs/:id/inspection", inspect)
  router.change("POST /orders/:order/jobs/:id/delivery", deliver)
}

data Current { item_id: Int, design: Design, job: Job }
data Place is Row { state: JobState, item_id: Int, product_id: Int }

// Refuses a job that was replaced or recalled, so that it can't be delivered beside its remake.
fn current(edit tx: Tx, order: Order, id: Int) -> Current {
  Place { state, item_id, product_id } = error.found(tx.one<Place>("""
    select job.state, job.item_id, item.product_id
    from {access.jobs(order)} join {access.items(order)} on item.id = job.item_id where job.id = {id}
    """))

  if state is not :current { fail error.conflict("job {id} was {state}", code: "{state}") }
  jobs = records.current_jobs(edit tx, order, [item_id])
  Current { item_id, design: records.design(edit tx, order, product_id), job: jobs[item_id] }
}

fn Current.status(self) -> Status { item.status(@design, @job) }

// The lab has pulled a job before beginning it. If that was a remake, its charge is dropped, and
// the original is the item's job again.
fn recall(studio: Studio, edit tx: Tx, id: Int) {
  order = studio.order
  found = current(edit tx, order, id)
  if found.job.began_at is not none {
    fail error.conflict("the lab has begun job {id}", code: "already_begun")
  }

  tx.must_change("update {access.jobs(order)} set state = 'recalled' where id = {id}")
  original = tx.execute_one<Int>(
    "delete from {access.remakes(order)} where job_id = {id} returning replaces_id"
  )

  if original is some(original_id) {
    tx.must_change("update {access.jobs(order)} set state = 'current' where id = {original_id}")
  }
}

// There's room for the extra images that a lab may add to a full product.
type Arrived = List<Image> where it.size <= 2 * api.max_images

data NewInspection is Json { images: Arrived, defects: List<Defect> = [] }
data Inspected is Json { status: Status, mismatches: List<Finding> }

// A later inspection takes an earlier one's place, as when a flaw is found after delivery. Any
// defect takes the delivery back.
fn inspect(studio: Studio, edit tx: Tx, id: Int, new: NewInspection) -> Inspected {
  order = studio.order
  if current(edit tx, order, id).job.began_at is none {
    fail error.conflict("first record when the lab began job {id}", code: "not_begun")
  }

  if new.defects.has(:lost_in_transit) and not new.images.is_empty() {
    fail error.bad_request("an item that was lost has no images")
  }

  check_images_exist(edit tx, order, new.images)
  defects = Defect.all.filter(defect => new.defects.has(defect))
  tx.must_change("""
    update {access.jobs(order)} set arrived = {AsText(copy new.images[..])}, defects = {defects}::text[],
      delivered_at = case when {defects.is_empty()} then delivered_at end
    where id = {id}
    """)

  found = current(edit tx, order, id)
  Inspected {
    status: found.status(),
    mismatches: api.findings(trace.mismatches(found.design, found.job)),
  }
}

// So that a slip of the keyboard isn't blamed on the lab.
fn check_images_exist(edit tx: Tx, order: Order, images: [Image]) {
  entries = records.entries(edit tx, order, images.map(image => image.photo_id))
  for image in images {
    if not (entries.get(image.photo_id)?.has(:uploaded(image.version)) else false) {
      fail error.bad_request("this order has no version {image.version} of photo {image.photo_id}")
    }
  }
}

fn deliver(studio: Studio, edit tx: Tx, id: Int) {
  found = current(edit tx, studio.order, id)
  if found.status() is not :ready_to_deliver {
    fail api.wrong_status(found.item_id, found.status())
  }

  mark_delivered(edit tx, studio.order, id)
}

fn mark_delivered(edit tx: Tx, order: Order, id: Int) {
  tx.must_change(
    "update {access.jobs(order)} set delivered_at = {order.call.arrived_at} where id = {id}"
  )
}
