// Shows what each family is waiting for, and one item's whole trail.
import error
import json { Json }
import sql { Row }
import server/db { Page, Tx }
import server/http { Staff }
import server/owned
import server/verbs { Verbs }
import ./access { Call, Order, Viewer }
import ./api { Finding }
import ./products { Kind }
import ./records { JobState }
import ./rules/approval { Image }
import ./rules/item { Status }
import ./rules/job { Defect }
import ./rules/trace

pub fn add_routes(edit router: http.Router<Call>) {
  router.query("GET /orders/:order/families", show_families)
  router.query("GET /orders/:order/items/:id", show_item)
  router.query("GET /board", show_board)
}

data ListedItem {
  item_id: Int,
  product_id: Int,
  kind: Kind,
  copy_number: Int,
  status: Status,
  job_id: Int?,
}

data Family {
  name: Text,
  awaiting_approval: List<ListedItem> = [],
  awaiting_production: List<ListedItem> = [],
  awaiting_delivery: List<ListedItem> = [],
  delivered: List<ListedItem> = [],
}

fn Family.add(edit self, take listed: ListedItem) {
  match listed.status.stage {
    :awaiting_approval => @awaiting_approval.push(listed)
    :awaiting_production => @awaiting_production.push(listed)
    :awaiting_delivery => @awaiting_delivery.push(listed)
    :delivered => @delivered.push(listed)
  }
}

fn families(edit tx: Tx, order: Order) -> List<Family> {
  var by_name = Map<Text, Family>()
  for id in records.product_ids(edit tx, order) {
    product = records.product(edit tx, order, id)
    edit family = by_name.get_or_insert(product.family, Family { name: product.family })
    for each_item in product.items {
      family.add(ListedItem {
        item_id: each_item.id,
        product_id: id,
        kind: product.kind,
        copy_number: each_item.copy_number,
        status: item.status(product.design, each_item.job),
        job_id: each_item.job?.id,
      })
    }
  }

  by_name.values()
}

data Families is Json { items: List<Family> }

fn show_families(viewer: Viewer, edit tx: Tx) -> Families {
  Families { items: families(edit tx, viewer.order) }
}

data OrderRow is Row { id: Int, title: Text }
data BoardOrder is Json { id: Int, title: Text, families: List<Family> }

// Every order's families, newest first. Its pages are short, since it loads each order whole.
fn show_board(staff: Staff<Call>, edit tx: Tx, paging: owned.Wanted<10>) -> Page<BoardOrder> {
  page = tx.page<OrderRow>(access.orders_for_staff(staff), "id desc", paging.page())
  var items = List<BoardOrder>()
  for row in page.items {
    order = access.order_for_staff(staff, edit tx, row.id)
    items.push(BoardOrder { id: row.id, title: row.title, families: families(edit tx, order) })
  }

  Page { items, next: page.next }
}

data JobEntry is Json, Row { id: Int, state: JobState, began_at: Moment?, delivered_at: Moment? }

// `sent`, `arrived`, `defects` and `mismatches` are about the current job.
data Trail is Json {
  id: Int,
  product_id: Int,
  status: Status,
  approved: List<Image>,
  sent: List<Image>?,
  arrived: List<Image>?,
  defects: List<Defect>?,
  mismatches: List<Finding>,
  jobs: List<JobEntry>,
}

fn show_item(viewer: Viewer, edit tx: Tx, id: Int) -> Trail {
  order = viewer.order
  product_id =
    error.found(tx.one<Int>("select product_id from {access.items(order)} where id = {id}"))
  design = records.design(edit tx, order, product_id)
  current_jobs = records.current_jobs(edit tx, order, [id])
  job = current_jobs.get(id)
  Trail {
    id,
    product_id,
    status: item.status(design, job),
    approved: design.slots.filter_map(slot => {
      Image { photo_id: slot.photo_id, version: try slot.approved_version() }
    }),
    sent: job?.sent,
    arrived: job?.inspection?.images,
    defects: job?.inspection?.defects,
    mismatches: if job is some(found) { api.findings(trace.mismatches(design, found)) } else { [] },
    jobs: tx.all<JobEntry>("select * from {access.jobs(order)} where item_id = {id} order by id"),
  }
}
