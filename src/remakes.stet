// The remakes that an order needs, those that have been sent, and who pays. A remake is charged
// when it's sent, so until then the couple can undo a change for free.
import json { AsText, Json }
import sql { Row }
import server/db { Page, Tx }
import server/http
import server/verbs { Verbs }
import ./access { Call, Viewer }
import ./api { Finding, Paging }
import ./products { Kind }
import ./records
import ./rules/item { Status }
import ./rules/mismatch { Mismatch, Payer }

pub fn add_routes(edit router: http.Router<Call>) {
  // The largest of these replies lists over 100,000 mismatches.
  router.with(http.Options { cpu: 2s }, group => {
    group.query("GET /orders/:order/remakes/due", list_due)
    group.query("GET /orders/:order/remakes", list_sent)
  })

  router.query("GET /orders/:order/costs", show_costs)
}

data Due {
  item_id: Int,
  product_id: Int,
  kind: Kind,
  family: Text,
  status: Status,
  payer: Payer,
  cost_cents: Int,
  mismatches: List<Finding>,
}

data DueList is Json { items: List<Due> }

fn list_due(viewer: Viewer, edit tx: Tx) -> DueList {
  var items = List<Due>()
  for id in records.product_ids(edit tx, viewer.order) {
    product = records.product(edit tx, viewer.order, id)
    for each_item in product.items {
      remake = item.remake_due(product.design, each_item.job) else continue
      items.push(Due {
        item_id: each_item.id,
        product_id: id,
        kind: product.kind,
        family: product.family,
        status: item.status(product.design, each_item.job),
        payer: remake.payer,
        cost_cents: product.remake_cost_cents,
        mismatches: api.findings(remake.mismatches),
      })
    }
  }

  DueList { items }
}

data SentRow is Row {
  job_id: Int,
  item_id: Int,
  replaces_id: Int,
  payer: Payer,
  cost_cents: Int,
  mismatches: AsText<List<Mismatch>>,
}

data Sent is Json {
  job_id: Int,
  item_id: Int,
  replaces_job_id: Int,
  payer: Payer,
  cost_cents: Int,
  mismatches: List<Finding>,
}

fn list_sent(viewer: Viewer, edit tx: Tx, paging: Paging) -> Page<Sent> {
  rows: sql.Rows<SentRow> = """
    select remake.job_id, job.item_id, replaces_id, payer, cost_cents, mismatches
    from {access.remakes(viewer.order)} join {access.jobs(viewer.order)} on job.id = remake.job_id
    """

  page = tx.page<SentRow>(rows, "job_id", paging.page())
  items = page.items.map(row => Sent {
    job_id: row.job_id,
    item_id: row.item_id,
    replaces_job_id: row.replaces_id,
    payer: row.payer,
    cost_cents: row.cost_cents,
    mismatches: api.findings(row.mismatches.value),
  })

  Page { items, next: page.next }
}

data Charge is Row { payer: Payer, cost_cents: Int }
data Costs is Json { couple_cents: Int, studio_cents: Int, lab_cents: Int }

fn show_costs(viewer: Viewer, edit tx: Tx) -> Costs {
  charges = tx.all<Charge>("select payer, cost_cents from {access.remakes(viewer.order)}")
  Costs {
    couple_cents: total(charges, :couple),
    studio_cents: total(charges, :studio),
    lab_cents: total(charges, :lab),
  }
}

fn total(charges: [Charge], payer: Payer) -> Int {
  charges.filter(charge => charge.payer == payer).sum(charge => charge.cost_cents)
}
