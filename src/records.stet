// Loads an order's rows as the values that the rules work on.
import error
import json { AsText, Json }
import sql { Row }
import server/db { Tx }
import ./access { Order }
import ./products { Kind }
import ./rules/approval { Approval, Drop, Entry, History, Image, Slot }
import ./rules/drop { Latest, Standing }
import ./rules/job { Defect, Inspection, Job }
import ./rules/layout { Change, Design, Party }

data EntryRow is Row { photo_id: Int, number: Int, version: Int?, at: Moment }

// By photo id. An id that isn't one of the order's photos is left out.
pub fn entries(edit tx: Tx, order: Order, photo_ids: [Int]) -> Map<Int, List<Entry>> {
  rows = tx.all<EntryRow>("""
    select * from {access.revisions(order)} where photo_id = any({photo_ids})
    order by photo_id, number
    """)

  var found = Map<Int, List<Entry>>()
  for row in rows {
    entry: Entry = if row.version is some(version) {
      :uploaded(version)
    } else {
      :requested(row.number, row.at)
    }

    found.get_or_insert(row.photo_id, []).push(entry)
  }

  found
}

data FirstApproval is Row { photo_id: Int, version: Int, revision: Size }
data DropRow is Row { photo_id: Int, number: Int, revision: Size, kept: List<Int> }

// Like `entries`, with the requests that were dropped, and when each version was first approved.
// That counts a product that has since been canceled.
pub fn histories(edit tx: Tx, order: Order, photo_ids: [Int]) -> Map<Int, History> {
  var found = Map<Int, History>()
  for photo_id, its_entries in entries(edit tx, order, photo_ids) {
    found[photo_id] = History { entries: its_entries, first_approved: Map() }
  }

  rows = tx.all<FirstApproval>("""
    select photo_id, version, min(revision) as revision from {access.approvals(order)}
    where photo_id = any({photo_ids}) group by photo_id, version
    """)

  for row in rows {
    found[row.photo_id].first_approved[row.version] = row.revision
  }

  drops = tx.all<DropRow>(
    "select * from {access.dropped_requests(order)} where photo_id = any({photo_ids})"
  )

  for row in drops {
    found[row.photo_id].dropped[row.number] = Drop { revision: row.revision, kept: row.kept }
  }

  found
}

data SlotRow is Row { layout_number: Int, photo_id: Int, revision: Size? }
data ApprovalRow is Row { photo_id: Int, version: Int, revision: Size, asked_at: Moment? }

// The photos of a product's current layout, in their order.
pub fn slots(edit tx: Tx, order: Order, product_id: Int) -> List<Slot> {
  rows = tx.all<SlotRow>("""
    select layout.number as layout_number, page.photo_id, (
      select max(revision.number) from {access.revisions(order)}
      where revision.photo_id = page.photo_id) as revision
    from {access.layouts(order)}
    cross join unnest(layout.photo_ids) with ordinality page (photo_id, position)
    where layout.product_id = {product_id} and layout.state = 'current' order by page.position
    """)

  // Leaving out the removed photos' approvals takes time, and layout 1 has no such photo.
  var wanted = access.approvals(order).where("product_id = {product_id}")
  if rows.any(row => row.layout_number > 1) {
    wanted = wanted.where("photo_id = any({rows.map(row => row.photo_id)})")
  }

  approvals = approvals_by_photo(edit tx, wanted)
  rows.map(row => Slot {
    photo_id: row.photo_id,
    revision: row.revision else panic("a photo is added with its first version"),
    approvals: approvals.get(row.photo_id) else [],
  })
}

// Each photo's are oldest first.
pub fn approvals_by_photo(
  edit tx: Tx,
  wanted: sql.Rows<access.Approvals>,
) -> Map<Int, List<Approval>> {
  var approvals = Map<Int, List<Approval>>()
  for row in tx.all<ApprovalRow>("select * from {wanted} order by id") {
    approval = Approval { version: row.version, revision: row.revision, asked_at: row.asked_at }
    approvals.get_or_insert(row.photo_id, []).push(approval)
  }

  approvals
}

data StandingRow is Row { photo_id: Int, version: Int?, revision: Size? }

// By photo id. Products that stand alike are listed once.
pub fn standing(edit tx: Tx, order: Order, photo_ids: [Int]) -> Map<Int, Standing> {
  var found = Map<Int, Standing>()
  if photo_ids.is_empty() { return found }

  rows = tx.all<StandingRow>("""
    select distinct page.photo_id, latest.version, latest.revision
    from {access.products(order)}
    join {access.layouts(order)} on layout.product_id = product.id and layout.state = 'current'
    cross join unnest(layout.photo_ids) page (photo_id)
    left join lateral (
      select version, revision from {access.approvals(order)}
      where approval.product_id = product.id and approval.photo_id = page.photo_id
      order by approval.id desc limit 1) latest on true
    where page.photo_id = any({photo_ids})
    """)

  for row in rows { found.get_or_insert(row.photo_id, []).push(row.latest()) }

  found
}

fn StandingRow.latest(self) -> Latest? { Latest { version: try @version, revision: try @revision } }

// Of a product's layouts, one is current, and at most one is open.
pub type LayoutState = open | current | superseded | declined
pub LayoutState is Json
pub LayoutState is Row

// `at` is when it was proposed, which layout 1 wasn't.
pub data Layout {
  number: Int,
  photo_ids: List<Int>,
  state: LayoutState,
  proposed_by: Party?,
  at: Moment?,
}

pub Layout is Json
pub Layout is Row

// Oldest first.
pub fn layouts(edit tx: Tx, order: Order, product_id: Int) -> List<Layout> {
  tx.all<Layout>(
    "select * from {access.layouts(order)} where product_id = {product_id} order by number"
  )
}

pub fn Layout.was_accepted(self) -> Bool { @state is :current | :superseded }

pub fn design(edit tx: Tx, order: Order, product_id: Int) -> Design {
  history = layouts(edit tx, order, product_id)
  accepted = history.filter(layout => layout.was_accepted())
  Design {
    slots: slots(edit tx, order, product_id),
    changes: List.filled_by(accepted.size - 1, at => Change {
      replaced: accepted[at].photo_ids,
      by: accepted[at + 1].proposed_by else panic("only layout 1 has no proposer"),
      proposed_at: accepted[at + 1].at else panic("only layout 1 has no date"),
    }),
    has_open_proposal: history.any(layout => layout.state is :open),
  }
}

// Of an item's jobs, at most one is current.
pub type JobState = current | replaced | recalled
pub JobState is Json
pub JobState is Row

pub data Item { id: Int, copy_number: Int, job: Job? }

pub data Product {
  id: Int,
  kind: Kind,
  family: Text,
  remake_cost_cents: Int,
  design: Design,
  items: List<Item>,
}

data ProductRow is Row { id: Int, kind: Kind, family: Text, remake_cost_cents: Int }
data ItemRow is Row { id: Int, copy_number: Int }

pub fn product_ids(edit tx: Tx, order: Order) -> List<Int> {
  tx.all<Int>("select id from {access.products(order)} order by id")
}

// Fails with 404 if the order has no such product.
pub fn check_product(edit tx: Tx, order: Order, id: Int) {
  _ = error.found(tx.one<Int>("select id from {access.products(order)} where id = {id}"))
}

// Fails with 404 if the order has no such product.
pub fn product(edit tx: Tx, order: Order, id: Int) -> Product {
  found = error.found(tx.find<ProductRow>(access.products(order), id))
  items = tx.all<ItemRow>(
    "select * from {access.items(order)} where product_id = {id} order by copy_number"
  )

  jobs = current_jobs(edit tx, order, items.map(item => item.id))
  Product {
    id,
    kind: found.kind,
    family: found.family,
    remake_cost_cents: found.remake_cost_cents,
    design: design(edit tx, order, id),
    items: items.map(item => {
      Item { id: item.id, copy_number: item.copy_number, job: jobs.get(item.id) }
    }),
  }
}

data JobRow is Row {
  id: Int,
  item_id: Int,
  images: AsText<List<Image>>,
  began_at: Moment?,
  arrived: AsText<List<Image>>?,
  defects: List<Defect>,
  delivered_at: Moment?,
}

fn JobRow.job(self) -> Job {
  Job {
    id: @id,
    sent: @images.value,
    began_at: @began_at,
    inspection: @arrived.map(arrived => Inspection { images: arrived.value, defects: @defects }),
    is_delivered: @delivered_at is not none,
  }
}

// By item id.
pub fn current_jobs(edit tx: Tx, order: Order, item_ids: [Int]) -> Map<Int, Job> {
  rows = tx.all<JobRow>(
    "select * from {access.jobs(order)} where item_id = any({item_ids}) and state = 'current'"
  )

  Map.of(rows, row => (row.item_id, row.job()))
}
