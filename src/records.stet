// Loads an order's rows as the values that the rules work on.
import sql { Row }
import server/db { Tx }
import ./access { Order }
import ./rules/approval { Approval, Revision, Slot }

data RevisionRow is Row { photo_id: Int, version: Int?, at: Moment }

// By photo id. An id that isn't one of the order's photos is left out.
pub fn histories(edit tx: Tx, order: Order, photo_ids: [Int]) -> Map<Int, List<Revision>> {
  rows = tx.all<RevisionRow>("""
    select * from {access.revisions(order)} where photo_id = any({photo_ids})
    order by photo_id, number
    """)

  var found = Map<Int, List<Revision>>()
  for row in rows {
    revision: Revision = if row.version is some(version) {
      :uploaded(version)
    } else {
      :requested(row.at)
    }

    found.get_or_insert(row.photo_id, []).push(revision)
  }

  found
}

data SlotRow is Row { photo_id: Int, revision: Size? }
data ApprovalRow is Row { photo_id: Int, version: Int, revision: Size, asked_at: Moment? }

// A product's photos, in their order.
pub fn slots(edit tx: Tx, order: Order, product_id: Int) -> List<Slot> {
  approval_rows = tx.all<ApprovalRow>(
    "select * from {access.approvals(order)} where product_id = {product_id} order by id"
  )

  var approvals = Map<Int, List<Approval>>()
  for row in approval_rows {
    approval = Approval { version: row.version, revision: row.revision, asked_at: row.asked_at }
    approvals.get_or_insert(row.photo_id, []).push(approval)
  }

  rows = tx.all<SlotRow>("""
    select slot.photo_id, (
      select max(revision.number) from {access.revisions(order)}
      where revision.photo_id = slot.photo_id) as revision
    from {access.slots(order)} where slot.product_id = {product_id} order by slot.position
    """)

  rows.map(row => Slot {
    photo_id: row.photo_id,
    revision: row.revision else panic("a photo is added with its first version"),
    approvals: approvals.get(row.photo_id) else [],
  })
}
