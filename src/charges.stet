// Keeps a corrected start from leaving the couple charged for a change that wasn't late.
import error
import json { AsText }
import sql { Row }
import server/db { Tx }
import server/http { Staff }
import ./access { Call, Order }
import ./records { Layout }
import ./rules/approval { Approval, Image }
import ./rules/charge { Choice }
import ./rules/trace { Mismatch }

// A job that was remade at the couple's cost. Each mismatch is one of their late changes.
data Charge is Row {
  job_id: Int,
  product_id: Int,
  images: AsText<List<Image>>,
  began_at: Moment?,
  remade_at: Moment,
  mismatches: AsText<List<Mismatch>>,
}

// Fails with 409 if one of these jobs can't have its start moved to `began_at`.
pub fn check_correction(
  staff: Staff<Call>,
  edit tx: Tx,
  order: Order,
  job_ids: [Int],
  began_at: Moment,
) {
  // Only a later start can make a change early.
  charges = tx.all<Charge>("""
    select original.id as job_id, item.product_id, original.images, original.began_at,
      batch.sent_at as remade_at, remake.mismatches
    from {access.remakes(order)}
    join {access.jobs(order)} original on original.id = remake.replaces_id
    join {access.jobs(order)} remade on remade.id = remake.job_id
    join {access.batches(staff)} on batch.id = remade.batch_id
    join {access.items(order)} on item.id = original.item_id
    where remake.payer = 'couple' and original.id = any({job_ids})
      and original.began_at < {began_at}
    order by original.id
    """)

  for product_id, copies in charges.group_by(each => each.product_id) {
    layouts = records.layouts(edit tx, order, product_id).filter(layout => layout.was_accepted())
    photo_ids =
      Set.of(copies.flat_map(each => each.mismatches.value.filter_map(found => found.photo_id)))
    wanted = access.approvals(order)
      .where("product_id = {product_id} and photo_id = any({photo_ids.keys()})")
    approvals = records.approvals_by_photo(edit tx, wanted)
    if copies.first_where(each => not each.stands(layouts, approvals, began_at)) is some(upset) {
      fail error.conflict(
        "the couple was charged to remake job {upset.job_id}, for a change that wouldn't be late with that start",
        code: "couple_charged",
      )
    }
  }
}

fn Charge.stands(
  self,
  layouts: [Layout],
  approvals: Map<Int, List<Approval>>,
  corrected: Moment,
) -> Bool {
  recorded = @began_at else panic("a job is only replaced once it has begun")
  @mismatches.value.all(mismatch => {
    history = if mismatch.photo_id is some(photo_id) {
      approvals[photo_id].map(approval => {
        Choice { is_as_sent: mismatch.sent == approval.version, asked_at: approval.asked_at }
      })
    } else {
      sent = @images.value.map(image => image.photo_id)
      layouts.map(layout => Choice { is_as_sent: layout.photo_ids == sent, asked_at: layout.at })
    }

    charge.stays_late(history, @remade_at, recorded, corrected)
  })
}
