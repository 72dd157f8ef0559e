// Which approvals a call adds to one product, and whether the product has room for them. The call's
// `versions` and their photos' `histories` are both by photo id.
import sql { Row }
import ./approval { History, Slot, is_dated }

// For one product, counting those that were replaced, or whose photo was removed. Approving its
// versions again may go past it.
pub const max_approvals = 10_000

pub data OverQuota {}

pub data NewRow is Row {
  product_id: Int,
  photo_id: Int,
  version: Int,
  revision: Int,
  asked_at: Moment?,
  at: Moment,
}

// The row is for one of this product's photos, and is dated from that photo's history and its last
// approval there.
pub spec fn is_true_to(
  row: NewRow,
  product_id: Int,
  slots: [Slot],
  histories: Map<Int, History>,
) -> Bool {
  row.product_id == product_id
    and histories.get(row.photo_id) is some(history)
    and row.revision == history.entries.size
    and any slot in slots {
      slot.photo_id == row.photo_id
        and is_dated(row.asked_at, history, slot.approvals.last(), row.version, row.at)
    }
}

// The call names this photo, at another version than the one that's approved now, if any is.
spec fn is_changed(slot: Slot, versions: Map<Int, Int>) -> Bool {
  versions.get(slot.photo_id) is some(version) and slot.approvals.last()?.version != version
}

// The call names this photo, which has had a version or a request since its last approval.
spec fn is_renewed(slot: Slot, versions: Map<Int, Int>, histories: Map<Int, History>) -> Bool {
  versions.has(slot.photo_id)
    and slot.approvals.last()?.revision != histories.get(slot.photo_id)?.entries.size
}

spec fn count_new(slots: [Slot], versions: Map<Int, Int>, histories: Map<Int, History>) -> Int {
  slots.count(slot => is_changed(slot, versions) or is_renewed(slot, versions, histories))
}

// The approvals that a call adds to one product, which has `saved` of them already. One that
// changes nothing is left out.
pub fn new_rows(
  product_id: Int,
  saved: Size,
  slots: [Slot],
  versions: Map<Int, Int>,
  histories: Map<Int, History>,
  now: Moment,
) -> List<NewRow> {
  // The couple can always keep the versions that they have, however full the product is.
  claim if every slot in slots { not is_changed(slot, versions) } { succeeds }

  // Any other call is refused just when it would leave the product above its limit.
  claim if any slot in slots { is_changed(slot, versions) } {
    fails == (saved + count_new(slots, versions, histories) > 10_000)
  }

  claim if succeeds { result.size == count_new(slots, versions, histories) }
  claim if succeeds {
    every row in result { versions.get(row.photo_id) == row.version }
  }

  claim if succeeds {
    every row in result {
      row.at == now and is_true_to(row, product_id, slots, histories)
    }
  }

  var rows = List<NewRow>(), has_change = false
  for index, slot in slots {
    invariant rows.size == count_new(slots[..index], versions, histories)
    invariant has_change == any done in slots[..index] { is_changed(done, versions) }
    invariant every row in rows {
      row.at == now and is_true_to(row, product_id, slots, histories)
    }

    version = versions.get(slot.photo_id) else continue
    next = approval.next(histories[slot.photo_id], slot.approvals.last(), version, now)
    if slot.approvals.last() == next { continue }
    if slot.approved_version() != version { has_change = true }
    rows.push(NewRow {
      product_id,
      photo_id: slot.photo_id,
      version,
      revision: next.revision,
      asked_at: next.asked_at,
      at: now,
    })
  }

  if has_change and saved + rows.size > max_approvals { fail OverQuota {} }
  rows
}
