// The lab's misprints, which are judged against what it was sent.
import ./approval { Image, Slot }
import ./job { are_in_layout, has_layout, has_no_repeats, version_in, were_sent_for }
import ./mismatch { Cause, Mismatch }

// The lab printed each photo in its place, as it was sent. If the layout is still that one, it may
// also be as it's now approved.
pub spec fn is_printed_well(slots: [Slot], sent: [Image], arrived: [Image]) -> Bool {
  have_same_photos(arrived, sent) and every at in 0..sent.size {
    arrived[at].version == sent[at].version
      or (are_in_layout(sent, slots) and slots[at].approvals.last()?.version == arrived[at].version)
  }
}

// Like `is_printed_well`, of just the images that are left.
pub spec fn is_rest_printed_well(slots: [Slot], sent: [Image], arrived: [Image]) -> Bool {
  are_in_place(sent, arrived) and every image in arrived {
    sent.has(image)
      or (are_in_layout(sent, slots) and any slot in slots {
        slot.photo_id == image.photo_id and slot.approvals.last()?.version == image.version
      })
  }
}

// How the images that arrived differ from those that were sent.
pub fn misprints(slots: [Slot], sent: [Image], arrived: [Image]) -> List<Mismatch> {
  claim result.all(mismatch => mismatch.cause.payer is :lab)
  claim if were_sent_for(sent, slots) { result.is_empty() == is_printed_well(slots, sent, arrived) }
  claim if were_sent_for(sent, slots) {
    result.all(mismatch => mismatch.cause is :missing_image)
      == is_rest_printed_well(slots, sent, arrived)
  }

  proof in_place_has_no_extras(sent, arrived)
  is_current = has_layout(sent, slots)
  prove if has_no_repeats(sent) and is_current {
    every at in 0..slots.size {
      approved_in(slots, sent[at].photo_id) == slots[at].approvals.last()?.version
    }
  }

  faults = sent.filter_map(image => misprint_of(image, slots, arrived, is_current))
  strays = misplaced(sent, arrived)
  prove if not strays.is_empty() { (faults + strays)[faults.size].cause is not :missing_image }
  faults + strays
}

// The couple can accept a wrong version by approving it, but that only excuses the lab while the
// job's layout `is_current`.
fn misprint_of(sent: Image, slots: [Slot], arrived_images: [Image], is_current: Bool) -> Mismatch? {
  claim if has_no_repeats(arrived_images) {
    (result is some(fault) and fault.cause is not :missing_image) == any image in arrived_images {
      image.photo_id == sent.photo_id
        and image.version != sent.version
        and not (is_current and approved_in(slots, sent.photo_id) == image.version)
    }
  }

  arrived = version_in(arrived_images, sent.photo_id)
  if arrived == sent.version { return none }

  approved = approved_in(slots, sent.photo_id)
  if is_current and arrived == approved { return none }

  cause: Cause = if arrived is none { :missing_image } else { :wrong_version }
  Mismatch { cause, photo_id: sent.photo_id, approved, sent: sent.version, arrived }
}

// It's none for a photo that has left the layout.
fn approved_in(slots: [Slot], photo_id: Int) -> Int? {
  slots.first_where(slot => slot.photo_id == photo_id)?.approved_version()
}

// ## Extra images, and their order

spec fn have_same_photos(a: [Image], b: [Image]) -> Bool {
  a.size == b.size and every at in 0..a.size { a[at].photo_id == b[at].photo_id }
}

// The photos that arrived are those that were sent, in their order, though some may be left out.
pub spec fn are_in_place(sent: [Image], arrived: [Image]) -> Bool {
  arrived.map(image => image.photo_id)
    == sent.map(image => image.photo_id).filter(id => any image in arrived { image.photo_id == id })
}

// Each image that arrived is of a photo that was sent, and no photo came twice.
spec fn has_no_extras(sent: [Image], arrived: [Image]) -> Bool {
  has_no_repeats(arrived) and every image in arrived {
    any other in sent { other.photo_id == image.photo_id }
  }
}

proof fn in_place_has_no_extras(sent: [Image], arrived: [Image]) {
  claim if has_no_repeats(sent) and are_in_place(sent, arrived) { has_no_extras(sent, arrived) }
}

// The images that shouldn't be there, and whether the rest are out of order.
fn misplaced(sent: [Image], arrived: [Image]) -> List<Mismatch> {
  claim result.all(mismatch => mismatch.cause.payer is :lab)
  claim result.all(mismatch => mismatch.cause is not :missing_image)
  claim if has_no_repeats(sent) { result.is_empty() == are_in_place(sent, arrived) }
  claim if has_no_repeats(sent) and have_same_photos(arrived, sent) { result.is_empty() }
  claim if result.is_empty() and every image in sent {
    any other in arrived { other.photo_id == image.photo_id }
  } {
    have_same_photos(arrived, sent)
  }

  var found = List<Mismatch>()

  // An image is extra if its photo wasn't sent, or has come already.
  var expected = Set.of(sent.map(image => image.photo_id)), order = List<Int>()
  for at, image in arrived {
    invariant found.all(mismatch => mismatch.cause.payer is :lab)
    invariant found.all(mismatch => mismatch.cause is not :missing_image)
    invariant every done in 0..at { not expected.has(arrived[done].photo_id) }
    invariant every other in sent {
      expected.has(other.photo_id) or any done in 0..at { arrived[done].photo_id == other.photo_id }
    }

    invariant if has_no_extras(sent, arrived) { found.is_empty() }
    invariant if found.is_empty() {
      order.size == at and every done in 0..at { order[done] == arrived[done].photo_id }
    }

    invariant if has_no_repeats(sent) and have_same_photos(arrived, sent) {
      found.is_empty() and every later in at..sent.size { expected.has(sent[later].photo_id) }
    }

    if expected.has(image.photo_id) {
      _ = expected.swap_remove(image.photo_id)
      order.push(image.photo_id)
    } else {
      found.push(Mismatch { cause: :extra_image, photo_id: image.photo_id, arrived: image.version })
    }
  }

  proof in_place_has_no_extras(sent, arrived)
  proof filter_same(
    sent.map(image => image.photo_id),
    id => not expected.has(id),
    id => any image in arrived { image.photo_id == id },
  )

  // `expected` is left with the missing photos, which don't put the others out of order.
  if order != sent.map(image => image.photo_id).filter(id => not expected.has(id)) {
    found.push(Mismatch { cause: :out_of_order })
  }

  found
}
