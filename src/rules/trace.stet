// Compares what was approved, what was sent and what arrived. Each mismatch is traced to the step
// where it appeared, and that decides who pays.
import json { Json }
import sql { Row }
import ./approval { Approval, Image, Slot, are_approved }

pub type Payer = couple | studio | lab
pub Payer is Json
pub Payer is Row

pub type Step = retouching | approval | production | shipping | handling
pub Step is Json

pub table Cause      | step: Step  | payer: Payer {
  studio_retouch     | :retouching | :studio
  early_change       | :approval   | :studio
  late_change        | :approval   | :couple
  wrong_version      | :production | :lab
  missing_image      | :production | :lab
  extra_image        | :production | :lab
  out_of_order       | :production | :lab
  print_flaw         | :production | :lab
  damaged_in_transit | :shipping   | :lab
  lost_in_transit    | :shipping   | :lab
  damaged_at_studio  | :handling   | :studio
}

pub Cause is Json

// What staff can find wrong with an item, apart from which images it has.
pub table Defect     | cause: Cause {
  print_flaw         | :print_flaw
  damaged_in_transit | :damaged_in_transit
  lost_in_transit    | :lost_in_transit
  damaged_at_studio  | :damaged_at_studio
}

pub Defect is Json
pub Defect is Row

pub data Inspection { images: List<Image>, defects: List<Defect> }

// One try at making one item, from when it's sent to the lab.
pub data Job {
  id: Int,
  sent: List<Image>,
  began_at: Moment? = none,
  inspection: Inspection? = none,
  is_delivered: Bool = false,
}

// The last three fields are the photo's versions.
pub data Mismatch {
  cause: Cause,
  photo_id: Int? = none,
  approved: Int? = none,
  sent: Int? = none,
  arrived: Int? = none,
}

pub Mismatch is Json

// The images could have been sent for this product: they have each of its photos once, in order, at
// a version that was approved at some time. The database only stores such jobs.
pub spec fn were_sent_for(sent: [Image], slots: [Slot]) -> Bool {
  sent.size == slots.size and has_no_repeats(sent) and every at in 0..slots.size {
    sent[at].photo_id == slots[at].photo_id
      and any approval in slots[at].approvals { approval.version == sent[at].version }
  }
}

// It arrived with no defects and with the approved images, or else it was sent with those and
// hasn't been inspected.
pub spec fn is_as_approved(slots: [Slot], job: Job) -> Bool {
  match job.inspection {
    some(found) => found.defects.is_empty() and are_approved(found.images, slots)
    none => are_approved(job.sent, slots)
  }
}

spec fn have_same_photos(a: [Image], b: [Image]) -> Bool {
  a.size == b.size and every at in 0..a.size { a[at].photo_id == b[at].photo_id }
}

spec fn has_no_repeats(images: [Image]) -> Bool {
  every at in 0..images.size {
    every other in 0..at { images[other].photo_id != images[at].photo_id }
  }
}

// The lab printed each photo in its place, as it was sent or as it's now approved.
spec fn is_printed_well(slots: [Slot], sent: [Image], arrived: [Image]) -> Bool {
  sent.size == slots.size and have_same_photos(arrived, sent) and every at in 0..slots.size {
    arrived[at].version == sent[at].version
      or slots[at].approvals.last()?.version == arrived[at].version
  }
}

// The photos that arrived are those that were sent, in their order, though some may be left out.
spec fn are_in_place(sent: [Image], arrived: [Image]) -> Bool {
  arrived.map(image => image.photo_id)
    == sent.map(image => image.photo_id).filter(id => any image in arrived { image.photo_id == id })
}

// Each image that arrived is of a photo that was sent, and no photo came twice.
spec fn has_no_extras(sent: [Image], arrived: [Image]) -> Bool {
  has_no_repeats(arrived) and every image in arrived {
    any other in sent { other.photo_id == image.photo_id }
  }
}

proof fn in_place_has_no_extras(sent: [Image], arrived: [Image]) {
  claim if has_no_repeats(sent) and are_in_place(sent, arrived) { has_no_extras(sent, arrived) }
}

// Like `is_printed_well`, of just the images that are left.
spec fn is_rest_printed_well(slots: [Slot], sent: [Image], arrived: [Image]) -> Bool {
  are_in_place(sent, arrived) and every image in arrived {
    sent.has(image) or any slot in slots {
      slot.photo_id == image.photo_id and slot.approvals.last()?.version == image.version
    }
  }
}

// The couple now approves a version of this photo that wasn't sent, and didn't arrive either.
spec fn is_outdated(slot: Slot, job: Job) -> Bool {
  slot.approvals.last() is some(latest)
    and not job.sent.has(Image { photo_id: slot.photo_id, version: latest.version })
    and not (job.inspection is some(found)
      and found.images.has(Image { photo_id: slot.photo_id, version: latest.version }))
}

// Since the couple last approved the version that was sent, they have only approved changes that
// they asked for after production began.
spec fn has_only_late_changes(slot: Slot, job: Job) -> Bool {
  every at in 0..slot.approvals.size {
    was_undone = any later in at..slot.approvals.size {
      job.sent.has(Image { photo_id: slot.photo_id, version: slot.approvals[later].version })
    }

    was_undone
      or (slot.approvals[at].asked_at is some(asked)
        and job.began_at is some(began)
        and asked > began)
  }
}

// The item was misprinted, flawed, or damaged or lost on its way. If the studio damaged it, the lab
// only answers for the images that are left.
spec fn is_labs_fault(slots: [Slot], job: Job) -> Bool {
  found = job.inspection else return false
  if any defect in found.defects { defect is not :damaged_at_studio } { return true }
  if found.defects.is_empty() { return not is_printed_well(slots, job.sent, found.images) }
  not is_rest_printed_well(slots, job.sent, found.images)
}

// The couple's late changes are a reason to remake the item, and there's no other.
pub spec fn is_couples_doing(slots: [Slot], job: Job) -> Bool {
  is_well_made = match job.inspection {
    some(found) => found.defects.is_empty() and is_printed_well(slots, job.sent, found.images)
    none => true
  }

  is_well_made and (any slot in slots { is_outdated(slot, job) }) and every slot in slots {
    if is_outdated(slot, job) { has_only_late_changes(slot, job) }
  }
}

// Who pays to remake this job.
pub fn payer(slots: [Slot], job: Job) -> Payer {
  // The couple pays only if a version that they now approve isn't the one that was sent, and they
  // asked for it after production began.
  claim if result is :couple {
    job.began_at is some(began) and any slot in slots {
      slot.approvals.last() is some(latest)
        and version_in(job.sent, slot.photo_id) != latest.version
        and latest.asked_at is some(asked)
        and asked > began
    }
  }

  // They pay just when their late changes are the only cause. The lab pays just when it's at fault,
  // whatever else is wrong, and that leaves the rest to the studio.
  claim if were_sent_for(job.sent, slots) { (result is :couple) == is_couples_doing(slots, job) }
  claim if were_sent_for(job.sent, slots) { (result is :lab) == is_labs_fault(slots, job) }

  // They never pay for an item that was flawed, damaged or lost.
  claim if result is :couple and job.inspection is some(found) { found.defects.is_empty() }

  // The studio pays for its own accident, whichever of the images that were sent it destroyed.
  claim if were_sent_for(job.sent, slots) and job.inspection is some(found) {
    if found.defects == [:damaged_at_studio]
        and are_in_place(job.sent, found.images)
        and every image in found.images { job.sent.has(image) } {
      result is :studio
    }
  }

  // The lab never pays for an item that nobody has inspected.
  claim if result is :lab { job.inspection is not none }

  found = mismatches(slots, job)
  if found.any(mismatch => mismatch.cause.payer is :lab) { return :lab }
  if found.any(mismatch => mismatch.cause.payer is :studio) { return :studio }
  if found.is_empty() { :studio } else { :couple }
}

pub fn mismatches(slots: [Slot], job: Job) -> List<Mismatch> {
  // Whatever is wrong with an item has a cause, and an item that's right has none.
  claim if were_sent_for(job.sent, slots) { result.is_empty() == is_as_approved(slots, job) }

  // A defect is never put down to the couple.
  claim if job.inspection is some(found) and not found.defects.is_empty() {
    result.any(mismatch => mismatch.cause.payer is not :couple)
  }

  // The lab is blamed just for its own faults.
  claim if were_sent_for(job.sent, slots) {
    result.any(mismatch => mismatch.cause.payer is :lab) == is_labs_fault(slots, job)
  }

  // No image is reported missing from an item that the studio damaged.
  claim if job.inspection is some(found) and found.defects.has(:damaged_at_studio) {
    result.all(mismatch => mismatch.cause is not :missing_image)
  }

  // Late changes are all that's listed just when nothing else is wrong.
  claim if were_sent_for(job.sent, slots) {
    (not result.is_empty() and result.all(mismatch => mismatch.cause.payer is :couple))
      == is_couples_doing(slots, job)
  }

  changes = slots.filter_map(slot => change_in(slot, job))
  inspection = job.inspection else return changes
  defects = inspection.defects.map(defect => Mismatch { cause: defect.cause })
  if inspection.defects.has(:lost_in_transit) { return changes + defects }

  // An image that's gone from an item that the studio damaged is taken as destroyed there.
  is_ruined = inspection.defects.has(:damaged_at_studio)
  faults = misprints(slots, job.sent, inspection.images)
  changes + faults.filter(fault => not (is_ruined and fault.cause is :missing_image)) + defects
}

fn version_in(images: [Image], photo_id: Int) -> Int? {
  claim (result is none) == every image in images { image.photo_id != photo_id }
  claim every at in 0..images.size {
    if has_no_repeats(images) and images[at].photo_id == photo_id { result == images[at].version }
  }

  images.first_where(image => image.photo_id == photo_id)?.version
}

// How the approved version has come to differ from the one that was sent. It's none if the lab has
// printed the approved one anyway.
fn change_in(slot: Slot, job: Job) -> Mismatch? {
  claim if result is some(change) { change.cause.payer is not :lab }
  claim if has_no_repeats(job.sent) and has_no_repeats(job.inspection?.images else []) {
    (result is not none) == is_outdated(slot, job)
  }

  claim if has_no_repeats(job.sent) and result is some(change) {
    (change.cause.payer is :couple) == has_only_late_changes(slot, job)
  }

  approved = try slot.approved_version()
  sent = version_in(job.sent, slot.photo_id)
  arrived = if job.inspection is some(found) {
    version_in(found.images, slot.photo_id)
  } else {
    none
  }

  if sent == approved or arrived == approved { return none }

  last_match = slot.approvals.find_last_where(approval => sent == approval.version)
    else panic("a job is only sent with approved versions")

  cause = cause_of(slot.approvals[last_match + 1..], job.began_at)
  Mismatch { cause, photo_id: slot.photo_id, approved, sent, arrived }
}

// `changes` are the approvals since the one that was sent. If any of them isn't the couple's late
// change, the item had to be remade anyway.
fn cause_of(changes: [Approval], began_at: Moment?) -> Cause {
  claim (result is :late_change) == changes.all(change => {
    change.asked_at is some(asked) and began_at is some(began) and asked > began
  })

  if changes.any(change => change.asked_at is none) { return :studio_retouch }
  if changes.all(change => is_late(change, began_at)) { :late_change } else { :early_change }
}

// A tie goes the couple's way.
fn is_late(change: Approval, began_at: Moment?) -> Bool {
  change.asked_at is some(asked) and began_at is some(began) and asked > began
}

// How the images that arrived differ from those that were sent.
fn misprints(slots: [Slot], sent: [Image], arrived: [Image]) -> List<Mismatch> {
  claim result.all(mismatch => mismatch.cause.payer is :lab)
  claim if were_sent_for(sent, slots) { result.is_empty() == is_printed_well(slots, sent, arrived) }
  claim if were_sent_for(sent, slots) {
    result.all(mismatch => mismatch.cause is :missing_image)
      == is_rest_printed_well(slots, sent, arrived)
  }

  proof in_place_has_no_extras(sent, arrived)
  slots.filter_map(slot => misprint_in(slot, sent, arrived)) + misplaced(sent, arrived)
}

// The images that shouldn't be there, and whether the rest are out of order.
fn misplaced(sent: [Image], arrived: [Image]) -> List<Mismatch> {
  claim result.all(mismatch => mismatch.cause.payer is :lab)
  claim result.all(mismatch => mismatch.cause is not :missing_image)
  claim if has_no_repeats(sent) { result.is_empty() == are_in_place(sent, arrived) }
  claim if has_no_repeats(sent) and have_same_photos(arrived, sent) { result.is_empty() }
  claim if result.is_empty() and every image in sent {
    any other in arrived { other.photo_id == image.photo_id }
  } {
    have_same_photos(arrived, sent)
  }

  var found = List<Mismatch>()

  // An image is extra if its photo wasn't sent, or has come already.
  var expected = Set.of(sent.map(image => image.photo_id)), order = List<Int>()
  for at, image in arrived {
    invariant found.all(mismatch => mismatch.cause.payer is :lab)
    invariant found.all(mismatch => mismatch.cause is not :missing_image)
    invariant every done in 0..at { not expected.has(arrived[done].photo_id) }
    invariant every other in sent {
      expected.has(other.photo_id) or any done in 0..at { arrived[done].photo_id == other.photo_id }
    }

    invariant if has_no_extras(sent, arrived) { found.is_empty() }
    invariant if found.is_empty() {
      order.size == at and every done in 0..at { order[done] == arrived[done].photo_id }
    }

    invariant if has_no_repeats(sent) and have_same_photos(arrived, sent) {
      found.is_empty() and every later in at..sent.size { expected.has(sent[later].photo_id) }
    }

    if expected.has(image.photo_id) {
      _ = expected.swap_remove(image.photo_id)
      order.push(image.photo_id)
    } else {
      found.push(Mismatch { cause: :extra_image, photo_id: image.photo_id, arrived: image.version })
    }
  }

  proof in_place_has_no_extras(sent, arrived)
  proof filter_same(
    sent.map(image => image.photo_id),
    id => not expected.has(id),
    id => any image in arrived { image.photo_id == id },
  )

  // `expected` is left with the missing photos, which don't put the others out of order.
  if order != sent.map(image => image.photo_id).filter(id => not expected.has(id)) {
    found.push(Mismatch { cause: :out_of_order })
  }

  found
}

fn misprint_in(slot: Slot, sent_images: [Image], arrived_images: [Image]) -> Mismatch? {
  approved = slot.approved_version()
  sent = version_in(sent_images, slot.photo_id)
  arrived = version_in(arrived_images, slot.photo_id)
  if arrived == sent or arrived == approved { return none }

  cause: Cause = if arrived is none { :missing_image } else { :wrong_version }
  Mismatch { cause, photo_id: slot.photo_id, approved, sent, arrived }
}
