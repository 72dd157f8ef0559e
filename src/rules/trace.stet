// Compares what was approved, what was sent and what arrived. Each mismatch is traced to the step
// where it appeared, and that decides who pays.
import json { Json }
import sql { Row }
import ./approval { Approval, Image, Slot, are_approved, first_unapproved }
import ./layout { Design }

pub type Payer = couple | studio | lab
pub Payer is Json
pub Payer is Row

pub type Step = retouching | approval | layout | production | shipping | handling
pub Step is Json

pub table Cause        | step: Step  | payer: Payer {
  studio_retouch       | :retouching | :studio
  early_change         | :approval   | :studio
  late_change          | :approval   | :couple
  studio_layout_change | :layout     | :studio
  early_layout_change  | :layout     | :studio
  late_layout_change   | :layout     | :couple
  wrong_version        | :production | :lab
  missing_image        | :production | :lab
  extra_image          | :production | :lab
  out_of_order         | :production | :lab
  print_flaw           | :production | :lab
  damaged_in_transit   | :shipping   | :lab
  lost_in_transit      | :shipping   | :lab
  damaged_at_studio    | :handling   | :studio
}

pub Cause is Json

// What staff can find wrong with an item, apart from which images it has.
pub table Defect     | cause: Cause {
  print_flaw         | :print_flaw
  damaged_in_transit | :damaged_in_transit
  lost_in_transit    | :lost_in_transit
  damaged_at_studio  | :damaged_at_studio
}

pub Defect is Json
pub Defect is Row

pub data Inspection { images: List<Image>, defects: List<Defect> }

// One try at making one item, from when it's sent to the lab.
pub data Job {
  id: Int,
  sent: List<Image>,
  began_at: Moment? = none,
  inspection: Inspection? = none,
  is_delivered: Bool = false,
}

// The last three fields are the photo's versions.
pub data Mismatch {
  cause: Cause,
  photo_id: Int? = none,
  approved: Int? = none,
  sent: Int? = none,
  arrived: Int? = none,
}

pub Mismatch is Json

// The images could have been sent for this product: they have no photo twice, and each that it
// still has is at a version that was approved at some time. The database only stores such jobs.
pub spec fn were_sent_for(sent: [Image], slots: [Slot]) -> Bool {
  has_no_repeats(sent) and every slot in slots {
    every image in sent {
      if image.photo_id == slot.photo_id {
        any approval in slot.approvals { approval.version == image.version }
      }
    }
  }
}

// The images are of the current layout's photos, in its order.
spec fn are_in_layout(images: [Image], slots: [Slot]) -> Bool {
  images.size == slots.size
    and every at in 0..slots.size { images[at].photo_id == slots[at].photo_id }
}

// It arrived with no defects and with the approved images, or else it was sent with those and
// hasn't been inspected.
pub spec fn is_as_approved(slots: [Slot], job: Job) -> Bool {
  match job.inspection {
    some(found) => found.defects.is_empty() and are_approved(found.images, slots)
    none => are_approved(job.sent, slots)
  }
}

spec fn have_same_photos(a: [Image], b: [Image]) -> Bool {
  a.size == b.size and every at in 0..a.size { a[at].photo_id == b[at].photo_id }
}

spec fn has_no_repeats(images: [Image]) -> Bool {
  every at in 0..images.size {
    every other in 0..at { images[other].photo_id != images[at].photo_id }
  }
}

// The lab printed each photo in its place, as it was sent. If the layout is still that one, it may
// also be as it's now approved.
spec fn is_printed_well(slots: [Slot], sent: [Image], arrived: [Image]) -> Bool {
  have_same_photos(arrived, sent) and every at in 0..sent.size {
    arrived[at].version == sent[at].version
      or (are_in_layout(sent, slots) and slots[at].approvals.last()?.version == arrived[at].version)
  }
}

// The photos that arrived are those that were sent, in their order, though some may be left out.
spec fn are_in_place(sent: [Image], arrived: [Image]) -> Bool {
  arrived.map(image => image.photo_id)
    == sent.map(image => image.photo_id).filter(id => any image in arrived { image.photo_id == id })
}

// Each image that arrived is of a photo that was sent, and no photo came twice.
spec fn has_no_extras(sent: [Image], arrived: [Image]) -> Bool {
  has_no_repeats(arrived) and every image in arrived {
    any other in sent { other.photo_id == image.photo_id }
  }
}

proof fn in_place_has_no_extras(sent: [Image], arrived: [Image]) {
  claim if has_no_repeats(sent) and are_in_place(sent, arrived) { has_no_extras(sent, arrived) }
}

// Like `is_printed_well`, of just the images that are left.
spec fn is_rest_printed_well(slots: [Slot], sent: [Image], arrived: [Image]) -> Bool {
  are_in_place(sent, arrived) and every image in arrived {
    sent.has(image)
      or (are_in_layout(sent, slots) and any slot in slots {
        slot.photo_id == image.photo_id and slot.approvals.last()?.version == image.version
      })
  }
}

// The job has this photo, but the version that's now approved wasn't sent, and didn't arrive
// either.
spec fn is_outdated(slot: Slot, job: Job) -> Bool {
  slot.approvals.last() is some(latest)
    and (any image in job.sent { image.photo_id == slot.photo_id })
    and not job.sent.has(Image { photo_id: slot.photo_id, version: latest.version })
    and not (job.inspection is some(found)
      and found.images.has(Image { photo_id: slot.photo_id, version: latest.version }))
}

// Since the couple last approved the version that was sent, they have only approved changes that
// they asked for after production began.
spec fn has_only_late_changes(slot: Slot, job: Job) -> Bool {
  every at in 0..slot.approvals.size {
    was_undone = any later in at..slot.approvals.size {
      job.sent.has(Image { photo_id: slot.photo_id, version: slot.approvals[later].version })
    }

    was_undone
      or (slot.approvals[at].asked_at is some(asked)
        and job.began_at is some(began)
        and asked > began)
  }
}

// Since the job's layout was last the current one, the couple has only accepted layouts that they
// proposed after production began.
spec fn has_only_late_layouts(design: Design, job: Job) -> Bool {
  every at in 0..design.changes.size {
    was_undone = any later in at + 1..design.changes.size {
      design.changes[later].replaced == job.sent.map(image => image.photo_id)
    }

    was_undone
      or (design.changes[at].by is :couple
        and job.began_at is some(began)
        and design.changes[at].proposed_at > began)
  }
}

// The item was misprinted, flawed, or damaged or lost on its way. If the studio damaged it, the lab
// only answers for the images that are left. It's no misprint if it has just the approved images.
spec fn is_labs_fault(slots: [Slot], job: Job) -> Bool {
  found = job.inspection else return false
  if any defect in found.defects { defect is not :damaged_at_studio } { return true }
  if are_approved(found.images, slots) { return false }
  if found.defects.is_empty() { return not is_printed_well(slots, job.sent, found.images) }
  not is_rest_printed_well(slots, job.sent, found.images)
}

// The job is out of date, in its layout or its versions, and only for the couple's late changes.
spec fn has_late_changes_alone(design: Design, job: Job) -> Bool {
  has_late_change = if are_in_layout(job.sent, design.slots) {
    any slot in design.slots { is_outdated(slot, job) }
  } else {
    has_only_late_layouts(design, job)
  }

  has_late_change and every slot in design.slots {
    if is_outdated(slot, job) { has_only_late_changes(slot, job) }
  }
}

// The couple's late changes are a reason to remake the item, and there's no other.
pub spec fn is_couples_doing(design: Design, job: Job) -> Bool {
  is_well_made = match job.inspection {
    some(found) =>
      found.defects.is_empty() and is_printed_well(design.slots, job.sent, found.images)
    none => true
  }

  is_well_made and has_late_changes_alone(design, job)
}

// Who pays to remake this job.
pub fn payer(design: Design, job: Job) -> Payer {
  // The couple pays for a job in the current layout only if a version that they now approve isn't
  // the one that was sent, and they asked for it after production began.
  claim if result is :couple and are_in_layout(job.sent, design.slots) {
    job.began_at is some(began) and any slot in design.slots {
      slot.approvals.last() is some(latest)
        and version_in(job.sent, slot.photo_id) != latest.version
        and latest.asked_at is some(asked)
        and asked > began
    }
  }

  // They pay for one in another layout only if they proposed the current one after production
  // began.
  claim if result is :couple and not are_in_layout(job.sent, design.slots) {
    job.began_at is some(began)
      and design.changes.last() is some(latest)
      and latest.by is :couple
      and latest.proposed_at > began
  }

  // They pay just when their late changes are the only cause. The lab pays just when it's at fault,
  // whatever else is wrong, and that leaves the rest to the studio.
  claim if were_sent_for(job.sent, design.slots) {
    (result is :couple) == is_couples_doing(design, job)
  }

  claim if were_sent_for(job.sent, design.slots) {
    (result is :lab) == is_labs_fault(design.slots, job)
  }

  // They never pay for an item that was flawed, damaged or lost.
  claim if result is :couple and job.inspection is some(found) { found.defects.is_empty() }

  // The studio pays for its own accident, whichever of the images that were sent it destroyed.
  claim if were_sent_for(job.sent, design.slots) and job.inspection is some(found) {
    if found.defects == [:damaged_at_studio]
        and are_in_place(job.sent, found.images)
        and every image in found.images { job.sent.has(image) } {
      result is :studio
    }
  }

  // The lab never pays for an item that nobody has inspected.
  claim if result is :lab { job.inspection is not none }

  // Nor for one that arrived just as it was sent, with no defect, however its layout has changed.
  claim if were_sent_for(job.sent, design.slots) and job.inspection is some(found) {
    if found.images == job.sent and found.defects.is_empty() { result is not :lab }
  }

  found = mismatches(design, job)
  if found.any(mismatch => mismatch.cause.payer is :lab) { return :lab }
  if found.any(mismatch => mismatch.cause.payer is :studio) { return :studio }
  if found.is_empty() { :studio } else { :couple }
}

pub fn mismatches(design: Design, job: Job) -> List<Mismatch> {
  // Whatever is wrong with an item has a cause, and an item that's right has none.
  claim if were_sent_for(job.sent, design.slots) {
    result.is_empty() == is_as_approved(design.slots, job)
  }

  // A defect is never put down to the couple.
  claim if job.inspection is some(found) and not found.defects.is_empty() {
    result.any(mismatch => mismatch.cause.payer is not :couple)
  }

  // The lab is blamed just for its own faults.
  claim if were_sent_for(job.sent, design.slots) {
    result.any(mismatch => mismatch.cause.payer is :lab) == is_labs_fault(design.slots, job)
  }

  // No image is reported missing from an item that the studio damaged.
  claim if job.inspection is some(found) and found.defects.has(:damaged_at_studio) {
    result.all(mismatch => mismatch.cause is not :missing_image)
  }

  // An item that arrived with just the approved images has no mismatch but its defects.
  claim if job.inspection is some(found) and are_approved(found.images, design.slots) {
    result == found.defects.map(defect => Mismatch { cause: defect.cause })
  }

  // Late changes are all that's listed just when nothing else is wrong.
  claim if were_sent_for(job.sent, design.slots) {
    (not result.is_empty() and result.all(mismatch => mismatch.cause.payer is :couple))
      == is_couples_doing(design, job)
  }

  changes = changes_since_sending(design, job)
  inspection = job.inspection else return changes
  defects = inspection.defects.map(defect => Mismatch { cause: defect.cause })
  if first_unapproved(inspection.images, design.slots) is none { return defects }
  if inspection.defects.has(:lost_in_transit) { return changes + defects }

  // An image that's gone from an item that the studio damaged is taken as destroyed there.
  is_ruined = inspection.defects.has(:damaged_at_studio)
  faults = misprints(design.slots, job.sent, inspection.images)
  changes + faults.filter(fault => not (is_ruined and fault.cause is :missing_image)) + defects
}

// How what the couple wants has come to differ from what was sent.
fn changes_since_sending(design: Design, job: Job) -> List<Mismatch> {
  claim result.all(change => change.cause.payer is not :lab)
  claim if has_no_repeats(job.sent) and has_no_repeats(job.inspection?.images else []) {
    (not result.is_empty() and result.all(change => change.cause.payer is :couple))
      == has_late_changes_alone(design, job)
  }

  design.slots.filter_map(slot => change_in(slot, job)) + layout_changes(design, job)
}

fn has_layout(images: [Image], slots: [Slot]) -> Bool {
  claim result == are_in_layout(images, slots)

  images.map(image => image.photo_id) == slots.map(slot => slot.photo_id)
}

// One mismatch for a job that was sent with another layout, however many changes that took. If any
// of them isn't the couple's late change, the item had to be remade anyway.
fn layout_changes(design: Design, job: Job) -> List<Mismatch> {
  claim result.size == if are_in_layout(job.sent, design.slots) { 0 } else { 1 }
  claim every change in result {
    change.cause.payer is not :lab
      and (change.cause.payer is :couple) == has_only_late_layouts(design, job)
  }

  if has_layout(job.sent, design.slots) { return [] }

  sent = job.sent.map(image => image.photo_id)
  first = design.changes.find_last_where(change => change.replaced == sent)
    else panic("a job is only sent in the layout that's current")

  since = design.changes[first..]
  cause: Cause = if since.any(change => change.by is :studio) {
    :studio_layout_change
  } else if since.all(change => is_late(change.proposed_at, job.began_at)) {
    :late_layout_change
  } else {
    :early_layout_change
  }

  [Mismatch { cause }]
}

fn version_in(images: [Image], photo_id: Int) -> Int? {
  claim (result is none) == every image in images { image.photo_id != photo_id }
  claim every at in 0..images.size {
    if has_no_repeats(images) and images[at].photo_id == photo_id { result == images[at].version }
  }

  images.first_where(image => image.photo_id == photo_id)?.version
}

// How the approved version has come to differ from the one that was sent. It's none if the lab has
// printed the approved one anyway, or the job doesn't have this photo.
fn change_in(slot: Slot, job: Job) -> Mismatch? {
  claim if result is some(change) { change.cause.payer is not :lab }
  claim if has_no_repeats(job.sent) and has_no_repeats(job.inspection?.images else []) {
    (result is not none) == is_outdated(slot, job)
  }

  claim if has_no_repeats(job.sent) and result is some(change) {
    (change.cause.payer is :couple) == has_only_late_changes(slot, job)
  }

  approved = try slot.approved_version()
  sent = try version_in(job.sent, slot.photo_id)
  arrived = if job.inspection is some(found) {
    version_in(found.images, slot.photo_id)
  } else {
    none
  }

  if sent == approved or arrived == approved { return none }

  last_match = slot.approvals.find_last_where(approval => sent == approval.version)
    else panic("a job is only sent with approved versions")

  cause = cause_of(slot.approvals[last_match + 1..], job.began_at)
  Mismatch { cause, photo_id: slot.photo_id, approved, sent, arrived }
}

// `changes` are the approvals since the one that was sent. If any of them isn't the couple's late
// change, the item had to be remade anyway.
fn cause_of(changes: [Approval], began_at: Moment?) -> Cause {
  claim (result is :late_change) == changes.all(change => {
    change.asked_at is some(asked) and began_at is some(began) and asked > began
  })

  if changes.any(change => change.asked_at is none) { return :studio_retouch }
  if changes.all(change => is_late(change.asked_at, began_at)) {
    :late_change
  } else {
    :early_change
  }
}

// A tie goes the couple's way.
pub fn is_late(asked_at: Moment?, began_at: Moment?) -> Bool {
  asked_at is some(asked) and began_at is some(began) and asked > began
}

// How the images that arrived differ from those that were sent.
fn misprints(slots: [Slot], sent: [Image], arrived: [Image]) -> List<Mismatch> {
  claim result.all(mismatch => mismatch.cause.payer is :lab)
  claim if were_sent_for(sent, slots) { result.is_empty() == is_printed_well(slots, sent, arrived) }
  claim if were_sent_for(sent, slots) {
    result.all(mismatch => mismatch.cause is :missing_image)
      == is_rest_printed_well(slots, sent, arrived)
  }

  proof in_place_has_no_extras(sent, arrived)
  is_current = has_layout(sent, slots)
  prove if has_no_repeats(sent) and is_current {
    every at in 0..slots.size {
      approved_in(slots, sent[at].photo_id) == slots[at].approvals.last()?.version
    }
  }

  faults = sent.filter_map(image => misprint_of(image, slots, arrived, is_current))
  strays = misplaced(sent, arrived)
  prove if not strays.is_empty() { (faults + strays)[faults.size].cause is not :missing_image }
  faults + strays
}

// The images that shouldn't be there, and whether the rest are out of order.
fn misplaced(sent: [Image], arrived: [Image]) -> List<Mismatch> {
  claim result.all(mismatch => mismatch.cause.payer is :lab)
  claim result.all(mismatch => mismatch.cause is not :missing_image)
  claim if has_no_repeats(sent) { result.is_empty() == are_in_place(sent, arrived) }
  claim if has_no_repeats(sent) and have_same_photos(arrived, sent) { result.is_empty() }
  claim if result.is_empty() and every image in sent {
    any other in arrived { other.photo_id == image.photo_id }
  } {
    have_same_photos(arrived, sent)
  }

  var found = List<Mismatch>()

  // An image is extra if its photo wasn't sent, or has come already.
  var expected = Set.of(sent.map(image => image.photo_id)), order = List<Int>()
  for at, image in arrived {
    invariant found.all(mismatch => mismatch.cause.payer is :lab)
    invariant found.all(mismatch => mismatch.cause is not :missing_image)
    invariant every done in 0..at { not expected.has(arrived[done].photo_id) }
    invariant every other in sent {
      expected.has(other.photo_id) or any done in 0..at { arrived[done].photo_id == other.photo_id }
    }

    invariant if has_no_extras(sent, arrived) { found.is_empty() }
    invariant if found.is_empty() {
      order.size == at and every done in 0..at { order[done] == arrived[done].photo_id }
    }

    invariant if has_no_repeats(sent) and have_same_photos(arrived, sent) {
      found.is_empty() and every later in at..sent.size { expected.has(sent[later].photo_id) }
    }

    if expected.has(image.photo_id) {
      _ = expected.swap_remove(image.photo_id)
      order.push(image.photo_id)
    } else {
      found.push(Mismatch { cause: :extra_image, photo_id: image.photo_id, arrived: image.version })
    }
  }

  proof in_place_has_no_extras(sent, arrived)
  proof filter_same(
    sent.map(image => image.photo_id),
    id => not expected.has(id),
    id => any image in arrived { image.photo_id == id },
  )

  // `expected` is left with the missing photos, which don't put the others out of order.
  if order != sent.map(image => image.photo_id).filter(id => not expected.has(id)) {
    found.push(Mismatch { cause: :out_of_order })
  }

  found
}

// It's none for a photo that has left the layout.
fn approved_in(slots: [Slot], photo_id: Int) -> Int? {
  slots.first_where(slot => slot.photo_id == photo_id)?.approved_version()
}

// The couple can accept a wrong version by approving it, but that only excuses the lab while the
// job's layout `is_current`.
fn misprint_of(sent: Image, slots: [Slot], arrived_images: [Image], is_current: Bool) -> Mismatch? {
  claim if has_no_repeats(arrived_images) {
    (result is some(fault) and fault.cause is not :missing_image) == any image in arrived_images {
      image.photo_id == sent.photo_id
        and image.version != sent.version
        and not (is_current and approved_in(slots, sent.photo_id) == image.version)
    }
  }

  arrived = version_in(arrived_images, sent.photo_id)
  if arrived == sent.version { return none }

  approved = approved_in(slots, sent.photo_id)
  if is_current and arrived == approved { return none }

  cause: Cause = if arrived is none { :missing_image } else { :wrong_version }
  Mismatch { cause, photo_id: sent.photo_id, approved, sent: sent.version, arrived }
}
