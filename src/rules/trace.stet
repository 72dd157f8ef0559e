// Compares what was approved, what was sent and what arrived. Each mismatch is traced to the step
// where it appeared, and that decides who pays.
import ./approval { Slot, are_approved, first_unapproved }
import ./job { Job, are_in_layout, is_as_approved, version_in, were_sent_for }
import ./layout { Design }
import ./mismatch { Mismatch, Payer }
import ./misprint { are_in_place, is_printed_well, is_rest_printed_well, misprints }
import ./outdated { changes_since_sending, has_late_changes_alone }

// The item was misprinted, flawed, or damaged or lost on its way. If the studio damaged it, the lab
// only answers for the images that are left. It's no misprint if it has just the approved images.
spec fn is_labs_fault(slots: [Slot], job: Job) -> Bool {
  found = job.inspection else return false
  if any defect in found.defects { defect is not :damaged_at_studio } { return true }
  if are_approved(found.images, slots) { return false }
  if found.defects.is_empty() { return not is_printed_well(slots, job.sent, found.images) }
  not is_rest_printed_well(slots, job.sent, found.images)
}

// The couple's late changes are a reason to remake the item, and there's no other.
pub spec fn is_couples_doing(design: Design, job: Job) -> Bool {
  is_well_made = match job.inspection {
    some(found) =>
      found.defects.is_empty() and is_printed_well(design.slots, job.sent, found.images)
    none => true
  }

  is_well_made and has_late_changes_alone(design, job)
}

// Who pays to remake this job.
pub fn payer(design: Design, job: Job) -> Payer {
  // The couple pays for a job in the current layout only if a version that they now approve isn't
  // the one that was sent, and they asked for it after production began.
  claim if result is :couple and are_in_layout(job.sent, design.slots) {
    job.began_at is some(began) and any slot in design.slots {
      slot.approvals.last() is some(latest)
        and version_in(job.sent, slot.photo_id) != latest.version
        and latest.asked_at is some(asked)
        and asked > began
    }
  }

  // They pay for one in another layout only if they proposed the current one after production
  // began.
  claim if result is :couple and not are_in_layout(job.sent, design.slots) {
    job.began_at is some(began)
      and design.changes.last() is some(latest)
      and latest.by is :couple
      and latest.proposed_at > began
  }

  // They pay just when their late changes are the only cause. The lab pays just when it's at fault,
  // whatever else is wrong, and that leaves the rest to the studio.
  claim if were_sent_for(job.sent, design.slots) {
    (result is :couple) == is_couples_doing(design, job)
  }

  claim if were_sent_for(job.sent, design.slots) {
    (result is :lab) == is_labs_fault(design.slots, job)
  }

  // They never pay for an item that was flawed, damaged or lost.
  claim if result is :couple and job.inspection is some(found) { found.defects.is_empty() }

  // The studio pays for its own accident, whichever of the images that were sent it destroyed.
  claim if were_sent_for(job.sent, design.slots) and job.inspection is some(found) {
    if found.defects == [:damaged_at_studio]
        and are_in_place(job.sent, found.images)
        and every image in found.images { job.sent.has(image) } {
      result is :studio
    }
  }

  // The lab never pays for an item that nobody has inspected.
  claim if result is :lab { job.inspection is not none }

  // Nor for one that arrived just as it was sent, with no defect, however its layout has changed.
  claim if were_sent_for(job.sent, design.slots) and job.inspection is some(found) {
    if found.images == job.sent and found.defects.is_empty() { result is not :lab }
  }

  found = mismatches(design, job)
  if found.any(mismatch => mismatch.cause.payer is :lab) { return :lab }
  if found.any(mismatch => mismatch.cause.payer is :studio) { return :studio }

  // A remake that's due always has a mismatch. Without one there's no late change to charge the
  // couple for, and no fault of the lab's, so it would fall to the studio like everything else.
  if found.is_empty() { :studio } else { :couple }
}

pub fn mismatches(design: Design, job: Job) -> List<Mismatch> {
  // Whatever is wrong with an item has a cause, and an item that's right has none.
  claim if were_sent_for(job.sent, design.slots) {
    result.is_empty() == is_as_approved(design.slots, job)
  }

  // A defect is never put down to the couple.
  claim if job.inspection is some(found) and not found.defects.is_empty() {
    result.any(mismatch => mismatch.cause.payer is not :couple)
  }

  // The lab is blamed just for its own faults.
  claim if were_sent_for(job.sent, design.slots) {
    result.any(mismatch => mismatch.cause.payer is :lab) == is_labs_fault(design.slots, job)
  }

  // No image is reported missing from an item that the studio damaged.
  claim if job.inspection is some(found) and found.defects.has(:damaged_at_studio) {
    result.all(mismatch => mismatch.cause is not :missing_image)
  }

  // An item that arrived with just the approved images has no mismatch but its defects.
  claim if job.inspection is some(found) and are_approved(found.images, design.slots) {
    result == found.defects.map(defect => Mismatch { cause: defect.cause })
  }

  // Late changes are all that's listed just when nothing else is wrong.
  claim if were_sent_for(job.sent, design.slots) {
    (not result.is_empty() and result.all(mismatch => mismatch.cause.payer is :couple))
      == is_couples_doing(design, job)
  }

  changes = changes_since_sending(design, job)
  inspection = job.inspection else return changes
  defects = inspection.defects.map(defect => Mismatch { cause: defect.cause })
  if first_unapproved(inspection.images, design.slots) is none { return defects }
  if inspection.defects.has(:lost_in_transit) { return changes + defects }

  // An image that's gone from an item that the studio damaged is taken as destroyed there.
  is_ruined = inspection.defects.has(:damaged_at_studio)
  faults = misprints(design.slots, job.sent, inspection.images)
  changes + faults.filter(fault => not (is_ruined and fault.cause is :missing_image)) + defects
}
