// How a job has gone out of date since it was sent, in its versions or its layout, and whose
// changes those were.
import ./approval { Approval, Image, Slot }
import ./job { Job, are_in_layout, has_layout, has_no_repeats, version_in }
import ./layout { Design }
import ./mismatch { Cause, Mismatch }

// The job is out of date, in its layout or its versions, and only for the couple's late changes.
pub spec fn has_late_changes_alone(design: Design, job: Job) -> Bool {
  has_late_change = if are_in_layout(job.sent, design.slots) {
    any slot in design.slots { is_outdated(slot, job) }
  } else {
    has_only_late_layouts(design, job)
  }

  has_late_change and every slot in design.slots {
    if is_outdated(slot, job) { has_only_late_changes(slot, job) }
  }
}

// How what the couple wants has come to differ from what was sent.
pub fn changes_since_sending(design: Design, job: Job) -> List<Mismatch> {
  claim result.all(change => change.cause.payer is not :lab)
  claim if has_no_repeats(job.sent) and has_no_repeats(job.inspection?.images else []) {
    (not result.is_empty() and result.all(change => change.cause.payer is :couple))
      == has_late_changes_alone(design, job)
  }

  design.slots.filter_map(slot => change_in(slot, job)) + layout_changes(design, job)
}

// A tie goes the couple's way.
pub fn is_late(asked_at: Moment?, began_at: Moment?) -> Bool {
  asked_at is some(asked) and began_at is some(began) and asked > began
}

// ## Versions

// The job has this photo, but the version that's now approved wasn't sent, and didn't arrive
// either.
spec fn is_outdated(slot: Slot, job: Job) -> Bool {
  slot.approvals.last() is some(latest)
    and (any image in job.sent { image.photo_id == slot.photo_id })
    and not job.sent.has(Image { photo_id: slot.photo_id, version: latest.version })
    and not (job.inspection is some(found)
      and found.images.has(Image { photo_id: slot.photo_id, version: latest.version }))
}

// Since the couple last approved the version that was sent, they have only approved changes that
// they asked for after production began.
spec fn has_only_late_changes(slot: Slot, job: Job) -> Bool {
  every at in 0..slot.approvals.size {
    was_undone = any later in at..slot.approvals.size {
      job.sent.has(Image { photo_id: slot.photo_id, version: slot.approvals[later].version })
    }

    was_undone
      or (slot.approvals[at].asked_at is some(asked)
        and job.began_at is some(began)
        and asked > began)
  }
}

// How the approved version has come to differ from the one that was sent. It's none if the lab has
// printed the approved one anyway, or the job doesn't have this photo.
fn change_in(slot: Slot, job: Job) -> Mismatch? {
  claim if result is some(change) { change.cause.payer is not :lab }
  claim if has_no_repeats(job.sent) and has_no_repeats(job.inspection?.images else []) {
    (result is not none) == is_outdated(slot, job)
  }

  claim if has_no_repeats(job.sent) and result is some(change) {
    (change.cause.payer is :couple) == has_only_late_changes(slot, job)
  }

  approved = try slot.approved_version()
  sent = try version_in(job.sent, slot.photo_id)
  arrived = if job.inspection is some(found) {
    version_in(found.images, slot.photo_id)
  } else {
    none
  }

  if sent == approved or arrived == approved { return none }

  last_match = slot.approvals.find_last_where(approval => sent == approval.version)
    else panic("a job is only sent with approved versions")

  cause = cause_of(slot.approvals[last_match + 1..], job.began_at)
  Mismatch { cause, photo_id: slot.photo_id, approved, sent, arrived }
}

// `changes` are the approvals since the one that was sent. If any of them isn't the couple's late
// change, the item had to be remade anyway.
fn cause_of(changes: [Approval], began_at: Moment?) -> Cause {
  claim (result is :late_change) == changes.all(change => {
    change.asked_at is some(asked) and began_at is some(began) and asked > began
  })

  if changes.any(change => change.asked_at is none) { return :studio_retouch }
  if changes.all(change => is_late(change.asked_at, began_at)) {
    :late_change
  } else {
    :early_change
  }
}

// ## Layouts

// Since the job's layout was last the current one, the couple has only accepted layouts that they
// proposed after production began.
spec fn has_only_late_layouts(design: Design, job: Job) -> Bool {
  every at in 0..design.changes.size {
    was_undone = any later in at + 1..design.changes.size {
      design.changes[later].replaced == job.sent.map(image => image.photo_id)
    }

    was_undone
      or (design.changes[at].by is :couple
        and job.began_at is some(began)
        and design.changes[at].proposed_at > began)
  }
}

// One mismatch for a job that was sent with another layout, however many changes that took. If any
// of them isn't the couple's late change, the item had to be remade anyway.
fn layout_changes(design: Design, job: Job) -> List<Mismatch> {
  claim result.size == if are_in_layout(job.sent, design.slots) { 0 } else { 1 }
  claim every change in result {
    change.cause.payer is not :lab
      and (change.cause.payer is :couple) == has_only_late_layouts(design, job)
  }

  if has_layout(job.sent, design.slots) { return [] }

  sent = job.sent.map(image => image.photo_id)
  first = design.changes.find_last_where(change => change.replaced == sent)
    else panic("a job is only sent in the layout that's current")

  since = design.changes[first..]
  cause: Cause = if since.any(change => change.by is :studio) {
    :studio_layout_change
  } else if since.all(change => is_late(change.proposed_at, job.began_at)) {
    :late_layout_change
  } else {
    :early_layout_change
  }

  [Mismatch { cause }]
}
