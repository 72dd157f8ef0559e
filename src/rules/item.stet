// Where one ordered copy stands, and when it may go to the lab. Nothing here is stored: it follows
// from the product's layout and approvals and the item's current job, so a new approval reaches
// every item that has that photo.
import json { Json }
import ./approval { Image, Slot, are_approved, first_unapproved }
import ./job { Job, is_as_approved, were_sent_for }
import ./layout { Design }
import ./mismatch { Mismatch, Payer }
import ./trace

pub type Stage = awaiting_approval | awaiting_production | awaiting_delivery | delivered
pub Stage is Json

pub table Status   | stage: Stage {
  needs_approval   | :awaiting_approval
  ready_to_send    | :awaiting_production
  at_lab           | :awaiting_production
  needs_recall     | :awaiting_production
  in_production    | :awaiting_production
  ready_to_remake  | :awaiting_production
  ready_to_deliver | :awaiting_delivery
  delivered        | :delivered
}

pub Status is Json

// Whether what arrived, or until then what was sent, is what the couple has approved.
fn is_right(slots: [Slot], job: Job) -> Bool {
  found = job.inspection else return first_unapproved(job.sent, slots) is none
  found.defects.is_empty() and first_unapproved(found.images, slots) is none
}

// No proposal is open, and no photo has had a version or a request since its last approval.
pub spec fn is_decided(design: Design) -> Bool {
  not design.has_open_proposal and every slot in design.slots {
    slot.approvals.last() is some(last) and last.revision == slot.revision
  }
}

pub fn status(design: Design, current: Job?) -> Status {
  // An item can be handed over just when it has arrived undamaged, with the approved images.
  claim (result is :ready_to_deliver | :delivered)
    == (current is some(job)
      and job.inspection is some(found)
      and found.defects.is_empty()
      and are_approved(found.images, design.slots))

  // The lab is only left to begin a job whose images are all approved, with nothing undecided.
  claim if result is :at_lab {
    current is some(job) and are_approved(job.sent, design.slots) and is_decided(design)
  }

  // Any other job that's waiting there has to be recalled, and one that has begun never is.
  claim if current is some(job) and job.began_at is none and job.inspection is none {
    result
      == if are_approved(job.sent, design.slots) and is_decided(design) {
        Status.at_lab
      } else {
        Status.needs_recall
      }
  }

  claim if result is :at_lab | :needs_recall { current is some(job) and job.began_at is none }

  is_settled = design.is_settled()
  job = current else return if is_settled { :ready_to_send } else { :needs_approval }
  if not is_right(design.slots, job) {
    if job.began_at is none { return :needs_recall }
    return if is_settled { :ready_to_remake } else { :needs_approval }
  }

  if job.inspection is none {
    if job.began_at is not none { return :in_production }
    return if is_settled { :at_lab } else { :needs_recall }
  }

  if job.is_delivered { :delivered } else { :ready_to_deliver }
}

pub data Remake { replaces: Int, payer: Payer, mismatches: List<Mismatch> }

// The remake that an item needs, even if that still awaits approval. A job that the lab hasn't
// begun is recalled instead, which costs nothing.
pub fn remake_due(design: Design, current: Job?) -> Remake? {
  // A remake is due just when the lab has begun a job that isn't as approved.
  claim (result is not none)
    == (current is some(job) and job.began_at is not none and not is_as_approved(design.slots, job))

  // It always has a cause.
  claim if result is some(remake)
      and current is some(job)
      and were_sent_for(job.sent, design.slots) {
    not remake.mismatches.is_empty()
  }

  job = try current
  if job.began_at is none or is_right(design.slots, job) { return none }
  Remake {
    replaces: job.id,
    payer: trace.payer(design, job),
    mismatches: trace.mismatches(design, job),
  }
}

// Leave to send an item to the lab. Only `dispatch` makes one, and a job is saved from nothing
// else.
pub check Dispatch { pub images: List<Image>, pub remake: Remake? }

pub type Refusal = not_ready(Status) | unapproved_image(index: Int)

pub fn dispatch(design: Design, current: Job?, images: [Image]) -> Dispatch {
  // Nothing goes without approval of its exact versions, in the current layout, or with a retouch,
  // a request or a proposal undecided.
  claim if succeeds {
    result.images == images and are_approved(result.images, design.slots)
  }

  claim if succeeds { is_decided(design) }

  // A new item can always go once it's approved.
  claim if current is none and are_approved(images, design.slots) and is_decided(design) {
    succeeds
  }

  // So can a remake that's due.
  claim if current is some(job)
      and job.began_at is not none
      and not is_as_approved(design.slots, job) {
    if are_approved(images, design.slots) and is_decided(design) { succeeds }
  }

  // An item that has a job only goes again in that job's place, and a first try is no remake.
  claim if succeeds { result.remake?.replaces == current?.id }

  // Nothing is remade before production has begun, or if it's just as it should be.
  claim if succeeds and current is some(job) {
    job.began_at is not none and match job.inspection {
      some(found) => not found.defects.is_empty() or not are_approved(found.images, design.slots)
      none => not are_approved(job.sent, design.slots)
    }
  }

  // The payer is the one that `trace.payer`'s claims are about.
  claim if succeeds and current is some(job) { result.remake?.payer == trace.payer(design, job) }

  standing = status(design, current)
  if standing is not :ready_to_send | :ready_to_remake { fail Refusal.not_ready(standing) }
  if first_unapproved(images, design.slots) is some(index) { fail Refusal.unapproved_image(index) }
  Dispatch { images: copy images, remake: remake_due(design, current) }
}
