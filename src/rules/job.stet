// A job, and the terms in which the other rules compare it with its product.
import json { Json }
import sql { Row }
import ./approval { Image, Slot, are_approved }
import ./mismatch { Cause }

// One try at making one item, from when it's sent to the lab.
pub data Job {
  id: Int,
  sent: List<Image>,
  began_at: Moment? = none,
  inspection: Inspection? = none,
  is_delivered: Bool = false,
}

pub data Inspection { images: List<Image>, defects: List<Defect> }

// What staff can find wrong with an item, apart from which images it has.
pub table Defect     | cause: Cause {
  print_flaw         | :print_flaw
  damaged_in_transit | :damaged_in_transit
  lost_in_transit    | :lost_in_transit
  damaged_at_studio  | :damaged_at_studio
}

pub Defect is Json
pub Defect is Row

// It arrived with no defects and with the approved images, or else it was sent with those and
// hasn't been inspected.
pub spec fn is_as_approved(slots: [Slot], job: Job) -> Bool {
  match job.inspection {
    some(found) => found.defects.is_empty() and are_approved(found.images, slots)
    none => are_approved(job.sent, slots)
  }
}

// The images could have been sent for this product: they have no photo twice, and each that it
// still has is at a version that was approved at some time. The database only stores such jobs.
pub spec fn were_sent_for(sent: [Image], slots: [Slot]) -> Bool {
  has_no_repeats(sent) and every slot in slots {
    every image in sent {
      if image.photo_id == slot.photo_id {
        any approval in slot.approvals { approval.version == image.version }
      }
    }
  }
}

pub spec fn has_no_repeats(images: [Image]) -> Bool {
  every at in 0..images.size {
    every other in 0..at { images[other].photo_id != images[at].photo_id }
  }
}

// The images are of the current layout's photos, in its order.
pub spec fn are_in_layout(images: [Image], slots: [Slot]) -> Bool {
  images.size == slots.size
    and every at in 0..slots.size { images[at].photo_id == slots[at].photo_id }
}

pub fn has_layout(images: [Image], slots: [Slot]) -> Bool {
  claim result == are_in_layout(images, slots)

  images.map(image => image.photo_id) == slots.map(slot => slot.photo_id)
}

pub fn version_in(images: [Image], photo_id: Int) -> Int? {
  claim (result is none) == every image in images { image.photo_id != photo_id }
  claim every at in 0..images.size {
    if has_no_repeats(images) and images[at].photo_id == photo_id { result == images[at].version }
  }

  images.first_where(image => image.photo_id == photo_id)?.version
}
