// What many routes read or reply with.
import error
import json { Json }
import sql { Row }
import server/owned
import ./rules/approval { Image }
import ./rules/item { Status }
import ./rules/mismatch { Cause, Mismatch, Step }

pub type Name = Text where not it.is_blank() and it.char_count() <= 200
pub type Note = Text where it.char_count() <= 2000
pub type Cents = Int where 0 <= it <= 100_000_000

pub const max_images = 500  // in one product
pub type Images = List<Image> where it.size <= max_images

// A list's `after` and `limit`, from the query string.
pub type Paging = owned.Wanted<100>

pub data Added { id: Int }
pub Added is Json
pub Added is Row

// Refuses a step that doesn't suit where the item stands. The status is the error's code.
pub fn wrong_status(item_id: Int, status: Status) -> error.Error {
  error.conflict("the status of item {item_id} is {status}", code: "{status}")
}

// A mismatch, with the step where it appeared.
pub data Finding {
  step: Step,
  cause: Cause,
  photo_id: Int?,
  approved: Int?,
  sent: Int?,
  arrived: Int?,
}

pub Finding is Json

pub fn findings(mismatches: [Mismatch]) -> List<Finding> {
  mismatches.map(mismatch => {
    Mismatch { cause, photo_id, approved, sent, arrived } = mismatch
    Finding { step: cause.step, cause, photo_id, approved, sent, arrived }
  })
}
