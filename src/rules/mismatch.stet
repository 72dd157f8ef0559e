// What can be wrong with an item, the step where that appears, and who answers for it.
import json { Json }
import sql { Row }

pub type Payer = couple | studio | lab
pub Payer is Json
pub Payer is Row

pub type Step = retouching | approval | layout | production | shipping | handling
pub Step is Json

pub table Cause        | step: Step  | payer: Payer {
  studio_retouch       | :retouching | :studio
  early_change         | :approval   | :studio
  late_change          | :approval   | :couple
  studio_layout_change | :layout     | :studio
  early_layout_change  | :layout     | :studio
  late_layout_change   | :layout     | :couple
  wrong_version        | :production | :lab
  missing_image        | :production | :lab
  extra_image          | :production | :lab
  out_of_order         | :production | :lab
  print_flaw           | :production | :lab
  damaged_in_transit   | :shipping   | :lab
  lost_in_transit      | :shipping   | :lab
  damaged_at_studio    | :handling   | :studio
}

pub Cause is Json

// The last three fields are the photo's versions.
pub data Mismatch {
  cause: Cause,
  photo_id: Int? = none,
  approved: Int? = none,
  sent: Int? = none,
  arrived: Int? = none,
}

pub Mismatch is Json
