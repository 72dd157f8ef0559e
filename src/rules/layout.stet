// What a product is to have in it. The couple or the studio may propose another layout.
import json { Json }
import sql { Row }
import ./approval { Slot }

pub type Party = couple | studio
pub Party is Json
pub Party is Row

// A proposal that the couple accepted. `replaced` is the layout that was current until then.
pub data Change { replaced: List<Int>, by: Party, proposed_at: Moment }

pub data Design {
  slots: List<Slot>,           // The photos of the current layout, in page order.
  changes: List<Change> = [],  // Oldest first.
  has_open_proposal: Bool = false,
}

// Nothing is waiting for the couple to decide on it.
pub fn Design.is_settled(self) -> Bool {
  not @has_open_proposal and @slots.all(slot => slot.is_settled())
}
