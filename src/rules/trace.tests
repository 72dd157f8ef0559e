import ./approval { Approval, Image }
import ./job { Defect, Inspection }
import ./layout { Change, Party }

fn at(second: Int) -> Moment { Moment.from_seconds(second) }

fn images(pairs: [(Int, Int)]) -> List<Image> {
  pairs.map(((photo_id, version)) => Image { photo_id, version })
}

// Version 1 was approved first. Each change is a later version, and when the couple asked for it.
fn slot(photo_id: Int, changes: [(Int, Moment?)] = []) -> Slot {
  later = changes.map(((version, asked_at)) => Approval { version, revision: 1, asked_at })
  Slot {
    photo_id,
    revision: 1,
    approvals: [Approval { version: 1, revision: 1, asked_at: none }] + later,
  }
}

// Photos 1 and 2 were sent at version 1, and production began at 10 s.
fn job() -> Job {
  Job { id: 1, sent: images([(1, 1), (2, 1)]), began_at: at(10) }
}

fn inspected(found: [(Int, Int)], take defects: List<Defect> = []) -> Job {
  Job { ..job(), inspection: Inspection { images: images(found), defects } }
}

fn verdict(slots: [Slot], tried: Job, changes: [Change] = []) -> Text {
  design = Design { slots, changes }
  causes = mismatches(design, tried).map(mismatch => mismatch.cause.name)
  if causes.is_empty() { "fine" } else { "{payer(design, tried).name}: {causes.join(" ")}" }
}

fn after_changes(changes: [(Int, Moment?)]) -> Text { verdict([slot(1, changes), slot(2)], job()) }

test "a change is the couple's to pay for only if they asked after production began" {
  expect after_changes([]) == "fine"
  expect after_changes([(2, at(11))]) == "couple: late_change"
  expect after_changes([(2, at(10))]) == "studio: early_change"
  expect after_changes([(2, at(9))]) == "studio: early_change"
  expect after_changes([(2, none)]) == "studio: studio_retouch"

  not_begun = Job { ..job(), began_at: none }
  expect verdict([slot(1, [(2, at(11))]), slot(2)], not_begun) == "studio: early_change"
}

test "a late change is free if the item had to be remade anyway" {
  late = slot(1, [(2, at(11))])
  expect after_changes([(2, none), (3, at(11))]) == "studio: studio_retouch"
  expect after_changes([(2, at(9)), (3, at(11))]) == "studio: early_change"
  expect verdict([late, slot(2, [(2, none)])], job()) == "studio: late_change studio_retouch"
  expect verdict([late, slot(2)], inspected([(1, 1)])) == "lab: late_change missing_image"
  expect verdict([late, slot(2)], inspected([(1, 1), (2, 1)])) == "couple: late_change"
}

test "the lab pays for its own fault, whatever else is wrong" {
  slots = [slot(1, [(2, at(11))]), slot(2, [(2, none)])]
  expect verdict(slots, inspected([(1, 1), (2, 1)], [:print_flaw, :damaged_at_studio]))
    == "lab: late_change studio_retouch print_flaw damaged_at_studio"
}

test "dates that are far off or out of order don't shift a cost to the couple" {
  far_off = at(200_000_000_000)
  expect after_changes([(2, far_off)]) == "couple: late_change"
  expect after_changes([(2, far_off), (3, at(9))]) == "studio: early_change"
  expect verdict([slot(1, [(2, at(11))]), slot(2)], Job { ..job(), began_at: far_off })
    == "studio: early_change"

  expect payer(Design { slots: [] }, Job { id: 1, sent: [], began_at: at(10) }) == :studio
}

test "a change that was undone doesn't count" {
  expect after_changes([(2, none), (1, at(11))]) == "fine"
  expect after_changes([(2, none), (1, at(11)), (3, at(12))]) == "couple: late_change"
}

test "what arrived is compared with what was sent" {
  slots = [slot(1), slot(2)]
  expect verdict(slots, inspected([(1, 1), (2, 1)])) == "fine"
  expect verdict(slots, inspected([(1, 1), (2, 2)])) == "lab: wrong_version"
  expect verdict(slots, inspected([(2, 1)])) == "lab: missing_image"
  expect verdict(slots, inspected([(1, 1), (3, 1), (2, 1)])) == "lab: extra_image"
  expect verdict(slots, inspected([(1, 1), (1, 1), (2, 1)])) == "lab: extra_image"
  expect verdict(slots, inspected([(2, 1), (1, 1)])) == "lab: out_of_order"
  expect verdict(slots, inspected([], [:lost_in_transit])) == "lab: lost_in_transit"
  expect verdict(slots, inspected([(1, 1), (2, 1)], [:damaged_at_studio]))
    == "studio: damaged_at_studio"
}

test "damage at the studio only excuses the lab for images that are missing" {
  (slots, ruined) = ([slot(1), slot(2)], Defect.damaged_at_studio)
  expect verdict(slots, inspected([], [ruined])) == "studio: damaged_at_studio"
  expect verdict(slots, inspected([(2, 1)], [ruined])) == "studio: damaged_at_studio"
  expect verdict(slots, inspected([(3, 1)], [ruined])) == "lab: extra_image damaged_at_studio"
  expect verdict(slots, inspected([(2, 1), (2, 1)], [ruined]))
    == "lab: extra_image damaged_at_studio"
  expect verdict(slots, inspected([(2, 1), (1, 1)], [ruined]))
    == "lab: out_of_order damaged_at_studio"
  expect verdict(slots, inspected([], [:print_flaw, ruined])) == "lab: print_flaw damaged_at_studio"
  expect verdict([slot(1, [(2, at(11))]), slot(2)], inspected([], [ruined]))
    == "studio: late_change damaged_at_studio"
}

test "a misprint that the couple has come to approve is no mismatch" {
  expect verdict([slot(1, [(2, none)]), slot(2)], inspected([(1, 2), (2, 1)])) == "fine"
}

test "a mismatch has the three versions" {
  design = Design { slots: [slot(1, [(3, at(11))]), slot(2)] }
  expect mismatches(design, inspected([(1, 2), (2, 1)])) == [
    Mismatch { cause: :late_change, photo_id: 1, approved: 3, sent: 1, arrived: 2 },
    Mismatch { cause: :wrong_version, photo_id: 1, approved: 3, sent: 1, arrived: 2 },
  ]
}

test "of all small arrivals, just the approved one has no mismatch" {
  choices: List<List<(Int, Int)>> = [[], [(1, 1)], [(1, 2)], [(2, 1)], [(2, 2)], [(3, 1)]]
  for approved in 1..=2 {
    slots = [slot(1, [(approved, at(11))]), slot(2)]
    for first in choices {
      for second in choices {
        for third in choices {
          found = first + second + third
          is_right = found == [(1, approved), (2, 1)]
          expect mismatches(Design { slots }, inspected(found)).is_empty() == is_right
        }
      }
    }
  }
}

// A proposal that was made at this second, and took the place of the layout `replaced`.
fn left(replaced: [Int], by: Party, second: Int) -> Change {
  Change { replaced, by, proposed_at: at(second) }
}

// The couple changed the job's layout after production began.
fn after_late_layout(slots: [Slot], tried: Job) -> Text {
  verdict(slots, tried, [left([1, 2], :couple, 11)])
}

test "a layout is the couple's to pay for only if they proposed it after production began" {
  slots = [slot(2), slot(1)]
  expect verdict(slots, job(), [left([1, 2], :couple, 11)]) == "couple: late_layout_change"
  expect verdict(slots, job(), [left([1, 2], :couple, 10)]) == "studio: early_layout_change"
  expect verdict(slots, job(), [left([1, 2], :studio, 11)]) == "studio: studio_layout_change"
  expect after_late_layout(slots, Job { ..job(), began_at: none }) == "studio: early_layout_change"
  expect after_late_layout(slots, Job { ..job(), began_at: at(200_000_000_000) })
    == "studio: early_layout_change"
}

test "the layouts that count are those since the job's was last current" {
  late = left([2], :couple, 12)
  expect verdict([slot(1)], job(), [left([1, 2], :couple, 9), late])
    == "studio: early_layout_change"
  expect verdict([slot(1)], job(), [left([1, 2], :couple, 13), left([2], :couple, 9)])
    == "studio: early_layout_change"

  expect verdict([slot(1)], job(), [left([1, 2], :couple, 9), left([2], :studio, 12)])
    == "studio: studio_layout_change"

  undone = [left([1, 2], :studio, 9), late]
  expect verdict([slot(1), slot(2)], job(), undone) == "fine"
  expect verdict([slot(1)], job(), undone + [left([1, 2], :couple, 13)])
    == "couple: late_layout_change"
}

test "a version change only counts for a photo that's in both the job and the layout" {
  retouched: List<(Int, Moment?)> = [(2, none)]
  unapproved = Slot { photo_id: 4, revision: 1, approvals: [] }
  expect after_late_layout([slot(1), slot(3, retouched), unapproved], job())
    == "couple: late_layout_change"

  expect after_late_layout([slot(2, retouched)], job())
    == "studio: studio_retouch late_layout_change"
  expect after_late_layout([slot(2, [(2, at(11))])], job())
    == "couple: late_change late_layout_change"
}

test "the lab answers for the layout that it was sent" {
  slots = [slot(1), slot(3)]
  expect after_late_layout(slots, inspected([(1, 1), (2, 1)])) == "couple: late_layout_change"
  expect after_late_layout(slots, inspected([(1, 1)])) == "lab: late_layout_change missing_image"
  expect after_late_layout(slots, inspected([(1, 1), (2, 1), (3, 1)]))
    == "lab: late_layout_change extra_image"

  expect after_late_layout(slots, inspected([(1, 1)], [:damaged_at_studio]))
    == "studio: late_layout_change damaged_at_studio"

  // That includes a wrong version that the couple has come to approve.
  expect after_late_layout([slot(1, [(2, none)])], inspected([(1, 2), (2, 1)]))
    == "lab: late_layout_change wrong_version"
}

test "an item that arrived in the new layout, as approved, only has its defects" {
  expect after_late_layout([slot(2), slot(1)], inspected([(2, 1), (1, 1)])) == "fine"
  expect after_late_layout([slot(3)], inspected([(3, 1)], [:print_flaw])) == "lab: print_flaw"
  expect after_late_layout([slot(3)], inspected([(3, 1)], [:damaged_at_studio]))
    == "studio: damaged_at_studio"
}
