fn at(second: Int) -> Moment { Moment.from_seconds(second) }

// When the change from version 1, which was approved after `seen` entries, to `version` was asked
// for. It's approved at 99 s. `approved` has the versions that other products took, and when.
fn asked(entries: [Entry], seen: Size, version: Int, approved: [(Int, Size)] = []) -> Moment? {
  history = History { entries: copy entries, first_approved: Map.of_pairs(approved) }
  next(history, Approval { version: 1, revision: seen, asked_at: none }, version, at(99)).asked_at
}

test "a retouch that nobody asked for is the studio's, even if the couple then refines it" {
  expect asked([:uploaded(1), :uploaded(2)], 1, 2) is none
  expect asked([:uploaded(1), :uploaded(2), :requested(3, at(5)), :uploaded(3)], 1, 3) is none
}

test "a change dates from the first request, however many rounds it takes" {
  entries: List<Entry> = [
    :uploaded(1),
    :requested(2, at(5)),
    :uploaded(2),
    :requested(4, at(50)),
    :uploaded(3),
  ]

  expect asked(entries, 1, 3) == at(5)
}

test "a request from before the last approval doesn't count" {
  expect asked([:uploaded(1), :requested(2, at(5)), :uploaded(2)], 2, 2) is none
}

test "a request is met by a later version that's approved for any product" {
  entries: List<Entry> = [
    :uploaded(1),
    :requested(2, at(5)),
    :uploaded(2),
    :uploaded(3),
    :requested(5, at(9)),
    :uploaded(4),
  ]

  expect asked(entries, 1, 2, approved: [(2, 3)]) == at(5)
  expect asked(entries, 1, 3, approved: [(2, 3)]) is none
  expect asked(entries, 1, 4, approved: [(2, 3)]) is none

  // Version 3 was still an answer if the couple had kept version 1, or had yet to take version 2.
  expect asked(entries, 1, 3, approved: [(1, 3)]) == at(5)
  expect asked(entries, 1, 3, approved: [(2, 4), (3, 4)]) == at(5)
}

test "a change of mind dates from the approval, or from an earlier request" {
  expect asked([:uploaded(1), :uploaded(2)], 2, 2) == at(99)
  expect asked([:uploaded(1), :uploaded(2), :uploaded(3), :requested(4, at(7))], 2, 2) == at(7)
}

test "approving the same version again keeps its date" {
  before = Approval { version: 1, revision: 1, asked_at: at(3) }
  history = History { entries: [:uploaded(1), :requested(2, at(5))], first_approved: Map() }
  after = next(history, before, 1, at(99))
  expect after == Approval { version: 1, revision: 2, asked_at: at(3) }
}

test "passing over a newer entry needs its number" {
  entries: List<Entry> = [:uploaded(1), :uploaded(2)]
  check_choice(entries, 2, none)
  check_choice(entries, 1, 2)
  expect check_choice(entries, 1, 1) fails :newer_revision
  expect check_choice(entries, 3, 2) fails :no_such_version
}
