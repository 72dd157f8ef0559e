// How far a start may be corrected.
//
// A remake keeps its payer once it's sent, and the couple only pays for changes that came after
// production began. So once they're charged, the original's start can't move past those changes.
import ./outdated { is_late }

// An approval of one photo, or a layout that was accepted. It `is_as_sent` if the original job has
// that version or layout. `asked_at` is when the couple asked for it, if they did.
pub data Acceptance { is_as_sent: Bool, asked_at: Moment? }

// Of the first `count` acceptances, each that those didn't undo was asked for after `began_at`.
spec fn are_late(history: [Acceptance], count: Int, began_at: Moment) -> Bool {
  count <= history.size and every at in 0..count {
    was_undone = any later in at..count { history[later].is_as_sent }
    was_undone or (history[at].asked_at is some(asked) and asked > began_at)
  }
}

// The remake could have been sent at `remade_at`, with just the first `count` acceptances. The
// last of those is a change, and any later one that was asked for by then only repeats it.
spec fn was_remade_after(history: [Acceptance], count: Int, remade_at: Moment) -> Bool {
  1 <= count <= history.size
    and not history[count - 1].is_as_sent
    and history[count - 1].asked_at is some(charged)
    and charged < remade_at
    and every later in count..history.size {
      if history[later].asked_at is some(asked) and asked < remade_at {
        every between in count..=later { history[between] == history[count - 1] }
      }
    }
}

// Whether the changes that the couple was charged for are still late, if the original's start moves
// from `recorded` to `corrected`. `history` is oldest first, and goes on past the remake.
pub fn stays_late(
  history: [Acceptance],
  remade_at: Moment,
  recorded: Moment,
  corrected: Moment,
) -> Bool {
  // It's judged as the remake was, whatever the couple has chosen since.
  claim every count in 1..=history.size {
    if was_remade_after(history, count, remade_at) and are_late(history, count, recorded) {
      result == are_late(history, count, corrected)
    }
  }

  // The couple is never left paying for a change that they asked for before production began. That
  // holds however its date fell in a race with the batch, if they haven't changed back since.
  claim every at in 0..history.size {
    if result
        and history[at].asked_at is some(asked)
        and asked > recorded
        and every later in at..history.size { not history[later].is_as_sent } {
      asked > corrected
    }
  }

  // A start can always stay as it is, or move earlier.
  claim if corrected <= recorded { result }

  // Nothing is sent with a request or a proposal open, so a change that was asked for before the
  // remake was also decided before it. If a race hides which was last, no change counts as undone.
  last_change = history.find_last_where(each => {
    not each.is_as_sent and each.asked_at is some(asked) and asked < remade_at
  }) else 0

  first = history[..last_change].find_last_where(each => each.is_as_sent) else 0
  history[first..].all(each => {
    each.is_as_sent or is_late(each.asked_at, corrected) or not is_late(each.asked_at, recorded)
  })
}
