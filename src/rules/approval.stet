// What a couple has approved, and whose change each approval accepts.
//
// A photo's history is a list of entries. Its *revision* is how many entries it has, so a revision
// also marks a point in that history.
import json { Json }

// A version from the studio, or a request from the couple. A request is known by its `number`, both
// here and in the database.
pub type Entry = uploaded(version: Int) | requested(number: Int, asked_at: Moment)

// A photo's entries, oldest first. `first_approved` has each version that the couple has approved
// for any product, with the revision when they first did. `dropped` has each request that they
// dropped in every product that had the photo, by its number.
pub data History {
  entries: List<Entry>,
  first_approved: Map<Int, Size>,
  dropped: Map<Int, Drop> = Map(),
}

pub data Drop {
  revision: Size,   // The photo's revision then.
  kept: List<Int>,  // The versions that those products were left with.
}

// One exact version of one photo.
pub data Image { photo_id: Int, version: Int }
pub Image is Json

pub data Approval {
  version: Int,
  revision: Size,     // The photo's revision then.
  asked_at: Moment?,  // When the couple asked for this version. It's none if they didn't.
}

// A photo's place in one product, with its approvals there, oldest first.
pub data Slot { photo_id: Int, revision: Size, approvals: List<Approval> }

pub fn Slot.approved_version(self) -> Int? { @approvals.last()?.version }

// A new version or a request unsettles a photo, until the couple approves some version again.
pub fn Slot.is_settled(self) -> Bool {
  @approvals.last() is some(latest) and latest.revision == @revision
}

// The images are the product's photos, in order, each at the version that the couple last approved.
pub spec fn are_approved(images: [Image], slots: [Slot]) -> Bool {
  images.size == slots.size and every index in 0..slots.size {
    images[index].photo_id == slots[index].photo_id
      and slots[index].approvals.last() is some(latest)
      and images[index].version == latest.version
  }
}

// The index of the first image that isn't the approved one, or that's missing or extra.
pub fn first_unapproved(images: [Image], slots: [Slot]) -> Int? {
  claim (result is none) == are_approved(images, slots)

  for index, slot in slots {
    invariant index <= images.size and are_approved(images[..index], slots[..index])

    image = images.get(index) else return index
    if image.photo_id != slot.photo_id or slot.approved_version() != image.version { return index }
  }

  if images.size > slots.size { slots.size } else { none }
}

pub type Refusal = no_such_version | newer_revision

// The couple may pass over a newer version, or drop a request. But they have to show that they've
// seen it, or an approval from a stale page would do that by accident.
pub fn check_choice(entries: [Entry], version: Int, seen_revision: Int?) {
  claim succeeds
    == (entries.has(:uploaded(version))
      and (entries.last() == :uploaded(version) or seen_revision == entries.size))

  if not entries.has(:uploaded(version)) { fail Refusal.no_such_version }
  if passes_over(entries, version) and seen_revision != entries.size { fail Refusal.newer_revision }
}

// Approving this version passes over a newer one, or a request.
pub fn passes_over(entries: [Entry], version: Int) -> Bool { entries.last() != :uploaded(version) }

// By revision `then`, each request among the first `count` entries had been dropped everywhere, or
// followed by a version that the couple had approved for one product or another.
spec fn were_closed(history: History, count: Int, then: Int) -> Bool {
  count <= history.entries.size and every request in 0..count {
    if history.entries[request] is :requested(number, _)
        and not (history.dropped.get(number) is some(drop) and drop.revision <= then) {
      any answer in request..count {
        history.entries[answer] is :uploaded(version)
          and history.first_approved.get(version) is some(revision)
          and revision <= then
      }
    }
  }
}

// The entry at this index is a version that nobody was waiting for.
spec fn is_unasked(history: History, index: Int) -> Bool {
  history.entries.get(index) is some(:uploaded(_)) and were_closed(history, index, index)
}

// `version` is, or comes after, such a version that isn't among the first `seen` entries.
spec fn has_unasked_work(history: History, seen: Size, version: Int) -> Bool {
  any index in seen..history.entries.size {
    is_unasked(history, index) and not history.entries[..index].has(:uploaded(version))
  }
}

// The date of the entry at this index, if it's a request that may have been for `version`. One that
// was dropped can only have been for a version that was kept.
spec fn request_for(history: History, index: Int, version: Int) -> Moment? {
  some(:requested(number, asked)) = history.entries.get(index) else return none
  if history.dropped.get(number) is some(drop) and not drop.kept.has(version) {
    none
  } else {
    asked
  }
}

// `date` is that of the earliest such request among these indexes, or none if there's none.
spec fn is_earliest(date: Moment?, history: History, from: Int, to: Int, version: Int) -> Bool {
  (date is none or any index in from..to { request_for(history, index, version) == date })
    and every index in from..to {
      if request_for(history, index, version) is some(asked) {
        date is some(first) and first <= asked
      }
    }
}

// Whether `asked_at` is the right date for an approval of `version`, given at `now`. A first
// approval is no change, and a repeated one keeps its date. A new version has none if the studio
// began it, or if it has work that nobody asked for. Any other change dates from the couple's
// earliest request for it since their last approval, or from now if they made none.
pub spec fn is_dated(
  asked_at: Moment?,
  history: History,
  previous: Approval?,
  version: Int,
  now: Moment,
) -> Bool {
  before = previous else return asked_at is none
  if before.version == version { return asked_at == before.asked_at }
  if before.revision > history.entries.size { return false }
  if has_unasked_work(history, before.revision, version) { return asked_at is none }

  (seen, since) = (history.entries[..before.revision], history.entries[before.revision..])
  if not seen.has(:uploaded(version)) and since.first() is not some(:requested(_, _)) {
    return asked_at is none
  }

  (from, to) = (before.revision, history.entries.size)
  if is_earliest(none, history, from, to, version) { return asked_at == now }
  is_earliest(asked_at, history, from, to, version)
}

// Returns the approval of `version` that follows `previous`.
pub fn next(history: History, previous: Approval?, version: Int, now: Moment) -> Approval {
  claim result.version == version and result.revision == history.entries.size
  claim is_dated(result.asked_at, history, previous, version, now)

  // The couple is never made to answer for a retouch that they weren't waiting for, whichever
  // products they approved the earlier versions for, or dropped their requests in.
  claim if previous is some(before) and before.version != version {
    if has_unasked_work(history, before.revision, version) { result.asked_at is none }
  }

  // Otherwise, what first happened after the last approval decides whose change this is.
  claim if previous is some(before) and before.version != version {
    match history.entries.get(before.revision) {
      some(:requested(_, _)) =>
        result.asked_at is not none or has_unasked_work(history, before.revision, version)
      some(:uploaded(_)) =>
        history.entries[..before.revision].has(:uploaded(version)) or result.asked_at is none
      none => true
    }
  }

  // A change is never dated after a request for it, in whatever order the requests were saved.
  claim if previous is some(before) and before.version != version {
    every index in before.revision..history.entries.size {
      if request_for(history, index, version) is some(asked) and result.asked_at is some(dated) {
        dated <= asked
      }
    }
  }

  // Approving the same version again doesn't make it a later change.
  claim if previous is some(before) and before.version == version {
    result.asked_at == before.asked_at
  }

  asked_at = match previous {
    none => none
    some(before) if before.version == version => before.asked_at
    some(before) if follows_own_retouch(history, before.revision, version) => none
    some(before) => when_asked(history, before.revision, version, now)
  }

  Approval { version, revision: history.entries.size, asked_at }
}

// Whether the studio retouched the photo with no request open, after the first `seen` entries and
// no later than `version`. A request can be met in one product while another keeps its old version.
fn follows_own_retouch(history: History, seen: Size, version: Int) -> Bool {
  claim result == has_unasked_work(history, seen, version)

  // The revision by which every request so far had been met or dropped.
  var closed: Size? = 0
  for index, entry in history.entries {
    invariant not history.entries[..index].has(:uploaded(version))
    invariant every then in index..history.entries.size {
      (closed is some(revision) and revision <= then) == were_closed(history, index, then)
    }

    match entry {
      :requested(number, _) => {
        drop = history.dropped.get(number)
        closed = if closed is some(so_far) {
          drop.map(it => max(so_far, it.revision))
        } else {
          none
        }
      }
      :uploaded(each) => {
        if index >= seen and closed is some(revision) and revision <= index { return true }
        if each == version { return false }
        if history.first_approved.get(each) is some(met) { closed = min(met, closed else met) }
      }
    }
  }

  false
}

// When the couple asked to change to `version`, or none if the change is the studio's. The first
// `seen` entries came before their last approval. A new version belongs to whoever touched the
// photo first, however many rounds it then took.
fn when_asked(history: History, seen: Size, version: Int, now: Moment) -> Moment? {
  // A retouch that the studio began is never put down to the couple.
  claim if not history.entries[..seen].has(:uploaded(version))
      and history.entries.get(seen) is some(:uploaded(_)) {
    result is none
  }

  // A slow retouch, a slow approval or a second request never makes the change later than it was.
  claim if request_for(history, seen, version) is some(asked) {
    result is some(dated) and dated <= asked
  }

  // The time is that of something that the couple did.
  claim if result is some(dated) {
    was_requested = any entry in history.entries[seen..] {
      entry is :requested(_, asked) and asked == dated
    }

    is_going_back = history.entries[..seen].has(:uploaded(version))
    had_dropped =
      history.entries.get(seen) is some(:requested(number, _)) and history.dropped.has(number)
    was_requested or (dated == now and (is_going_back or had_dropped))
  }

  // Going back to a version that they had passed over is their own change.
  claim if history.entries[..seen].has(:uploaded(version)) { result is not none }

  (earlier, since) = (history.entries[..seen], history.entries[seen..])
  if not earlier.has(:uploaded(version)) and since.first() is not some(:requested(_, _)) {
    return none
  }

  // Calls that wait at once can be saved in any order.
  var earliest: Moment? = none
  for index in seen..history.entries.size {
    invariant is_earliest(earliest, history, seen, index, version)

    :requested(number, asked) = history.entries[index] else continue
    if history.dropped.get(number) is some(drop) and not drop.kept.has(version) { continue }
    earliest = min(asked, earliest else asked)
  }

  earliest else now
}
