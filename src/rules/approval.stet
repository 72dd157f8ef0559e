// What a couple has approved, and whose change each approval accepts.
import json { Json }

// An entry in a photo's history: a version from the studio, or a request from the couple.
pub type Revision = uploaded(version: Int) | requested(at: Moment)

// A photo's entries, oldest first. `first_approved` has each version that the couple has approved
// for any product, with how many entries there were when they first did.
pub data History { entries: List<Revision>, first_approved: Map<Int, Size> }

// One exact version of one photo.
pub data Image { photo_id: Int, version: Int }
pub Image is Json

pub data Approval {
  version: Int,
  revision: Size,     // How many entries the photo's history had then.
  asked_at: Moment?,  // When the couple asked for this version. It's none if they didn't.
}

// A photo's place in one product, with its approvals there, oldest first.
pub data Slot { photo_id: Int, revision: Size, approvals: List<Approval> }

pub fn Slot.approved_version(self) -> Int? { @approvals.last()?.version }

// A new version or a request unsettles a photo, until the couple approves some version again.
pub fn Slot.is_settled(self) -> Bool {
  @approvals.last() is some(latest) and latest.revision == @revision
}

// The images are the product's photos, in order, each at the version that the couple last approved.
pub spec fn are_approved(images: [Image], slots: [Slot]) -> Bool {
  images.size == slots.size and every at in 0..slots.size {
    images[at].photo_id == slots[at].photo_id
      and slots[at].approvals.last() is some(latest)
      and images[at].version == latest.version
  }
}

// The index of the first image that isn't the approved one, or that's missing or extra.
pub fn first_unapproved(images: [Image], slots: [Slot]) -> Int? {
  claim (result is none) == are_approved(images, slots)

  for at, slot in slots {
    invariant at <= images.size and are_approved(images[..at], slots[..at])

    image = images.get(at) else return at
    if image.photo_id != slot.photo_id or slot.approved_version() != image.version { return at }
  }

  if images.size > slots.size { slots.size } else { none }
}

pub type Refusal = no_such_version | newer_revision

// The couple may pass over a newer version, or drop a request. But they have to show that they've
// seen it, or an approval from a stale page would do that by accident.
pub fn check_choice(history: [Revision], version: Int, seen_revision: Int?) {
  claim succeeds
    == (history.has(:uploaded(version))
      and (history.last() == :uploaded(version) or seen_revision == history.size))

  if not history.has(:uploaded(version)) { fail Refusal.no_such_version }
  if passes_over(history, version) and seen_revision != history.size {
    fail Refusal.newer_revision
  }
}

// Approving this version passes over a newer one, or a request.
pub fn passes_over(history: [Revision], version: Int) -> Bool {
  history.last() != :uploaded(version)
}

// Approving `version` everywhere would keep it in one product, and replace another version in
// another. `standing` is the photo's last approval in each product that has it.
pub fn products_differ(standing: [Approval?], version: Int) -> Bool {
  approved = standing.filter_map(latest => latest?.version)
  approved.has(version) and approved.any(other => other != version)
}

// Among the first `count` entries, each request is followed by a version that the couple had
// approved, for one product or another, by the time that there were `then` entries.
spec fn were_met(history: History, count: Int, then: Int) -> Bool {
  count <= history.entries.size and every request in 0..count {
    if history.entries[request] is :requested(_) {
      any answer in request..count {
        history.entries[answer] is :uploaded(version)
          and history.first_approved.get(version) is some(size)
          and size <= then
      }
    }
  }
}

// The entry at this place is a version that nobody was waiting for.
spec fn is_unasked(history: History, at: Int) -> Bool {
  history.entries.get(at) is some(:uploaded(_)) and were_met(history, at, at)
}

// `version` is, or comes after, such a version that isn't among the first `seen` entries.
spec fn has_unasked_work(history: History, seen: Size, version: Int) -> Bool {
  any at in seen..history.entries.size {
    is_unasked(history, at) and not history.entries[..at].has(:uploaded(version))
  }
}

// Whether `asked_at` is the right date for an approval of `version`, given at `now`. A first
// approval is no change, and a repeated one keeps its date. A new version has none if the studio
// began it, or if it has work that nobody asked for. Any other change dates from the couple's
// earliest request since their last approval, or from now if they made none.
pub spec fn is_dated(
  asked_at: Moment?,
  history: History,
  previous: Approval?,
  version: Int,
  now: Moment,
) -> Bool {
  before = previous else return asked_at is none
  if before.version == version { return asked_at == before.asked_at }
  if before.revision > history.entries.size { return false }
  if has_unasked_work(history, before.revision, version) { return asked_at is none }

  (seen, since) = (history.entries[..before.revision], history.entries[before.revision..])
  if not seen.has(:uploaded(version)) and since.first() is not some(:requested(_)) {
    return asked_at is none
  }

  if every entry in since { entry is :uploaded(_) } { return asked_at == now }
  asked_at is some(asked) and since.has(:requested(asked)) and every entry in since {
    if entry is :requested(at) { asked <= at }
  }
}

// Returns the approval of `version` that follows `previous`.
pub fn next(history: History, previous: Approval?, version: Int, now: Moment) -> Approval {
  claim result.version == version and result.revision == history.entries.size
  claim is_dated(result.asked_at, history, previous, version, now)

  // The couple is never made to answer for a retouch that they weren't waiting for, whichever
  // products they approved the earlier versions for.
  claim if previous is some(before) and before.version != version {
    if has_unasked_work(history, before.revision, version) { result.asked_at is none }
  }

  // Otherwise, what first happened after the last approval decides whose change this is.
  claim if previous is some(before) and before.version != version {
    match history.entries.get(before.revision) {
      some(:requested(_)) =>
        result.asked_at is not none or has_unasked_work(history, before.revision, version)
      some(:uploaded(_)) =>
        history.entries[..before.revision].has(:uploaded(version)) or result.asked_at is none
      none => true
    }
  }

  // A change is never dated after a request for it, in whatever order the requests were saved.
  claim if previous is some(before) and before.version != version {
    every at in before.revision..history.entries.size {
      if history.entries[at] is :requested(asked) and result.asked_at is some(dated) {
        dated <= asked
      }
    }
  }

  // Approving the same version again doesn't make it a later change.
  claim if previous is some(before) and before.version == version {
    result.asked_at == before.asked_at
  }

  entries = history.entries
  asked_at = match previous {
    none => none
    some(before) if before.version == version => before.asked_at
    some(before) if follows_own_retouch(history, before.revision, version) => none
    some(before) => when_asked(entries[..before.revision], entries[before.revision..], version, now)
  }

  Approval { version, revision: entries.size, asked_at }
}

// Whether the studio retouched the photo with no request open, after the first `seen` entries and
// no later than `version`. A request can be met in one product while another keeps its old version.
fn follows_own_retouch(history: History, seen: Size, version: Int) -> Bool {
  claim result == has_unasked_work(history, seen, version)

  // How many entries there were when the latest request was met.
  var met: Size? = 0
  for at, entry in history.entries {
    invariant not history.entries[..at].has(:uploaded(version))
    invariant every then in at..history.entries.size {
      (met is some(size) and size <= then) == were_met(history, at, then)
    }

    match entry {
      :requested(_) => met = none
      :uploaded(number) => {
        if at >= seen and met is some(size) and size <= at { return true }
        if number == version { return false }
        if history.first_approved.get(number) is some(size) { met = min(size, met else size) }
      }
    }
  }

  false
}

// When the couple asked to change to `version`, or none if the change is the studio's. `seen` is
// the history up to their last approval, and `since` is the rest. A new version belongs to whoever
// touched the photo first, however many rounds it then took.
fn when_asked(seen: [Revision], since: [Revision], version: Int, now: Moment) -> Moment? {
  // A retouch that the studio began is never put down to the couple.
  claim if not seen.has(:uploaded(version)) and since.first() is some(:uploaded(_)) {
    result is none
  }

  // A slow retouch, a slow approval or a second request never makes the change later than it was.
  claim if since.first() is some(:requested(at)) { result is some(asked) and asked <= at }

  // The time is that of something that the couple did.
  claim if result is some(at) {
    since.has(:requested(at)) or (at == now and seen.has(:uploaded(version)))
  }

  // Going back to a version that they had passed over is their own change.
  claim if seen.has(:uploaded(version)) { result is not none }

  if not seen.has(:uploaded(version)) and since.first() is not some(:requested(_)) { return none }

  // Calls that wait at once can be saved in any order.
  since.filter_map(entry => if entry is :requested(at) { at } else { none }).min() else now
}
