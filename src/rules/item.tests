import ./approval { Approval }
import ./job { Inspection }

fn at(second: Int) -> Moment { Moment.from_seconds(second) }

fn version(number: Int) -> List<Image> { [Image { photo_id: 1, version: number }] }

// A print of photo 1, which has `newest` versions. The first `approved` of them were approved in
// turn, and the couple asked for each at 20 s.
fn print(approved: Size, newest: Size) -> Design {
  approvals = List.filled_by(approved, i => {
    Approval { version: i + 1, revision: i + 1, asked_at: at(20) }
  })

  Design { slots: [Slot { photo_id: 1, revision: newest, approvals }] }
}

fn sent() -> Job { Job { id: 7, sent: version(1) } }
fn begun() -> Job { Job { ..sent(), began_at: at(10) } }

fn arrived() -> Job {
  Job { ..begun(), inspection: Inspection { images: version(1), defects: [] } }
}

fn handed_over() -> Job { Job { ..arrived(), is_delivered: true } }

fn statuses(design: Design) -> Text {
  jobs: List<Job?> = [none, sent(), begun(), arrived(), handed_over()]
  jobs.map(job => status(design, job).name).join(" ")
}

expect status(print(0, 1), none) == :needs_approval
expect statuses(print(1, 1)) == "ready_to_send at_lab in_production ready_to_deliver delivered"

test "a retouch that's undecided only holds up what the lab has yet to begin" {
  expect statuses(print(1, 2))
    == "needs_approval needs_recall in_production ready_to_deliver delivered"
}

test "an open proposal holds up the same, and a remake that's due" {
  expect statuses(Design { ..print(1, 1), has_open_proposal: true })
    == "needs_approval needs_recall in_production ready_to_deliver delivered"

  held = Design { ..print(2, 2), has_open_proposal: true }
  expect statuses(held)
    == "needs_approval needs_recall needs_approval needs_approval needs_approval"
  expect dispatch(held, begun(), version(2)) fails :not_ready(:needs_approval)
}

test "a new approval recalls what hasn't begun, and remakes the rest" {
  expect statuses(print(2, 2))
    == "ready_to_send needs_recall ready_to_remake ready_to_remake ready_to_remake"

  expect status(print(2, 3), begun()) == :needs_approval
}

test "only the approved images are sent" {
  expect dispatch(print(2, 2), none, version(2)).remake is none
  expect dispatch(print(2, 2), none, version(1)) fails :unapproved_image(0)
  expect dispatch(print(2, 2), none, []) fails :unapproved_image(0)
  expect dispatch(print(2, 2), none, version(2) + version(2)) fails :unapproved_image(1)
  expect dispatch(print(1, 2), none, version(1)) fails :not_ready(:needs_approval)
}

test "an item is only sent again as a remake" {
  expect dispatch(print(1, 1), begun(), version(1)) fails :not_ready(:in_production)
  expect dispatch(print(2, 2), sent(), version(2)) fails :not_ready(:needs_recall)
  expect dispatch(print(2, 2), begun(), version(2)).remake is some(remake)
    and remake.replaces == 7
    and remake.payer == :couple
}
