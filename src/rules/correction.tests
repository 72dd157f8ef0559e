fn at(second: Int) -> Moment { Moment.from_seconds(second) }

const original = Acceptance { is_as_sent: true, asked_at: none }

fn change(second: Int) -> Acceptance { Acceptance { is_as_sent: false, asked_at: at(second) } }
fn undo(second: Int) -> Acceptance { Acceptance { is_as_sent: true, asked_at: at(second) } }

// The first second that's refused, for a job that began at 10 and was remade at 50.
fn limit(history: [Acceptance]) -> Int? {
  List
    .filled_by(100, second => second)
    .find_where(second => not stays_late(history, at(50), at(10), at(second)))
}

test "a start can move up to the first change that was charged, and not onto it" {
  expect limit([original, change(20)]) == 20
  expect limit([original, change(20), change(30)]) == 20
  expect limit([original, change(30), change(20)]) == 20
}

test "a change that was undone before the remake wasn't charged" {
  expect limit([original, change(20), undo(30), change(40)]) == 40
  expect limit([original, change(5), undo(30), change(40), change(40)]) == 40
}

test "what the couple chooses after the remake makes no difference" {
  expect limit([original, change(20), undo(60)]) == 20
  expect limit([original, change(20), undo(60), change(70)]) == 20
  expect limit([original, change(20), undo(50), change(50)]) == 20
}

test "a change is still protected if it, or its undoing, raced the remake's batch" {
  expect limit([original, change(51)]) == 51
  expect limit([original, change(2), undo(3), change(51)]) == 51
  expect limit([original, change(20), undo(49)]) == 20
}
