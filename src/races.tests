// Staff and the couple act on one order at the same time. Each race has to end as if one of them
// had gone first, in every order of the server's tasks that the simulation tries.
import keys
import tasks
import server/scenarios
import ./studio { Wedding, added, begin, correct, new_wedding, send, staff, with_album, with_print }

with scenarios
with Keys, keys.KeyChecks = studio.fake_keys()

// Makes calls 0 and 1 at once, with either in the lead, and returns their statuses.
fn race(call: concurrent fn(Int) -> Int) -> List<Int> {
  lead = each(0, 1)
  statuses = simulate(only: [], () => tasks.map_index(2, i => call((i + lead) % 2)))
  if lead == 0 { statuses } else { statuses.reversed() }
}

fn approve_second(wedding: Wedding) -> Int { wedding.try_keep([(1, 2)], seen: 2).status() }

// Gives a second order item 2, which is a print of photo 2, whose first version is approved.
fn second_wedding() -> Wedding {
  other = new_wedding("bo")
  other.add_print(other.add_photo("cake"))
  other
}

test "a product is never both canceled and sent" {
  with_print(wedding => {
    statuses = race(i => {
      if i == 0 {
        send([1], [(1, 1)]).status()
      } else {
        staff().delete("{wedding.path}/products/1").status()
      }
    })

    expect statuses == [201, 409] or statuses == [400, 204]
  })
}

test "a batch that races a new approval is refused, or has to be recalled" {
  with_print(wedding => {
    wedding.decline_retouch(1)
    statuses =
      race(i => if i == 0 { send([1], [(1, 1)]).status() } else { approve_second(wedding) })
    expect (statuses == [201, 200] and wedding.status(1) == "needs_recall")
      or (statuses == [409, 200] and wedding.status(1) == "ready_to_send")
  })
}

test "a delivery that races a new approval is only recorded if it came first" {
  with_print(wedding => {
    begin(added(send([1], [(1, 1)])))
    expect wedding.inspect(1, [(1, 1)]).status() == 200 and wedding.retouch(1) == 2
    statuses = race(i => if i == 0 { wedding.deliver(1).status() } else { approve_second(wedding) })
    expect statuses == [204, 200] or statuses == [409, 200]

    trail = wedding.couple.get("{wedding.path}/items/1")
    expect trail.contains("delivered_at") == (statuses[0] == 204)
    expect trail.text_at("status") == "ready_to_remake"
  })
}

test "a delivery that races a defect never stands" {
  with_print(wedding => {
    begin(added(send([1], [(1, 1)])))
    expect wedding.inspect(1, [(1, 1)]).status() == 200
    statuses = race(i => {
      if i == 0 {
        wedding.deliver(1).status()
      } else {
        wedding.inspect(1, [(1, 1)], ["print_flaw"]).status()
      }
    })

    expect statuses == [204, 200] or statuses == [409, 200]
    expect wedding.inspect(1, [(1, 1)]).text_at("status") == "ready_to_deliver"
  })
}

test "a flaw that's found as a remake is sent is either the lab's to pay for, or too late" {
  with_print(wedding => {
    begin(added(send([1], [(1, 1)])))
    wedding.change(1)
    statuses = race(i => {
      if i == 0 {
        send([1], [(1, 2)]).status()
      } else {
        wedding.inspect(1, [(1, 1)], ["print_flaw"]).status()
      }
    })

    expect (statuses == [201, 200] and wedding.costs() == (0, 0, 9000))
      or (statuses == [201, 409] and wedding.costs() == (9000, 0, 0))
  })
}

test "of two batches that have the same two orders' items, just one goes" {
  with_print(_ => {
    _ = second_wedding()
    lines: List<studio.Line> = [(1, [(1, 1)]), (2, [(2, 1)])]
    statuses = race(i => studio.send_each(if i == 0 { lines } else { lines.reversed() }).status())
    expect statuses.sorted() == [201, 409]
  })
}

test "of two uploads of one file at once, just one is saved" {
  with_print(wedding => {
    file = studio.new_file()
    expect race(_ => wedding.upload(1, file).status()).sorted() == [201, 409]
    expect wedding.revision(1) == 2
  })
}

test "of two proposals at once, just one is opened" {
  with_album(wedding => {
    statuses = race(i => wedding.propose([i + 1], by: if i == 0 { staff() } else { none }).status())
    expect statuses.sorted() == [201, 409]
  })
}

test "a proposal is never both accepted and withdrawn" {
  with_album(wedding => {
    _ = wedding.propose([2, 1], by: staff())
    statuses =
      race(i => wedding.decide(2, accept: i == 0, by: if i == 0 { none } else { staff() }).status())
    expect (statuses == [204, 409] and wedding.status(1) == "needs_recall")
      or (statuses == [409, 204] and wedding.status(1) == "at_lab")
  })
}

test "a batch that races a proposal is refused, or has to be recalled" {
  with_album(wedding => {
    _ = wedding.recall(1)
    statuses = race(i => {
      if i == 0 { send([1], [(1, 1), (2, 1)]).status() } else { wedding.propose([1]).status() }
    })

    expect (statuses == [201, 201] and wedding.status(1) == "needs_recall")
      or (statuses == [409, 201] and wedding.status(1) == "needs_approval")
  })
}

test "a delivery that races a new layout is only recorded if it came first" {
  with_album(wedding => {
    begin(1)
    expect wedding.inspect(1, [(1, 1), (2, 1)]).status() == 200
      and wedding.propose([1]).status() == 201
    statuses = race(i => {
      if i == 0 { wedding.deliver(1).status() } else { wedding.decide(2, accept: true).status() }
    })

    expect statuses == [204, 204] or statuses == [409, 204]
    trail = wedding.couple.get("{wedding.path}/items/1")
    expect trail.contains("delivered_at") == (statuses[0] == 204)
    expect trail.text_at("status") == "ready_to_remake"
  })
}

test "a correction that races a remake either spares the couple, or is refused" {
  with_print(wedding => {
    begin(added(send([1], [(1, 1)])))
    (recorded, asked) = (studio.starts("/batches/1"), wedding.dated_change(1))
    statuses =
      race(i => if i == 0 { send([1], [(1, 2)]).status() } else { correct(1, asked).status() })
    outcome = (statuses, wedding.costs(), studio.starts("/batches/1"))
    expect outcome == ([201, 200], (0, 9000, 0), [asked])
      or outcome == ([201, 409], (9000, 0, 0), recorded)
  })
}

test "a correction that races a start only changes a job that had begun" {
  with_album(_ => {
    sent = studio.sent_at(1)
    statuses = race(i => {
      if i == 0 {
        staff().post("/batches/1/start", `{}`).status()
      } else {
        correct(1, sent).status()
      }
    })

    expect statuses == [200, if studio.starts("/batches/1") == [sent] { 200 } else { 409 }]
  })
}

test "two corrections at once leave both of a batch's orders with the same start" {
  with_print(_ => {
    _ = second_wedding()
    begin(added(studio.send_each([(1, [(1, 1)]), (2, [(2, 1)])])))
    times = [studio.sent_at(1), Clock.now()]
    expect race(i => correct(1, times[i]).status()) == [200, 200]
    expect times.any(time => studio.starts("/batches/1") == [time, time])
  })
}
