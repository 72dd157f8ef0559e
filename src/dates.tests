// A call's date decides who pays, so it's when the call arrived, however long it then waits.
import json
import keys
import sql
import tasks
import server/scenarios { TestClient, set_peer, wait }
import server/test_db
import ./studio {
  Wedding, added, begin, correct, moment_at, new_wedding, send, staff, with_album, with_print,
}

with scenarios
with Keys, keys.KeyChecks = studio.fake_keys()

// Makes each of `calls` in turn, half a second apart, while a long change holds this order's lock.
// That adds 90 items, each by a slow statement. A `crowd` of other calls that wait for it takes up
// the database's connections. Returns when call 0 was sent.
fn while_busy(busy: Wedding, crowd: Int = 0, calls: Int = 1, call: concurrent fn(Int)) -> Moment {
  photo_id = busy.add_photo("rings")
  sent = Clock.now() + 1500ms
  set_peer("sql", :slow(40ms))
  _ = tasks.all(
    () => busy.add_product("parent_album", "Lee", [photo_id], quantity: 90),
    () => {
      wait(500ms)
      tasks.each_index(crowd, _ => _ = busy.add_photo("one more"))
    },
    () => tasks.each_index(calls, i => {
      wait(1500ms + 500ms * i)
      call(i)
      if i == 0 { expect Clock.now() > sent + 2s }  // It really was held up.
    }),
  )

  set_peer("sql", :ok)
  sent
}

fn begin_at(began_at: Moment) {
  body = json.object().put("began_at", began_at).finish()
  expect staff().post("/batches/1/start", body).status() == 200
}

test "a request isn't made late by a crowd at another order" {
  with_album(wedding => {
    sent = while_busy(new_wedding("bo"), crowd: 20, _ => wedding.request(1))
    begin_at(sent + 1s)
    wedding.approve([(1, wedding.retouch(1))])
    expect wedding.due() == ["item 1: studio pays for early_change 1"]
    dated = moment_at(wedding.couple.get("{wedding.path}/photos/1"), "revisions.1.at")
    expect sent <= dated < sent + 500ms
  })
}

test "a proposal isn't made late by a crowd at another order" {
  with_album(wedding => {
    sent =
      while_busy(new_wedding("bo"), crowd: 20, _ => { expect wedding.propose([2]).status() == 201 })

    begin_at(sent + 1s)
    expect wedding.decide(2, accept: true).status() == 204
    expect wedding.due() == ["item 1: studio pays for early_layout_change"]
  })
}

test "a request isn't made late by waiting for a busy order" {
  with_print(wedding => {
    _ = added(send([1], [(1, 1)]))
    _ = while_busy(wedding, calls: 2, i => {
      if i == 0 { return wedding.request(1) }
      expect staff().post("/batches/1/start", `{}`).status() == 200
    })

    wedding.approve([(1, wedding.retouch(1))])
    _ = added(send([1], [(1, 2)]))
    expect wedding.costs() == (0, 9000, 0)
  })
}

type Way = asking | going_back

test "on a busy order, who pays goes by whether the couple or the start called first" {
  (way, couples_turn) = (each(Way.all), each(0, 1))
  with_print(wedding => {
    wedding.approve([(1, wedding.retouch(1))])
    _ = added(send([1], [(1, 2)]))
    _ = while_busy(wedding, calls: 2, i => {
      if i != couples_turn {
        expect staff().post("/batches/1/start", `{}`).status() == 200
      } else if way is :asking {
        wedding.request(1)
      } else {
        expect wedding.try_keep([(1, 1)], seen: 2).status() == 200
      }
    })

    if way is :asking { wedding.approve([(1, wedding.retouch(1))]) }
    bill = if couples_turn == 0 { "studio pays for early" } else { "couple pays for late" }
    expect wedding.due() == ["item 1: {bill}_change 1"]
  })
}

test "on a busy order, who pays for a layout goes by whether it or the start came first" {
  couples_turn = each(0, 1)
  with_album(wedding => {
    _ = while_busy(wedding, calls: 2, i => {
      if i == couples_turn {
        expect wedding.propose([1]).status() == 201
      } else {
        expect staff().post("/batches/1/start", `{}`).status() == 200
      }
    })

    expect wedding.decide(2, accept: true).status() == 204 and send([1], [(1, 1)]).status() == 201
    expect wedding.costs() == if couples_turn == 0 { (0, 9000, 0) } else { (9000, 0, 0) }
  })
}

test "a couple can't date a request early by sending it slowly" {
  with_print(wedding => {
    batch = added(send([1], [(1, 1)]))
    slow = Wedding { ..copy wedding, couple: wedding.couple.with_slow_body(10s) }
    _ = tasks.map_index(2, i => if i == 0 { slow.request(1) } else { begin(batch) })
    wedding.approve([(1, wedding.retouch(1))])
    expect wedding.due() == ["item 1: couple pays for late_change 1"]
  })
}

// Each kind of call whose date goes into who pays.
type Dated = request | proposal | approval | batch | start

fn Dated.call(self, wedding: Wedding, staff_client: TestClient) {
  match self {
    :request => wedding.request(1)
    :proposal => expect wedding.propose([2]).status() == 201
    :approval => expect wedding.try_keep([(2, 2)], seen: 2).status() == 200
    :batch => _ = added(send([2], [(1, 1)], staff_client))
    :start => expect staff_client.post("/batches/1/start", `{}`).status() == 200
  }
}

fn Dated.saved_date(self) -> Moment {
  query: Sql = match self {
    :request => "select to_json(max(at)) from revision where version is null"
    :proposal => "select to_json(max(at)) from layout"
    :approval => "select to_json(max(asked_at)) from approval"
    :batch => "select to_json(max(sent_at)) from batch"
    :start => "select to_json(max(began_at)) from job"
  }

  json.decode<Moment>(test_db.rows(query)[0][0] else panic("the call was saved"))
}

type Delay = crowd_at_own_order | crowd_at_other_order | slow_sign_in | slow_body

test "a call is dated when all of it has arrived, whatever holds it up" {
  set_time_limit(5m)
  (dated, delay) = (each(Dated.all), each(Delay.all))
  with_album(wedding => {
    wedding.add_print(1)
    wedding.decline_retouch(2)
    arrived = match delay {
      :crowd_at_own_order => while_busy(wedding, crowd: 50, _ => dated.call(wedding, staff()))
      :crowd_at_other_order =>
        while_busy(new_wedding("bo"), crowd: 50, _ => dated.call(wedding, staff()))
      :slow_sign_in => {
        sent = Clock.now()
        set_peer("sql", :slow(3500ms))
        _ = tasks.all(
          () => dated.call(wedding, staff()),
          () => {
            wait(1s)
            set_peer("sql", :ok)
          },
        )

        expect Clock.now() > sent + 3s
        sent
      }
      :slow_body => {
        sent = Clock.now()
        slow = Wedding { ..copy wedding, couple: wedding.couple.with_slow_body(10s) }
        dated.call(slow, staff().with_slow_body(10s))
        sent + 10s
      }
    }

    expect arrived - 500ms < dated.saved_date() < arrived + 500ms
  })
}

test "a change dates from the request that arrived first, though another was saved before it" {
  with_album(wedding => {
    sent = Clock.now()
    set_peer("sql", :slow(5s))
    _ = tasks.all(
      () => wedding.request(1),
      () => {
        wait(1s)
        set_peer("sql", :ok)
        begin(1)
        wedding.request(1)
      },
    )

    saved_second = moment_at(wedding.couple.get("{wedding.path}/photos/1"), "revisions.2.at")
    expect saved_second < sent + 500ms
    wedding.approve([(1, wedding.retouch(1))])
    expect wedding.due() == ["item 1: studio pays for early_change 1"]
  })
}

test "a start can't move onto a change that the couple made while its remake's batch waited" {
  with_print(wedding => {
    other = new_wedding("bo")
    other.add_print(other.add_photo("cake"))
    begin(added(send([2], [(2, 1)])))
    _ = while_busy(wedding, calls: 2, i => {
      if i == 1 { return other.change(2) }
      _ = added(studio.send_each([(1, [(1, 1)]), (2, [(2, 2)])]))
    })

    asked = moment_at(other.couple.get("{other.path}/photos/2"), "revisions.1.at")
    expect asked > studio.sent_at(2) and other.costs() == (9000, 0, 0)
    expect correct(1, asked).text_at("code") == "couple_charged"
    expect correct(1, asked - 1us).status() == 200
  })
}
