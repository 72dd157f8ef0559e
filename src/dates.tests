// A call's date decides who pays, so it's when the call arrived, however long it then waits.
import json
import keys
import sql
import tasks
import server/scenarios { TestClient, set_peer, wait }
import server/test_db
import ./studio { Wedding, moment_at, new_wedding, staff, with_album }

with scenarios
with Keys, keys.KeyChecks = studio.fake_keys()

// Makes the call while a long change holds this order's lock, and `crowd` calls wait for that. They
// take up all of the database's connections. Returns when the call was sent.
fn behind_crowd(busy: Wedding, crowd: Int, call: concurrent fn()) -> Moment {
  photo_id = busy.add_photo("rings")
  sent = Clock.now() + 1500ms
  set_peer("sql", :slow(40ms))
  tasks.each_index(crowd + 2, i => {
    if i == 0 {
      _ = busy.add_product("parent_album", "Lee", [photo_id], quantity: 90)
    } else if i <= crowd {
      wait(500ms)
      _ = busy.add_photo("one more")
    } else {
      wait(1500ms)
      call()
      expect Clock.now() > sent + 2s
    }
  })

  set_peer("sql", :ok)
  sent
}

fn begin_at(began_at: Moment) {
  body = json.object().put("began_at", began_at).finish()
  expect staff().post("/batches/1/start", body).status() == 200
}

test "a request isn't made late by a crowd at another order" {
  with_album(wedding => {
    sent = behind_crowd(new_wedding("bo"), crowd: 20, () => wedding.request(1))
    begin_at(sent + 1s)
    wedding.approve([(1, wedding.retouch(1))])
    expect wedding.due() == ["item 1: studio pays for early_change 1"]
    dated = moment_at(wedding.couple.get("{wedding.path}/photos/1"), "revisions.1.at")
    expect sent <= dated < sent + 500ms
  })
}

test "a proposal isn't made late by a crowd at another order" {
  with_album(wedding => {
    sent = behind_crowd(new_wedding("bo"), crowd: 20, () => {
      expect wedding.propose([2]).status() == 201
    })

    begin_at(sent + 1s)
    expect wedding.decide(2, accept: true).status() == 204
    expect wedding.due() == ["item 1: studio pays for early_layout_change"]
  })
}

// Each kind of call whose date goes into who pays.
type Dated = request | proposal | approval | batch | start

fn Dated.call(self, wedding: Wedding, staff_client: TestClient) {
  match self {
    :request => wedding.request(1)
    :proposal => expect wedding.propose([2]).status() == 201
    :approval => expect wedding.try_keep([(2, 2)], seen: 2).status() == 200
    :batch => _ = studio.added(studio.send([2], [(1, 1)], staff_client))
    :start => expect staff_client.post("/batches/1/start", `{}`).status() == 200
  }
}

fn Dated.saved_date(self) -> Moment {
  query: Sql = match self {
    :request => "select to_json(max(at)) from revision where version is null"
    :proposal => "select to_json(max(at)) from layout"
    :approval => "select to_json(max(asked_at)) from approval"
    :batch => "select to_json(max(sent_at)) from batch"
    :start => "select to_json(max(began_at)) from job"
  }

  json.decode<Moment>(test_db.rows(query)[0][0] else panic("the call was saved"))
}

type Delay = crowd_at_own_order | crowd_at_other_order | slow_sign_in | slow_body

test "a call is dated when all of it has arrived, whatever holds it up" {
  set_time_limit(5m)
  (dated, delay) = (each(Dated.all), each(Delay.all))
  with_album(wedding => {
    wedding.add_print(1)
    wedding.decline_retouch(2)
    arrived = match delay {
      :crowd_at_own_order => behind_crowd(wedding, crowd: 50, () => dated.call(wedding, staff()))
      :crowd_at_other_order =>
        behind_crowd(new_wedding("bo"), crowd: 50, () => dated.call(wedding, staff()))
      :slow_sign_in => {
        sent = Clock.now()
        set_peer("sql", :slow(3500ms))
        _ = tasks.all(
          () => dated.call(wedding, staff()),
          () => {
            wait(1s)
            set_peer("sql", :ok)
          },
        )

        expect Clock.now() > sent + 3s
        sent
      }
      :slow_body => {
        sent = Clock.now()
        slow = Wedding { ..copy wedding, couple: wedding.couple.with_slow_body(10s) }
        dated.call(slow, staff().with_slow_body(10s))
        sent + 10s
      }
    }

    expect arrived - 500ms < dated.saved_date() < arrived + 500ms
  })
}

test "a change dates from the request that arrived first, though another was saved before it" {
  with_album(wedding => {
    sent = Clock.now()
    set_peer("sql", :slow(5s))
    _ = tasks.all(
      () => wedding.request(1),
      () => {
        wait(1s)
        set_peer("sql", :ok)
        studio.begin(1)
        wedding.request(1)
      },
    )

    saved_second = moment_at(wedding.couple.get("{wedding.path}/photos/1"), "revisions.2.at")
    expect saved_second < sent + 500ms
    wedding.approve([(1, wedding.retouch(1))])
    expect wedding.due() == ["item 1: studio pays for early_change 1"]
  })
}
