// A call's date decides who pays, so it's when the call arrived, however long it then waits.
import json
import keys
import tasks
import server/scenarios { set_peer, wait }
import ./studio { Wedding, due, moment_at, new_wedding, staff, with_album_and_print }

with scenarios
with Keys, keys.KeyChecks = studio.fake_keys()

// Makes the call while a long change holds this order's lock, and `crowd` calls wait for that. They
// take up all of the database's connections. Returns when the call was sent.
fn behind_crowd(busy: Wedding, crowd: Int, call: concurrent fn()) -> Moment {
  photo_id = busy.add_photo("rings")
  sent = Clock.now() + 1500ms
  set_peer("sql", :slow(40ms))
  tasks.each_index(crowd + 2, i => {
    if i == 0 {
      _ = busy.add_product("parent_album", "Lee", [photo_id], quantity: 90)
    } else if i <= crowd {
      wait(500ms)
      _ = busy.add_photo("one more")
    } else {
      wait(1500ms)
      call()
      expect Clock.now() > sent + 2s
    }
  })

  set_peer("sql", :ok)
  sent
}

fn begin_at(began_at: Moment) {
  body = json.object().put("began_at", began_at).finish()
  expect staff().post("/batches/1/start", body).status() == 200
}

test "a request isn't made late by a crowd at another order" {
  with_album_and_print(wedding => {
    sent = behind_crowd(new_wedding("bo"), crowd: 20, () => wedding.request(1))
    begin_at(sent + 1s)
    wedding.approve([(1, wedding.retouch(1))])
    expect due(wedding) == "studio: early_change 1"
    dated = moment_at(wedding.couple.get("{wedding.path}/photos/1"), "revisions.1.at")
    expect sent <= dated < sent + 500ms
  })
}

test "a proposal isn't made late by a crowd at another order" {
  with_album_and_print(wedding => {
    sent = behind_crowd(new_wedding("bo"), crowd: 20, () => {
      expect wedding.propose([2]).status() == 201
    })

    begin_at(sent + 1s)
    expect wedding.decide(2, accept: true).status() == 204
    expect due(wedding) == "studio: early_layout_change"
  })
}
