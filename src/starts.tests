import keys
import server/scenarios { wait }
import ./studio {
  Wedding, added, begin, correct, new_wedding, p, q, refusal, send, sent_at, staff, starts,
  with_album, with_print, with_server,
}

with scenarios
with Keys, keys.KeyChecks = studio.fake_keys()

test "production begins once for each job, between its sending and now" {
  with_print(wedding => {
    wedding.add_print(1)
    path = "/batches/{added(send([1, 2], [(1, 1)]))}/start"
    expect staff().post(path, `{"began_at":"2020-01-01T00:00:00Z"}`).status() == 400
    expect staff().post(path, `{"began_at":"2099-01-01T00:00:00Z"}`).status() == 400
    expect staff().post(path, `{"job_ids":[2,3]}`).status() == 409
    expect staff().post(path, `{"job_ids":[2]}`).json_at("job_ids") == "[2]"
    expect staff().post(path, `{}`).json_at("job_ids") == "[1]"
    expect staff().post(path, `{}`).status() == 409
  })
}

test "a start that's refused begins no job" {
  with_album(wedding => {
    wedding.add_print(p)
    _ = added(send([2], [(p, 1)]))
    for body in [`{"job_ids":[]}`, `{"job_ids":[1,1]}`, `{"job_ids":[1,2]}`] {
      expect refusal(staff().post("/batches/1/start", body)) == "409 not_waiting"
    }

    too_early = `{"job_ids":[],"began_at":"2020-01-01T00:00:00Z"}`
    for body in [`{"job_ids":null}`, `{"began_at":null}`, too_early] {
      expect staff().post("/batches/1/start", body).status() == 400
    }

    expect staff().post("/batches/9/start", `{}`).status() == 404
    expect wedding.status(1) == "at_lab" and wedding.status(2) == "at_lab"
  })
}

// ## Corrections

test "a corrected job shows its new start, and has still begun" {
  with_album(wedding => {
    sent = sent_at(1)
    begin(1)
    for _ in 0..2 {
      reply = correct(1, sent)
      expect reply.status() == 200 and reply.json_at("job_ids") == "[1]"
      expect studio.moment_at(reply, "began_at") == sent
      expect starts("/batches/1") == [sent] and starts("{wedding.path}/items/1") == [sent]
      expect wedding.status(1) == "in_production"
    }

    expect refusal(staff().post("/batches/1/start", `{}`)) == "409 not_waiting"
    expect refusal(wedding.recall(1)) == "409 already_begun"
  })
}

test "a remake that's due is judged by the corrected start" {
  with_album(wedding => {
    sent = sent_at(1)
    begin(1)
    asked = wedding.dated_change(p)
    expect wedding.due() == ["item 1: couple pays for late_change {p}"]
    expect correct(1, asked).status() == 200
      and wedding.due() == ["item 1: studio pays for early_change {p}"]
    expect correct(1, sent).status() == 200
      and wedding.due() == ["item 1: couple pays for late_change {p}"]
    expect correct(1, asked).status() == 200 and send([1], [(p, 2), (q, 1)]).status() == 201
    expect wedding.costs() == (0, 9000, 0)
  })
}

test "an earlier start makes a layout change late" {
  with_album(wedding => {
    sent = sent_at(1)
    wedding.change_to([q, p])
    begin(1)
    expect wedding.due() == ["item 1: studio pays for early_layout_change"]
    expect correct(1, sent).status() == 200
      and wedding.due() == ["item 1: couple pays for late_layout_change"]
    expect send([1], [(q, 1), (p, 1)]).status() == 201 and wedding.costs() == (9000, 0, 0)
  })
}

test "a correction reaches a delivered job, and leaves waiting and recalled ones alone" {
  with_album(copies: 3, wedding => {
    sent = sent_at(1)
    began = studio.moment_at(staff().post("/batches/1/start", `{"job_ids":[1]}`), "began_at")
    expect wedding.inspect(1, [(p, 1), (q, 1)]).status() == 200
    expect wedding.deliver(1).status() == 204 and wedding.recall(3).status() == 204

    expect refusal(correct(1, sent, [1, each(2, 3)])) == "409 not_begun"
    expect began > sent and starts("/batches/1") == [began, none, none]
    expect correct(1, sent).json_at("job_ids") == "[1]"
    expect [1, 2, 3].map(id => wedding.status(id)) == ["delivered", "at_lab", "ready_to_send"]
    expect starts("/batches/1") == [sent, none, none]
  })
}

test "a correction reaches every order in the batch, or just the jobs that it names" {
  with_server(() => {
    lines = new_wedding("ann").add_album() + new_wedding("bo").add_album()
    sent = sent_at(added(studio.send_each(lines)))
    begin(1)
    began = starts("/batches/1")[1]
    expect correct(1, sent, [1]).json_at("job_ids") == "[1]"
    expect began != sent and starts("/batches/1") == [sent, began]
    expect correct(1, sent).json_at("job_ids") == "[1,2]" and starts("/batches/1") == [sent, sent]
  })
}

test "a remake that the studio paid for stays its own, when the replaced job is corrected" {
  with_album(wedding => {
    sent = sent_at(1)
    wedding.change(p)
    begin(1)
    expect send([1], [(p, 2), (q, 1)]).status() == 201
    expect correct(1, sent).json_at("job_ids") == "[1]"
    expect starts("{wedding.path}/items/1") == [sent, none] and wedding.status(1) == "at_lab"
    expect wedding.costs() == (0, 9000, 0)
      and wedding.remade() == ["item 1: studio pays for early_change {p}"]
  })
}

test "a correction that's refused leaves the start as it was recorded" {
  with_album(wedding => {
    sent = sent_at(1)
    expect refusal(correct(1, sent)) == "409 not_begun"
    begin(1)
    begin(added(studio.send_each(new_wedding("bo").add_album())))
    recorded = starts("/batches/1") + starts("/batches/2")

    for body in [`{}`, `{"began_at":null}`, "\{\"began_at\":\"{sent}\",\"job_ids\":null\}"] {
      expect staff().post("/batches/1/start/correction", body).status() == 400
    }

    expect correct(1, sent - 1s).status() == 400 and correct(1, Clock.now() + 24h).status() == 400
    wrong: List<List<Int>> = [[], [1, 1], [2], [1, 2], [1, 9]]
    for job_ids in wrong { expect refusal(correct(1, sent, job_ids)) == "409 not_begun" }
    expect correct(1, sent, client: wedding.couple).status() == 403
    expect correct(9, sent).status() == 404
    expect starts("/batches/1") + starts("/batches/2") == recorded
  })
}

// ## Once the couple has been charged

type Changed = version | layout

// The couple changes the album, and this returns when they asked.
fn change(wedding: Wedding, changed: Changed) -> Moment {
  wait(1s)
  if changed is :version { wedding.dated_change(p) } else { wedding.dated_change_to([q, p]) }
}

fn undo(wedding: Wedding, changed: Changed) {
  if changed is :version { wedding.keep(p, version: 1) } else { wedding.change_to([p, q]) }
}

// Sends an item again, as it's now approved.
fn remake(wedding: Wedding, item_id: Int = 1) {
  images = wedding.couple.get("{wedding.path}/items/{item_id}").json_at("approved")
  _ = added(
    staff().post(
      "/batches",
      "\{\"lab\":\"Acme\",\"items\":[\{\"item_id\":{item_id},\"images\":{images}\}]\}",
    )
  )
}

const charged: Str = "409 couple_charged"

test "a start can't move onto a change that the couple paid for, until that remake is recalled" {
  changed = each(Changed.all)
  with_album(wedding => {
    sent = sent_at(1)
    begin(1)
    asked = change(wedding, changed)
    remake(wedding)
    for allowed in [sent, sent, asked - 1us] { expect correct(1, allowed).status() == 200 }
    for late in [asked, Clock.now()] { expect refusal(correct(1, late)) == charged }
    expect starts("/batches/1") == [asked - 1us] and wedding.costs() == (9000, 0, 0)

    expect wedding.recall(2).status() == 204 and correct(1, asked).status() == 200
    remake(wedding)
    expect wedding.costs() == (0, 9000, 0)
  })
}

test "every change that the couple paid for has to stay late" {
  (first, second) = (each(Changed.all), each(Changed.all))
  with_album(wedding => {
    begin(1)
    asked = change(wedding, first)
    if second is :version { wedding.change(q) } else { wedding.change_to([p]) }
    remake(wedding)
    expect refusal(correct(1, asked)) == charged and correct(1, asked - 1us).status() == 200
  })
}

test "a charge is judged by the changes that stood when its remake was sent" {
  changed = each(Changed.all)
  with_album(wedding => {
    begin(1)
    _ = change(wedding, changed)
    undo(wedding, changed)
    asked = change(wedding, changed)
    remake(wedding)

    undo(wedding, changed)
    _ = change(wedding, changed)
    wedding.change_to([q])
    expect refusal(correct(1, asked)) == charged and correct(1, asked - 1us).status() == 200
  })
}

test "a change that the couple didn't pay for doesn't stop a correction" {
  with_album(wedding => {
    begin(1)
    expect wedding.propose([p]).status() == 201 and wedding.decide(2, accept: false).status() == 204
    wedding.change(p)
    wait(1s)

    // The lab happened to print the first change, so they only pay for the second.
    asked = wedding.dated_change(q)
    expect wedding.inspect(1, [(p, 2), (q, 1)]).status() == 200
    remake(wedding)
    expect wedding.remade() == ["item 1: couple pays for late_change {q}"]
    expect refusal(correct(1, asked)) == charged and correct(1, asked - 1us).status() == 200
  })
}

test "a remake that the lab paid for doesn't stop a correction" {
  with_album(wedding => {
    begin(1)
    wedding.change(p)
    expect wedding.inspect(1, [(p, 1), (q, 1)], ["print_flaw"]).status() == 200
    remake(wedding)
    expect correct(1, Clock.now()).status() == 200 and wedding.costs() == (0, 0, 9000)
  })
}

test "one couple's charge stops the whole correction, unless its job is left out" {
  with_server(() => {
    (ann, bo) = (new_wedding("ann"), new_wedding("bo"))
    _ = added(studio.send_each(ann.add_album() + bo.add_album(copies: 2)))
    begin(1)
    recorded = starts("/batches/1")
    asked = bo.dated_change(3)
    remake(bo, item_id: 3)

    reply = correct(1, asked)
    expect refusal(reply) == charged and reply.text_at("error").contains("job 3")
    expect refusal(correct(1, asked, [3, 4])) == "409 not_begun"
    expect starts("/batches/1") == recorded
    expect correct(1, asked, [2, 1]).json_at("job_ids") == "[1,2]"
    expect starts("/batches/1") == [asked, asked, recorded[2]]
  })
}
