import keys
import random
import tasks
import server/scenarios
import ./studio { Wedding, new_wedding, staff, with_album, with_server }

with scenarios
with Keys, keys.KeyChecks = studio.fake_keys()

test "a photo's history has its versions and the couple's requests, in order" {
  with_server(() => {
    wedding = new_wedding()
    kiss = wedding.add_photo("kiss")
    wedding.request(kiss)
    expect wedding.retouch(kiss) == 2

    listed = wedding.couple.get("{wedding.path}/photos")
    expect listed.int_at("items.0.revision") == 3 and listed.int_at("items.0.newest_version") == 2

    shown = wedding.couple.get("{wedding.path}/photos/{kiss}")
    expect shown.text_at("revisions.1.note") == "Warmer, please"
    expect shown.int_at("revisions.2.version") == 2
  })
}

test "only the couple asks for a change, and only staff upload" {
  with_server(() => {
    (wedding, other) = (new_wedding("ann"), new_wedding("bo"))
    kiss = wedding.add_photo("kiss")
    path = "{wedding.path}/photos/{kiss}"
    expect staff().post("{path}/requests", `{"note":"x"}`).status() == 403
    expect other.couple.post("{path}/requests", `{"note":"x"}`).status() == 404
    expect other.couple.post("{other.path}/photos/{kiss}/requests", `{"note":"x"}`).status() == 404
    expect wedding.upload(kiss, studio.new_file(), wedding.couple).status() == 403
    expect staff().post("{path}/versions", `{"sha256":"abc"}`).status() == 400
  })
}

test "a request's note has at most 2,000 characters" {
  with_album(wedding => {
    for (length, status) in [(2000, 201), (2001, 400)] {
      body = json.object().put("note", "é".repeat(length)).finish()
      expect wedding.couple.post("{wedding.path}/photos/1/requests", body).status() == status
    }
  })
}

test "versions that are uploaded at once get different numbers" {
  with_server(() => {
    wedding = new_wedding()
    kiss = wedding.add_photo("kiss")
    expect tasks.map_index(3, _ => wedding.retouch(kiss)).sorted() == [2, 3, 4]
  })
}

test "two photos may share a file, and a repeated call isn't a second upload of it" {
  with_album(wedding => {
    (file, client) = (wedding.first_file(1), staff().with_header("idempotency-key", "k"))
    for _ in 0..2 {
      reply = wedding.upload(2, file, client)
      expect reply.status() == 201 and reply.body == `{"id":2,"revision":2,"newest_version":2}`
    }

    refusal = wedding.upload(2, file)
    expect refusal.status() == 409 and refusal.text_at("code") == "same_file"
    expect refusal.text_at("error") == "photo 2 already has that file, as version 2"
  })
}

test "a photo takes just the files that it doesn't have, whatever came in between" {
  var rng = random.new(each(0..3))
  with_album(wedding => {
    files = [wedding.first_file(1), wedding.first_file(2), studio.new_file(), studio.new_file()]

    // Each photo's files, in the order of its versions.
    var kept: List<List<Text>> = [[files[0]], [files[1]]]
    for _ in 0..16 {
      (id, file) = (1 + rng.below(2), files[rng.below(files.size)])
      if rng.below(3) == 0 { wedding.request(id) }
      (before, reply) = (wedding.revision(id), wedding.upload(id, file))
      if kept[id - 1].find(file) is some(at) {
        expect reply.text_at("code") == "same_file" and wedding.revision(id) == before
        expect reply.text_at("error").ends_with("version {at + 1}")
      } else {
        kept[id - 1].push(file)
        expect reply.int_at("newest_version") == kept[id - 1].size
      }
    }
  })
}

test "a couple's requests run out without using up the studio's versions" {
  set_time_limit(2m)
  with_server(() => {
    wedding = new_wedding()
    kiss = wedding.add_photo("kiss")
    for _ in 0..max_requests { wedding.request(kiss) }
    path = "{wedding.path}/photos/{kiss}"
    expect wedding.couple.post("{path}/requests", `{"note":"x"}`).text_at("code") == "over_quota"

    for version in 2..=max_versions { expect wedding.retouch(kiss) == version }
    expect wedding.upload(kiss, studio.new_file()).text_at("code") == "over_quota"
    expect wedding.upload(kiss, wedding.first_file(kiss)).text_at("code") == "same_file"
  })
}
