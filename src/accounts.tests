import keys
import random
import server/db { Schema }
import server/scenarios { run_command, start }
import server/test_db
import ./database
import ./main
import ./studio { added, new_wedding, staff, with_server, with_token }

with scenarios
with Keys, keys.KeyChecks = studio.fake_keys()

fn status_with(token: Str) -> Int { with_token("someone", token).get("/orders").status() }

fn restart_with(admin_token: Str) {
  Keys.put("ADMIN_TOKEN", admin_token.bytes)
  start([])
}

test "the first staff account's token is only replaced by changing the setting" {
  with_server(() => {
    refusal = staff().post("/accounts/1/token", "")
    expect refusal.status() == 409 and refusal.text_at("code") == "fixed_token"
    expect new_wedding().couple.post("/accounts/1/token", "").status() == 403
    expect staff().get("/batches").status() == 200

    restart_with("another token for the admin")
    expect with_token("admin", "another token for the admin").get("/batches").status() == 200
    expect staff().get("/batches").status() == 401
  })
}

test "the server doesn't start without an ADMIN_TOKEN of 16 bytes"
    with Keys, keys.KeyChecks = keys.FakeKeys.with_keys([("DATABASE_URL", "".bytes)]) {
  is_set = each(false, true)
  if is_set { Keys.put("ADMIN_TOKEN", "x".repeat(15).bytes) }
  test_db.run(main.main, database.Migrations.steps, autostart: false, scene: () => {
    ended = run_command("")
    expect ended.exit_code == 2 and ended.stderr.contains("ADMIN_TOKEN")
  })
}

test "a second staff account's new token works, and ends its last one" {
  with_server(() => {
    id = added(staff().post("/accounts", `{"name":"Sam","role":"staff"}`))
    first = staff().post("/accounts/{id}/token", "").text_at("token")
    reply = with_token("sam", first).post("/accounts/{id}/token", "")
    expect reply.status() == 201 and status_with(first) == 401
    expect with_token("sam", reply.text_at("token")).get("/batches").status() == 200
  })
}

test "of all the tokens that an account has had, just the newest works" {
  var rng = random.new(each(0..3))
  with_server(() => {
    for role in ["staff", "couple"] {
      _ = added(
        staff().post("/accounts", json.object().put("name", role).put("role", role).finish())
      )
    }

    // Each account's tokens, oldest first, whether they came from the route or the setting.
    var admin = staff(), given: List<List<Text>> = [[studio.admin_token], [], []]
    for step in 0..12 {
      if rng.below(4) == 0 {
        token = "the admin's token from step {step}"
        restart_with(token)
        admin = with_token("admin", token)
        given[0].push(token)
      } else {
        at = rng.below(given.size)
        reply = admin.post("/accounts/{at + 1}/token", "")
        if reply.status() == 201 { given[at].push(reply.text_at("token")) }
      }

      for tokens in given {
        expect tokens.filter(token => status_with(token) != 401) == tokens.last_items(1)
      }
    }
  })
}
