import server/scenarios { anonymous }
import ./studio { new_wedding, staff, with_server }

with scenarios
with Keys, KeyChecks = studio.fake_keys()

test "only staff hand out tokens, and a new token ends the last one" {
  with_server(() => {
    ann = new_wedding().couple
    expect ann.get("/orders").status() == 200 and anonymous().get("/orders").status() == 401
    expect ann.post("/accounts/2/token", "").status() == 403
    expect staff().post("/accounts/2/token", "").status() == 201
    expect ann.get("/orders").status() == 401
  })
}
