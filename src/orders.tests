import keys
import server/scenarios
import ./studio { new_wedding, staff, with_server }

with scenarios
with Keys, keys.KeyChecks = studio.fake_keys()

test "staff see every order, and a couple only their own" {
  with_server(() => {
    (ann, _) = (new_wedding("ann"), new_wedding("bo"))
    expect staff().get("/orders").int_at("items.size") == 2

    listed = ann.couple.get("/orders")
    expect listed.int_at("items.size") == 1 and listed.text_at("items.0.title") == "ann's wedding"
  })
}

test "only staff add an order, and only for a couple" {
  with_server(() => {
    expect new_wedding().couple.post("/orders", `{"couple_id":2,"title":"x"}`).status() == 403
    expect staff().post("/orders", `{"couple_id":1,"title":"x"}`).status() == 400
    expect staff().post("/orders", `{"couple_id":9,"title":"x"}`).status() == 400
  })
}
