// Helpers for the scenes, which run the real server beside an empty database, on a simulated
// network and clock.
import codec
import json { Json }
import keys { FakeKeys }
import server/db { Schema }
import server/scenarios { Reply, TestClient, as_user, wait }
import server/test_db
import ./database
import ./main

pub const admin_token: Str = "the admin's token for tests"

// The test database accepts any client, so its password is empty.
pub fn fake_keys() -> FakeKeys {
  FakeKeys.with_keys([("DATABASE_URL", "".bytes), ("ADMIN_TOKEN", admin_token.bytes)])
}

pub fn with_server(scene: fn()) { test_db.run(main.main, database.Migrations.steps, scene) }

pub fn with_token(name: Str, token: Str) -> TestClient {
  as_user(name).with_header("authorization", "Bearer {token}")
}

pub fn staff() -> TestClient { with_token("admin", admin_token) }

// Expects a 201, and returns the new row's id.
pub fn added(reply: Reply) -> Int {
  expect reply.status() == 201
  reply.int_at("id")
}

// A refusal's status and code, such as "409 not_begun".
pub fn refusal(reply: Reply) -> Text { "{reply.status()} {reply.text_at("code")}" }

pub data Wedding { couple: TestClient, id: Int, path: Text }

// Adds a couple's account, and an order for them.
pub fn new_wedding(name: Str = "ann") -> Wedding {
  account = json.object().put("name", name).put("role", "couple").finish()
  couple_id = added(staff().post("/accounts", account))
  token = staff().post("/accounts/{couple_id}/token", "").text_at("token")
  order = json.object().put("couple_id", couple_id).put("title", "{name}'s wedding").finish()
  id = added(staff().post("/orders", order))
  Wedding { couple: with_token(name, token), id, path: "/orders/{id}" }
}

// The SHA-256 of a file that no photo has yet.
pub fn new_file() -> Text { codec.hex(Random.bytes(32)) }

pub fn Wedding.add_photo(self, name: Str) -> Int {
  body = json.object().put("name", name).put("sha256", new_file()).finish()
  added(staff().post("{@path}/photos", body))
}

pub fn Wedding.upload(self, photo_id: Int, file: Str, client: TestClient = staff()) -> Reply {
  client.post("{@path}/photos/{photo_id}/versions", json.object().put("sha256", file).finish())
}

// Uploads a new file, and returns its version's number.
pub fn Wedding.retouch(self, photo_id: Int) -> Int {
  @upload(photo_id, new_file()).int_at("newest_version")
}

// The SHA-256 that a photo was added with.
pub fn Wedding.first_file(self, photo_id: Int) -> Text {
  @couple.get("{@path}/photos/{photo_id}").text_at("revisions.0.sha256")
}

pub fn Wedding.revision(self, photo_id: Int) -> Int {
  @couple.get("{@path}/photos/{photo_id}").int_at("revisions.size")
}

pub fn Wedding.request(self, photo_id: Int) {
  _ = added(@couple.post("{@path}/photos/{photo_id}/requests", `{"note":"Warmer, please"}`))
}

pub const remake_cost = 9000

pub fn product_body(
  kind: Str,
  family: Str,
  photo_ids: [Int],
  quantity: Int,
  cost: Int = remake_cost,
) -> Text {
  json.object()
    .put("kind", kind)
    .put("family", family)
    .put("quantity", quantity)
    .put("remake_cost_cents", cost)
    .put("photo_ids", photo_ids)
    .finish()
}

pub data Ordered { id: Int, item_ids: List<Int> }

pub fn Wedding.add_product(
  self,
  kind: Str,
  family: Str,
  photo_ids: [Int],
  quantity: Int = 1,
  cost: Int = remake_cost,
) -> Ordered {
  reply = staff().post("{@path}/products", product_body(kind, family, photo_ids, quantity, cost))
  id = added(reply)
  Ordered {
    id,
    item_ids: List.filled_by(reply.int_at("item_ids.size"), i => reply.int_at("item_ids.{i}")),
  }
}

// Each pair is a photo's id and a version.
pub fn images(pairs: [(Int, Int)]) -> Text {
  objects = pairs.map(((photo_id, version)) => {
    json.object().put("photo_id", photo_id).put("version", version).finish()
  })

  "[{objects.join(",")}]"
}

// Posts these images for every product, or just for `only`.
fn Wedding.post_approval(self, images_json: Str, only: List<Int>?) -> Reply {
  scope = if only is some(ids) { ",\"product_ids\":{json.encode(ids)}" } else { "" }
  @couple.post("{@path}/approvals", "\{\"images\":{images_json}{scope}\}")
}

// The couple approves each photo's newest version.
pub fn Wedding.approve(self, pairs: [(Int, Int)], only: List<Int>? = none) {
  expect @post_approval(images(pairs), only).status() == 200
}

// The couple asks for a change, and approves the version that the studio makes.
pub fn Wedding.change(self, photo_id: Int) {
  @request(photo_id)
  @approve([(photo_id, @retouch(photo_id))])
}

// To keep a version is to approve it with the photo's revision as `seen_revision`, which passes
// over any newer version and drops any request. This asks the server for that, unless it's given
// `seen`.
pub fn Wedding.try_keep(
  self,
  pairs: [(Int, Int)],
  only: List<Int>? = none,
  seen: Int? = none,
) -> Reply {
  choices = pairs.map(((id, version)) => {
    json.object()
      .put("photo_id", id)
      .put("version", version)
      .put("seen_revision", seen else @revision(id))
      .finish()
  })

  @post_approval("[{choices.join(",")}]", only)
}

pub fn Wedding.keep(self, photo_id: Int, version: Int, only: List<Int>? = none) {
  expect @try_keep([(photo_id, version)], only).status() == 200
}

// The studio retouches a photo, and the couple keeps its first version.
pub fn Wedding.decline_retouch(self, photo_id: Int) {
  _ = @retouch(photo_id)
  @keep(photo_id, version: 1)
}

// An item's id, and the images to send for it.
pub type Line = (Int, List<(Int, Int)>)

pub fn send_each(items: [Line], client: TestClient = staff()) -> Reply {
  lines = items.map(((id, pairs)) => "\{\"item_id\":{id},\"images\":{images(pairs)}\}")
  client.post("/batches", "\{\"lab\":\"Acme\",\"items\":[{lines.join(",")}]\}")
}

// Sends a batch whose items all have the same images.
pub fn send(item_ids: [Int], pairs: [(Int, Int)], client: TestClient = staff()) -> Reply {
  send_each(item_ids.map(id => (id, copy pairs)), client)
}

// Adds a print of this photo, and approves its first version.
pub fn Wedding.add_print(self, photo_id: Int, cost: Int = remake_cost) {
  _ = @add_product("framed_print", "Couple", [photo_id], cost: cost)
  @approve([(photo_id, 1)])
}

// Adds two photos and an album of them, and approves their first versions. Returns a line for each
// copy.
pub fn Wedding.add_album(self, copies: Int = 1) -> List<Line> {
  photo_ids = ["P", "Q"].map(name => @add_photo(name))
  album = @add_product("main_album", "Couple", photo_ids, copies)
  firsts = photo_ids.map(id => (id, 1))
  @approve(firsts)
  album.item_ids.map(id => (id, copy firsts))
}

// Runs a scene in which item 1 is a print of photo 1, whose first version is approved.
pub fn with_print(scene: fn(Wedding)) {
  with_server(() => {
    wedding = new_wedding()
    wedding.add_print(wedding.add_photo("kiss"))
    scene(wedding)
  })
}

// The photos of `with_album`.
pub const p = 1
pub const q = 2

// Runs a scene in which item 1 is an album of p and q. It has been sent as job 1 in batch 1, with
// their first versions, and so have any other copies.
pub fn with_album(copies: Int = 1, scene: fn(Wedding)) {
  with_server(() => {
    wedding = new_wedding()
    _ = added(send_each(wedding.add_album(copies)))
    scene(wedding)
  })
}

// Records that the lab has begun a batch. What comes before or after is at another time.
pub fn begin(batch_id: Int) {
  wait(1s)
  expect staff().post("/batches/{batch_id}/start", "\{\}").status() == 200
  wait(1s)
}

pub fn Wedding.status(self, item_id: Int) -> Text {
  @couple.get("{@path}/items/{item_id}").text_at("status")
}

// What the couple, the studio and the lab have been charged.
pub fn Wedding.costs(self) -> (Int, Int, Int) {
  reply = @couple.get("{@path}/costs")
  (reply.int_at("couple_cents"), reply.int_at("studio_cents"), reply.int_at("lab_cents"))
}

data ShownMismatch { cause: Text, photo_id: Int? = none }
data ShownMismatches is Json { mismatches: List<ShownMismatch> }
data ShownRemake { item_id: Int, payer: Text, mismatches: List<ShownMismatch> }
data ShownRemakes is Json { items: List<ShownRemake> }

fn describe(mismatches: [ShownMismatch]) -> Text {
  mismatches.map(each => "{each.cause}{each.photo_id.map(id => " {id}") else ""}").join(", ")
}

// The cause and any photo of each mismatch that an inspection or an item shows.
pub fn causes(reply: Reply) -> Text {
  describe(json.decode<ShownMismatches>(reply.body).mismatches)
}

// Each reads like "item 1: couple pays for late_change 2", where 2 is the photo.
fn Wedding.remakes_at(self, path: Str) -> List<Text> {
  json.decode<ShownRemakes>(@couple.get("{@path}/{path}").body).items.map(remake => {
    "item {remake.item_id}: {remake.payer} pays for {describe(remake.mismatches)}"
  })
}

pub fn Wedding.due(self) -> List<Text> { @remakes_at("remakes/due") }
pub fn Wedding.remade(self) -> List<Text> { @remakes_at("remakes") }

pub fn Wedding.inspect(self, job_id: Int, pairs: [(Int, Int)], defects: [Str] = []) -> Reply {
  names = defects.map(defect => json.quote(defect)).join(",")
  body = "\{\"images\":{images(pairs)},\"defects\":[{names}]\}"
  staff().post("{@path}/jobs/{job_id}/inspection", body)
}

pub fn Wedding.deliver(self, job_id: Int) -> Reply {
  staff().post("{@path}/jobs/{job_id}/delivery", "")
}

// Inspects job 1 with these images, which are right, and checks that it can then be delivered just
// once.
pub fn Wedding.deliver_again(self, pairs: [(Int, Int)]) {
  expect @inspect(1, pairs).text_at("status") == "ready_to_deliver"
  expect @due().is_empty()
  families = @couple.get("{@path}/families")
  expect families.int_at("items.0.awaiting_delivery.0.item_id") == 1
  expect @deliver(1).status() == 204 and @status(1) == "delivered"
  expect @deliver(1).status() == 409
}

pub fn Wedding.recall(self, job_id: Int) -> Reply {
  staff().post("{@path}/jobs/{job_id}/recall", "")
}

// The couple proposes a layout, unless it's `by` someone else.
pub fn Wedding.propose(
  self,
  photo_ids: [Int],
  by: TestClient? = none,
  product_id: Int = 1,
) -> Reply {
  body = json.object().put("photo_ids", photo_ids).finish()
  (by else @couple).post("{@path}/products/{product_id}/layouts", body)
}

// The couple decides on a proposal, unless it's `by` someone else.
pub fn Wedding.decide(
  self,
  number: Int,
  accept: Bool,
  by: TestClient? = none,
  product_id: Int = 1,
) -> Reply {
  body = json.object().put("accept", accept).finish()
  (by else @couple).post("{@path}/products/{product_id}/layouts/{number}/decision", body)
}

// The couple proposes a layout, and accepts it.
pub fn Wedding.change_to(self, photo_ids: [Int], product_id: Int = 1) {
  number = @propose(photo_ids, product_id: product_id).int_at("number")
  expect @decide(number, accept: true, product_id: product_id).status() == 204
}

// Like `change`, and returns the date of the couple's request.
pub fn Wedding.dated_change(self, photo_id: Int) -> Moment {
  request = @revision(photo_id)
  @change(photo_id)
  moment_at(@couple.get("{@path}/photos/{photo_id}"), "revisions.{request}.at")
}

// Like `change_to` for product 1, and returns the date of the proposal.
pub fn Wedding.dated_change_to(self, photo_ids: [Int]) -> Moment {
  @change_to(photo_ids)
  layouts = @couple.get("{@path}/products/1/layouts")
  moment_at(layouts, "items.{layouts.int_at("items.size") - 1}.at")
}

pub fn moment_at(reply: Reply, path: Str) -> Moment { json.decode<Moment>(reply.json_at(path)) }

pub fn sent_at(batch_id: Int) -> Moment { moment_at(staff().get("/batches/{batch_id}"), "sent_at") }

// Corrects the start of a batch's jobs, or just of `job_ids`.
pub fn correct(
  batch_id: Int,
  began_at: Moment,
  job_ids: List<Int>? = none,
  client: TestClient = staff(),
) -> Reply {
  var body = json.object().put("began_at", began_at)
  if job_ids is some(ids) { body = body.put("job_ids", ids) }
  client.post("/batches/{batch_id}/start/correction", body.finish())
}

data ShownJob { began_at: Moment? = none }
data ShownJobs is Json { jobs: List<ShownJob> }

// The start of each job that a batch or an item lists.
pub fn starts(path: Str) -> List<Moment?> {
  json.decode<ShownJobs>(staff().get(path).body).jobs.map(job => job.began_at)
}
