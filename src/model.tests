// Runs random histories on the server and on a plain model, which calls none of the server's code.
// Photos 1 to 3 are one order's, and photo 4 is another's. Products come and go as a history runs.
import json
import keys
import random
import time
import server/scenarios { wait }
import ./studio { Wedding, new_wedding, staff, with_server }

with scenarios
with Keys, keys.KeyChecks = studio.fake_keys()

// ## The model
// Each photo, product and item is at its id less one, and each order at its place in `weddings`.
// Step n is taken at time 2n, and the moment just before it is time 2n - 1.

type Images = List<(Int, Int)>  // Each is a photo's id and a version.

data Photo { order: Int, newest: Int = 1, revision: Int = 1 }

// Who began a change.
type Origin = studio | couple

// A photo in one product.
data Page {
  photo: Int,
  approved: Int? = none,
  newest_when_approved: Int = 0,
  first_touch: Origin? = none,  // since the last approval
  first_request: Int? = none,   // since the last approval
}

data Product { order: Int, pages: List<Page>, cost: Int, is_canceled: Bool = false }

// A version that was approved in the place of the one that was sent. The studio's wasn't asked for.
data Change { photo: Int, asked: Int? }

data Try {
  id: Int,
  batch_id: Int,
  sent: Images,
  payer: Text?,
  began: Int? = none,
  defect: Text? = none,
  is_inspected: Bool = false,
  is_delivered: Bool = false,
  changes: List<Change> = [],
}

// Of its tries, the last is current.
data Item { id: Int, product_id: Int, tries: List<Try> = [] }

data Model {
  weddings: List<Wedding>,
  photos: List<Photo> = [],
  products: List<Product> = [],
  items: List<Item> = [],
  batches_sent: Map<Int, Int> = Map(),  // when, by id
  marks: List<Moment> = [],             // the moment just before each step
  now: Int = 0,
}

fn Model.product(self, item: Item) -> read Product { @products[item.product_id - 1] }

fn Model.items_in(self, order: Int) -> List<Item> {
  @items.filter(item => @product(item).order == order and not @product(item).is_canceled)
}

// A photo that was never approved is wanted at its first version.
fn Model.wanted(self, item: Item) -> Images {
  @product(item).pages.map(page => (page.photo, page.approved else 1))
}

fn Model.status(self, item: Item) -> Text {
  is_open = @product(item).pages.any(page => page.approved is none or page.first_touch is not none)
  last = item.tries.last() else return if is_open { "needs_approval" } else { "ready_to_send" }
  is_good = last.sent == @wanted(item) and last.defect is none
  if last.began is none {
    return if is_good { "at_lab" } else { "needs_recall" }
  }

  if not is_good {
    return if is_open { "needs_approval" } else { "ready_to_remake" }
  }

  if last.is_delivered and last.is_inspected { return "delivered" }
  if last.is_inspected { "ready_to_deliver" } else { "in_production" }
}

fn Try.is_late(self, change: Change) -> Bool {
  change.asked is some(asked) and @began is some(began) and asked > began
}

fn Try.next_payer(self) -> Text {
  if @defect is some(defect) {
    return if defect == "damaged_at_studio" { "studio" } else { "lab" }
  }

  if @changes.all(change => @is_late(change)) { "couple" } else { "studio" }
}

fn Model.charged(self, order: Int, payer: Str) -> Int {
  @items_in(order).sum(item => {
    @product(item).cost * item.tries.count(each_try => each_try.payer == payer)
  })
}

// ## Steps, which are taken on both

fn Model.add_product(edit self, order: Int, photo_ids: [Int], quantity: Int) {
  cost = 1000 + @products.size
  body = studio.product_body("parent_album", "Lee", photo_ids, quantity, cost)
  product_id = studio.added(staff().post("{@weddings[order].path}/products", body))
  @products.push(Product { order, pages: photo_ids.map(photo => Page { photo }), cost })
  for _ in 0..quantity { @items.push(Item { id: @items.size + 1, product_id }) }
}

fn Model.cancel(edit self, product_id: Int) {
  is_sent = @items.any(item => item.product_id == product_id and not item.tries.is_empty())
  edit product = @products[product_id - 1]
  reply = staff().delete("{@weddings[product.order].path}/products/{product_id}")
  expect reply.status() == if product.is_canceled { 404 } else if is_sent { 409 } else { 204 }
  if not is_sent { product.is_canceled = true }
}

fn Model.touch(edit self, id: Int, by: Origin) {
  edit photo = @photos[id - 1]
  photo.revision += 1
  match by {
    :couple => @weddings[photo.order].request(id)
    :studio => photo.newest = @weddings[photo.order].retouch(id)
  }

  for edit product in @products {
    for edit page in product.pages {
      if page.photo != id { continue }
      if page.first_touch is none { page.first_touch = by }
      if by is :couple and page.first_request is none { page.first_request = @now }
    }
  }
}

// Approves these images of one order, for the products in `only`, or else for all of them.
fn Model.approve(edit self, images: Images, only: List<Int>? = none) {
  order = @photos[images[0].0 - 1].order
  choices = images.map(((id, version)) => {
    seen = @photos[id - 1].revision
    json.object().put("photo_id", id).put("version", version).put("seen_revision", seen).finish()
  })

  scope = if only is some(ids) { ",\"product_ids\":{json.encode(ids)}" } else { "" }
  wedding = @weddings[order]
  reply =
    wedding.couple.post("{wedding.path}/approvals", "\{\"images\":[{choices.join(",")}]{scope}\}")

  ours = List
    .filled_by(@products.size, at => at + 1)
    .filter(id => @products[id - 1].order == order and not @products[id - 1].is_canceled)

  chosen = copy only else copy ours
  is_valid = chosen.all(id => ours.has(id)) and images.all(((photo, _)) => {
    chosen.any(id => @products[id - 1].pages.any(page => page.photo == photo))
  })

  expect reply.status() == if is_valid { 200 } else { 400 }
  if not is_valid { return }
  for product_id in chosen {
    for (photo, version) in images { @accept(product_id, photo, version) }
  }
}

fn Model.accept(edit self, product_id: Int, photo: Int, version: Int) {
  edit page = @products[product_id - 1].pages.first_where(each => each.photo == photo) else return
  before = replace(edit page, Page {
    photo,
    approved: version,
    newest_when_approved: @photos[photo - 1].newest,
  })

  if before.approved == version { return }
  is_studios = version > before.newest_when_approved and before.first_touch is some(:studio)
  asked: Int? = if is_studios { none } else { before.first_request else @now }
  for edit item in @items {
    if item.product_id != product_id { continue }
    for edit each_try in item.tries {
      each_try.changes.push(Change { photo, asked })
      if each_try.sent.has((photo, version)) {
        each_try.changes.retain(change => change.photo != photo)
      }
    }
  }
}

fn Model.may_go(self, item: Item) -> Bool {
  not @product(item).is_canceled and @status(item) is "ready_to_send" | "ready_to_remake"
}

// Sends an item in one batch with `others`, which may all go. If `is_stale`, its last image is a
// version that isn't the approved one.
fn Model.send(edit self, item_id: Int, others: [Int], is_stale: Bool) {
  item_ids = others.filter(id => id != item_id) + [item_id]
  lines = item_ids.map(id => {
    var images = @wanted(@items[id - 1])
    if is_stale and id == item_id { images[images.size - 1].1 -= 1 }
    (id, images)
  })

  reply = studio.send_each(lines)
  item = @items[item_id - 1]
  may_go = @may_go(item) and not is_stale
  expect reply.status() == if may_go { 201 } else if @product(item).is_canceled { 400 } else { 409 }
  if not may_go { return }

  batch_id = reply.int_at("id")
  @batches_sent[batch_id] = @now
  expect reply.int_at("jobs.size") == lines.size
  job_ids = Map.of(List.filled_by(lines.size, at => at), at => {
    (reply.int_at("jobs.{at}.item_id"), reply.int_at("jobs.{at}.id"))
  })

  for (id, sent) in lines {
    edit tries = @items[id - 1].tries
    tries.push(Try { id: job_ids[id], batch_id, sent, payer: tries.last()?.next_payer() })
  }
}

// Records that the lab has begun the batch of this item's job, or `just` that job. It began now, or
// else before the step that was `steps_back`, where 0 is this one.
fn Model.begin(edit self, item_id: Int, just: Bool, steps_back: Int?) {
  job = copy @items[item_id - 1].tries.last() else return
  var body = json.object(), began = @now
  if just { body = body.put("job_ids", [job.id]) }
  if steps_back is some(back) and back < @marks.size {
    body = body.put("began_at", time.format(@marks[@marks.size - 1 - back]))
    began = @now - 2 * back - 1
  }

  reply = staff().post("/batches/{job.batch_id}/start", body.finish())
  if began < @batches_sent[job.batch_id] {
    expect reply.status() == 400
    return
  }

  var begun = List<Int>()
  for edit item in @items {
    edit last = item.tries.last() else continue
    if last.batch_id == job.batch_id and last.began is none and (last.id == job.id or not just) {
      last.began = began
      begun.push(last.id)
    }
  }

  expect reply.status() == if begun.is_empty() { 409 } else { 200 }
  if begun.is_empty() { return }
  expect json.decode<List<Int>>(reply.json_at("job_ids")).sorted() == begun.sorted()
}

type JobStep = recall | pass | flaw | drop | deliver

fn Model.work(edit self, item_id: Int, step: JobStep) {
  status = @status(@items[item_id - 1])
  wedding = copy @weddings[@product(@items[item_id - 1]).order]
  edit tries = @items[item_id - 1].tries
  edit last = tries.last() else return
  has_begun = last.began is not none
  match step {
    :recall => {
      expect wedding.recall(last.id).status() == if has_begun { 409 } else { 204 }
      if not has_begun { _ = tries.pop() }
    }
    :pass | :flaw | :drop => {
      defects: List<Str> = match step {
        :flaw => ["print_flaw"]
        :drop => ["damaged_at_studio"]
        else => []
      }

      reply = wedding.inspect(last.id, last.sent, defects)
      expect reply.status() == if has_begun { 200 } else { 409 }
      if not has_begun { return }
      last.is_inspected = true
      last.defect = defects.first().map(defect => copy defect)
    }
    :deliver => {
      is_ready = status == "ready_to_deliver"
      expect wedding.deliver(last.id).status() == if is_ready { 204 } else { 409 }
      if is_ready { last.is_delivered = true }
    }
  }
}

// ## Random histories

const max_items = 7  // that aren't canceled, since each is looked at after every step

// The odds favor steps that move an item on, so that most runs reach several remakes.
fn Model.step(edit self, edit rng: random.Rng) {
  (photo, item_id) = (1 + rng.below(@photos.size), 1 + rng.below(@items.size))
  (newest, product_id) = (@photos[photo - 1].newest, @items[item_id - 1].product_id)
  only: List<Int>? = if rng.below(3) == 0 { [product_id] } else { none }
  match rng.below(36) {
    0 => @touch(photo, :couple)
    1 => @touch(photo, :studio)
    2..=5 => {
      if rng.below(4) > 0 { @touch(photo, :couple) }
      @touch(photo, :studio)
      @approve([(photo, newest + 1)], only)
    }
    6..=7 => @approve([(photo, 1 + rng.below(newest))], only)
    8..=11 => {
      pages = @products[product_id - 1].pages
      @approve(pages.map(page => (page.photo, @photos[page.photo - 1].newest)), only)
    }
    12 => if @items_in(0).size + @items_in(1).size < max_items {
      layout: List<Int> = if photo == 4 { [4] } else { [photo, 1 + photo % 3] }
      @add_product(@photos[photo - 1].order, layout, quantity: 1)
    }
    13 => @cancel(product_id)
    14..=21 => {
      others = @items.filter(item => @may_go(item) and rng.below(3) == 0).map(item => item.id)
      @send(item_id, others, is_stale: rng.below(8) == 0)
    }
    22..=29 => {
      steps_back: Int? = if rng.below(2) == 0 { rng.below(12) } else { none }
      @begin(item_id, just: rng.below(2) == 0, steps_back)
    }
    else => @work(item_id, JobStep.all[rng.below(5)])
  }
}

fn Model.compare(self, order: Int) {
  wedding = @weddings[order]
  for item in @items_in(order) {
    expect wedding.couple.get("{wedding.path}/items/{item.id}").text_at("status") == @status(item)
  }

  expect wedding.costs()
    == (@charged(order, "couple"), @charged(order, "studio"), @charged(order, "lab"))
}

fn new_model() -> Model {
  var model = Model { weddings: [new_wedding("ann"), new_wedding("bo")] }
  for order in [0, 0, 0, 1] {
    _ = model.weddings[order].add_photo("photo")
    model.photos.push(Photo { order })
  }

  model.add_product(0, [2, 1, 3], quantity: 1)
  model.add_product(0, [1], quantity: 2)
  model.add_product(1, [4], quantity: 1)
  model.approve([(1, 1), (2, 1), (3, 1)])
  model.approve([(4, 1)])
  model
}

test "the server agrees with a plain model about each status and charge" {
  set_time_limit(5m)
  var rng = random.new(each(0..12))
  with_server(() => {
    var model = new_model()
    for step in 1..=120 {
      model.now = 2 * step
      wait(1s)
      model.marks.push(Clock.now())
      wait(1s)
      model.step(edit rng)
      for order in 0..2 { model.compare(order) }
    }
  })
}
