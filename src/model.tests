// Runs random histories on the server and on a plain model, which calls none of the server's code.
// Photos 1 to 3 are one order's, and photo 4 is another's. Products come and go as a history runs,
// and their layouts change.
import json { Json }
import keys
import random
import time
import server/scenarios { wait }
import ./studio { Wedding, new_wedding, staff, with_server }

with scenarios
with Keys, keys.KeyChecks = studio.fake_keys()

// ## The model
// Each photo, product and item is at its id less one, and each order at its place in `weddings`.
// Step n is taken at time 2n, and the moment just before it is time 2n - 1.

type Images = List<(Int, Int)>  // Each is a photo's id and a version.

// It's met once the couple approves `awaited`, or a later version.
data Request { at: Int, awaited: Int }

data Photo {
  order: Int,
  newest: Int = 1,
  revision: Int = 1,
  last_touch: Origin = :studio,
  open: List<Request> = [],
  dropped: Map<Int, List<Int>> = Map(),  // By each one's time, the versions that were kept instead.
  unasked: List<Int> = [],               // The versions that came with no request open.
}

// Who began a change.
type Origin = studio | couple

// A photo in one product.
data Page {
  photo: Int,
  approved: Int? = none,
  newest_when_approved: Int = 0,
  first_touch: Origin? = none,  // since the last approval
  requests: List<Int> = [],     // since the last approval
}

data Proposal { photos: List<Int>, by: Origin, at: Int }

data Product {
  order: Int,
  family: Text,
  pages: List<Page>,
  cost: Int,
  is_canceled: Bool = false,
  removed: List<Page> = [],
  layout_count: Int = 1,
  open: Proposal? = none,
}

// A version that was approved in the place of the one that was sent. The studio's wasn't asked for.
data Change { photo: Int, asked: Int? }

// A remake that's due or was sent. Each cause is its step, its name and any photo, and they're
// sorted.
data Bill { item_id: Int, payer: Text, cost: Int, causes: List<Text> }

data Try {
  id: Int,
  batch_id: Int,
  sent: Images,
  bill: Bill?,  // if it's a remake
  began: Int? = none,
  shown_start: Moment? = none,
  paid_changes: List<Int> = [],  // If the couple pays for this remake, when they asked for each.
  arrived: Images? = none,
  defects: List<Text> = [],
  is_delivered: Bool = false,
  changes: List<Change> = [],
  layouts: List<Proposal> = [],  // accepted since its own was last the current one
}

// Of its tries, the last is current.
data Item { id: Int, product_id: Int, tries: List<Try> = [] }

data Model {
  weddings: List<Wedding>,
  photos: List<Photo> = [],
  products: List<Product> = [],
  items: List<Item> = [],
  batches_sent: Map<Int, Int> = Map(),  // when, by id
  marks: List<Moment> = [],             // the moment just before each step
  now: Int = 0,
}

fn Model.product(self, item: Item) -> read Product { @products[item.product_id - 1] }

fn Model.items_in(self, order: Int) -> List<Item> {
  @items.filter(item => @product(item).order == order and not @product(item).is_canceled)
}

// A photo that was never approved is wanted at its first version.
fn Model.wanted(self, item: Item) -> Images {
  @product(item).pages.map(page => (page.photo, page.approved else 1))
}

fn Model.is_approved(self, item: Item, images: Images) -> Bool {
  images == @wanted(item) and @product(item).pages.all(page => page.approved is not none)
}

fn Model.status(self, item: Item) -> Text {
  is_open = @product(item).open is not none
    or @product(item).pages.any(page => page.approved is none or page.first_touch is not none)
  last = item.tries.last() else return if is_open { "needs_approval" } else { "ready_to_send" }
  is_good = @is_approved(item, last.arrived else last.sent) and last.defects.is_empty()
  if last.began is none {
    return if is_good and not is_open { "at_lab" } else { "needs_recall" }
  }

  if not is_good {
    return if is_open { "needs_approval" } else { "ready_to_remake" }
  }

  if last.arrived is none { return "in_production" }
  if last.is_delivered { "delivered" } else { "ready_to_deliver" }
}

table list_for(status: Str) -> Str {
  "needs_approval"   => "awaiting_approval"
  "ready_to_deliver" => "awaiting_delivery"
  "delivered"        => "delivered"
  else               => "awaiting_production"
}

fn Try.is_late(self, change: Change) -> Bool {
  change.asked is some(asked) and @began is some(began) and asked > began
}

fn Try.change_causes(self, wanted: Images) -> List<Text> {
  wanted.filter_map(((photo, version)) => {
    changes = @changes.filter(change => change.photo == photo)
    printed = @arrived?.first_where(image => image.0 == photo)
    if not @sent.any(image => image.0 == photo) { return none }
    if changes.is_empty() or printed == (photo, version) { return none }
    if changes.any(change => change.asked is none) { return "retouching studio_retouch {photo}" }
    if changes.all(change => @is_late(change)) { return "approval late_change {photo}" }
    "approval early_change {photo}"
  })
}

fn Try.layout_causes(self) -> List<Text> {
  if @layouts.is_empty() { return [] }
  if @layouts.any(each => each.by is :studio) { return ["layout studio_layout_change"] }
  if @layouts.all(each => @began is some(began) and each.at > began) {
    return ["layout late_layout_change"]
  }

  ["layout early_layout_change"]
}

fn Try.misprints(self, wanted: Images) -> List<Text> {
  arrived = @arrived else return []
  if @defects.has("lost_in_transit") { return [] }

  var causes = List<Text>(), pages = List<Int>()
  for image in arrived {
    page = @sent.find_where(each => each.0 == image.0)
    if page is some(number) and not pages.has(number) {
      pages.push(number)
      is_excused = @layouts.is_empty() and wanted.has(image)
      if not @sent.has(image) and not is_excused {
        causes.push("production wrong_version {image.0}")
      }
    } else {
      causes.push("production extra_image {image.0}")
    }
  }

  for number, (photo, _) in @sent {
    if pages.has(number) or @defects.has("damaged_at_studio") { continue }
    causes.push("production missing_image {photo}")
  }

  if not pages.is_sorted() { causes.push("production out_of_order") }
  causes
}

table step_of(defect: Str) -> Str {
  "print_flaw"        => "production"
  "damaged_at_studio" => "handling"
  else                => "shipping"
}

fn Model.due(self, item: Item) -> Bill? {
  last = try item.tries.last()
  var causes = last.defects.map(defect => "{step_of(defect)} {defect}")
  if not (last.arrived is some(arrived) and @is_approved(item, arrived)) {
    causes += last.change_causes(@wanted(item))
      + last.layout_causes()
      + last.misprints(@wanted(item))
  }

  if last.began is none or causes.is_empty() { return none }
  is_labs = causes.any(cause => cause.starts_with("production") or cause.starts_with("shipping"))
  is_couples = causes.all(cause => cause.contains(" late_"))
  payer = if is_labs { "lab" } else if is_couples { "couple" } else { "studio" }
  Bill { item_id: item.id, payer, cost: @product(item).cost, causes: causes.sorted() }
}

// When the couple asked for each change that a remake of this item would now charge them for.
fn Model.changes_to_pay(self, item: Item) -> List<Int> {
  bill = @due(item) else return []
  if bill.payer != "couple" { return [] }
  last = item.tries[item.tries.size - 1]
  last.layouts.map(each => each.at)
    + last.changes
      .filter(change => bill.causes.has("approval late_change {change.photo}"))
      .filter_map(change => change.asked)
}

// In the order in which they were sent.
fn Model.remakes(self, order: Int) -> List<Bill> {
  tries = @items_in(order).flat_map(item => copy item.tries)
  tries.sorted_by(each_try => each_try.id).filter_map(each_try => copy each_try.bill)
}

// ## Steps, which are taken on both

fn Model.add_product(edit self, order: Int, photo_ids: [Int], quantity: Int) {
  (cost, family) = (1000 + @products.size, ["Lee", "Roy"][@products.size % 2])
  body = studio.product_body("parent_album", family, photo_ids, quantity, cost)
  product_id = studio.added(staff().post("{@weddings[order].path}/products", body))
  @products.push(Product { order, family, pages: photo_ids.map(photo => Page { photo }), cost })
  for _ in 0..quantity { @items.push(Item { id: @items.size + 1, product_id }) }
}

fn Model.cancel(edit self, product_id: Int) {
  is_sent = @items.any(item => item.product_id == product_id and not item.tries.is_empty())
  edit product = @products[product_id - 1]
  reply = staff().delete("{@weddings[product.order].path}/products/{product_id}")
  expect reply.status() == if product.is_canceled { 404 } else if is_sent { 409 } else { 204 }
  if not is_sent { product.is_canceled = true }
}

fn Model.touch(edit self, id: Int, by: Origin) {
  edit photo = @photos[id - 1]
  photo.revision += 1
  photo.last_touch = by
  match by {
    :couple => {
      @weddings[photo.order].request(id)
      photo.open.push(Request { at: @now, awaited: photo.newest + 1 })
    }
    :studio => {
      photo.newest = @weddings[photo.order].retouch(id)
      if photo.open.is_empty() { photo.unasked.push(photo.newest) }
    }
  }

  expect @weddings[photo.order].revision(id) == photo.revision
  for edit product in @products {
    for edit page in product.pages { page.touch(id, by, @now) }
    for edit page in product.removed { page.touch(id, by, @now) }
  }
}

fn Page.touch(edit self, photo: Int, by: Origin, now: Int) {
  if @photo != photo { return }
  if @first_touch is none { @first_touch = by }
  if by is :couple { @requests.push(now) }
}

// Returns whether the proposal was taken. No history is long enough to reach the limit.
fn Model.propose(edit self, product_id: Int, photos: [Int], by: Origin) -> Bool {
  edit product = @products[product_id - 1]
  reply =
    @weddings[product.order].propose(photos, if by is :studio { staff() } else { none }, product_id)
  if product.is_canceled {
    expect reply.status() == 404
  } else if product.open is not none {
    expect reply.text_at("code") == "proposal_open"
  } else if product.pages.map(page => page.photo) == photos {
    expect reply.text_at("code") == "same_layout"
  } else {
    product.layout_count += 1
    product.open = Proposal { photos, by, at: @now }
    expect reply.int_at("number") == product.layout_count
    return true
  }

  false
}

// Decides on the product's open proposal, if it has one.
fn Model.decide(edit self, product_id: Int, accept: Bool, by: Origin) {
  edit product = @products[product_id - 1]
  proposal = copy product.open else return
  reply = @weddings[product.order].decide(
    product.layout_count,
    accept,
    if by is :studio { staff() } else { none },
    product_id,
  )

  is_allowed = by is :couple or (proposal.by is :studio and not accept)
  expect reply.status() == if product.is_canceled { 404 } else if is_allowed { 204 } else { 403 }
  if product.is_canceled or not is_allowed { return }
  product.open = none
  if not accept { return }

  known = product.pages + product.removed
  product.removed = known.filter(page => not proposal.photos.has(page.photo))
  product.pages = proposal.photos.map(photo => {
    copy known.first_where(page => page.photo == photo) else Page { photo }
  })

  for edit item in @items {
    if item.product_id != product_id { continue }
    for edit each_try in item.tries {
      each_try.layouts.push(proposal)
      if each_try.sent.map(image => image.0) == proposal.photos { each_try.layouts.clear() }
    }
  }
}

// In each product that has the photo now.
fn Model.pages_of(self, photo: Int) -> List<Page> {
  @products
    .filter(product => not product.is_canceled)
    .flat_map(product => product.pages.filter(page => page.photo == photo))
}

// The couple may only mean to keep this version where they have it, but it would replace another.
fn Model.is_unclear(self, photo: Int, version: Int) -> Bool {
  if @photos[photo - 1].last_touch is :studio and @photos[photo - 1].newest == version {
    return false
  }

  approved = Set.of(@pages_of(photo).filter_map(page => page.approved))
  approved.has(version) and approved.size > 1
}

// Approves these images of one order, for the products in `only`, or else for all of them.
fn Model.approve(edit self, images: Images, only: List<Int>? = none) {
  order = @photos[images[0].0 - 1].order
  reply = @weddings[order].try_keep(images, only)
  ours = List
    .filled_by(@products.size, at => at + 1)
    .filter(id => @products[id - 1].order == order and not @products[id - 1].is_canceled)

  chosen = copy only else copy ours
  is_valid = chosen.all(id => ours.has(id)) and images.all(((photo, _)) => {
    chosen.any(id => @products[id - 1].pages.any(page => page.photo == photo))
  })

  if is_valid and only is none and images.any(((photo, version)) => @is_unclear(photo, version)) {
    expect reply.text_at("code") == "products_differ"
    return
  }

  expect reply.status() == if is_valid { 200 } else { 400 }
  if not is_valid { return }
  for product_id in chosen {
    for (photo, version) in images { @accept(product_id, photo, version) }
  }

  for (photo, _) in images { @close_dropped(photo) }
}

// A request that every product with the photo has dropped is closed in the others too.
fn Model.close_dropped(edit self, id: Int) {
  pages = @pages_of(id)
  edit photo = @photos[id - 1]
  for request in photo.open {
    if pages.all(page => page.approved is not none and not page.requests.has(request.at)) {
      photo.dropped[request.at] = pages.filter_map(page => page.approved)
    }
  }

  photo.open = photo.open.filter(request => not photo.dropped.has(request.at))
}

fn Model.accept(edit self, product_id: Int, photo: Int, version: Int) {
  edit page = @products[product_id - 1].pages.first_where(each => each.photo == photo) else return
  before = replace(edit page, Page {
    photo,
    approved: version,
    newest_when_approved: @photos[photo - 1].newest,
  })

  edit shown = @photos[photo - 1]
  shown.open.retain(request => version < request.awaited)
  if before.approved == version { return }
  is_studios = (version > before.newest_when_approved and before.first_touch is some(:studio))
    or shown.unasked.any(each => before.newest_when_approved < each <= version)

  request = before.requests.first_where(at => shown.dropped.get(at)?.has(version) else true)
  asked: Int? = if is_studios { none } else { request else @now }
  for edit item in @items {
    if item.product_id != product_id { continue }
    for edit each_try in item.tries {
      each_try.changes.push(Change { photo, asked })
      if each_try.sent.has((photo, version)) {
        each_try.changes.retain(change => change.photo != photo)
      }
    }
  }
}

fn Model.may_go(self, item: Item) -> Bool {
  not @product(item).is_canceled and @status(item) is "ready_to_send" | "ready_to_remake"
}

// Sends an item in one batch with `others`, which may all go. If `is_stale`, its last image is a
// version that isn't the approved one.
fn Model.send(edit self, item_id: Int, others: [Int], is_stale: Bool) {
  item_ids = others.filter(id => id != item_id) + [item_id]
  lines = item_ids.map(id => {
    var images = @wanted(@items[id - 1])
    if is_stale and id == item_id { images[images.size - 1].1 -= 1 }
    (id, images)
  })

  reply = studio.send_each(lines)
  item = @items[item_id - 1]
  may_go = @may_go(item) and not is_stale
  expect reply.status() == if may_go { 201 } else if @product(item).is_canceled { 400 } else { 409 }
  if not may_go { return }

  batch_id = reply.int_at("id")
  @batches_sent[batch_id] = @now
  expect reply.int_at("jobs.size") == lines.size
  job_ids = Map.of(List.filled_by(lines.size, at => at), at => {
    (reply.int_at("jobs.{at}.item_id"), reply.int_at("jobs.{at}.id"))
  })

  for (id, sent) in lines {
    (bill, paid_changes) = (@due(@items[id - 1]), @changes_to_pay(@items[id - 1]))
    @items[id - 1].tries.push(Try { id: job_ids[id], batch_id, sent, bill, paid_changes })
  }
}

// Records that the lab has begun the batch of this item's job, or `just` that job. It began now, or
// else before the step that was `steps_back`, where 0 is this one.
fn Model.begin(edit self, item_id: Int, just: Bool, steps_back: Int?) {
  job = copy @items[item_id - 1].tries.last() else return
  var body = json.object(), began = @now
  if just { body = body.put("job_ids", [job.id]) }
  if steps_back is some(back) and back < @marks.size {
    body = body.put("began_at", time.format(@marks[@marks.size - 1 - back]))
    began = @now - 2 * back - 1
  }

  reply = staff().post("/batches/{job.batch_id}/start", body.finish())
  if began < @batches_sent[job.batch_id] {
    expect reply.status() == 400
    return
  }

  var begun = List<Int>()
  for edit item in @items {
    edit last = item.tries.last() else continue
    if last.batch_id == job.batch_id and last.began is none and (last.id == job.id or not just) {
      last.began = began
      last.shown_start = studio.moment_at(reply, "began_at")
      begun.push(last.id)
    }
  }

  expect reply.status() == if begun.is_empty() { 409 } else { 200 }
  if begun.is_empty() { return }
  expect json.decode<List<Int>>(reply.json_at("job_ids")).sorted() == begun.sorted()
}

// Corrects the start of this job's batch, or `just` of that job, to the moment before `step`.
fn Model.correct(edit self, job: Try, just: Bool, step: Int) {
  (began, moment) = (2 * step - 1, @marks[step - 1])
  reply = studio.correct(job.batch_id, moment, if just { [job.id] } else { none })
  if began < @batches_sent[job.batch_id] {
    expect reply.status() == 400
    return
  }

  var chosen = List<Int>(), is_unfair = false
  for item in @items {
    for at, each in item.tries {
      if each.batch_id != job.batch_id or each.began is none or (just and each.id != job.id) {
        continue
      }

      chosen.push(each.id)
      if item.tries.get(at + 1) is some(remake)
          and remake.paid_changes.any(asked => asked <= began) {
        is_unfair = true
      }
    }
  }

  if chosen.is_empty() or is_unfair {
    expect reply.text_at("code") == if is_unfair { "couple_charged" } else { "not_begun" }
    return
  }

  expect json.decode<List<Int>>(reply.json_at("job_ids")).sorted() == chosen.sorted()
  for edit item in @items {
    for edit each in item.tries {
      if not chosen.has(each.id) { continue }
      each.began = began
      each.shown_start = moment
    }
  }
}

fn Model.wedding_of(self, item: Item) -> read Wedding { @weddings[@product(item).order] }

fn Model.recall(edit self, item_id: Int) {
  item = @items[item_id - 1]
  last = item.tries.last() else return
  is_waiting = last.began is none
  expect @wedding_of(item).recall(last.id).status() == if is_waiting { 204 } else { 409 }
  if is_waiting { _ = @items[item_id - 1].tries.pop() }
}

fn Model.inspect(edit self, item_id: Int, arrived: Images, defects: [Str]) {
  wedding = copy @wedding_of(@items[item_id - 1])
  edit last = @items[item_id - 1].tries.last() else return
  reply = wedding.inspect(last.id, arrived, defects)
  expect reply.status() == if last.began is none { 409 } else { 200 }
  if last.began is none { return }
  last.arrived = arrived
  last.defects = defects.map(defect => copy defect)
  if not defects.is_empty() { last.is_delivered = false }
}

fn Model.deliver(edit self, item_id: Int) {
  item = @items[item_id - 1]
  last = item.tries.last() else return
  is_ready = @status(item) == "ready_to_deliver"
  expect @wedding_of(item).deliver(last.id).status() == if is_ready { 204 } else { 409 }
  if is_ready {
    @items[item_id - 1].tries[item.tries.size - 1].is_delivered = true
  }
}

// ## Random histories

const max_items = 6  // that aren't canceled, since each is looked at after every step

// Usually what was sent, and otherwise that with a mistake or two.
fn Model.inspect_at_random(edit self, item_id: Int, edit rng: random.Rng) {
  item = copy @items[item_id - 1]
  var arrived = copy item.tries.last()?.sent else return
  var defects = List<Str>()
  photos = List
    .filled_by(@photos.size, at => at + 1)
    .filter(id => @photos[id - 1].order == @product(item).order)

  for _ in 0..[0, 0, 1, 1, 2][rng.below(5)] {
    (page, stray) = (rng.below(max(arrived.size, 1)), photos[rng.below(photos.size)])
    match rng.below(9) {
      0 => arrived = @wanted(item)
      1..=2 => if edit arrived.get(page) is some(image) {
        image.1 = 1 + rng.below(@photos[image.0 - 1].newest)
      }
      3 => if not arrived.is_empty() { arrived.remove(page) }
      4 => arrived.insert(page, (stray, 1 + rng.below(@photos[stray - 1].newest)))
      5 => arrived.reverse()
      6 => {
        defects.push_unique("damaged_at_studio")
        arrived.retain(_ => rng.below(3) > 0)
      }
      else =>
        defects.push_unique(["print_flaw", "damaged_in_transit", "lost_in_transit"][rng.below(3)])
    }
  }

  if defects.has("lost_in_transit") { arrived.clear() }
  @inspect(item_id, arrived, defects)
}

fn Model.approve_newest(edit self, product_id: Int, only: List<Int>?) {
  pages = @products[product_id - 1].pages
  @approve(pages.map(page => (page.photo, @photos[page.photo - 1].newest)), only)
}

// Proposes any layout, or that of what was sent or arrived, and usually has it accepted at once.
fn Model.propose_at_random(edit self, item_id: Int, edit rng: random.Rng) {
  item = copy @items[item_id - 1]
  var photos: List<Int> = if @product(item).order == 0 { [1, 2, 3] } else { [4] }
  rng.shuffle(edit photos)
  photos.truncate(1 + rng.below(photos.size))
  if item.tries.last() is some(last) and rng.below(3) == 0 {
    made = Set.of((last.arrived else last.sent).map(image => image.0)).keys()
    if not made.is_empty() { photos = made }
  }

  by: Origin = if rng.below(3) == 0 { :studio } else { :couple }
  if @propose(item.product_id, photos, by) and rng.below(3) > 0 {
    @decide(item.product_id, accept: true, by: :couple)
  }
}

fn Model.decide_at_random(edit self, product_id: Int, edit rng: random.Rng) {
  @decide(
    product_id,
    accept: rng.below(3) > 0,
    by: if rng.below(4) == 0 { :studio } else { :couple },
  )
}

// Corrects any of the item's jobs, to a time from just before its sending until now.
fn Model.correct_at_random(edit self, item_id: Int, edit rng: random.Rng) {
  job = copy rng.choice(@items[item_id - 1].tries) else return
  first = @batches_sent[job.batch_id] / 2
  @correct(job, just: rng.below(3) == 0, step: first + rng.below(@marks.size - first + 1))
}

type Move = approve | send | begin | recall | inspect | deliver

table usual_move(status: Str) -> Move {
  "needs_approval"                     => :approve
  "ready_to_send" or "ready_to_remake" => :send
  "at_lab"                             => :begin
  "needs_recall"                       => :recall
  "ready_to_deliver"                   => :deliver
  else                                 => :inspect
}

fn Model.move(edit self, item_id: Int, move: Move, edit rng: random.Rng) {
  product_id = @items[item_id - 1].product_id
  match move {
    :approve if @products[product_id - 1].open is not none =>
      @decide_at_random(product_id, edit rng)
    :approve => @approve_newest(product_id, if rng.below(2) == 0 { [product_id] } else { none })
    :send => {
      others = @items.filter(item => @may_go(item) and rng.below(2) == 0).map(item => item.id)
      @send(item_id, others, is_stale: rng.below(8) == 0)
    }
    :begin => {
      steps_back: Int? = if rng.below(2) == 0 { rng.below(8) } else { none }
      @begin(item_id, just: rng.below(3) == 0, steps_back)
    }
    :recall => @recall(item_id)
    :inspect => @inspect_at_random(item_id, edit rng)
    :deliver => @deliver(item_id)
  }
}

// The odds favor steps that move an item on, so that every run reaches several remakes.
fn Model.step(edit self, edit rng: random.Rng) {
  (photo, item_id) = (1 + rng.below(@photos.size), 1 + rng.below(@items.size))
  (newest, product_id) = (@photos[photo - 1].newest, @items[item_id - 1].product_id)
  only: List<Int>? = if rng.below(3) == 0 { [product_id] } else { none }
  match rng.below(50) {
    0 => @touch(photo, :couple)
    1 => @touch(photo, :studio)
    2..=6 => {
      if rng.below(4) > 0 { @touch(photo, :couple) }
      @touch(photo, :studio)
      @approve([(photo, newest + 1)], only)
    }
    7..=8 => @approve([(photo, 1 + rng.below(newest))], only)
    9 => if @items_in(0).size + @items_in(1).size < max_items {
      layout: List<Int> = if photo == 4 { [4] } else { [photo, 1 + photo % 3] }
      @add_product(@photos[photo - 1].order, layout, quantity: 1)
    }
    10 => @cancel(if rng.below(2) == 0 { product_id } else { @products.size })
    11..=16 => @move(item_id, Move.all[rng.below(Move.all.size)], edit rng)
    17..=21 => @propose_at_random(item_id, edit rng)
    22 => @decide_at_random(product_id, edit rng)
    23..=28 => @correct_at_random(item_id, edit rng)
    else => @move(item_id, usual_move(@status(@items[item_id - 1])), edit rng)
  }
}

// These steps are all about photo 1, which the couple asks about, keeps, takes out and puts back.
fn Model.question_step(edit self, edit rng: random.Rng) {
  item = copy rng.choice(@items_in(0)) else return
  (product_id, newest) = (item.product_id, @photos[0].newest)
  only: List<Int>? = if rng.below(3) == 0 { [product_id] } else { none }
  match rng.below(20) {
    0..=2 => @touch(1, :couple)
    3..=5 => @touch(1, :studio)
    6..=9 => @approve([(1, rng.choice(@pages_of(1))?.approved else 1)], only)
    10 => @approve([(1, 1 + rng.below(newest))], only)
    11..=12 => @approve([(1, newest)], only)
    13..=16 => {
      has_photo = @product(item).pages.any(page => page.photo == 1)
      photos: List<Int> = if has_photo { [2] } else if product_id == 1 { [2, 1, 3] } else { [1] }
      if @propose(product_id, photos, :couple) { @decide(product_id, accept: true, by: :couple) }
    }
    17 => @correct_at_random(item.id, edit rng)
    else => @move(item.id, usual_move(@status(item)), edit rng)
  }
}

data ShownJob { id: Int, began_at: Moment? = none }
data ShownImage { photo_id: Int, version: Int }
data ShownItem is Json { status: Text, approved: List<ShownImage>, jobs: List<ShownJob> }
data ShownMismatch { step: Text, cause: Text, photo_id: Int? = none }
data ShownBill { item_id: Int, payer: Text, cost_cents: Int, mismatches: List<ShownMismatch> }
data ShownBills is Json { items: List<ShownBill> }

fn bills_at(wedding: Wedding, path: Str) -> List<Bill> {
  json.decode<ShownBills>(wedding.couple.get("{wedding.path}/{path}").body).items.map(shown => {
    causes = shown.mismatches.map(each => {
      "{each.step} {each.cause}{each.photo_id.map(id => " {id}") else ""}"
    })

    Bill {
      item_id: shown.item_id,
      payer: shown.payer,
      cost: shown.cost_cents,
      causes: causes.sorted(),
    }
  })
}

// Each item's id, with the family and the list that it's shown in, by id.
fn listed(wedding: Wedding) -> List<(Int, Text)> {
  shown = json.parse(wedding.couple.get("{wedding.path}/families").body)
  var found = List<(Int, Text)>()
  for family in shown.at("items").items() {
    for list in ["awaiting_approval", "awaiting_production", "awaiting_delivery", "delivered"] {
      for entry in family.at(list).items() {
        found.push((entry.at("item_id").int(), "{family.at("name").text()} {list}"))
      }
    }
  }

  found.sorted()
}

fn total(bills: [Bill], payer: Str) -> Int {
  bills.filter(bill => bill.payer == payer).sum(bill => bill.cost)
}

fn Model.compare(self, order: Int) {
  (wedding, items) = (@weddings[order], @items_in(order))
  for item in items {
    shown = json.decode<ShownItem>(wedding.couple.get("{wedding.path}/items/{item.id}").body)
    expect shown.status == @status(item)
    expect shown.approved.map(image => (image.photo_id, image.version))
      == @product(item).pages.filter_map(page => (page.photo, try page.approved))
    expect shown.jobs.filter_map(job => (job.id, try job.began_at))
      == item.tries.filter_map(each => (each.id, try each.shown_start))
  }

  expect listed(wedding)
    == items.map(item => (item.id, "{@product(item).family} {list_for(@status(item))}"))

  sent = @remakes(order)
  expect bills_at(wedding, "remakes/due") == items.filter_map(item => @due(item))
  expect bills_at(wedding, "remakes?limit=100") == sent
  expect wedding.costs() == (total(sent, "couple"), total(sent, "studio"), total(sent, "lab"))
}

fn new_model() -> Model {
  var model = Model { weddings: [new_wedding("ann"), new_wedding("bo")] }
  for order in [0, 0, 0, 1] {
    _ = model.weddings[order].add_photo("photo")
    model.photos.push(Photo { order })
  }

  model.add_product(0, [2, 1, 3], quantity: 1)
  model.add_product(0, [1], quantity: 2)
  model.add_product(1, [4], quantity: 1)
  model.approve([(1, 1), (2, 1), (3, 1)])
  model.approve([(4, 1)])
  model
}

fn Model.tick(edit self) {
  @now += 2
  wait(1s)
  @marks.push(Clock.now())
  wait(1s)
}

test "the server agrees with a plain model about each status, start, cause and charge" {
  set_time_limit(5m)
  var rng = random.new(each(0..12))
  with_server(() => {
    var model = new_model()
    for _ in 0..170 {
      model.tick()
      model.step(edit rng)
      for order in 0..2 { model.compare(order) }
    }
  })
}

test "the server agrees with the model about questions, whichever products have the photo" {
  set_time_limit(5m)
  var rng = random.new(each(0..10))
  with_server(() => {
    var model = new_model()
    model.add_product(0, [1], quantity: 1)
    model.approve([(1, 1)])
    model.tick()
    model.send(1, [2, 3, 5], is_stale: false)
    model.begin(1, just: false, steps_back: none)
    for _ in 0..80 {
      model.tick()
      model.question_step(edit rng)
      model.compare(0)
    }
  })
}

test "the server agrees with the model about deliveries, however inspections come between them" {
  set_time_limit(5m)
  var rng = random.new(each(0..3))
  with_server(() => {
    var model = new_model()
    model.tick()
    model.send(1, [], is_stale: false)
    model.begin(1, just: false, steps_back: none)
    for _ in 0..40 {
      model.tick()
      match rng.below(8) {
        0..=1 => model.inspect(1, [(2, 1), (1, 1), (3, 1)], [])
        2..=4 => model.inspect_at_random(1, edit rng)
        else => model.deliver(1)
      }

      model.compare(0)
    }
  })
}
