// Runs random histories on the server and on a plain model, which calls none of the server's code.
// Item 1 is an album of photos 1 and 2, and items 2 and 3 are prints of photo 1.
import keys
import random
import server/scenarios { wait }
import ./studio { Wedding, new_wedding, send, staff, with_server }

with scenarios
with Keys, keys.KeyChecks = studio.fake_keys()

// Who began a change. Time is the number of the step.
type Origin = studio | couple(Int)

data Photo {
  newest: Int = 1,
  revision: Int = 1,
  approved: Int = 1,
  newest_when_approved: Int = 1,
  first_touch: Origin? = none,  // since the last approval
  first_request: Int? = none,   // since the last approval
}

data Try {
  id: Int,
  batch_id: Int,
  sent: List<(Int, Int)>,
  payer: Text?,
  began: Int? = none,
  defect: Text? = none,
  is_inspected: Bool = false,
  is_delivered: Bool = false,
  // Photos that differ for a reason that isn't the couple's to pay.
  free_changes: Set<Int> = Set(),
}

// Each item has its tries, of which the last is current.
data Model { photos: List<Photo>, items: List<List<Try>>, now: Int = 0 }

fn Model.wanted(self, item: Int) -> List<(Int, Int)> {
  ids: List<Int> = if item == 0 { [1, 2] } else { [1] }
  ids.map(id => (id, @photos[id - 1].approved))
}

fn Model.status(self, item: Int) -> Text {
  is_open = @wanted(item).any(((id, _)) => @photos[id - 1].first_touch is not none)
  last = @items[item].last() else return if is_open { "needs_approval" } else { "ready_to_send" }
  is_good = last.sent == @wanted(item) and last.defect is none
  if last.began is none {
    return if is_good { "at_lab" } else { "needs_recall" }
  }

  if not is_good {
    return if is_open { "needs_approval" } else { "ready_to_remake" }
  }

  if last.is_delivered and last.is_inspected { return "delivered" }
  if last.is_inspected { "ready_to_deliver" } else { "in_production" }
}

fn Model.charged(self, payer: Str) -> Int {
  studio.remake_cost * @items.sum(tries => tries.count(each_try => each_try.payer == payer))
}

fn Model.request(edit self, wedding: Wedding, id: Int) {
  wedding.request(id)
  edit photo = @photos[id - 1]
  photo.revision += 1
  if photo.first_touch is none { photo.first_touch = :couple(@now) }
  if photo.first_request is none { photo.first_request = @now }
}

fn Model.retouch(edit self, wedding: Wedding, id: Int) {
  edit photo = @photos[id - 1]
  photo.newest = wedding.retouch(id)
  photo.revision += 1
  if photo.first_touch is none { photo.first_touch = :studio }
}

fn Model.approve(edit self, wedding: Wedding, id: Int, version: Int) {
  photo = copy @photos[id - 1]
  choice = "\"photo_id\":{id},\"version\":{version},\"seen_revision\":{photo.revision}"
  reply = wedding.couple.post("{wedding.path}/approvals", "\{\"images\":[\{{choice}\}]\}")
  expect reply.status() == 200

  @photos[id - 1] = Photo {
    newest: photo.newest,
    revision: photo.revision,
    approved: version,
    newest_when_approved: photo.newest,
  }

  if version == photo.approved { return }
  is_new = version > photo.newest_when_approved
  is_studios = is_new and photo.first_touch is some(:studio)
  asked = photo.first_request else @now
  for edit tries in @items {
    for edit each_try in tries {
      if each_try.sent.has((id, version)) {
        _ = each_try.free_changes.swap_remove(id)
      } else if each_try.sent.any(((sent_id, _)) => sent_id == id) {
        is_late = each_try.began is some(began) and asked > began
        if is_studios or not is_late { _ = each_try.free_changes.add(id) }
      }
    }
  }
}

fn Model.send(edit self, item: Int) {
  reply = send([item + 1], @wanted(item))
  may_go = @status(item) is "ready_to_send" | "ready_to_remake"
  expect reply.status() == if may_go { 201 } else { 409 }
  if not may_go { return }

  payer: Text? = @items[item].last().map(original => {
    if original.defect is some(defect) {
      if defect == "damaged_at_studio" { "studio" } else { "lab" }
    } else {
      if original.free_changes.is_empty() { "couple" } else { "studio" }
    }
  })

  sent = @wanted(item)
  @items[item].push(Try {
    id: reply.int_at("jobs.0.id"),
    batch_id: reply.int_at("id"),
    sent,
    payer,
  })
}

type JobStep = begin | recall | pass | flaw | drop | deliver

fn Model.work(edit self, wedding: Wedding, item: Int, step: JobStep) {
  (status, now) = (@status(item), @now)
  edit tries = @items[item]
  edit last = tries.last() else return
  has_begun = last.began is not none
  match step {
    :begin => {
      reply = staff().post("/batches/{last.batch_id}/start", `{}`)
      expect reply.status() == if has_begun { 409 } else { 200 }
      if not has_begun { last.began = now }
    }
    :recall => {
      expect wedding.recall(last.id).status() == if has_begun { 409 } else { 204 }
      if not has_begun { _ = tries.pop() }
    }
    :pass | :flaw | :drop => {
      defects: List<Str> = match step {
        :flaw => ["print_flaw"]
        :drop => ["damaged_at_studio"]
        else => []
      }

      reply = wedding.inspect(last.id, last.sent, defects)
      expect reply.status() == if has_begun { 200 } else { 409 }
      if not has_begun { return }
      last.is_inspected = true
      last.defect = defects.first().map(defect => copy defect)
    }
    :deliver => {
      is_ready = status == "ready_to_deliver"
      expect wedding.deliver(last.id).status() == if is_ready { 204 } else { 409 }
      if is_ready { last.is_delivered = true }
    }
  }
}

// The odds favor steps that move an item on, so that most runs reach several remakes.
fn Model.step(edit self, wedding: Wedding, edit rng: random.Rng) {
  (photo, item) = (1 + rng.below(2), rng.below(3))
  newest = @photos[photo - 1].newest
  match rng.below(30) {
    0 => @request(wedding, photo)
    1 => @retouch(wedding, photo)
    2..=5 => {
      if rng.below(4) > 0 { @request(wedding, photo) }
      @retouch(wedding, photo)
      @approve(wedding, photo, newest + 1)
    }
    6..=7 => @approve(wedding, photo, 1 + rng.below(newest))
    8..=15 => @send(item)
    16..=23 => @work(wedding, item, :begin)
    else => @work(wedding, item, JobStep.all[1 + rng.below(5)])
  }
}

test "the server agrees with a plain model about each status and charge" {
  set_time_limit(5m)
  var rng = random.new(each(0..12))
  with_server(() => {
    wedding = new_wedding()
    (kiss, cake) = (wedding.add_photo("kiss"), wedding.add_photo("cake"))
    _ = wedding.add_product("main_album", "Couple", [kiss, cake])
    _ = wedding.add_product("framed_print", "Lee", [kiss], quantity: 2)
    wedding.approve([(kiss, 1), (cake, 1)])

    var model = Model { photos: [Photo {}, Photo {}], items: [[], [], []] }
    for now in 0..80 {
      model.now = now
      wait(1s)
      model.step(wedding, edit rng)
      for item in 0..3 {
        shown = wedding.couple.get("{wedding.path}/items/{item + 1}")
        expect shown.text_at("status") == model.status(item)
      }

      charged = (model.charged("couple"), model.charged("studio"), model.charged("lab"))
      expect wedding.costs() == charged
    }
  })
}
