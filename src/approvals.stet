// The couple approves exact versions, for every product that has those photos or for just some.
import error
import json { Json }
import sql { Row }
import server/db { Tx }
import server/http
import server/row { required }
import server/verbs { Verbs }
import ./access { Call, Couple, Order, Viewer }
import ./api { max_images }
import ./drops
import ./records
import ./rules/approval { History, Entry, Slot, is_dated }

pub fn add_routes(edit router: http.Router<Call>) {
  router.change("POST /orders/:order/approvals", approve)
  router.query("GET /orders/:order/products/:id/approvals", show_approvals)
}

// For one product, counting those that were replaced, or whose photo was removed. Approving its
// versions again may go past it.
const max_approvals = 10_000

data Choice { photo_id: Int, version: Int, seen_revision: Int? = none }
type Choices = List<Choice> where 1 <= it.size <= max_images
data NewApprovals { images: Choices, product_ids: List<Int>? = none }

// A null isn't taken for "every product".
NewApprovals is Json { null_is_none = false }

data Approved is Json { recorded: Int }

fn approve(couple: Couple, edit tx: Tx, new: NewApprovals) -> Approved {
  // Only the versions that the couple named are saved.
  claim before save(_, _, rows) {
    every row in rows {
      any choice in new.images {
        choice.photo_id == row.photo_id and choice.version == row.version
      }
    }
  }

  order = couple.order
  versions = Map.of(new.images, choice => (choice.photo_id, choice.version))
  if versions.size != new.images.size { fail error.bad_request("a photo is listed twice") }

  product_ids = chosen_products(edit tx, order, new.product_ids)
  histories = records.histories(edit tx, order, versions.keys())
  check_choices(edit tx, order, product_ids, new.images, histories)
  if new.product_ids is none {
    drops.check_products_agree(edit tx, order, versions, histories)
  }

  var recorded = 0
  for id in product_ids {
    recorded += approve_in(edit tx, couple, id, versions, histories)
  }

  drops.close_requests(edit tx, couple, versions, histories)
  Approved { recorded }
}

fn chosen_products(edit tx: Tx, order: Order, wanted: List<Int>?) -> List<Int> {
  ids = records.product_ids(edit tx, order)
  chosen = wanted else return ids
  if not chosen.all(id => ids.has(id)) {
    fail error.bad_request("product_ids has to list this order's products")
  }

  ids.filter(id => chosen.has(id))
}

fn check_choices(
  edit tx: Tx,
  order: Order,
  product_ids: [Int],
  choices: [Choice],
  histories: Map<Int, History>,
) {
  used = Set.of(tx.all<Int>("""
    select distinct unnest(photo_ids) from {access.layouts(order)}
    where product_id = any({product_ids}) and state = 'current'
    """))

  for choice in choices {
    if not used.has(choice.photo_id) {
      fail error.bad_request("photo {choice.photo_id} isn't in any of those products")
    }

    check_choice(histories[choice.photo_id].entries, choice)
  }
}

fn check_choice(entries: [Entry], choice: Choice) {
  approval.check_choice(entries, choice.version, choice.seen_revision) catch refusal {
    fail match refusal {
      :no_such_version =>
        error.bad_request("photo {choice.photo_id} has no version {choice.version}")
      :newer_revision => error.conflict(
        "photo {choice.photo_id} has a newer version or request, so send seen_revision {entries.size}",
        code: "newer_revision",
      )
    }
  }
}

pub data NewRow is Row {
  product_id: Int,
  photo_id: Int,
  version: Int,
  revision: Int,
  asked_at: Moment?,
  at: Moment,
}

// The row is for one of this product's photos, and is dated from that photo's history and its last
// approval there.
pub spec fn is_true_to(
  row: NewRow,
  product_id: Int,
  slots: [Slot],
  histories: Map<Int, History>,
) -> Bool {
  row.product_id == product_id
    and histories.get(row.photo_id) is some(history)
    and row.revision == history.entries.size
    and any slot in slots {
      slot.photo_id == row.photo_id
        and is_dated(row.asked_at, history, slot.approvals.last(), row.version, row.at)
    }
}

// Returns how many approvals it saved.
fn approve_in(
  edit tx: Tx,
  couple: Couple,
  product_id: Int,
  versions: Map<Int, Int>,
  histories: Map<Int, History>,
) -> Int {
  slots = records.slots(edit tx, couple.order, product_id)
  saved = required(
    tx.one<Size>(
      "select count(*) from {access.approvals(couple.order)} where product_id = {product_id}"
    )
  )

  rows = new_rows(product_id, saved, slots, versions, histories, couple.order.reached_at)
  save(edit tx, couple, rows)
}

// The call names this photo, at another version than the one that's approved now, if any is.
spec fn is_changed(slot: Slot, versions: Map<Int, Int>) -> Bool {
  versions.get(slot.photo_id) is some(version) and slot.approvals.last()?.version != version
}

// The call names this photo, which has had a version or a request since its last approval.
spec fn is_renewed(slot: Slot, versions: Map<Int, Int>, histories: Map<Int, History>) -> Bool {
  versions.has(slot.photo_id)
    and slot.approvals.last()?.revision != histories.get(slot.photo_id)?.entries.size
}

spec fn count_new(slots: [Slot], versions: Map<Int, Int>, histories: Map<Int, History>) -> Int {
  slots.count(slot => is_changed(slot, versions) or is_renewed(slot, versions, histories))
}

// The approvals that a call adds to one product, which has `saved` of them already. One that
// changes nothing is left out.
fn new_rows(
  product_id: Int,
  saved: Size,
  slots: [Slot],
  versions: Map<Int, Int>,
  histories: Map<Int, History>,
  now: Moment,
) -> List<NewRow> {
  // The couple can always keep the versions that they have, however full the product is.
  claim if every slot in slots { not is_changed(slot, versions) } { succeeds }

  // Any other call is refused just when it would leave the product above its limit.
  claim if any slot in slots { is_changed(slot, versions) } {
    fails == (saved + count_new(slots, versions, histories) > 10_000)
  }

  claim if succeeds { result.size == count_new(slots, versions, histories) }
  claim if succeeds {
    every row in result { versions.get(row.photo_id) == row.version }
  }

  claim if succeeds {
    every row in result {
      row.at == now and is_true_to(row, product_id, slots, histories)
    }
  }

  var rows = List<NewRow>(), has_change = false
  for index, slot in slots {
    invariant rows.size == count_new(slots[..index], versions, histories)
    invariant has_change == any done in slots[..index] { is_changed(done, versions) }
    invariant every row in rows {
      row.at == now and is_true_to(row, product_id, slots, histories)
    }

    version = versions.get(slot.photo_id) else continue
    next = approval.next(histories[slot.photo_id], slot.approvals.last(), version, now)
    if slot.approvals.last() == next { continue }
    if slot.approved_version() != version { has_change = true }
    rows.push(NewRow {
      product_id,
      photo_id: slot.photo_id,
      version,
      revision: next.revision,
      asked_at: next.asked_at,
      at: now,
    })
  }

  if has_change and saved + rows.size > max_approvals {
    fail error.conflict("a product has at most {max_approvals} approvals", code: "over_quota")
  }

  rows
}

fn save(edit tx: Tx, couple: Couple, rows: [NewRow]) -> Int {
  tx.insert_all(access.new_approvals(couple), rows)
}

data SlotView { photo_id: Int, approved_version: Int?, revision: Int, awaits_approval: Bool }
data Approvals is Json { items: List<SlotView> }

fn show_approvals(viewer: Viewer, edit tx: Tx, id: Int) -> Approvals {
  records.check_product(edit tx, viewer.order, id)
  Approvals {
    items: records.slots(edit tx, viewer.order, id).map(slot => SlotView {
      photo_id: slot.photo_id,
      approved_version: slot.approved_version(),
      revision: slot.revision,
      awaits_approval: not slot.is_settled(),
    }),
  }
}
