// The couple approves exact versions, for every product that has those photos or for just some.
import error
import json { Json }
import server/db { Tx }
import server/http
import server/row { required }
import server/verbs { Verbs }
import ./access { Call, Couple, Order, Viewer }
import ./api { max_images }
import ./drops
import ./records
import ./rules/approval { Entry, History }
import ./rules/approving { NewRow, OverQuota, max_approvals }

pub fn add_routes(edit router: http.Router<Call>) {
  router.change("POST /orders/:order/approvals", approve)
  router.query("GET /orders/:order/products/:id/approvals", show_approvals)
}

data Choice { photo_id: Int, version: Int, seen_revision: Int? = none }
type Choices = List<Choice> where 1 <= it.size <= max_images
data NewApprovals { images: Choices, product_ids: List<Int>? = none }

// A null isn't taken for "every product".
NewApprovals is Json { null_is_none = false }

data Approved is Json { recorded: Int }

fn approve(couple: Couple, edit tx: Tx, new: NewApprovals) -> Approved {
  // Only the versions that the couple named are saved.
  claim before save(_, _, rows) {
    every row in rows {
      any choice in new.images {
        choice.photo_id == row.photo_id and choice.version == row.version
      }
    }
  }

  order = couple.order
  versions = Map.of(new.images, choice => (choice.photo_id, choice.version))
  if versions.size != new.images.size { fail error.bad_request("a photo is listed twice") }

  product_ids = chosen_products(edit tx, order, new.product_ids)
  histories = records.histories(edit tx, order, versions.keys())
  check_choices(edit tx, order, product_ids, new.images, histories)
  if new.product_ids is none {
    drops.check_products_agree(edit tx, order, versions, histories)
  }

  var recorded = 0
  for id in product_ids {
    recorded += approve_in(edit tx, couple, id, versions, histories)
  }

  drops.close_requests(edit tx, couple, versions, histories)
  Approved { recorded }
}

fn chosen_products(edit tx: Tx, order: Order, wanted: List<Int>?) -> List<Int> {
  ids = records.product_ids(edit tx, order)
  chosen = wanted else return ids
  if not chosen.all(id => ids.has(id)) {
    fail error.bad_request("product_ids has to list this order's products")
  }

  ids.filter(id => chosen.has(id))
}

fn check_choices(
  edit tx: Tx,
  order: Order,
  product_ids: [Int],
  choices: [Choice],
  histories: Map<Int, History>,
) {
  used = Set.of(tx.all<Int>("""
    select distinct unnest(photo_ids) from {access.layouts(order)}
    where product_id = any({product_ids}) and state = 'current'
    """))

  for choice in choices {
    if not used.has(choice.photo_id) {
      fail error.bad_request("photo {choice.photo_id} isn't in any of those products")
    }

    check_choice(histories[choice.photo_id].entries, choice)
  }
}

fn check_choice(entries: [Entry], choice: Choice) {
  approval.check_choice(entries, choice.version, choice.seen_revision) catch refusal {
    fail match refusal {
      :no_such_version =>
        error.bad_request("photo {choice.photo_id} has no version {choice.version}")
      :newer_revision => error.conflict(
        "photo {choice.photo_id} has a newer version or request, so send seen_revision {entries.size}",
        code: "newer_revision",
      )
    }
  }
}

// Returns how many approvals it saved.
fn approve_in(
  edit tx: Tx,
  couple: Couple,
  product_id: Int,
  versions: Map<Int, Int>,
  histories: Map<Int, History>,
) -> Int {
  slots = records.slots(edit tx, couple.order, product_id)
  saved = required(
    tx.one<Size>(
      "select count(*) from {access.approvals(couple.order)} where product_id = {product_id}"
    )
  )

  now = couple.order.call.arrived_at
  rows = approving.new_rows(product_id, saved, slots, versions, histories, now) catch OverQuota(_) {
    fail error.conflict("a product has at most {max_approvals} approvals", code: "over_quota")
  }

  save(edit tx, couple, rows)
}

fn save(edit tx: Tx, couple: Couple, rows: [NewRow]) -> Int {
  tx.insert_all(access.new_approvals(couple), rows)
}

data SlotView { photo_id: Int, approved_version: Int?, revision: Int, awaits_approval: Bool }
data Approvals is Json { items: List<SlotView> }

fn show_approvals(viewer: Viewer, edit tx: Tx, id: Int) -> Approvals {
  records.check_product(edit tx, viewer.order, id)
  Approvals {
    items: records.slots(edit tx, viewer.order, id).map(slot => SlotView {
      photo_id: slot.photo_id,
      approved_version: slot.approved_version(),
      revision: slot.revision,
      awaits_approval: not slot.is_settled(),
    }),
  }
}
