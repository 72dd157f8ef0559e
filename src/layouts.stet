// A layout is a product's photos in page order, for all of its copies. Layout 1 is the one that it
// was added with, and each later one is a proposal, from the couple or the studio.
import error
import json { Json }
import server/db { Tx }
import server/http { Created }
import server/verbs { Verbs }
import ./access { Call, Couple, Order, Studio, Viewer }
import ./api { max_images }
import ./records { Layout }

pub fn add_routes(edit router: http.Router<Call>) {
  router.query("GET /orders/:order/products/:id/layouts", list_layouts)
  router.change("POST /orders/:order/products/:id/layouts", propose)
  router.change("POST /orders/:order/products/:id/layouts/:number/decision", decide)
}

// For one product, from each side, so that a couple can't use up the studio's room.
const max_proposals = 50

pub type PhotoIds = List<Int> where 1 <= it.size <= max_images

pub fn check_photos(edit tx: Tx, order: Order, photo_ids: [Int]) {
  found = tx.all<Int>("select id from {access.photos(order)} where id = any({photo_ids})")
  if found.size != photo_ids.size {
    fail error.bad_request("photo_ids has to list this order's photos, once each")
  }
}

pub fn add_first(edit tx: Tx, studio: Studio, product_id: Int, photo_ids: [Int]) {
  tx.execute("""
    insert into {access.first_layouts(studio)} (product_id, number, photo_ids, state)
    values ({product_id}, 1, {photo_ids}::int8[], 'current')
    """)

  add_slots(edit tx, studio.order, product_id, photo_ids)
}

// A photo needs a slot in a product before it can be approved there. One that returns has its own.
fn add_slots(edit tx: Tx, order: Order, product_id: Int, photo_ids: [Int]) {
  tx.execute("""
    insert into {access.slots(order)} (product_id, photo_id)
    select {product_id}, unnest({photo_ids}::int8[])
    on conflict (order_id, product_id, photo_id) do nothing
    """)
}

data Layouts is Json { items: List<Layout> }

fn list_layouts(viewer: Viewer, edit tx: Tx, id: Int) -> Layouts {
  records.check_product(edit tx, viewer.order, id)
  Layouts { items: records.layouts(edit tx, viewer.order, id) }
}

data Proposal is Json { photo_ids: PhotoIds }
data Proposed is Json { number: Int }

// The time is the server's, since it decides who pays for a remake.
fn propose(viewer: Viewer, edit tx: Tx, id: Int, new: Proposal) -> Created<Proposed> {
  order = viewer.order
  records.check_product(edit tx, order, id)
  check_photos(edit tx, order, new.photo_ids)

  history = records.layouts(edit tx, order, id)
  if history.first_where(layout => layout.state is :open) is some(open) {
    fail error.conflict("layout {open.number} has yet to be decided", code: "proposal_open")
  }

  if history.any(layout => layout.state is :current and layout.photo_ids == new.photo_ids) {
    fail error.conflict("product {id} already has that layout", code: "same_layout")
  }

  if history.count(layout => layout.proposed_by == viewer.party) >= max_proposals {
    fail error.conflict(
      "a product has at most {max_proposals} proposals from the {viewer.party}",
      code: "over_quota",
    )
  }

  number = history.size + 1
  tx.execute("""
    insert into {access.new_proposals(viewer)} (product_id, number, photo_ids, state, proposed_by, at)
    values ({id}, {number}, {new.photo_ids}::int8[], 'open', {viewer.party}, {order.call.arrived_at})
    """)

  Created(Proposed { number })
}

data Decision is Json { accept: Bool }

fn decide(viewer: Viewer, edit tx: Tx, id: Int, number: Int, decision: Decision) {
  claim before accept(_, _, _, _) { decision.accept and viewer.party is :couple }

  records.check_product(edit tx, viewer.order, id)
  proposal = error.found(tx.one<Layout>("""
    select * from {access.layouts(viewer.order)} where product_id = {id} and number = {number}
    """))

  if decision.accept {
    accept(edit tx, access.as_couple(viewer), id, proposal)
  } else {
    decline(edit tx, viewer, id, proposal)
  }
}

fn accept(edit tx: Tx, couple: Couple, product_id: Int, proposal: Layout) {
  check_open(proposal)
  layouts = access.layouts_to_change(couple)
  tx.must_change(
    "update {layouts} set state = 'superseded' where product_id = {product_id} and state = 'current'"
  )

  tx.must_change("""
    update {layouts} set state = 'current'
    where product_id = {product_id} and number = {proposal.number}
    """)

  add_slots(edit tx, couple.order, product_id, proposal.photo_ids)
}

fn decline(edit tx: Tx, viewer: Viewer, product_id: Int, proposal: Layout) {
  access.check_may_decline(viewer, proposal.proposed_by)
  check_open(proposal)
  tx.must_change("""
    update {access.proposals_to_decline(viewer)} set state = 'declined'
    where product_id = {product_id} and number = {proposal.number}
    """)
}

fn check_open(layout: Layout) {
  if layout.state is not :open {
    fail error.conflict("layout {layout.number} is {layout.state}", code: "not_open")
  }
}
