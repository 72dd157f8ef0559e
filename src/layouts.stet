// A layout is a product's photos in page order, for all of its copies. Layout 1 is the one that it
// was added with, and each later one is a proposal, from the couple or the studio.
import error
import json { Json }
import sql { Row }
import server/db { Tx }
import server/http { Created }
import server/verbs { Verbs }
import ./access { Order, Studio, Viewer }
import ./api { max_images }
import ./records { Layout }

pub fn add_routes(edit router: http.Router<Text>) {
  router.query("GET /orders/:order/products/:id/layouts", list_layouts)
  router.change("POST /orders/:order/products/:id/layouts", propose)
}

pub type PhotoIds = List<Int> where 1 <= it.size <= max_images

pub fn check_photos(edit tx: Tx, order: Order, photo_ids: [Int]) {
  found = tx.all<Int>("select id from {access.photos(order)} where id = any({photo_ids})")
  if found.size != photo_ids.size {
    fail error.bad_request("photo_ids has to list this order's photos, once each")
  }
}

pub fn add_first(edit tx: Tx, studio: Studio, product_id: Int, photo_ids: [Int]) {
  tx.execute("""
    insert into {access.first_layouts(studio)} (product_id, number, photo_ids, state)
    values ({product_id}, 1, {photo_ids}::int8[], 'current')
    """)

  add_slots(edit tx, studio.order, product_id, photo_ids)
}

data NewSlot is Row { product_id: Int, photo_id: Int }

// A photo needs a slot in a product before it can be approved there.
fn add_slots(edit tx: Tx, order: Order, product_id: Int, photo_ids: [Int]) {
  _ = tx.insert_all(
    access.slots(order),
    photo_ids.map(photo_id => NewSlot { product_id, photo_id }),
  )
}

data Layouts is Json { items: List<Layout> }

fn list_layouts(viewer: Viewer, edit tx: Tx, id: Int) -> Layouts {
  records.check_product(edit tx, viewer.order, id)
  Layouts { items: records.layouts(edit tx, viewer.order, id) }
}

data Proposal is Json { photo_ids: PhotoIds }
data Proposed is Json { number: Int }

// The time is the server's, since it decides who pays for a remake.
fn propose(viewer: Viewer, edit tx: Tx, id: Int, new: Proposal) -> Created<Proposed> {
  order = viewer.order
  records.check_product(edit tx, order, id)
  check_photos(edit tx, order, new.photo_ids)

  history = records.layouts(edit tx, order, id)
  if history.first_where(layout => layout.state is :open) is some(open) {
    fail error.conflict("layout {open.number} has yet to be decided", code: "proposal_open")
  }

  if history.any(layout => layout.state is :current and layout.photo_ids == new.photo_ids) {
    fail error.conflict("product {id} already has that layout", code: "same_layout")
  }

  number = history.size + 1
  tx.execute("""
    insert into {access.new_proposals(viewer)} (product_id, number, photo_ids, state, proposed_by, at)
    values ({id}, {number}, {new.photo_ids}::int8[], 'open', {viewer.party}, {order.reached_at})
    """)

  Created(Proposed { number })
}
