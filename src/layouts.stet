// A layout is a product's photos in page order, for all of its copies. Layout 1 is the one that it
// was added with.
import error
import json { Json }
import sql { Row }
import server/db { Tx }
import server/http
import server/verbs { Verbs }
import ./access { Order, Studio, Viewer }
import ./api { max_images }
import ./records

pub fn add_routes(edit router: http.Router<Text>) {
  router.query("GET /orders/:order/products/:id/layouts", list_layouts)
}

pub type PhotoIds = List<Int> where 1 <= it.size <= max_images

pub fn check_photos(edit tx: Tx, order: Order, photo_ids: [Int]) {
  found = tx.all<Int>("select id from {access.photos(order)} where id = any({photo_ids})")
  if found.size != photo_ids.size {
    fail error.bad_request("photo_ids has to list this order's photos, once each")
  }
}

pub fn add_first(edit tx: Tx, studio: Studio, product_id: Int, photo_ids: [Int]) {
  tx.execute("""
    insert into {access.first_layouts(studio)} (product_id, number, photo_ids, state)
    values ({product_id}, 1, {photo_ids}::int8[], 'current')
    """)

  add_slots(edit tx, studio.order, product_id, photo_ids)
}

data NewSlot is Row { product_id: Int, photo_id: Int }

// A photo needs a slot in a product before it can be approved there.
fn add_slots(edit tx: Tx, order: Order, product_id: Int, photo_ids: [Int]) {
  _ = tx.insert_all(
    access.slots(order),
    photo_ids.map(photo_id => NewSlot { product_id, photo_id }),
  )
}

// Of a product's layouts, one is current, and at most one is open.
type State = open | current | superseded | declined
State is Json
State is Row

data Layout is Json, Row { number: Int, photo_ids: List<Int>, state: State }
data Layouts is Json { items: List<Layout> }

fn list_layouts(viewer: Viewer, edit tx: Tx, id: Int) -> Layouts {
  records.check_product(edit tx, viewer.order, id)
  Layouts {
    items: tx.all<Layout>(
      "select * from {access.layouts(viewer.order)} where product_id = {id} order by number"
    ),
  }
}
