// What an order is for: albums and prints, each for one family. Every copy of a product is an item.
import error
import json { Json }
import sql { Row }
import server/db { Tx }
import server/http { Created }
import server/row
import server/verbs { Verbs }
import ./access { Call, Studio, Viewer }
import ./api { Cents, Name }
import ./layouts { PhotoIds }
import ./records

pub fn add_routes(edit router: http.Router<Call>) {
  router.change("POST /orders/:order/products", add_product)
  router.query("GET /orders/:order/products", list_products)
  router.change("DELETE /orders/:order/products/:id", cancel_product)
}

const max_items = 100  // in one order

pub type Kind = main_album | parent_album | framed_print
pub Kind is Json
pub Kind is Row

type Quantity = Int where 1 <= it <= max_items

data NewProduct is Json {
  kind: Kind,
  family: Name,
  quantity: Quantity,
  remake_cost_cents: Cents,
  photo_ids: PhotoIds,
}

data AddedProduct is Json { id: Int, item_ids: List<Int> }

fn add_product(studio: Studio, edit tx: Tx, new: NewProduct) -> Created<AddedProduct> {
  order = studio.order
  layouts.check_photos(edit tx, order, new.photo_ids)

  ordered = tx.all<Int>("select quantity from {access.products(order)}").sum()
  if ordered + new.quantity > max_items {
    fail error.conflict("an order has at most {max_items} items", code: "over_quota")
  }

  id = row.required(tx.execute_one<Int>("""
    insert into {access.products(order)} (kind, family, quantity, remake_cost_cents)
    values ({new.kind}, {new.family}, {new.quantity}, {new.remake_cost_cents}) returning id
    """))

  layouts.add_first(edit tx, studio, id, new.photo_ids)

  var item_ids = List<Int>()
  for copy_number in 1..=new.quantity {
    item_ids.push(row.required(tx.execute_one<Int>("""
      insert into {access.items(order)} (product_id, copy_number) values ({id}, {copy_number})
      returning id
      """)))
  }

  Created(AddedProduct { id, item_ids })
}

data Listed is Json, Row {
  id: Int,
  kind: Kind,
  family: Text,
  quantity: Int,
  remake_cost_cents: Int,
}

data Products is Json { items: List<Listed> }

fn list_products(viewer: Viewer, edit tx: Tx) -> Products {
  Products { items: tx.all<Listed>("select * from {access.products(viewer.order)} order by id") }
}

// A product can't be edited, so this is how to correct one before it has gone to the lab.
fn cancel_product(studio: Studio, edit tx: Tx, id: Int) {
  order = studio.order
  if records.product(edit tx, order, id).items.any(item => item.job is not none) {
    fail error.conflict("product {id} has gone to the lab", code: "already_sent")
  }

  tx.must_change(
    "update {access.products(order)} set canceled_at = {order.call.arrived_at} where id = {id}"
  )
}
