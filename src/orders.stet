// A wedding order belongs to one couple, and everything else belongs to an order.
import error
import json { Json }
import sql { Row }
import server/db { Page, Tx }
import server/http { Created, MaybeStaff, Staff }
import server/row
import server/verbs { Verbs }
import ./access { Call, Role }
import ./api { Added, Name, Paging }

pub fn add_routes(edit router: http.Router<Call>) {
  router.change("POST /orders", add_order)
  router.read("GET /orders", list_orders)
}

data NewOrder is Json { couple_id: Int, title: Name }

fn add_order(staff: Staff<Call>, edit tx: Tx, new: NewOrder) -> Created<Added> {
  accounts = access.accounts_for_staff(staff)
  role = tx.one<Role>("select role from {accounts} where id = {new.couple_id}")
  if role is not some(:couple) { fail error.bad_request("couple_id isn't a couple's account") }

  Created(row.required(tx.execute_one<Added>("""
    insert into {access.orders_for_staff(staff)} (couple_id, title)
    values ({new.couple_id}, {new.title}) returning id
    """)))
}

data Order is Json, Row { id: Int, couple_id: Int, title: Text }

fn list_orders(user: MaybeStaff<Call>, paging: Paging) -> Page<Order> {
  db.page<Order>(access.visible_orders(user), "id desc", paging.page())
}
