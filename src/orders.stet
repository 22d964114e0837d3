// New cutters that a workshop has ordered ahead.
import error
import json { Json }
import sql { Row }
import time { Date }
import server/db { Page, Tx }
import server/http { Created }
import server/row
import server/row_ids { Id }
import server/verbs { Verbs }
import ./access { Attendant, Manager, Pass, Products }
import ./products
import ./stock { Quantity }
import ./units { Paging, Price }

pub fn add_routes(edit router: http.Router<Text>) {
  router.change("POST /workshops/:workshop/orders", place)
  router.query("GET /workshops/:workshop/orders", list_orders)
  router.query("GET /workshops/:workshop/orders/:id", show_order)
}

// The database sees to it that the last three add up to `quantity`.
pub data Order is Json, Row {
  id: Int,
  product_id: Id<Products>,
  quantity: Quantity,
  price: Price,  // of one cutter, on the day that it was ordered
  due_on: Date,
  outstanding: Size,
  delivered: Size,
  cancelled: Size,
}

data NewOrder is Json { product_id: Id<Products>, quantity: Quantity }

fn place(manager: Manager, edit tx: Tx, new: NewOrder) -> Created<Order> {
  product = products.find_on_offer(edit tx, new.product_id)
  stock.check_room(edit tx, manager.pass, new.quantity)
  due_on = units.day_after(time.date(Clock.now()), product.lead_days)
  Created(row.required(tx.execute_one<Order>("""
    insert into {access.editable_orders(manager)} (product_id, quantity, price, due_on, outstanding)
    values ({product.id}, {new.quantity}, {product.price}, {due_on}, {new.quantity})
    returning *
    """)))
}

fn find(edit tx: Tx, pass: Pass, id: Int) -> Order {
  error.found(tx.find<Order>(access.orders(pass), id))
}

fn show_order(caller: Attendant, edit tx: Tx, id: Int) -> Order { find(edit tx, caller.pass, id) }

data Filter is http.Query { is_open: Bool? = none }

fn list_orders(caller: Attendant, edit tx: Tx, filter: Filter, paging: Paging) -> Page<Order> {
  var rows = access.orders(caller.pass)
  if filter.is_open is some(is_open) { rows = rows.where("(outstanding > 0) = {is_open}") }
  tx.page<Order>(rows, "id", paging.page())
}
