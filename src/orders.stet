// New cutters that a workshop has ordered ahead.
import error
import json { Json }
import sql { Row }
import time { Date }
import server/db { Page, Tx }
import server/http { Created }
import server/row
import server/row_ids { Id }
import server/verbs { Verbs }
import ./access { Attendant, Manager, Pass, Products }
import ./products
import ./stock { Delivery, Quantity }
import ./units { Paging, Price }

pub fn add_routes(edit router: http.Router<Text>) {
  router.change("POST /workshops/:workshop/orders", place)
  router.query("GET /workshops/:workshop/orders", list_orders)
  router.query("GET /workshops/:workshop/orders/:id", show_order)
  router.change("POST /workshops/:workshop/orders/:id/deliveries", deliver)
  router.change("PATCH /workshops/:workshop/orders/:id", reschedule)
  router.change("POST /workshops/:workshop/orders/:id/cancel", cancel)
}

// The database sees to it that the last three add up to `quantity`.
pub data Order is Json, Row {
  id: Int,
  product_id: Id<Products>,
  quantity: Quantity,
  price: Price,  // of one cutter, on the day that it was ordered
  due_on: Date,
  outstanding: Size,
  delivered: Size,
  cancelled: Size,
}

data NewOrder is Json { product_id: Id<Products>, quantity: Quantity }

fn place(manager: Manager, edit tx: Tx, new: NewOrder) -> Created<Order> {
  product = products.find_on_offer(edit tx, new.product_id)
  stock.check_room(edit tx, manager.pass, new.quantity)
  due_on = units.day_after(time.date(Clock.now()), product.lead_days)
  Created(row.required(tx.execute_one<Order>("""
    insert into {access.editable_orders(manager)} (product_id, quantity, price, due_on, outstanding)
    values ({product.id}, {new.quantity}, {product.price}, {due_on}, {new.quantity})
    returning *
    """)))
}

fn find(edit tx: Tx, pass: Pass, id: Int) -> Order {
  error.found(tx.find<Order>(access.orders(pass), id))
}

fn show_order(caller: Attendant, edit tx: Tx, id: Int) -> Order { find(edit tx, caller.pass, id) }

data Filter is http.Query { is_open: Bool? = none }

fn list_orders(caller: Attendant, edit tx: Tx, filter: Filter, paging: Paging) -> Page<Order> {
  var rows = access.orders(caller.pass)
  if filter.is_open is some(is_open) { rows = rows.where("(outstanding > 0) = {is_open}") }
  tx.page<Order>(rows, "id", paging.page())
}

// Fails with 409 if the order has none outstanding.
fn find_open(edit tx: Tx, pass: Pass, id: Int) -> Order {
  order = find(edit tx, pass, id)
  if order.outstanding == 0 {
    fail error.conflict("that order has none outstanding", code: "order_closed")
  }

  order
}

data Arrival is Json { quantity: Quantity }

// These cutters already count toward the quota, and their product needn't still be on offer.
fn deliver(manager: Manager, edit tx: Tx, id: Int, body: Arrival) -> Created<Delivery> {
  order = find_open(edit tx, manager.pass, id)
  if body.quantity > order.outstanding {
    fail error.conflict("that order has {order.outstanding} outstanding", code: "over_order")
  }

  tx.save(access.editable_orders(manager), order, Order {
    ..order,
    outstanding: order.outstanding - body.quantity,
    delivered: order.delivered + body.quantity,
  })

  product = products.find(edit tx, order.product_id)
  Created(stock.supply(edit tx, manager, product, body.quantity, order.price, order_id: order.id))
}

const max_days_ahead = 365

data Schedule is Json { due_on: Date }

fn reschedule(manager: Manager, edit tx: Tx, id: Int, body: Schedule) -> Order {
  order = find_open(edit tx, manager.pass, id)
  days_ahead = time.days_between(time.date(Clock.now()), body.due_on)
  error.check(
    0 <= days_ahead <= max_days_ahead,
    "due_on must be from today to {max_days_ahead} days on",
  )
  next = Order { ..order, due_on: body.due_on }
  tx.save(access.editable_orders(manager), order, next)
  next
}

fn cancel(manager: Manager, edit tx: Tx, id: Int) -> Order {
  order = find_open(edit tx, manager.pass, id)
  next = Order { ..order, outstanding: 0, cancelled: order.outstanding }
  tx.save(access.editable_orders(manager), order, next)
  next
}
