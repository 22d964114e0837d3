// Supplying a workshop with cutters, and saying where they all are.
import error
import json { Json }
import sql { Row }
import server/db { Page, Tx }
import server/http { Created }
import server/row
import server/row_ids { Id }
import server/verbs { Verbs }
import ./access { Attendant, Jobs, Manager, Pass, Products }
import ./lifecycle { Cutter, State }
import ./products { Product }
import ./units { Diameter, Money, Paging, Price }

pub fn add_routes(edit router: http.Router<Text>) {
  router.change("POST /workshops/:workshop/deliveries", deliver)
  router.query("GET /workshops/:workshop/cutters", list_cutters)
  router.query("GET /workshops/:workshop/cutters/:id", show_cutter)
  router.query("GET /workshops/:workshop/inventory", show_inventory)
}

// Cutters on order count toward this, and scrapped ones don't.
const max_cutters = 10_000

// Fails with 409 unless the workshop can take on `quantity` more cutters.
pub fn check_room(edit tx: Tx, pass: Pass, quantity: Quantity) {
  held = row.required(tx.one<Int>("""
    select count(*) + (select coalesce(sum(outstanding), 0) from {access.open_orders(pass)})
    from {access.cutters(pass)} where state <> 'scrapped'
    """))
  if held + quantity > max_cutters {
    fail error.conflict("a workshop can have {max_cutters} cutters", code: "quota")
  }
}

pub type Quantity = Int where 1 <= it <= 1000

data NewDelivery is Json { product_id: Id<Products>, quantity: Quantity }
pub data Delivery is Json { id: Int, cost: Money, cutter_ids: List<Int> }

fn deliver(manager: Manager, edit tx: Tx, new: NewDelivery) -> Created<Delivery> {
  product = products.find_on_offer(edit tx, new.product_id)
  check_room(edit tx, manager.pass, new.quantity)
  Created(supply(edit tx, manager, product, new.quantity, product.price, order_id: none))
}

// Puts new cutters in stock, and charges `price` for each.
pub fn supply(
  edit tx: Tx,
  manager: Manager,
  product: Product,
  quantity: Quantity,
  price: Price,
  order_id: Int?,
) -> Delivery {
  cutters = access.editable_cutters(manager.pass)
  cost: Money = price * quantity
  id = row.required(tx.execute_one<Int>("""
    insert into {access.editable_deliveries(manager)} (product_id, quantity, cost, order_id)
    values ({product.id}, {quantity}, {cost}, {order_id}) returning id
    """))
  cutter = NewCutter { delivery_id: id, product_id: product.id, diameter_mm: product.diameter_mm }
  _ = tx.insert_all(cutters, List.filled(quantity, cutter))
  cutter_ids = tx.all<Int>("select id from {cutters} where delivery_id = {id} order by id")
  Delivery { id, cost, cutter_ids }
}

data NewCutter is Row { delivery_id: Int, product_id: Id<Products>, diameter_mm: Diameter }

pub fn find(edit tx: Tx, pass: Pass, id: Int) -> Cutter {
  error.found(tx.find<Cutter>(access.cutters(pass), id))
}

// Leaves out any id that isn't of one of the workshop's cutters.
pub fn find_all(edit tx: Tx, pass: Pass, ids: [Int]) -> Map<Int, Cutter> {
  found = tx.all<Cutter>("select * from {access.cutters(pass)} where id = any({ids})")
  Map.of(found, cutter => (cutter.id, cutter))
}

fn show_cutter(caller: Attendant, edit tx: Tx, id: Int) -> Cutter { find(edit tx, caller.pass, id) }

data Filter is http.Query { state: State? = none, is_worn: Bool? = none, job_id: Id<Jobs>? = none }

fn list_cutters(caller: Attendant, edit tx: Tx, filter: Filter, paging: Paging) -> Page<Cutter> {
  var rows = access.cutters(caller.pass)
  if filter.state is some(state) { rows = rows.where("state = {state}") }
  if filter.is_worn is some(is_worn) { rows = rows.where("is_worn = {is_worn}") }
  if filter.job_id is some(job_id) { rows = rows.where("job_id = {job_id}") }
  tx.page<Cutter>(rows, "id", paging.page())
}

data Inventory is Json, Row {
  supplied: Int,
  in_stock: Int,
  in_use: Int,
  away: Int,
  scrapped: Int,
  on_order: Int,
}

// `supplied` comes from the deliveries and not from the cutters, so a reader can check the sum.
fn show_inventory(caller: Attendant, edit tx: Tx) -> Inventory {
  row.required(tx.one<Inventory>("""
    select
      (select coalesce(sum(quantity), 0) from {access.deliveries(caller.pass)}) as supplied,
      count(*) filter (where state = 'in_stock') as in_stock,
      count(*) filter (where state = 'in_use') as in_use,
      count(*) filter (where state = 'away') as away,
      count(*) filter (where state = 'scrapped') as scrapped,
      (select coalesce(sum(outstanding), 0) from {access.open_orders(caller.pass)}) as on_order
    from {access.cutters(caller.pass)}
    """))
}
