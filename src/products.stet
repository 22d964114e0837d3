// The tool maker's catalog, which all workshops share.
import error
import json { Json }
import sql { Row }
import server/db { Page, Tx }
import server/http { Created, SignedIn, Staff }
import server/row
import server/row_ids { Id }
import server/verbs { Verbs }
import ./access { Products }
import ./units { Diameter, Name, Paging, Price }

pub fn add_routes(edit router: http.Router<Text>) {
  router.read("GET /products", list_products)
  router.change("POST /products", add_product)
  router.change("PATCH /products/:id", change_terms)
}

pub const max_products = 10_000

pub type RegrindDays = Int where 1 <= it <= 60
pub type LeadDays = Int where 0 <= it <= 60

// A cutter as it's sold.
pub data Product is Json, Row {
  id: Id<Products>,
  sku: Text,
  family: Text,               // Cutters of one family can do each other's work, size allowing.
  diameter_mm: Diameter,      // when new
  min_diameter_mm: Diameter,  // the smallest that it can be ground to
  loss_mm: Diameter,          // what a regrind usually takes off
  price: Price,
  regrind_price: Price,
  regrind_days: RegrindDays,  // from leaving the workshop to being back in stock
  lead_days: LeadDays,        // from being ordered to being delivered
  is_offered: Bool,           // False once it's discontinued. Its cutters can still be reground.
}

pub fn find(edit tx: Tx, id: Id<Products>) -> Product {
  error.found(tx.find<Product>(access.products(), id))
}

pub fn find_all(edit tx: Tx, ids: [Id<Products>]) -> Map<Id<Products>, Product> {
  found = tx.all<Product>("select * from {access.products()} where id = any({ids})")
  Map.of(found, product => (product.id, copy product))
}

// Fails with 409 if it's discontinued.
pub fn find_on_offer(edit tx: Tx, id: Id<Products>) -> Product {
  product = find(edit tx, id)
  if not product.is_offered {
    fail error.conflict("that product is discontinued", code: "not_offered")
  }

  product
}

fn list_products(_: SignedIn<Text>, paging: Paging) -> Page<Product> {
  db.page<Product>(access.products(), "id", paging.page())
}

data NewProduct is Json {
  sku: Name,
  family: Name,
  diameter_mm: Diameter,
  min_diameter_mm: Diameter,
  loss_mm: Diameter,
  price: Price,
  regrind_price: Price,
  regrind_days: RegrindDays,
  lead_days: LeadDays = 0,
}

fn add_product(manager: Staff<Text>, edit tx: Tx, new: NewProduct) -> Created<Product> {
  error.check(new.min_diameter_mm <= new.diameter_mm, "min_diameter_mm is above diameter_mm")
  products = access.editable_products(manager)
  if row.required(tx.one<Int>("select count(*) from {products}")) >= max_products {
    fail error.conflict("the catalog can hold {max_products} products", code: "quota")
  }

  Created(
    tx.execute_one<Product>("""
      insert into {products}
        (sku, family, diameter_mm, min_diameter_mm, loss_mm, price, regrind_price, regrind_days,
          lead_days)
      values ({new.sku}, {new.family}, {new.diameter_mm}, {new.min_diameter_mm}, {new.loss_mm},
        {new.price}, {new.regrind_price}, {new.regrind_days}, {new.lead_days})
      on conflict (sku) do nothing returning *
      """)
      else fail error.conflict("another product has that sku", code: "sku_taken")
  )
}

// What may change once a product has cutters.
data Terms is Json, Row {
  loss_mm: Diameter,
  price: Price,
  regrind_price: Price,
  regrind_days: RegrindDays,
  lead_days: LeadDays,
  is_offered: Bool,
}

data Editable is Row { id: Id<Products>, terms: Terms }

fn change_terms(
  manager: Staff<Text>,
  edit tx: Tx,
  id: Id<Products>,
  patch: http.Patch<Terms>,
) -> Product {
  products = access.editable_products(manager)
  current = error.found(tx.find<Editable>(products, id))
  tx.save(products, current, Editable { id, terms: patch.applied_to(current.terms) })
  find(edit tx, id)
}
