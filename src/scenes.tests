// Helpers for the tests that run the real server beside an empty database, on a simulated network
// and clock. The clock starts on 2027-03-01.
import json
import keys { FakeKeys }
import server/db { Schema }
import server/scenarios { Reply, TestClient, as_user }
import server/test_db
import ./database
import ./main
import ./units { Millimeters, Money }

const admin_token: Str = "the admin's token for tests"

// The test database accepts any client, so its password is empty.
pub fn fake_keys() -> FakeKeys {
  FakeKeys.with_keys([("DATABASE_URL", "".bytes), ("ADMIN_TOKEN", admin_token.bytes)])
}

pub fn with_server(scene: fn()) { test_db.run(main.main, database.Migrations.steps, scene) }

pub fn with_token(name: Str, token: Str) -> TestClient {
  as_user(name).with_header("authorization", "Bearer {token}")
}

pub fn admin() -> TestClient { with_token("admin", admin_token) }

// Returns the id of what a request created.
pub fn created(reply: Reply) -> Int {
  expect reply.status() == 201
  reply.int_at("id")
}

pub fn add_person(name: Str, role: Str, workshop_id: Int? = none) -> TestClient {
  body = json.object().put("name", name).put("role", role).put("workshop_id", workshop_id).finish()
  id = created(admin().post("/accounts", body))
  with_token(name, admin().post("/accounts/{id}/token", "").text_at("token"))
}

// A workshop, with the path that its routes begin with.
pub data Shop { id: Int, path: Text, attendant: TestClient }

pub fn add_shop(name: Str) -> Shop {
  id = created(admin().post("/workshops", json.object().put("name", name).finish()))
  Shop { id, path: "/workshops/{id}", attendant: add_person(name, "attendant", id) }
}

// A product that loses 0.2 mm at each regrind, which costs 15.
pub fn offer_product(
  sku: Str,
  diameter: Millimeters = 12,
  smallest: Millimeters = 11,
  price: Money = 60,
  regrind_days: Int = 7,
  family: Str = "end mill",
) -> Reply {
  admin().post(
    "/products",
    json.object()
      .put("sku", sku)
      .put("family", family)
      .put("diameter_mm", diameter)
      .put("min_diameter_mm", smallest)
      .put("loss_mm", Millimeters.units(200))
      .put("price", price)
      .put("regrind_price", 15)
      .put("regrind_days", regrind_days)
      .finish(),
  )
}

pub fn set_terms(product_id: Int, terms: Str) {
  expect admin().patch("/products/{product_id}", terms).status() == 200
}

// A job on which a cutter makes 100 parts.
pub fn Shop.add_job(
  self,
  smallest: Millimeters,
  largest: Millimeters,
  parts_per_day: Int = 10,
  family: Str = "end mill",
) -> Reply {
  admin().post(
    "{@path}/jobs",
    json.object()
      .put("name", "{@attendant.name}'s slot")
      .put("family", family)
      .put("min_diameter_mm", smallest)
      .put("max_diameter_mm", largest)
      .put("parts_per_day", parts_per_day)
      .put("parts_per_cutter", 100)
      .finish(),
  )
}

pub fn Shop.change_job(self, job_id: Int, changes: Str) -> Reply {
  admin().patch("{@path}/jobs/{job_id}", changes)
}

pub fn Shop.set_active(self, job_id: Int, is_active: Bool) {
  expect @change_job(job_id, json.object().put("is_active", is_active).finish()).status() == 200
}

pub fn Shop.set_rate(self, job_id: Int, parts_per_day: Int) {
  changes = json.object().put("parts_per_day", parts_per_day).finish()
  expect @change_job(job_id, changes).status() == 200
}

pub fn Shop.deliver(self, product_id: Int, quantity: Int) -> Reply {
  body = json.object().put("product_id", product_id).put("quantity", quantity).finish()
  admin().post("{@path}/deliveries", body)
}

pub fn Shop.order(self, product_id: Int, quantity: Int) -> Reply {
  body = json.object().put("product_id", product_id).put("quantity", quantity).finish()
  admin().post("{@path}/orders", body)
}

pub fn Shop.deliver_order(self, order_id: Int, quantity: Int) -> Reply {
  body = json.object().put("quantity", quantity).finish()
  admin().post("{@path}/orders/{order_id}/deliveries", body)
}

pub fn Shop.reschedule(self, order_id: Int, due_on: Str) -> Reply {
  admin().patch("{@path}/orders/{order_id}", json.object().put("due_on", due_on).finish())
}

pub fn Shop.cancel(self, order_id: Int) -> Reply {
  admin().post("{@path}/orders/{order_id}/cancel", "")
}

pub fn Shop.get(self, path: Str) -> Reply { @attendant.get("{@path}{path}") }

// Starts an empty server off with product 1, which is 12 mm, and a workshop that has nothing yet.
pub fn empty_shop(regrind_days: Int = 7, lead_days: Int = 0) -> Shop {
  product_id = created(offer_product("EM12", regrind_days: regrind_days))
  if lead_days > 0 {
    set_terms(product_id, json.object().put("lead_days", lead_days).finish())
  }

  add_shop("Acme")
}

// The same, with new cutters that are numbered from 1, and job 1, which takes `smallest` to 12 mm.
pub fn stocked_shop(smallest: Millimeters = 11.8, cutters: Int = 3, regrind_days: Int = 7) -> Shop {
  shop = empty_shop(regrind_days)
  if cutters > 0 { _ = created(shop.deliver(1, cutters)) }
  _ = created(shop.add_job(smallest, 12))
  shop
}

pub fn Shop.issue(self, cutter_id: Int, job_id: Int) -> Reply {
  body = json.object().put("job_id", job_id).finish()
  @attendant.post("{@path}/cutters/{cutter_id}/issue", body)
}

pub fn Shop.take_back(self, cutter_id: Int, is_worn: Bool = true, parts: Int = 100) -> Reply {
  body = json.object().put("parts", parts).put("is_worn", is_worn).finish()
  @attendant.post("{@path}/cutters/{cutter_id}/return", body)
}

pub fn Shop.scrap(self, cutter_id: Int, reason: Str = "chipped") -> Reply {
  body = json.object().put("reason", reason).finish()
  @attendant.post("{@path}/cutters/{cutter_id}/scrap", body)
}

// Has each of the cutters make 100 parts on a job, and come back worn.
pub fn Shop.wear_out(self, cutter_ids: [Int], job_id: Int = 1) {
  for id in cutter_ids {
    expect @issue(id, job_id).status() == 200 and @take_back(id).status() == 200
  }
}

pub fn Shop.send(self, cutter_ids: [Int]) -> Reply {
  @attendant.post("{@path}/batches", json.object().put("cutter_ids", cutter_ids).finish())
}

pub fn Shop.regrind(self, grinder: TestClient, cutter_id: Int, diameter: Millimeters) -> Reply {
  body = json.object().put("diameter_mm", diameter).finish()
  grinder.post("{@path}/cutters/{cutter_id}/regrind", body)
}

pub fn Shop.reject(self, grinder: TestClient, cutter_id: Int) -> Reply {
  grinder.post("{@path}/cutters/{cutter_id}/reject", `{"reason":"cracked"}`)
}
