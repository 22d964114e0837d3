import keys
import tasks
import server/scenarios { move_clock }
import ./scenes { Shop, add_shop, admin, created, offer_product, with_server }

with scenarios, Keys, keys.KeyChecks = scenes.fake_keys()

// Starts an empty server off with a workshop, and product 1, which costs 60 and takes 14 days.
fn empty_shop() -> Shop {
  _ = created(offer_product("EM12"))
  expect admin().patch("/products/1", `{"lead_days":14}`).status() == 200
  add_shop("Acme")
}

fn Shop.listed(self, query: Str) -> List<Int> {
  reply = @get("/orders{query}")
  List.filled_by(reply.int_at("items.size"), index => reply.int_at("items.{index}.id"))
}

test "an order keeps its price and its day when the product changes, and isn't yet charged" {
  with_server(() => {
    acme = empty_shop()
    placed = acme.order(1, 5)
    expect placed.status() == 201
    expect placed.body
      == `{"id":1,"product_id":1,"quantity":5,"price":60.00,"due_on":"2027-03-15",`
        + `"outstanding":5,"delivered":0,"cancelled":0}`

    terms = `{"price":70,"lead_days":3,"is_offered":false}`
    expect admin().patch("/products/1", terms).status() == 200
    refused = acme.order(1, 1)
    expect refused.status() == 409 and refused.text_at("code") == "not_offered"
    expect acme.get("/orders/1").body == placed.body
    expect acme.listed(each("", "?is_open=true")) == [1] and acme.listed("?is_open=false") == []
    expect acme.get("/inventory").body
      == `{"supplied":0,"in_stock":0,"in_use":0,"away":0,"scrapped":0,"on_order":5}`
    expect acme.get("/costs").json_at("purchases") == "0.00"
  })
}

test "an order is for 1 to 1,000 of a product in the catalog" {
  with_server(() => {
    acme = empty_shop()
    expect acme.order(1, 0).status() == 400 and acme.order(1, 1001).status() == 400
    expect acme.order(9, 1).status() == 404 and acme.get("/orders/1").status() == 404
  })
}

test "a delivery without an order is made at once, and leaves orders alone" {
  with_server(() => {
    acme = empty_shop()
    placed = acme.order(1, 5)
    expect acme.deliver(1, 2).body == `{"id":1,"cost":120.00,"cutter_ids":[1,2]}`
    expect acme.get("/orders/1").body == placed.body
  })
}

test "an attendant may read their workshop's orders, and only under its own path" {
  with_server(() => {
    (acme, bolt) = (empty_shop(), add_shop("Bolt"))
    _ = created(acme.order(1, 1))
    expect acme.get("/orders/1").status() == 200
    expect acme.attendant.post("{acme.path}/orders", `{"product_id":1,"quantity":1}`).status()
      == 403
    expect admin().get("{bolt.path}/orders/1").status() == 404
    expect bolt.attendant.get("{acme.path}/orders/1").status() == 404 and bolt.listed("") == []
  })
}

test "orders and deliveries that race for the last of the quota don't go over it" {
  with_server(() => {
    acme = empty_shop()
    for quantity in List.filled(9, 1000) + [999] { _ = created(acme.order(1, quantity)) }
    replies = simulate(only: [], () => tasks.map([0, 1, 2], turn => {
      if turn == 1 { acme.deliver(1, 1) } else { acme.order(1, 1) }
    }))

    expect replies.map(reply => reply.status()).sorted() == [201, 409, 409]
    expect replies.all(reply => reply.status() == 201 or reply.text_at("code") == "quota")
    inventory = acme.get("/inventory")
    expect inventory.int_at("supplied") + inventory.int_at("on_order") == 10_000
  })
}
