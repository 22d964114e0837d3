import keys
import tasks
import server/scenarios { Reply, move_clock }
import ./scenes { Shop, add_shop, admin, created, empty_shop, set_terms, with_server }

with scenarios, Keys, keys.KeyChecks = scenes.fake_keys()

fn Shop.listed(self, query: Str) -> List<Int> {
  reply = @get("/orders{query}")
  List.filled_by(reply.int_at("items.size"), index => reply.int_at("items.{index}.id"))
}

test "an order keeps its price and its day when the product changes, and isn't yet charged" {
  with_server(() => {
    acme = empty_shop(lead_days: 14)
    placed = acme.order(1, 5)
    expect placed.status() == 201
    expect placed.body
      == `{"id":1,"product_id":1,"quantity":5,"price":60.00,"due_on":"2027-03-15",`
        + `"outstanding":5,"delivered":0,"cancelled":0}`

    set_terms(1, `{"price":70,"lead_days":3,"is_offered":false}`)
    refused = acme.order(1, 1)
    expect refused.status() == 409 and refused.text_at("code") == "not_offered"
    expect acme.get("/orders/1").body == placed.body
    expect acme.listed(each("", "?is_open=true")) == [1] and acme.listed("?is_open=false") == []
    expect acme.get("/inventory").body
      == `{"supplied":0,"in_stock":0,"in_use":0,"away":0,"scrapped":0,"on_order":5}`
    expect acme.get("/costs").json_at("purchases") == "0.00"
  })
}

fn refusal(reply: Reply) -> Text {
  expect reply.status() == 409
  reply.text_at("code")
}

fn Shop.counts(self, order_id: Int) -> [Int; 3] {
  order = @get("/orders/{order_id}")
  [order.int_at("outstanding"), order.int_at("delivered"), order.int_at("cancelled")]
}

test "an order is delivered in parts at its own price, until the rest is cancelled" {
  with_server(() => {
    acme = empty_shop(lead_days: 14)
    _ = created(acme.order(1, 5))
    set_terms(1, `{"price":70,"lead_days":3,"is_offered":false}`)

    delivery = acme.deliver_order(1, 2)
    expect delivery.status() == 201 and delivery.body == `{"id":1,"cost":120.00,"cutter_ids":[1,2]}`
    expect acme.get("/cutters/2").body
      == `{"id":2,"product_id":1,"diameter_mm":12.000,"state":"in_stock","is_worn":false,"regrinds":0}`
    expect refusal(acme.deliver_order(1, 4)) == "over_order"
    expect acme.deliver_order(1, 0).status() == 400
    expect acme.get("/inventory").body
      == `{"supplied":2,"in_stock":2,"in_use":0,"away":0,"scrapped":0,"on_order":3}`
    expect acme.get("/costs").json_at("purchases") == "120.00"

    cancelled = acme.cancel(1)
    expect cancelled.body == acme.get("/orders/1").body and acme.counts(1) == [0, 2, 3]
    expect acme.listed("?is_open=false") == [1] and acme.listed("?is_open=true") == []
    expect acme.get("/inventory").int_at("on_order") == 0
    for reply in [acme.deliver_order(1, 1), acme.reschedule(1, "2027-03-20"), acme.cancel(1)] {
      expect refusal(reply) == "order_closed"
    }
  })
}

test "an order can be moved to any day from today to 365 days on, even once it's overdue" {
  with_server(() => {
    acme = empty_shop(lead_days: 14)
    _ = created(acme.order(1, 2))
    move_clock(24h * 31)
    for due_on in ["2027-03-31", "2028-04-01", "9999-12-31", "soon"] {
      expect acme.reschedule(1, due_on).status() == 400
    }

    expect acme.reschedule(1, "2028-04-01").text_at("error")
      == "due_on must be from today to 365 days on"

    _ = created(acme.deliver_order(1, 1))
    for due_on in ["2027-04-01", "2028-03-31"] {
      moved = acme.reschedule(1, due_on)
      expect moved.text_at("due_on") == due_on and moved.body == acme.get("/orders/1").body
    }

    expect admin().patch("{acme.path}/orders/1", `{"due_on":"2027-05-01","price":1}`).status()
      == 400
  })
}

test "an order holds its place in the quota until it's delivered" {
  with_server(() => {
    acme = empty_shop(lead_days: 14)
    for _ in 0..9 { _ = created(acme.deliver(1, 1000)) }
    _ = created(acme.order(1, 1000))
    expect refusal(acme.order(1, 1)) == "quota" and refusal(acme.deliver(1, 1)) == "quota"
    _ = created(acme.deliver_order(1, 1000))
    expect acme.counts(1) == [0, 1000, 0] and refusal(acme.cancel(1)) == "order_closed"
    expect acme.get("/inventory").int_at("supplied") == 10_000
  })
}

test "scrapping a cutter or cancelling an order frees just its own place in the quota" {
  with_server(() => {
    acme = empty_shop()
    _ = created(acme.deliver(1, 1))
    for quantity in List.filled(9, 1000) + [999] { _ = created(acme.order(1, quantity)) }
    expect refusal(acme.deliver(1, 1)) == "quota"

    expect acme.scrap(1).status() == 200 and acme.deliver(1, 1).status() == 201
    expect refusal(acme.deliver(1, 1)) == "quota"

    expect acme.cancel(10).int_at("cancelled") == 999
    expect refusal(acme.order(1, 1000)) == "quota" and acme.order(1, 999).status() == 201
    expect acme.get("/inventory").body
      == `{"supplied":2,"in_stock":1,"in_use":0,"away":0,"scrapped":1,"on_order":9999}`
  })
}

test "when deliveries and cancellations race, each cutter is delivered or cancelled once" {
  with_server(() => {
    acme = empty_shop(lead_days: 14)
    _ = created(acme.order(1, 5))
    replies = simulate(only: [], () => tasks.map([3, 0, 3, 2, 0], quantity => {
      if quantity == 0 { acme.cancel(1) } else { acme.deliver_order(1, quantity) }
    }))

    var delivered = 0, cancelled = 0
    for reply in replies {
      match reply.status() {
        201 => delivered += reply.int_at("cutter_ids.size")
        200 => cancelled += reply.int_at("cancelled")
        else => {
          code = refusal(reply)
          expect code == "over_order" or code == "order_closed"
        }
      }
    }

    expect delivered + cancelled == 5 and acme.counts(1) == [0, delivered, cancelled]
    expect acme.get("/inventory").int_at("in_stock") == delivered
  })
}

// Sends a request whose reply may be lost, and then sends it again.
fn post_twice(path: Str, body: Str) -> Reply {
  manager = admin().with_header("idempotency-key", path)
  _ = simulate(only: [:lost_reply], () => manager.post(path, body))
  manager.post(path, body)
}

test "a retry doesn't order, deliver or cancel twice, even if a reply is lost" {
  with_server(() => {
    acme = empty_shop(lead_days: 14)
    id = created(post_twice("{acme.path}/orders", `{"product_id":1,"quantity":5}`))
    expect acme.listed("") == [id]
    _ = created(post_twice("{acme.path}/orders/{id}/deliveries", `{"quantity":2}`))
    expect acme.counts(id) == [3, 2, 0]
    expect post_twice("{acme.path}/orders/{id}/cancel", "").int_at("cancelled") == 3
    expect acme.counts(id) == [0, 2, 3] and acme.get("/inventory").int_at("supplied") == 2
  })
}

test "an order is for 1 to 1,000 of a product in the catalog" {
  with_server(() => {
    acme = empty_shop(lead_days: 14)
    expect acme.order(1, 0).status() == 400 and acme.order(1, 1001).status() == 400
    expect acme.order(9, 1).status() == 404 and acme.get("/orders/1").status() == 404
  })
}

test "a delivery without an order is made at once, and leaves orders alone" {
  with_server(() => {
    acme = empty_shop(lead_days: 14)
    placed = acme.order(1, 5)
    expect acme.deliver(1, 2).body == `{"id":1,"cost":120.00,"cutter_ids":[1,2]}`
    expect acme.get("/orders/1").body == placed.body
  })
}

test "an attendant may read their workshop's orders, and only under its own path" {
  with_server(() => {
    (acme, bolt) = (empty_shop(lead_days: 14), add_shop("Bolt"))
    _ = created(acme.order(1, 1))
    expect acme.get("/orders/1").status() == 200
    expect acme.attendant.post("{acme.path}/orders", `{"product_id":1,"quantity":1}`).status()
      == 403
    expect admin().get("{bolt.path}/orders/1").status() == 404
    expect bolt.deliver_order(1, 1).status() == 404 and bolt.cancel(1).status() == 404
    expect bolt.reschedule(1, "2027-03-20").status() == 404
    expect bolt.attendant.get("{acme.path}/orders/1").status() == 404 and bolt.listed("") == []
  })
}

test "orders and deliveries that race for the last of the quota don't go over it" {
  with_server(() => {
    acme = empty_shop(lead_days: 14)
    for quantity in List.filled(9, 1000) + [999] { _ = created(acme.order(1, quantity)) }
    replies = simulate(only: [], () => tasks.map([0, 1, 2], turn => {
      if turn == 1 { acme.deliver(1, 1) } else { acme.order(1, 1) }
    }))

    expect replies.map(reply => reply.status()).sorted() == [201, 409, 409]
    expect replies.all(reply => reply.status() == 201 or reply.text_at("code") == "quota")
    inventory = acme.get("/inventory")
    expect inventory.int_at("supplied") + inventory.int_at("on_order") == 10_000
  })
}
