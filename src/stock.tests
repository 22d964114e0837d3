import keys
import tasks
import server/scenarios
import ./scenes { admin, created, empty_shop, set_terms, stocked_shop, with_server }

with scenarios, Keys, keys.KeyChecks = scenes.fake_keys()

test "a delivery puts new cutters in stock" {
  with_server(() => {
    acme = stocked_shop()
    expect acme.deliver(1, 2).body == `{"id":2,"cost":120.00,"cutter_ids":[4,5]}`
    expect acme.get("/cutters/5").body
      == `{"id":5,"product_id":1,"diameter_mm":12.000,"state":"in_stock","is_worn":false,"regrinds":0}`
    expect acme.get("/inventory").body
      == `{"supplied":5,"in_stock":5,"in_use":0,"away":0,"scrapped":0,"on_order":0}`
    expect acme.get("/cutters").int_at("items.size") == 5
    expect acme.get("/cutters?state=away").int_at("items.size") == 0
  })
}

test "a delivery is of at least one cutter that's on offer" {
  with_server(() => {
    acme = stocked_shop()
    expect acme.deliver(1, 0).status() == 400
    expect acme.deliver(9, 1).status() == 404
    set_terms(1, `{"is_offered":false}`)
    expect acme.deliver(1, 1).text_at("code") == "not_offered"
  })
}

test "a retry doesn't deliver twice, even if a reply is lost" {
  with_server(() => {
    acme = stocked_shop()
    manager = admin().with_header("idempotency-key", "k")
    (path, body) = ("{acme.path}/deliveries", `{"product_id":1,"quantity":2}`)
    _ = simulate(only: [:lost_reply], () => manager.post(path, body))
    expect manager.post(path, body).status() == 201
    expect acme.get("/inventory").int_at("supplied") == 5
  })
}

test "a repeat gets the first reply, and another request can't use its key" {
  with_server(() => {
    acme = empty_shop()
    (manager, path) = (admin().with_header("idempotency-key", "k"), "{acme.path}/deliveries")
    for _ in 0..2 {
      reply = manager.post(path, `{"product_id":1,"quantity":2}`)
      expect reply.status() == 201 and reply.body == `{"id":1,"cost":120.00,"cutter_ids":[1,2]}`
    }

    other = manager.post(path, `{"product_id":1,"quantity":3}`)
    expect other.status() == 409 and other.text_at("code") == "key_reused"
    expect acme.get("/inventory").int_at("supplied") == 2
  })
}

test "a list comes 200 at a time, and can't be asked for more" {
  with_server(() => {
    acme = stocked_shop(cutters: 250)
    first = acme.get(each("/cutters", "/cutters?limit=200"))
    expect first.int_at("items.size") == 200
    rest = acme.get("/cutters?after={first.text_at("next")}")
    expect rest.int_at("items.size") == 50 and rest.int_at("items.0.id") == 201
    expect not rest.contains(`"next"`)
    for limit in [0, 201] { expect acme.get("/cutters?limit={limit}").status() == 400 }
  })
}
