import keys
import server/scenarios
import ./scenes { add_shop, admin, created, offer_product, with_server }

with scenarios, Keys, keys.KeyChecks = scenes.fake_keys()

test "a product needs its own sku, and sizes and a price that make sense" {
  with_server(() => {
    expect offer_product("EM12").json_at("diameter_mm") == "12.000"
    expect offer_product("EM12").text_at("code") == "sku_taken"
    expect offer_product("EM10", diameter: 10, smallest: 10.001).status() == 400
    expect offer_product("EM0", diameter: 0, smallest: 0).status() == 400
    expect offer_product("free", price: -1).status() == 400
    expect add_shop("Acme").attendant.get("/products").int_at("items.size") == 1
  })
}

test "a manager can change a product's terms, but not its size" {
  with_server(() => {
    path = "/products/{created(offer_product("EM12"))}"
    changed = admin().patch(path, `{"price":62.5}`)
    expect changed.json_at("price") == "62.50" and changed.json_at("regrind_price") == "15.00"
    expect admin().patch(path, `{"diameter_mm":13}`).status() == 400
    expect admin().patch(path, `{"loss_mm":0.0001}`).status() == 400
    expect add_shop("Acme").attendant.patch(path, `{"price":1}`).status() == 403
  })
}

test "a product's lead time is 0 to 60 days, and 0 if it's never given" {
  with_server(() => {
    expect offer_product("EM12").int_at("lead_days") == 0
    for (days, status) in [(-1, 400), (61, 400), (0, 200), (60, 200)] {
      expect admin().patch("/products/1", "\{\"lead_days\":{days}}").status() == status
    }

    expect admin().patch("/products/1", `{"price":70}`).int_at("lead_days") == 60

    drill = `{"sku":"D8","family":"drill","diameter_mm":8,"min_diameter_mm":7,"loss_mm":0.1,`
      + `"price":20,"regrind_price":5,"regrind_days":3,"lead_days":14}`
    expect admin().post("/products", drill.replace("14", "61")).status() == 400
    expect admin().post("/products", drill).int_at("lead_days") == 14
  })
}
