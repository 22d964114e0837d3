import keys
import server/scenarios
import ./scenes { add_shop, admin, created, offer_product, with_server }

with scenarios, Keys, keys.KeyChecks = scenes.fake_keys()

test "a product needs its own sku, and sizes and a price that make sense" {
  with_server(() => {
    expect offer_product("EM12").json_at("diameter_mm") == "12.000"
    expect offer_product("EM12").text_at("code") == "sku_taken"
    expect offer_product("EM10", diameter: 10, smallest: 10.001).status() == 400
    expect offer_product("EM0", diameter: 0, smallest: 0).status() == 400
    expect offer_product("free", price: -1).status() == 400
    expect add_shop("Acme").attendant.get("/products").int_at("items.size") == 1
  })
}

test "a manager can change a product's terms, but not its size" {
  with_server(() => {
    path = "/products/{created(offer_product("EM12"))}"
    changed = admin().patch(path, `{"price":62.5}`)
    expect changed.json_at("price") == "62.50" and changed.json_at("regrind_price") == "15.00"
    expect admin().patch(path, `{"diameter_mm":13}`).status() == 400
    expect admin().patch(path, `{"loss_mm":0.0001}`).status() == 400
    expect add_shop("Acme").attendant.patch(path, `{"price":1}`).status() == 403
  })
}
