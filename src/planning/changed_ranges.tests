// What a change to a job's size range does to issues, forecasts and plans.
import keys
import server/scenarios
import ../scenes { Shop, add_person, admin, created, stocked_shop, with_server }
import ../units { Millimeters }

with scenarios, Keys, keys.KeyChecks = scenes.fake_keys()

// Job 1 takes `smallest` to 12 mm. The one cutter wore out on it, and has been sent away.
fn shop_with_one_away(smallest: Millimeters) -> Shop {
  shop = stocked_shop(smallest, cutters: 1, regrind_days: 2)
  shop.wear_out([1])
  _ = created(shop.send([1]))
  shop
}

test "a cutter can be issued as soon as the range takes it" {
  with_server(() => {
    acme = shop_with_one_away(11.9)
    expect acme.regrind(admin(), 1, 11.8).status() == 200
    refused = acme.issue(1, 1)
    expect refused.status() == 409 and refused.text_at("code") == "out_of_range"
    expect acme.change_job(1, `{"min_diameter_mm":11.8}`).status() == 200
    expect acme.issue(1, 1).status() == 200
  })
}

test "a wider range has a cutter reground that would have been replaced" {
  with_server(() => {
    acme = stocked_shop(11.9, cutters: 2, regrind_days: 2)
    acme.wear_out([1])
    expect acme.issue(2, 1).status() == 200
    before = acme.get("/plan?days=15")
    expect before.json_at("replace") == `[{"cutter_id":1,"reason":"too_small"}]`
    expect before.int_at("purchases.0.quantity") == 1 and before.json_at("cost") == "60.00"

    expect acme.change_job(1, `{"min_diameter_mm":11.6}`).status() == 200
    after = acme.get("/plan?days=15")
    expect after.int_at("regrind_batches.0.cutters.0.cutter_id") == 1
    expect after.json_at("issues") == `[{"cutter_id":1,"job_id":1,"on":"2027-03-11"}]`
    expect after.json_at("purchases") == "[]" and after.json_at("replace") == "[]"
    expect after.json_at("cost") == "15.00"
  })
}

test "a narrower range has a cutter replaced, and leaves its history and the costs alone" {
  with_server(() => {
    acme = shop_with_one_away(11)
    expect acme.regrind(admin(), 1, 11.8).status() == 200
    before = acme.get("/plan?days=10")
    expect before.json_at("issues") == `[{"cutter_id":1,"job_id":1,"on":"2027-03-01"}]`
    expect before.json_at("cost") == "0.00"
    (history, costs) = (acme.get("/cutters/1/history"), acme.get("/costs"))

    expect acme.change_job(1, `{"min_diameter_mm":11.9}`).status() == 200
    after = acme.get("/plan?days=10")
    expect after.json_at("replace") == `[{"cutter_id":1,"reason":"too_small"}]`
    expect after.int_at("purchases.0.quantity") == 1 and after.json_at("cost") == "60.00"
    refused = acme.issue(1, 1)
    expect refused.status() == 409 and refused.text_at("code") == "out_of_range"
    expect acme.get("/cutters/1/history").body == history.body
    expect acme.get("/costs").body == costs.body
  })
}

test "an order that the range no longer takes stands, but isn't counted on" {
  with_server(() => {
    acme = stocked_shop(11, cutters: 0, regrind_days: 2)
    _ = created(acme.order(1, 1))
    expect acme.get("/plan?days=10").json_at("from_orders")
      == `[{"order_id":1,"job_id":1,"quantity":1}]`

    expect acme.change_job(1, `{"max_diameter_mm":11.8}`).status() == 200
    after = acme.get("/plan?days=10")
    expect after.json_at("from_orders") == "[]" and after.json_at("purchases") == "[]"
    expect after.text_at("jobs.0.runs_out_on") == "2027-03-01"
    expect acme.get("/orders/1").int_at("outstanding") == 1
  })
}

test "a cutter that the range no longer takes still comes back from the grinder, but isn't usable" {
  with_server(() => {
    acme = shop_with_one_away(11)
    before = acme.get("/forecast")
    expect before.json_at("sizes.0.diameter_mm") == "11.800"
    expect before.int_at("sizes.0.away") == 1 and before.int_at("sizes.0.usable") == 1

    expect acme.change_job(1, `{"min_diameter_mm":11.9}`).status() == 200
    after = acme.get("/forecast")
    expect after.int_at("sizes.0.away") == 1 and after.int_at("sizes.0.usable") == 0
    expect acme.regrind(add_person("gus", "grinder"), 1, 11.8).status() == 200
  })
}
