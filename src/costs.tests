import keys
import server/scenarios
import ./scenes { add_person, admin, created, set_terms, stocked_shop, with_server }

with scenarios, Keys, keys.KeyChecks = scenes.fake_keys()

test "costs are at the prices of their day, and a rejection is free" {
  with_server(() => {
    (acme, gus) = (stocked_shop(), add_person("gus", "grinder"))
    expect acme.get("/costs").body == `{"purchases":180.00,"regrinds":0.00,"parts":0}`

    acme.wear_out([1, 2])
    _ = created(acme.send([1, 2]))
    expect acme.regrind(gus, 1, 11.8).status() == 200 and acme.reject(gus, 2).status() == 200
    set_terms(1, `{"price":99,"regrind_price":99}`)
    expect acme.get("/costs").body
      == `{"purchases":180.00,"regrinds":15.00,"parts":200,"cost_per_part":0.9750}`
  })
}
