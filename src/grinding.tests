import keys
import tasks
import server/scenarios
import ./scenes { add_person, created, set_terms, stocked_shop, with_server }

with scenarios, Keys, keys.KeyChecks = scenes.fake_keys()

test "a batch goes away, and each cutter comes back smaller or is rejected" {
  with_server(() => {
    (acme, gus) = (stocked_shop(), add_person("gus", "grinder"))
    acme.wear_out([1, 2])
    expect acme.send([2, 1]).text_at("cutters.0.due_on") == "2027-03-08"
    expect acme.get("/inventory").int_at("away") == 2
    expect gus.get("/grinding?batch_id=1").json_at("items.0.expected_mm") == "11.800"
    expect gus.get("/grinding?batch_id=2").int_at("items.size") == 0

    expect acme.regrind(gus, 1, 11.75).body == `{"id":1,"state":"in_stock","diameter_mm":11.750}`
    expect acme.reject(gus, 2).text_at("state") == "scrapped"
    expect gus.get("/grinding").int_at("items.size") == 0
    expect acme.get("/inventory").body
      == `{"supplied":3,"in_stock":2,"in_use":0,"away":0,"scrapped":1,"on_order":0}`
    expect acme.get("/cutters/1/history").json_at("items.3.cost") == "15.00"

    // It came back smaller than expected, and it's the measured size that counts.
    expect acme.issue(1, 1).text_at("code") == "out_of_range"
  })
}

test "only a grinder records a size, and only one that the cutter could have" {
  with_server(() => {
    (acme, gus) = (stocked_shop(), add_person("gus", "grinder"))
    acme.wear_out([1])
    expect acme.regrind(gus, 1, 11.8).text_at("code") == "not_away"
    _ = created(acme.send([1]))
    expect acme.regrind(acme.attendant, 1, 11.8).status() == 403
    expect acme.attendant.get("/grinding").status() == 403
    expect acme.regrind(gus, 1, 12.001).text_at("code") == "diameter_grew"
    expect acme.regrind(gus, 1, 1.18).text_at("code") == "below_minimum"
    expect acme.get("/cutters/1").text_at("state") == "away"
  })
}

test "a batch goes whole or not at all" {
  with_server(() => {
    acme = stocked_shop()
    acme.wear_out([1])
    expect acme.send([1, 2]).text_at("code") == "not_worn"
    expect acme.send([1, 9]).status() == 404
    expect acme.send([1, 1]).status() == 400 and acme.send([]).status() == 400
    expect acme.get("/inventory").int_at("away") == 0
  })
}

test "a batch goes by each cutter's own product, and is refused for the first that can't go" {
  with_server(() => {
    acme = stocked_shop()
    expect scenes.add_shop("Bolt").deliver(1, 1).int_at("cutter_ids.0") == 4
    _ = created(acme.deliver(created(scenes.offer_product("quick")), 2))
    set_terms(2, `{"regrind_days":1,"loss_mm":0.5}`)
    acme.wear_out([1, 5])
    expect acme.send([6, 4, 2, 1]).body
      == `{"error":"cutter 2: the cutter is still sharp","code":"not_worn"}`
    expect acme.send([6, 4, 1]).body == acme.get("/cutters/4").body

    sent = acme.send([5, 1])
    for (at, due_on, size) in [(0, "2027-03-08", "11.800"), (1, "2027-03-02", "11.500")] {
      expect sent.text_at("cutters.{at}.due_on") == due_on
      expect sent.json_at("cutters.{at}.expected_mm") == size
    }
  })
}

test "of two batches that share a cutter, or two measurements of one, only one is saved" {
  with_server(() => {
    (acme, gus) = (stocked_shop(), add_person("gus", "grinder"))
    acme.wear_out([1, 2, 3])
    sent = tasks.map_index(2, i => acme.send([2, 1 + 2 * i]).status())
    expect sent.sorted() == [201, 409] and acme.get("/inventory").int_at("away") == 2

    ground =
      tasks.map_index(2, i => acme.regrind(gus, 2, if i == 0 { 11.8 } else { 11.7 }).status())
    expect ground.sorted() == [200, 409] and acme.get("/cutters/2").int_at("regrinds") == 1
  })
}
