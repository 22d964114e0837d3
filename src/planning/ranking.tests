// How ties between cutters that cost the same are settled.
import keys
import server/scenarios
import ../products { Product }
import ../samples { away, date_of, end_mill, order, sharp, slotting, workshop, worn }
import ../scenes { created, offer_product, set_terms, stocked_shop, with_server }
import ./outlook { Outlook }
import ./plan { plan }
import ./shorthand { drawn, issued, mill, other_mill, schedule, shopping, tolerant }

with scenarios, Keys, keys.KeyChecks = scenes.fake_keys()

test "in a tie, an order comes after a cutter that's away, and before a free regrind or purchase" {
  free = Product { ..mill(), price: 0, regrind_price: 0, lead_days: 0 }
  cutters = [issued(1, tolerant(), 0), worn(2, 12), away(3, 12, date_of(8))]
  var outlook = workshop([tolerant()], cutters, [free], 14, [order(1, 1, date_of(5))])
  expect schedule(plan(outlook)) == ["cutter 3 to job 1 on day 10"]
  expect schedule(plan(Outlook { ..outlook, orders: [] })) == ["cutter 2 to job 1 on day 10"]

  _ = outlook.cutters.pop()
  expect drawn(plan(outlook)) == ["1 of order 1 to job 1"]
}

test "an order that no active job could use doesn't settle a tie, or move a purchase" {
  free = Product { ..mill(), regrind_price: 0, lead_days: 1 }
  drill = Product { ..end_mill(2), family: "drill" }
  jobs = [slotting(1, 11, 12, 28), slotting(2, 11.6, 12, 28), slotting(3, 11.6, 12, 25)]
  var outlook = workshop(jobs, [sharp(1, 12), worn(3, 11.6)], [free, drill], days: 13)
  for day in [2, 4, 5, 6, 7, 8, 9] { outlook.cutters.push(away(day, 12, date_of(day))) }
  with_drills = Outlook { ..outlook, orders: [order(1, 1, date_of(5), drill)] }
  expect plan(with_drills).purchases == plan(outlook).purchases
}

test "of two that cost the same, the lower price wins where it's on time, and then the quicker" {
  job = slotting(1, 11.6, 12)  // Both products cost it 90 for three uses.
  catalog = [mill(), Product { ..other_mill(70, 3), regrind_price: 10 }]
  expect shopping(plan(workshop([job], [issued(1, job, 5)], catalog, 21)))
    == ["1 of product 2 for day 5, on day 3", "1 of product 1 for day 15, on day 14"]
  expect shopping(plan(workshop([job], [issued(1, job, 5)], [mill(), other_mill(60, 3)], 21)))
    == ["2 of product 2 for day 5, on day 3"]
}

test "a free regrind that's back sooner goes ahead of a cutter that's away, until there's an order" {
  with_server(() => {
    acme = stocked_shop(11, regrind_days: 8)
    acme.wear_out([1, 2])
    _ = created(acme.send([2]))
    expect acme.issue(3, 1).status() == 200
    set_terms(1, `{"regrind_days":2,"regrind_price":0}`)
    first = acme.get("/plan?days=14")
    expect first.json_at("issues") == `[{"cutter_id":1,"job_id":1,"on":"2027-03-11"}]`
    expect first.json_at("hold") == "[]" and first.json_at("cost") == "0.00"

    _ = created(acme.order(created(offer_product("D12", family: "drill")), 1))
    expect acme.get("/plan?days=14").body == first.body

    order_id = created(acme.order(1, 1))
    ordered = acme.get("/plan?days=14")
    expect ordered.json_at("issues") == `[{"cutter_id":2,"job_id":1,"on":"2027-03-11"}]`
    expect ordered.json_at("hold") == `[{"cutter_id":1,"reason":"not_needed"}]`
    expect ordered.json_at("from_orders") == "[]" and ordered.json_at("cost") == "0.00"

    expect acme.cancel(order_id).status() == 200 and acme.get("/plan?days=14").body == first.body
  })
}
