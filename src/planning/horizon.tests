import keys
import server/scenarios
import ../scenes {
  Shop, add_shop, admin, created, offer_product, set_terms, stocked_shop, with_server,
}
import ./generator { Mixed }
import ./model
import ./outlook { Outlook }
import ./plan { Purchase, plan }

with scenarios, Keys, keys.KeyChecks = scenes.fake_keys()

fn Shop.default_days(self) -> Int {
  days = @get("/plan").int_at("days")
  expect @get("/forecast").int_at("days") == days
  days
}

test "a forecast looks a week past the longest regrind, unless it's told otherwise" {
  with_server(() => {
    acme = stocked_shop()
    acme.wear_out([1, 2])
    _ = created(acme.send([1]))
    reply = acme.get("/forecast")
    expect reply.int_at("days") == 14
    expect reply.int_at("sizes.1.away") == 1 and reply.int_at("sizes.1.worn") == 1
    expect reply.json_at("jobs.0") == `{"job_id":1,"cutters_needed":2,"cutters_on_time":2}`
    expect acme.get("/forecast?days=90").text_at("jobs.0.runs_out_on") == "2027-03-21"
    for query in ["/forecast?days=0", "/forecast?days=91", "/plan?days=91"] {
      expect acme.get(query).status() == 400
    }

    expect add_shop("Bolt").get("/forecast").body
      == `{"from":"2027-03-01","days":7,"sizes":[],"jobs":[]}`
  })
}

test "the default horizon covers the wait for each active job's cheapest product on offer" {
  with_server(() => {
    acme = stocked_shop()  // Its regrinds take 7 days.
    _ = created(offer_product("dear", price: 90))
    set_terms(2, `{"lead_days":60}`)
    for (terms, days) in [
      (`{"lead_days":6}`, 14),
      (`{"lead_days":8}`, 15),
      (`{"is_offered":false}`, 67),
    ] {
      set_terms(1, terms)
      expect acme.get("/plan").int_at("days") == days == acme.get("/forecast").int_at("days")
    }

    acme.set_active(1, false)
    expect acme.get("/plan").int_at("days") == 7
  })
}

test "a slow regrind only lengthens the default horizon while an active job could use the cutter" {
  with_server(() => {
    acme = stocked_shop(11, cutters: 0, regrind_days: 2)
    acme.set_rate(1, 100)
    drill = created(offer_product("D12", 12, 10, regrind_days: 60, family: "drill"))
    large_mill = created(offer_product("EM20", 20, 18, regrind_days: 60))
    for id in [drill, large_mill] { _ = created(acme.deliver(id, 1)) }

    expect acme.default_days() == 7
    advice = acme.get("/plan")
    expect advice.int_at("purchases.0.quantity") == 7 and advice.json_at("cost") == "420.00"
    expect advice.json_at("hold")
      == `[{"cutter_id":1,"reason":"no_job"},{"cutter_id":2,"reason":"no_job"}]`

    job_id = created(acme.add_job(18, 18.5))
    expect acme.default_days() == 67
    acme.set_active(job_id, false)
    expect acme.default_days() == 7
  })
}

test "for the default horizon, a cutter has the size that the forecast counts it at" {
  with_server(() => {
    acme = stocked_shop(11.9, cutters: 1, regrind_days: 2)
    expect acme.default_days() == 9
    expect acme.issue(1, 1).status() == 200 and acme.default_days() == 9
    expect acme.take_back(1).status() == 200 and acme.default_days() == 7
    expect acme.send([1]).status() == 201 and acme.default_days() == 7
    expect acme.change_job(1, `{"min_diameter_mm":11}`).status() == 200 and acme.default_days() == 9

    // It can make parts once more, and then has too little left to grind.
    expect acme.regrind(admin(), 1, 11.1).status() == 200 and acme.default_days() == 9
    acme.wear_out([1])
    expect acme.default_days() == 7
  })
}

// ## Generated workshops

fn purchases_in(take outlook: Outlook, days: Days?) -> List<Purchase> {
  outlook.days = days else default_days(outlook.jobs, outlook.cutters, outlook.products)
  plan(outlook).purchases
}

test "cutters and orders that no active job could use change nothing that any plan buys" (
  mixed: Mixed,
) {
  var outlook = mixed.each_outlook()
  days = each(none, some(outlook.days))
  bought = purchases_in(outlook, days)

  // The server never lets an active job have a cutter in use that doesn't fit it, but a draw may.
  outlook.cutters = outlook.cutters.filter(cutter => {
    model.could_ever_use(outlook, outlook.jobs, cutter)
      or cutter.state == :in_use and outlook.jobs.any(job => job.id == cutter.job_id)
  })

  outlook.orders = outlook.orders.filter(order => {
    size = outlook.products[order.product_id].diameter_mm
    new = Cutter { id: 0, product_id: order.product_id, diameter_mm: size }
    model.could_ever_use(outlook, outlook.jobs, new)
  })

  expect purchases_in(outlook, days) == bought
}

test "any default horizon is a week more than the longest wait that an active job could have" (
  mixed: Mixed,
) {
  outlook = mixed.outlook()
  expect default_days(outlook.jobs, outlook.cutters, outlook.products)
    == model.default_horizon(outlook)
}
