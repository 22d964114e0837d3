// Forecasts and plans through the server, as they are followed and as days pass.
import keys
import server/scenarios { move_clock }
import ../scenes { add_shop, admin, created, offer_product, set_terms, stocked_shop, with_server }

with scenarios, Keys, keys.KeyChecks = scenes.fake_keys()

test "a plan that has been followed asks for nothing more" {
  with_server(() => {
    acme = stocked_shop()
    acme.wear_out([1, 2, 3])
    reply = acme.get("/plan")
    expect reply.json_at("cost") == "75.00" and reply.int_at("regrind_batches.0.cutters.size") == 1
    _ = created(acme.send([reply.int_at("regrind_batches.0.cutters.0.cutter_id")]))
    _ = created(
      acme.deliver(reply.int_at("purchases.0.product_id"), reply.int_at("purchases.0.quantity"))
    )
    expect acme.get("/plan").json_at("cost") == "0.00"
  })
}

test "as days pass, a cutter in use wears down, and one that's away comes due and then overdue" {
  with_server(() => {
    acme = stocked_shop()  // A cutter lasts its job ten days.
    acme.wear_out([1])
    _ = created(acme.send([1]))
    expect acme.issue(2, 1).status() == 200 and acme.scrap(3).status() == 200

    move_clock(24h * 4)
    expect acme.get("/forecast").json_at("sizes.1.shelf")
      == `[{"on":"2027-03-05","cutters":0},{"on":"2027-03-08","cutters":1},{"on":"2027-03-11","cutters":0}]`
    early = acme.get("/plan")
    expect early.json_at("issues") == `[{"cutter_id":1,"job_id":1,"on":"2027-03-11"}]`
    expect early.json_at("cost") == "0.00"

    // Until midnight, the overdue cutter could still be in time.
    move_clock(24h * 5 + 14h + 50m)
    expect acme.get("/forecast").text_at("jobs.0.runs_out_on") == "2027-03-21"
    expect acme.get("/plan").text_at("purchases.0.needed_on") == "2027-03-21"

    move_clock(20m)
    expect acme.get("/forecast").text_at("jobs.0.runs_out_on") == "2027-03-11"
    late = acme.get("/plan")
    expect late.text_at("purchases.0.needed_on") == "2027-03-11"
    expect late.json_at("issues") == `[{"cutter_id":1,"job_id":1,"on":"2027-03-21"}]`
  })
}

test "a cutter that's away keeps the size and the day it was sent with, when the terms change" {
  with_server(() => {
    acme = stocked_shop()
    acme.wear_out([1, 2])
    _ = created(acme.send([1]))
    move_clock(24h)
    set_terms(1, `{"loss_mm":0.5,"regrind_days":20,"regrind_price":18}`)

    reply = acme.get("/forecast")
    expect reply.int_at("days") == 27
    expect reply.json_at("sizes.1.diameter_mm") == "11.800" and reply.int_at("sizes.1.away") == 1
    expect reply.json_at("sizes.1.shelf.1") == `{"on":"2027-03-08","cutters":1}`
    expect reply.json_at("sizes.2.diameter_mm") == "11.500" and reply.int_at("sizes.2.worn") == 1

    advice = acme.get("/plan")
    expect advice.json_at("issues.1") == `{"cutter_id":1,"job_id":1,"on":"2027-03-12"}`
    expect advice.json_at("replace") == `[{"cutter_id":2,"reason":"too_small"}]`

    sent = acme.send([2])
    expect sent.text_at("cutters.0.due_on") == "2027-03-22"
    expect sent.json_at("cutters.0.expected_mm") == "11.500"
    expect acme.regrind(admin(), 1, 11.8).status() == 200
    expect acme.get("/costs").json_at("regrinds") == "18.00"
  })
}

test "an order has a pool though no job or cutter is of its family, until it's cancelled" {
  with_server(() => {
    acme = scenes.empty_shop()
    _ = created(acme.order(1, 4))
    expect acme.get("/forecast").body
      == `{"from":"2027-03-01","days":7,"sizes":[{"family":"end mill","diameter_mm":12.000,`
        + `"job_ids":[],"sharp":0,"in_use":0,"away":0,"worn":0,"on_order":4,"usable":0,`
        + `"shelf":[{"on":"2027-03-01","cutters":4}]}],"jobs":[]}`
    expect acme.get("/plan").json_at("from_orders") == "[]"
    expect acme.cancel(1).status() == 200 and acme.get("/forecast").json_at("sizes") == "[]"
  })
}

test "a plan's purchase is counted on once it's ordered, until the order is put back too far" {
  with_server(() => {
    acme = stocked_shop()  // A cutter lasts its job ten days.
    set_terms(1, `{"lead_days":14,"regrind_days":2}`)
    expect acme.issue(1, 1).status() == 200 and acme.scrap(3).status() == 200
    first = acme.get("/plan")
    expect first.int_at("days") == 21 and first.json_at("cost") == "60.00"
    expect first.text_at("purchases.0.needed_on") == "2027-03-21"
    expect first.text_at("purchases.0.arrives_on") == "2027-03-15"

    _ = created(acme.order(1, 1))
    second = acme.get("/plan")
    expect second.json_at("purchases") == "[]" and second.json_at("cost") == "0.00"
    expect second.json_at("from_orders") == `[{"order_id":1,"job_id":1,"quantity":1}]`

    expect acme.reschedule(1, "2027-03-26").status() == 200
    expect acme.get("/forecast").text_at("jobs.0.runs_out_on") == "2027-03-21"
    expect acme.get("/plan").body == first.body
  })
}

test "a new job's plan buys nothing more once its purchases are ordered" {
  with_server(() => {
    acme = add_shop("Acme")
    set_terms(created(offer_product("slow")), `{"lead_days":14}`)
    set_terms(created(offer_product("quick", price: 90)), `{"lead_days":3}`)
    _ = created(acme.add_job(11, 12))
    first = acme.get("/plan")
    expect first.int_at("days") == 21 and first.json_at("cost") == "240.00"
    for line in ["purchases.0", "purchases.1"] {
      _ = created(acme.order(first.int_at("{line}.product_id"), first.int_at("{line}.quantity")))
    }

    second = acme.get("/plan")
    expect second.json_at("purchases") == "[]" and second.json_at("cost") == "0.00"
    expect second.json_at("from_orders")
      == `[{"order_id":1,"job_id":1,"quantity":2},{"order_id":2,"job_id":1,"quantity":1}]`
    expect first.json_at("jobs")
      == second.json_at("jobs")
      == `[{"job_id":1,"cutters_needed":3,"cutters_on_time":2,"runs_out_on":"2027-03-01"}]`
  })
}
