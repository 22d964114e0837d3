import keys
import server/scenarios
import ../scenes { add_person, add_shop, admin, created, stocked_shop, with_server }

with scenarios, Keys, keys.KeyChecks = scenes.fake_keys()

test "a forecast looks a week past the longest regrind, unless it's told otherwise" {
  with_server(() => {
    acme = stocked_shop()
    acme.wear_out([1, 2])
    _ = created(acme.send([1]))
    reply = acme.get("/forecast")
    expect reply.int_at("days") == 14
    expect reply.int_at("sizes.1.away") == 1 and reply.int_at("sizes.1.worn") == 1
    expect reply.json_at("jobs.0") == `{"job_id":1,"cutters_needed":2,"cutters_on_time":2}`
    expect acme.get("/forecast?days=90").text_at("jobs.0.runs_out_on") == "2027-03-21"
    expect acme.get("/forecast?days=0").status() == 400
    expect add_shop("Bolt").get("/forecast").body
      == `{"from":"2027-03-01","days":7,"sizes":[],"jobs":[]}`
  })
}

test "a plan that has been followed asks for nothing more" {
  with_server(() => {
    acme = stocked_shop()
    acme.wear_out([1, 2, 3])
    reply = acme.get("/plan")
    expect reply.json_at("cost") == "75.00" and reply.int_at("regrind_batches.0.cutters.size") == 1
    _ = created(acme.send([reply.int_at("regrind_batches.0.cutters.0.cutter_id")]))
    _ = created(
      acme.deliver(reply.int_at("purchases.0.product_id"), reply.int_at("purchases.0.quantity"))
    )
    expect acme.get("/plan").json_at("cost") == "0.00"
  })
}

test "a cutter that shrinks out of its job is replaced, unless a smaller job starts" {
  with_server(() => {
    acme = stocked_shop()
    acme.wear_out([1])
    _ = created(acme.send([1]))
    expect acme.regrind(add_person("gus", "grinder"), 1, 11.7).status() == 200
    expect acme.get("/plan").json_at("replace") == `[{"cutter_id":1,"reason":"too_small"}]`
    expect admin().patch("{acme.path}/jobs/1", `{"is_active":false}`).status() == 200
    expect acme.get("/plan").int_at("replace.size") == 1

    _ = created(acme.add_job(11.5, 11.7))
    reply = acme.get("/plan")
    expect reply.json_at("replace") == "[]"
    expect reply.json_at("reassign")
      == `[{"cutter_id":1,"diameter_mm":11.700,"from_job_id":1,"to_job_id":2}]`
  })
}
