import keys
import server/scenarios
import ./scenes { add_shop, admin, created, offer_product, with_server }

with scenarios, Keys, keys.KeyChecks = scenes.fake_keys()

test "a job needs a size range, a rate and a family from the catalog" {
  with_server(() => {
    _ = created(offer_product("EM12"))
    acme = add_shop("Acme")
    expect acme.add_job(12, 12).status() == 201
    expect acme.add_job(12.001, 12).status() == 400
    expect acme.add_job(11, 12, parts_per_day: 0).status() == 400
    expect acme.add_job(11, 12, family: "end mil").text_at("code") == "unknown_family"
    expect acme.attendant.get("{acme.path}/jobs").int_at("items.size") == 1
  })
}

test "a manager can stop a job or change its rate, but not its size range" {
  with_server(() => {
    _ = created(offer_product("EM12"))
    acme = add_shop("Acme")
    path = "{acme.path}/jobs/{created(acme.add_job(11, 12))}"
    changed = admin().patch(path, `{"is_active":false,"parts_per_day":5}`)
    expect changed.json_at("is_active") == "false" and changed.int_at("parts_per_day") == 5
    expect admin().patch(path, `{"min_diameter_mm":11.5}`).status() == 400
    expect acme.attendant.patch(path, `{"is_active":true}`).status() == 403
  })
}

test "a job past the quota can be neither added nor started again" {
  with_server(() => {
    _ = created(offer_product("EM12"))
    acme = add_shop("Acme")
    stopped = "{acme.path}/jobs/{created(acme.add_job(11, 12))}"
    expect admin().patch(stopped, `{"is_active":false}`).status() == 200
    for _ in 0..max_active_jobs { _ = created(acme.add_job(11, 12)) }
    expect acme.add_job(11, 12).text_at("code") == "quota"
    expect admin().patch(stopped, `{"is_active":true}`).text_at("code") == "quota"
  })
}
