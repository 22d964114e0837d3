// What forecasts and plans make of a job that's stopped.
import keys
import server/scenarios
import ../samples { mm }
import ../scenes { Shop, add_person, admin, created, stocked_shop, with_server }
import ../units { Millimeters }

with scenarios, Keys, keys.KeyChecks = scenes.fake_keys()

test "a cutter that shrinks out of its job is replaced, unless a smaller job starts" {
  with_server(() => {
    acme = stocked_shop()
    acme.wear_out([1])
    _ = created(acme.send([1]))
    expect acme.regrind(add_person("gus", "grinder"), 1, 11.7).status() == 200
    expect acme.get("/plan").json_at("replace") == `[{"cutter_id":1,"reason":"too_small"}]`
    acme.set_active(1, false)
    expect acme.get("/plan").int_at("replace.size") == 1

    _ = created(acme.add_job(11.5, 11.7))
    reply = acme.get("/plan")
    expect reply.json_at("replace") == "[]"
    expect reply.json_at("reassign")
      == `[{"cutter_id":1,"diameter_mm":11.700,"from_job_id":1,"to_job_id":2}]`
  })
}

// Cutter 1 wore out on job 1, which is too large for it once it's reground, and now has cutter 2.
// Job 2 has never had a cutter, takes 11 mm to `largest`, and is stopped.
fn shop_with_stopped_job(largest: Millimeters) -> Shop {
  shop = stocked_shop(11.9, cutters: 2, regrind_days: 2)
  shop.wear_out([1])
  expect shop.issue(2, 1).status() == 200
  shop.set_active(created(shop.add_job(11, largest)), false)
  shop
}

test "a cutter is held for a stopped job that it could be ground to fit, and for no other" {
  with_server(() => {
    acme = shop_with_stopped_job(11.6)
    held = acme.get("/plan?days=9")
    expect held.json_at("hold") == `[{"cutter_id":1,"reason":"no_job"}]`
    expect held.json_at("replace") == "[]" and held.json_at("cost") == "0.00"

    expect acme.change_job(2, `{"min_diameter_mm":10,"max_diameter_mm":10.9}`).status() == 200
    for is_active in [false, true] {
      acme.set_active(2, is_active)
      expect acme.get("/plan?days=9").json_at("replace") == `[{"cutter_id":1,"reason":"too_small"}]`
    }
  })
}

test "a cutter isn't reground for a stopped job until that's restarted" {
  with_server(() => {
    acme = shop_with_stopped_job(11.8)
    held = acme.get("/plan?days=9")
    expect held.json_at("hold") == `[{"cutter_id":1,"reason":"no_job"}]`
    expect held.json_at("regrind_batches") == "[]" and held.json_at("issues") == "[]"
    expect held.json_at("purchases") == "[]" and held.int_at("jobs.size") == 1

    acme.set_active(2, true)
    used = acme.get("/plan?days=9")
    expect used.int_at("regrind_batches.0.cutters.0.cutter_id") == 1
    expect used.json_at("issues") == `[{"cutter_id":1,"job_id":2,"on":"2027-03-03"}]`
    expect used.json_at("cost") == "15.00"
  })
}

type Tenths = Int where 108 <= it <= 121

test "whichever jobs are stopped or restarted, a plan lists the same cutters for replacement" (
  ranges: [(Tenths, Tenths); 3],
) {
  with_server(() => {
    // Job 1 leaves a cutter at each size that a regrind can give, sharp and worn by turns.
    ids = List.filled_by(11, index => index + 1)
    acme = stocked_shop(11, cutters: ids.size, regrind_days: 2)
    acme.wear_out(ids)
    _ = created(acme.send(ids))
    for id in ids {
      expect acme.regrind(admin(), id, mm(109 + id)).status() == 200
    }

    acme.wear_out(ids.filter(id => id % 2 == 1))
    expect acme.change_job(1, `{"min_diameter_mm":11.9}`).status() == 200

    for (one, other) in ranges {
      _ = created(acme.add_job(mm(min(one, other)), mm(max(one, other))))
    }

    listed = acme.get("/plan").json_at("replace")
    for is_active in [false, true] {
      for job_id in 1..=4 {
        acme.set_active(job_id, is_active)
        expect acme.get("/plan").json_at("replace") == listed
      }
    }
  })
}

test "a cutter in use on a stopped job isn't offered to another until it's returned" {
  with_server(() => {
    acme = stocked_shop(11, cutters: 1, regrind_days: 5)
    expect acme.issue(1, 1).status() == 200
    acme.set_active(1, false)
    _ = created(acme.add_job(11, 12))
    before = acme.get("/plan")
    expect before.int_at("days") == 12
    expect before.json_at("jobs") == `[{"job_id":2,"cutters_needed":2,"cutters_on_time":2}]`
    expect before.int_at("purchases.0.quantity") == 2 and before.json_at("cost") == "120.00"
    for list in ["reassign", "replace", "hold"] { expect before.json_at(list) == "[]" }

    forecast = acme.get("/forecast")
    expect forecast.int_at("sizes.size") == 1 and forecast.json_at("sizes.0.job_ids") == "[2]"
    expect forecast.int_at("sizes.0.in_use") == 1 and forecast.int_at("sizes.0.usable") == 1

    expect acme.take_back(1, is_worn: false).status() == 200
    after = acme.get("/plan")
    expect after.json_at("reassign")
      == `[{"cutter_id":1,"diameter_mm":12.000,"from_job_id":1,"to_job_id":2}]`
    expect after.json_at("issues") == `[{"cutter_id":1,"job_id":2,"on":"2027-03-01"}]`
    expect after.int_at("purchases.0.quantity") == 1 and after.json_at("cost") == "60.00"
    expect after.text_at("purchases.0.needed_on") == "2027-03-11"
  })
}

test "a cutter whose last job is stopped is held or replaced by the ranges as they are now" {
  with_server(() => {
    acme = stocked_shop(11.9, cutters: 1, regrind_days: 2)
    _ = (created(acme.add_job(11, 11.6)), created(acme.add_job(20, 21)))
    acme.wear_out([1])
    for job_id in [1, 2] { acme.set_active(job_id, false) }
    held = acme.get("/plan")
    expect held.int_at("days") == 7
      and held.json_at("hold") == `[{"cutter_id":1,"reason":"no_job"}]`

    expect acme.change_job(2, `{"min_diameter_mm":10,"max_diameter_mm":10.9}`).status() == 200
    expect acme.get("/plan").json_at("replace") == `[{"cutter_id":1,"reason":"too_small"}]`

    expect acme.change_job(1, `{"min_diameter_mm":11.8}`).status() == 200
    expect acme.get("/plan").body == held.body
  })
}
