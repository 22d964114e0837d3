import keys
import tasks
import server/scenarios
import ./scenes { Shop, add_shop, admin, created, empty_shop, stocked_shop, with_server }

with scenarios, Keys, keys.KeyChecks = scenes.fake_keys()

test "a job needs a size range, a rate and a family from the catalog" {
  with_server(() => {
    acme = empty_shop()
    expect acme.add_job(12, 12).status() == 201
    expect acme.add_job(12.001, 12).status() == 400
    expect acme.add_job(11, 12, parts_per_day: 0).status() == 400
    expect acme.add_job(11, 12, family: "end mil").text_at("code") == "unknown_family"
    expect acme.attendant.get("{acme.path}/jobs").int_at("items.size") == 1
  })
}

test "a manager can stop a job or change its rate, but not its family" {
  with_server(() => {
    acme = empty_shop()
    path = "{acme.path}/jobs/{created(acme.add_job(11, 12))}"
    changed = admin().patch(path, `{"is_active":false,"parts_per_day":5}`)
    expect changed.json_at("is_active") == "false" and changed.int_at("parts_per_day") == 5
    expect admin().patch(path, `{"family":"drill"}`).status() == 400
    expect acme.attendant.patch(path, `{"is_active":true}`).status() == 403
  })
}

test "a job past the quota can be neither added nor started again" {
  with_server(() => {
    acme = empty_shop()
    stopped = created(acme.add_job(11, 12))
    acme.set_active(stopped, false)
    for _ in 0..max_active_jobs { _ = created(acme.add_job(11, 12)) }
    expect acme.add_job(11, 12).text_at("code") == "quota"
    expect acme.change_job(stopped, `{"is_active":true}`).text_at("code") == "quota"
    expect acme.change_job(stopped, `{"is_active":true,"min_diameter_mm":10}`).status() == 409
    expect acme.range() == "11.000 to 12.000"
  })
}

// Job 1, as the list of jobs shows it.
fn Shop.job(self) -> Text { @get("/jobs").json_at("items.0") }

fn Shop.range(self) -> Text {
  jobs = @get("/jobs")
  "{jobs.json_at("items.0.min_diameter_mm")} to {jobs.json_at("items.0.max_diameter_mm")}"
}

test "either end of a range can be changed, or both, even while the job is stopped" {
  with_server(() => {
    acme = empty_shop()
    added = acme.add_job(11.9, 12)
    changed = acme.change_job(1, `{"min_diameter_mm":11.6}`)
    expect changed.status() == 200 and changed.body == added.body.replace("11.900", "11.600")
    expect acme.job() == changed.body and acme.range() == "11.600 to 12.000"

    for _ in 0..2 {
      expect acme.change_job(1, `{"min_diameter_mm":11,"max_diameter_mm":11.5}`).status() == 200
      expect acme.range() == "11.000 to 11.500"
    }

    acme.set_active(1, false)
    expect acme.change_job(1, `{"max_diameter_mm":12}`).json_at("is_active") == "false"
    expect acme.range() == "11.000 to 12.000"

    renamed = acme.change_job(1, `{"name":"Bore","min_diameter_mm":13,"max_diameter_mm":1000}`)
    expect renamed.text_at("name") == "Bore" and acme.range() == "13.000 to 1000.000"
  })
}

test "a range that no job could be added with is refused, along with the rest of the change" {
  with_server(() => {
    acme = empty_shop()
    added = acme.add_job(11.6, 12)
    for changes in [
      `{"min_diameter_mm":12.001}`,
      `{"min_diameter_mm":11.6001}`,
      `{"min_diameter_mm":null}`,
      `{"min_diameter_mm":0}`,
      `{"max_diameter_mm":11.599}`,
      `{"max_diameter_mm":1000.001}`,
      `{"max_diameter_mm":null}`,
      `{"name":"Bore","min_diameter_mm":12.5}`,
      `{"family":"end mill"}`,
    ] {
      expect acme.change_job(1, changes).status() == 400 and acme.job() == added.body
    }

    expect acme.change_job(1, `{"min_diameter_mm":12}`).status() == 200
    expect acme.range() == "12.000 to 12.000"
  })
}

test "only a manager can change a range, and only under the job's own workshop" {
  with_server(() => {
    (acme, changes) = (stocked_shop(), `{"min_diameter_mm":11}`)
    expect acme.attendant.patch("{acme.path}/jobs/1", changes).status() == 403
    expect add_shop("Bolt").change_job(1, changes).status() == 404
    expect acme.range() == "11.800 to 12.000"
  })
}

test "a range can't leave out a cutter that the job has in use, until it's returned" {
  is_active = each(true, false)
  changes = each(
    `{"name":"Bore","max_diameter_mm":11.999}`,
    `{"name":"Bore","min_diameter_mm":12.001,"max_diameter_mm":13}`,
  )

  with_server(() => {
    acme = stocked_shop()
    expect acme.issue(1, created(acme.add_job(12, 12))).status() == 200
    expect acme.issue(2, 1).status() == 200
    before = acme.change_job(1, "\{\"is_active\":{is_active},\"min_diameter_mm\":11}")
    refused = acme.change_job(1, changes)
    expect refused.status() == 409 and refused.text_at("code") == "out_of_range"
    expect refused.text_at("error").starts_with("cutter 2 ") and acme.job() == before.body
    expect acme.change_job(1, `{"max_diameter_mm":10}`).status() == 400

    expect acme.change_job(2, `{"max_diameter_mm":13}`).status() == 200
    expect acme.change_job(2, `{"max_diameter_mm":12}`).status() == 200
    expect acme.take_back(2).status() == 200 and acme.change_job(1, changes).status() == 200
  })
}

test "when changes to a range race, the ends never cross and no change that's accepted is lost" {
  with_server(() => {
    acme = stocked_shop()
    changes = [`{"min_diameter_mm":11.95}`, `{"max_diameter_mm":11.85}`, `{"parts_per_day":7}`]
    statuses = simulate(only: [], () => tasks.map(changes, it => acme.change_job(1, it).status()))
    expect (statuses, acme.range()) == ([200, 400, 200], "11.950 to 12.000")
      or (statuses, acme.range()) == ([400, 200, 200], "11.800 to 11.850")
    expect acme.get("/jobs").int_at("items.0.parts_per_day") == 7
  })
}

test "when an issue races a range that leaves its cutter out, just one of them happens" {
  with_server(() => {
    acme = stocked_shop()
    replies = simulate(only: [], () => tasks.map_index(2, turn => {
      if turn == 0 { acme.issue(1, 1) } else { acme.change_job(1, `{"max_diameter_mm":11.9}`) }
    }))

    is_issued = replies[0].status() == 200
    expect replies.map(reply => reply.status()).sorted() == [200, 409]
    expect replies[Int(is_issued)].text_at("code") == "out_of_range"
    expect acme.get("/inventory").int_at("in_use") == Int(is_issued)
    expect acme.range() == if is_issued { "11.800 to 12.000" } else { "11.800 to 11.900" }
  })
}
