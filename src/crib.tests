import keys
import tasks
import server/scenarios
import ./scenes { add_shop, admin, created, stocked_shop, with_server }

with scenarios, Keys, keys.KeyChecks = scenes.fake_keys()

test "a cutter is issued, comes back worn and is scrapped, and its history says so" {
  with_server(() => {
    acme = stocked_shop()
    expect acme.issue(1, 1).text_at("issued_on") == "2027-03-01"
    expect acme.scrap(1).text_at("code") == "not_in_stock"
    expect acme.take_back(1).text_at("state") == "in_stock"
    expect acme.take_back(1).text_at("code") == "not_in_use"
    expect acme.issue(1, 1).text_at("code") == "worn"
    expect acme.get("/cutters?is_worn=true&job_id=1").int_at("items.size") == 1
    expect acme.scrap(1).text_at("state") == "scrapped"

    events = acme.get("/cutters/1/history")
    expect events.int_at("items.size") == 3
    expect events.text_at("items.0.kind") == "issued" and events.int_at("items.0.account_id") == 2
    expect events.int_at("items.1.parts") == 100 and events.int_at("items.1.job_id") == 1
    expect events.text_at("items.2.reason") == "chipped"
  })
}

test "a cutter isn't issued to a job that it doesn't fit, that has stopped or that's elsewhere" {
  with_server(() => {
    acme = stocked_shop()
    expect acme.issue(1, created(acme.add_job(11, 11.999))).body
      == `{"error":"cutter 1: the cutter's diameter is outside the job's size range","code":"out_of_range"}`
    expect acme.issue(1, created(add_shop("Bolt").add_job(11, 12))).status() == 404
    acme.set_active(1, false)
    expect acme.issue(1, 1).text_at("code") == "job_inactive"
    expect acme.get("/inventory").int_at("in_stock") == 3
  })
}

test "a cutter can come back from a job that has stopped, and go to another if it's still sharp" {
  with_server(() => {
    acme = stocked_shop()
    expect acme.issue(1, 1).status() == 200
    acme.set_active(1, false)
    expect acme.take_back(1, is_worn: false).status() == 200
    expect acme.issue(1, created(acme.add_job(12, 13))).int_at("job_id") == 2
  })
}

test "when a cutter is issued twice and scrapped at once, only one of those happens" {
  with_server(() => {
    acme = stocked_shop()
    _ = created(acme.add_job(11, 12))
    replies = tasks.map_index(3, i => if i == 0 { acme.scrap(1) } else { acme.issue(1, i) })
    expect replies.map(reply => reply.status()).sorted() == [200, 409, 409]
    expect acme.get("/cutters/1/history").int_at("items.size") == 1
  })
}

test "a cutter isn't scrapped or rejected for a blank reason, and any other is kept as it's given" {
  path = each("/cutters/1/reject", "/cutters/2/scrap")
  with_server(() => {
    acme = stocked_shop()
    acme.wear_out([1, 2])
    _ = created(acme.send([1]))
    cutter = path.cut_last('/').0
    before = (acme.get(cutter).body, acme.get("{cutter}/history").body)
    for blank in [`""`, `" "`, `"\t\n"`, `"\u00a0\u3000"`] {
      expect admin().post("{acme.path}{path}", "\{\"reason\":{blank}}").status() == 400
      expect (acme.get(cutter).body, acme.get("{cutter}/history").body) == before
    }

    expect admin().post("{acme.path}{path}", `{"reason":" chipped "}`).status() == 200
    expect acme.get("{cutter}/history").contains(`"reason":" chipped "`)
  })
}

test "a return has 0 to a billion parts, and there's no cost per part until some are made" {
  with_server(() => {
    acme = stocked_shop(cutters: 1)
    expect acme.issue(1, 1).status() == 200
    for (parts, status) in [(-1, 400), (1_000_000_001, 400), (0, 200)] {
      expect acme.take_back(1, parts: parts).status() == status
    }

    expect acme.get("/costs").body == `{"purchases":60.00,"regrinds":0.00,"parts":0}`
  })
}

test "a reason has up to 500 characters, however many bytes they take" {
  with_server(() => {
    acme = stocked_shop()
    expect acme.scrap(1, "é".repeat(501)).status() == 400
    expect acme.scrap(1, "é".repeat(500)).status() == 200
  })
}
