import json
import keys
import tasks
import server/scenarios { move_clock }
import ../scenes {
  Shop, add_person, add_shop, admin, created, offer_product, set_terms, stocked_shop, with_server,
}
import ../units { Millimeters }
import ./generated { Mixed, date_of, mm }

with scenarios, Keys, keys.KeyChecks = scenes.fake_keys()

test "a forecast looks a week past the longest regrind, unless it's told otherwise" {
  with_server(() => {
    acme = stocked_shop()
    acme.wear_out([1, 2])
    _ = created(acme.send([1]))
    reply = acme.get("/forecast")
    expect reply.int_at("days") == 14
    expect reply.int_at("sizes.1.away") == 1 and reply.int_at("sizes.1.worn") == 1
    expect reply.json_at("jobs.0") == `{"job_id":1,"cutters_needed":2,"cutters_on_time":2}`
    expect acme.get("/forecast?days=90").text_at("jobs.0.runs_out_on") == "2027-03-21"
    expect acme.get("/forecast?days=0").status() == 400
    expect add_shop("Bolt").get("/forecast").body
      == `{"from":"2027-03-01","days":7,"sizes":[],"jobs":[]}`
  })
}

test "a plan that has been followed asks for nothing more" {
  with_server(() => {
    acme = stocked_shop()
    acme.wear_out([1, 2, 3])
    reply = acme.get("/plan")
    expect reply.json_at("cost") == "75.00" and reply.int_at("regrind_batches.0.cutters.size") == 1
    _ = created(acme.send([reply.int_at("regrind_batches.0.cutters.0.cutter_id")]))
    _ = created(
      acme.deliver(reply.int_at("purchases.0.product_id"), reply.int_at("purchases.0.quantity"))
    )
    expect acme.get("/plan").json_at("cost") == "0.00"
  })
}

test "a cutter that shrinks out of its job is replaced, unless a smaller job starts" {
  with_server(() => {
    acme = stocked_shop()
    acme.wear_out([1])
    _ = created(acme.send([1]))
    expect acme.regrind(add_person("gus", "grinder"), 1, 11.7).status() == 200
    expect acme.get("/plan").json_at("replace") == `[{"cutter_id":1,"reason":"too_small"}]`
    acme.set_active(1, false)
    expect acme.get("/plan").int_at("replace.size") == 1

    _ = created(acme.add_job(11.5, 11.7))
    reply = acme.get("/plan")
    expect reply.json_at("replace") == "[]"
    expect reply.json_at("reassign")
      == `[{"cutter_id":1,"diameter_mm":11.700,"from_job_id":1,"to_job_id":2}]`
  })
}

test "as days pass, a cutter in use wears down, and one that's away comes due and then overdue" {
  with_server(() => {
    acme = stocked_shop()  // A cutter lasts its job ten days.
    acme.wear_out([1])
    _ = created(acme.send([1]))
    expect acme.issue(2, 1).status() == 200 and acme.scrap(3).status() == 200

    move_clock(24h * 4)
    expect acme.get("/forecast").json_at("sizes.1.shelf")
      == `[{"on":"2027-03-05","cutters":0},{"on":"2027-03-08","cutters":1},{"on":"2027-03-11","cutters":0}]`
    early = acme.get("/plan")
    expect early.json_at("issues") == `[{"cutter_id":1,"job_id":1,"on":"2027-03-11"}]`
    expect early.json_at("cost") == "0.00"

    // Until midnight, the overdue cutter could still be in time.
    move_clock(24h * 5 + 14h + 50m)
    expect acme.get("/forecast").text_at("jobs.0.runs_out_on") == "2027-03-21"
    expect acme.get("/plan").text_at("purchases.0.needed_on") == "2027-03-21"

    move_clock(20m)
    expect acme.get("/forecast").text_at("jobs.0.runs_out_on") == "2027-03-11"
    late = acme.get("/plan")
    expect late.text_at("purchases.0.needed_on") == "2027-03-11"
    expect late.json_at("issues") == `[{"cutter_id":1,"job_id":1,"on":"2027-03-21"}]`
  })
}

test "three cutters that are issued together still have two thirds left after ten days" {
  with_server(() => {
    acme = stocked_shop()  // A cutter lasts its job ten days.
    for id in 1..=3 { expect acme.issue(id, 1).status() == 200 }
    expect acme.get("/forecast?days=31").text_at("jobs.0.runs_out_on") == "2027-03-31"

    move_clock(24h * 10)
    expect acme.get("/forecast?days=21").text_at("jobs.0.runs_out_on") == "2027-03-31"
    expect acme.get("/plan?days=20").json_at("purchases") == "[]"
  })
}

test "a cutter that's away keeps the size and the day it was sent with, when the terms change" {
  with_server(() => {
    acme = stocked_shop()
    acme.wear_out([1, 2])
    _ = created(acme.send([1]))
    move_clock(24h)
    set_terms(1, `{"loss_mm":0.5,"regrind_days":20,"regrind_price":18}`)

    reply = acme.get("/forecast")
    expect reply.int_at("days") == 27
    expect reply.json_at("sizes.1.diameter_mm") == "11.800" and reply.int_at("sizes.1.away") == 1
    expect reply.json_at("sizes.1.shelf.1") == `{"on":"2027-03-08","cutters":1}`
    expect reply.json_at("sizes.2.diameter_mm") == "11.500" and reply.int_at("sizes.2.worn") == 1

    advice = acme.get("/plan")
    expect advice.json_at("issues.1") == `{"cutter_id":1,"job_id":1,"on":"2027-03-12"}`
    expect advice.json_at("replace") == `[{"cutter_id":2,"reason":"too_small"}]`

    sent = acme.send([2])
    expect sent.text_at("cutters.0.due_on") == "2027-03-22"
    expect sent.json_at("cutters.0.expected_mm") == "11.500"
    expect acme.regrind(admin(), 1, 11.8).status() == 200
    expect acme.get("/costs").json_at("regrinds") == "18.00"
  })
}

test "an order has a pool though no job or cutter is of its family, until it's cancelled" {
  with_server(() => {
    acme = scenes.empty_shop()
    _ = created(acme.order(1, 4))
    expect acme.get("/forecast").body
      == `{"from":"2027-03-01","days":7,"sizes":[{"family":"end mill","diameter_mm":12.000,`
        + `"job_ids":[],"sharp":0,"in_use":0,"away":0,"worn":0,"on_order":4,"usable":0,`
        + `"shelf":[{"on":"2027-03-01","cutters":4}]}],"jobs":[]}`
    expect acme.get("/plan").json_at("from_orders") == "[]"
    expect acme.cancel(1).status() == 200 and acme.get("/forecast").json_at("sizes") == "[]"
  })
}

test "the default horizon covers the wait for each active job's cheapest product on offer" {
  with_server(() => {
    acme = stocked_shop()  // Its regrinds take 7 days.
    _ = created(offer_product("dear", price: 90))
    set_terms(2, `{"lead_days":60}`)
    for (terms, days) in [
      (`{"lead_days":6}`, 14),
      (`{"lead_days":8}`, 15),
      (`{"is_offered":false}`, 67),
    ] {
      set_terms(1, terms)
      expect acme.get("/plan").int_at("days") == days == acme.get("/forecast").int_at("days")
    }

    acme.set_active(1, false)
    expect acme.get("/plan").int_at("days") == 7
  })
}

test "a plan's purchase is counted on once it's ordered, until the order is put back too far" {
  with_server(() => {
    acme = stocked_shop()  // A cutter lasts its job ten days.
    set_terms(1, `{"lead_days":14,"regrind_days":2}`)
    expect acme.issue(1, 1).status() == 200 and acme.scrap(3).status() == 200
    first = acme.get("/plan")
    expect first.int_at("days") == 21 and first.json_at("cost") == "60.00"
    expect first.text_at("purchases.0.needed_on") == "2027-03-21"
    expect first.text_at("purchases.0.arrives_on") == "2027-03-15"

    _ = created(acme.order(1, 1))
    second = acme.get("/plan")
    expect second.json_at("purchases") == "[]" and second.json_at("cost") == "0.00"
    expect second.json_at("from_orders") == `[{"order_id":1,"job_id":1,"quantity":1}]`

    expect acme.reschedule(1, "2027-03-26").status() == 200
    expect acme.get("/forecast").text_at("jobs.0.runs_out_on") == "2027-03-21"
    expect acme.get("/plan").body == first.body
  })
}

test "a new job's plan buys nothing more once its purchases are ordered" {
  with_server(() => {
    acme = add_shop("Acme")
    set_terms(created(offer_product("slow")), `{"lead_days":14}`)
    set_terms(created(offer_product("quick", price: 90)), `{"lead_days":3}`)
    _ = created(acme.add_job(11, 12))
    first = acme.get("/plan")
    expect first.int_at("days") == 21 and first.json_at("cost") == "240.00"
    for line in ["purchases.0", "purchases.1"] {
      _ = created(acme.order(first.int_at("{line}.product_id"), first.int_at("{line}.quantity")))
    }

    second = acme.get("/plan")
    expect second.json_at("purchases") == "[]" and second.json_at("cost") == "0.00"
    expect second.json_at("from_orders")
      == `[{"order_id":1,"job_id":1,"quantity":2},{"order_id":2,"job_id":1,"quantity":1}]`
    expect first.json_at("jobs")
      == second.json_at("jobs")
      == `[{"job_id":1,"cutters_needed":3,"cutters_on_time":2,"runs_out_on":"2027-03-01"}]`
  })
}

// ## Changing a job's range

// Job 1 takes `smallest` to 12 mm. The one cutter wore out on it, and has been sent away.
fn shop_with_one_away(smallest: Millimeters) -> Shop {
  shop = stocked_shop(smallest, cutters: 1, regrind_days: 2)
  shop.wear_out([1])
  _ = created(shop.send([1]))
  shop
}

test "a cutter can be issued as soon as the range takes it" {
  with_server(() => {
    acme = shop_with_one_away(11.9)
    expect acme.regrind(admin(), 1, 11.8).status() == 200
    refused = acme.issue(1, 1)
    expect refused.status() == 409 and refused.text_at("code") == "out_of_range"
    expect acme.change_job(1, `{"min_diameter_mm":11.8}`).status() == 200
    expect acme.issue(1, 1).status() == 200
  })
}

test "a wider range has a cutter reground that would have been replaced" {
  with_server(() => {
    acme = stocked_shop(11.9, cutters: 2, regrind_days: 2)
    acme.wear_out([1])
    expect acme.issue(2, 1).status() == 200
    before = acme.get("/plan?days=15")
    expect before.json_at("replace") == `[{"cutter_id":1,"reason":"too_small"}]`
    expect before.int_at("purchases.0.quantity") == 1 and before.json_at("cost") == "60.00"

    expect acme.change_job(1, `{"min_diameter_mm":11.6}`).status() == 200
    after = acme.get("/plan?days=15")
    expect after.int_at("regrind_batches.0.cutters.0.cutter_id") == 1
    expect after.json_at("issues") == `[{"cutter_id":1,"job_id":1,"on":"2027-03-11"}]`
    expect after.json_at("purchases") == "[]" and after.json_at("replace") == "[]"
    expect after.json_at("cost") == "15.00"
  })
}

test "a narrower range has a cutter replaced, and leaves its history and the costs alone" {
  with_server(() => {
    acme = shop_with_one_away(11)
    expect acme.regrind(admin(), 1, 11.8).status() == 200
    before = acme.get("/plan?days=10")
    expect before.json_at("issues") == `[{"cutter_id":1,"job_id":1,"on":"2027-03-01"}]`
    expect before.json_at("cost") == "0.00"
    (history, costs) = (acme.get("/cutters/1/history"), acme.get("/costs"))

    expect acme.change_job(1, `{"min_diameter_mm":11.9}`).status() == 200
    after = acme.get("/plan?days=10")
    expect after.json_at("replace") == `[{"cutter_id":1,"reason":"too_small"}]`
    expect after.int_at("purchases.0.quantity") == 1 and after.json_at("cost") == "60.00"
    refused = acme.issue(1, 1)
    expect refused.status() == 409 and refused.text_at("code") == "out_of_range"
    expect acme.get("/cutters/1/history").body == history.body
    expect acme.get("/costs").body == costs.body
  })
}

test "an order that the range no longer takes stands, but isn't counted on" {
  with_server(() => {
    acme = stocked_shop(11, cutters: 0, regrind_days: 2)
    _ = created(acme.order(1, 1))
    expect acme.get("/plan?days=10").json_at("from_orders")
      == `[{"order_id":1,"job_id":1,"quantity":1}]`

    expect acme.change_job(1, `{"max_diameter_mm":11.8}`).status() == 200
    after = acme.get("/plan?days=10")
    expect after.json_at("from_orders") == "[]" and after.json_at("purchases") == "[]"
    expect after.text_at("jobs.0.runs_out_on") == "2027-03-01"
    expect acme.get("/orders/1").int_at("outstanding") == 1
  })
}

test "a cutter that the range no longer takes still comes back from the grinder, but isn't usable" {
  with_server(() => {
    acme = shop_with_one_away(11)
    before = acme.get("/forecast")
    expect before.json_at("sizes.0.diameter_mm") == "11.800"
    expect before.int_at("sizes.0.away") == 1 and before.int_at("sizes.0.usable") == 1

    expect acme.change_job(1, `{"min_diameter_mm":11.9}`).status() == 200
    after = acme.get("/forecast")
    expect after.int_at("sizes.0.away") == 1 and after.int_at("sizes.0.usable") == 0
    expect acme.regrind(add_person("gus", "grinder"), 1, 11.8).status() == 200
  })
}

// ## Stopping a job

// Cutter 1 wore out on job 1, which is too large for it once it's reground, and now has cutter 2.
// Job 2 has never had a cutter, takes 11 mm to `largest`, and is stopped.
fn shop_with_stopped_job(largest: Millimeters) -> Shop {
  shop = stocked_shop(11.9, cutters: 2, regrind_days: 2)
  shop.wear_out([1])
  expect shop.issue(2, 1).status() == 200
  shop.set_active(created(shop.add_job(11, largest)), false)
  shop
}

test "a cutter is held for a stopped job that it could be ground to fit, and for no other" {
  with_server(() => {
    acme = shop_with_stopped_job(11.6)
    held = acme.get("/plan?days=9")
    expect held.json_at("hold") == `[{"cutter_id":1,"reason":"no_job"}]`
    expect held.json_at("replace") == "[]" and held.json_at("cost") == "0.00"

    expect acme.change_job(2, `{"min_diameter_mm":10,"max_diameter_mm":10.9}`).status() == 200
    for is_active in [false, true] {
      acme.set_active(2, is_active)
      expect acme.get("/plan?days=9").json_at("replace") == `[{"cutter_id":1,"reason":"too_small"}]`
    }
  })
}

test "a cutter isn't reground for a stopped job until that's restarted" {
  with_server(() => {
    acme = shop_with_stopped_job(11.8)
    held = acme.get("/plan?days=9")
    expect held.json_at("hold") == `[{"cutter_id":1,"reason":"no_job"}]`
    expect held.json_at("regrind_batches") == "[]" and held.json_at("issues") == "[]"
    expect held.json_at("purchases") == "[]" and held.int_at("jobs.size") == 1

    acme.set_active(2, true)
    used = acme.get("/plan?days=9")
    expect used.int_at("regrind_batches.0.cutters.0.cutter_id") == 1
    expect used.json_at("issues") == `[{"cutter_id":1,"job_id":2,"on":"2027-03-03"}]`
    expect used.json_at("cost") == "15.00"
  })
}

type Tenths = Int where 108 <= it <= 121

test "whichever jobs are stopped or restarted, a plan lists the same cutters for replacement" (
  ranges: [(Tenths, Tenths); 3],
) {
  with_server(() => {
    // Job 1 leaves a cutter at each size that a regrind can give, sharp and worn by turns.
    ids = List.filled_by(11, index => index + 1)
    acme = stocked_shop(11, cutters: ids.size, regrind_days: 2)
    acme.wear_out(ids)
    _ = created(acme.send(ids))
    for id in ids {
      expect acme.regrind(admin(), id, mm(109 + id)).status() == 200
    }

    acme.wear_out(ids.filter(id => id % 2 == 1))
    expect acme.change_job(1, `{"min_diameter_mm":11.9}`).status() == 200

    for (one, other) in ranges {
      _ = created(acme.add_job(mm(min(one, other)), mm(max(one, other))))
    }

    listed = acme.get("/plan").json_at("replace")
    for is_active in [false, true] {
      for job_id in 1..=4 {
        acme.set_active(job_id, is_active)
        expect acme.get("/plan").json_at("replace") == listed
      }
    }
  })
}

// ## The days already worked

// Job 1 makes `parts_per_day`, and the workshop's one cutter has just been issued to it.
fn shop_making(parts_per_day: Int) -> Shop {
  shop = stocked_shop(11, cutters: 1, regrind_days: 2)
  shop.set_rate(1, parts_per_day)
  expect shop.issue(1, 1).status() == 200
  shop
}

fn Shop.runs_out_on(self) -> Text { @get("/forecast?days=90").text_at("jobs.0.runs_out_on") }

test "a job that's slowed doesn't get back the parts that its cutter has made" {
  with_server(() => {
    acme = shop_making(20)
    move_clock(24h * 4)
    acme.set_rate(1, 5)
    expect acme.runs_out_on() == "2027-03-09"
    advice = acme.get("/plan")
    expect advice.int_at("purchases.0.quantity") == 1 and advice.json_at("cost") == "60.00"
    expect advice.text_at("purchases.0.needed_on") == "2027-03-09"

    move_clock(24h * 2)
    expect acme.runs_out_on() == "2027-03-09"
    expect acme.change_job(1, `{"parts_per_cutter":120}`).status() == 200
    expect acme.runs_out_on() == "2027-03-13"
  })
}

test "a rate that's corrected on the same day takes nothing off a cutter" {
  with_server(() => {
    acme = shop_making(5)
    move_clock(24h * 8)
    acme.set_rate(1, 2000)
    acme.set_rate(1, 20)
    expect acme.runs_out_on() == "2027-03-12"
    move_clock(24h)
    expect acme.runs_out_on() == "2027-03-12"
  })
}

test "a job works on the days of its stop and its restart, and on none between" {
  (days_since_restart, runs_out_on) = each((0, "2027-03-20"), (2, "2027-03-18"))
  with_server(() => {
    acme = shop_making(10)
    move_clock(24h * 2)
    acme.set_active(1, false)
    move_clock(24h * (10 - days_since_restart))
    acme.set_active(1, true)
    move_clock(24h * days_since_restart)
    expect acme.runs_out_on() == runs_out_on
  })
}

test "changes to a job that race leave its earlier days as they were" {
  with_server(() => {
    acme = shop_making(20)
    move_clock(24h * 4)
    changes = [`{"parts_per_day":1}`, `{"parts_per_day":2000}`, `{"is_active":false}`]
    statuses = simulate(only: [], () => tasks.map(changes, it => acme.change_job(1, it).status()))
    expect statuses == [200, 200, 200]
    expect acme.change_job(1, `{"parts_per_day":5,"is_active":true}`).status() == 200
    expect acme.runs_out_on() == "2027-03-09"
  })
}

type Rate = Int where 1 <= it <= 20
type Life = Int where 20 <= it <= 100
type FewDays = Int where 1 <= it <= 4

type Entry =
  | pass_days(FewDays)
  | change(parts_per_day: Rate?, parts_per_cutter: Life?, is_active: Bool?)
  | issue
  | take_back

// What someone at job 1 would write down as each day ends. Today is day `made.size`.
data Diary {
  parts_per_day: Int = 10,
  parts_per_cutter: Int = 100,
  is_active: Bool = true,
  has_run_today: Bool = true,
  made: List<Int> = [],
  in_use: List<(Int, Int)> = [(1, 0)],  // each cutter, and the day that it was issued
}

fn Diary.record(edit self, shop: Shop, entry: Entry) {
  match entry {
    :pass_days(days) => for _ in 0..days {
      move_clock(24h)
      @made.push(if @has_run_today { @parts_per_day } else { 0 })
      @has_run_today = @is_active
    }
    :change(parts_per_day, parts_per_cutter, is_active) => {
      @parts_per_day = parts_per_day else @parts_per_day
      @parts_per_cutter = parts_per_cutter else @parts_per_cutter
      @is_active = is_active else @is_active
      @has_run_today = @has_run_today or @is_active
      changes = json.object()
        .put("parts_per_day", @parts_per_day)
        .put("parts_per_cutter", @parts_per_cutter)
        .put("is_active", @is_active)
      expect shop.change_job(1, changes.finish()).status() == 200
    }
    :issue => if @is_active {
      id = shop.deliver(1, 1).int_at("cutter_ids.0")
      expect shop.issue(id, 1).status() == 200
      @in_use.push((id, @made.size))
    }
    :take_back => if @in_use.size > 1 { expect shop.take_back(@in_use.remove(0).0).status() == 200 }
  }
}

// Returns the day on which the cutters in use run out, if it's within 90 days.
fn Diary.runs_out_on(self) -> Text? {
  var parts = 0
  for day in 0..@made.size + 90 {
    parts += @parts_per_cutter * @in_use.count(cutter => cutter.1 == day)
    if day >= @made.size and parts < @parts_per_day { return "{date_of(day)}" }
    parts = max(parts - (@made.get(day) else @parts_per_day), 0)
  }

  none
}

test "however a job is changed, each day takes off its cutters just what it made on that day" (
  entries: [Entry; 16],
) {
  with_server(() => {
    acme = shop_making(10)
    var diary = Diary {}

    // It ends at one part a day, where a small error moves the date.
    for entry in entries[..] + [Entry.change(none, none, true), Entry.change(1, none, none)] {
      diary.record(acme, entry)
      if not diary.is_active { continue }
      if diary.runs_out_on() is some(date) {
        expect acme.runs_out_on() == date
      } else {
        expect acme.get("/forecast?days=90").int_at("jobs.0.cutters_needed") == 0
      }
    }
  })
}

// ## Cutters that no job can use

fn Shop.default_days(self) -> Int {
  days = @get("/plan").int_at("days")
  expect @get("/forecast").int_at("days") == days
  days
}

test "a slow regrind only lengthens the default horizon while an active job could use the cutter" {
  with_server(() => {
    acme = stocked_shop(11, cutters: 0, regrind_days: 2)
    acme.set_rate(1, 100)
    drill = created(offer_product("D12", 12, 10, regrind_days: 60, family: "drill"))
    large_mill = created(offer_product("EM20", 20, 18, regrind_days: 60))
    for id in [drill, large_mill] { _ = created(acme.deliver(id, 1)) }

    expect acme.default_days() == 7
    advice = acme.get("/plan")
    expect advice.int_at("purchases.0.quantity") == 7 and advice.json_at("cost") == "420.00"
    expect advice.json_at("hold")
      == `[{"cutter_id":1,"reason":"no_job"},{"cutter_id":2,"reason":"no_job"}]`

    job_id = created(acme.add_job(18, 18.5))
    expect acme.default_days() == 67
    acme.set_active(job_id, false)
    expect acme.default_days() == 7
  })
}

test "for the default horizon, a cutter has the size that the forecast counts it at" {
  with_server(() => {
    acme = stocked_shop(11.9, cutters: 1, regrind_days: 2)
    expect acme.default_days() == 9
    expect acme.issue(1, 1).status() == 200 and acme.default_days() == 9
    expect acme.take_back(1).status() == 200 and acme.default_days() == 7
    expect acme.send([1]).status() == 201 and acme.default_days() == 7
    expect acme.change_job(1, `{"min_diameter_mm":11}`).status() == 200 and acme.default_days() == 9

    // It can make parts once more, and then has too little left to grind.
    expect acme.regrind(admin(), 1, 11.1).status() == 200 and acme.default_days() == 9
    acme.wear_out([1])
    expect acme.default_days() == 7
  })
}

test "cutters and orders that no active job could use change nothing that any plan buys" (
  mixed: Mixed,
) {
  var outlook = if each(true, false) { mixed.outlook() } else { mixed.crowded() }
  horizon = Horizon { days: each(none, some(outlook.days)) }
  bought = plan.plan(horizon.applied_to(outlook)).purchases

  // The server never lets an active job have a cutter in use that doesn't fit it, but a draw may.
  outlook.cutters = outlook.cutters.filter(cutter => {
    generated.could_ever_use(outlook, outlook.jobs, cutter)
      or cutter.state == :in_use
        and outlook.jobs.any(job => job.is_active and job.id == cutter.job_id)
  })

  outlook.orders = outlook.orders.filter(order => {
    size = outlook.products[order.product_id].diameter_mm
    new = Cutter { id: 0, product_id: order.product_id, diameter_mm: size }
    generated.could_ever_use(outlook, outlook.jobs, new)
  })

  expect plan.plan(horizon.applied_to(outlook)).purchases == bought
}

test "any default horizon is a week more than the longest wait that an active job could have" (
  mixed: Mixed,
) {
  outlook = mixed.outlook()
  expect default_days(outlook) == generated.default_horizon(outlook)
}
