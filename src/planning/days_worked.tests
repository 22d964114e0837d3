// What the days that a job has worked take off its cutters in use, as its rate and state change.
import keys
import tasks
import server/scenarios { move_clock }
import ../scenes { Shop, stocked_shop, with_server }
import ./diary { Diary, Entry }

with scenarios, Keys, keys.KeyChecks = scenes.fake_keys()

test "three cutters that are issued together still have two thirds left after ten days" {
  with_server(() => {
    acme = stocked_shop()  // A cutter lasts its job ten days.
    for id in 1..=3 { expect acme.issue(id, 1).status() == 200 }
    expect acme.get("/forecast?days=31").text_at("jobs.0.runs_out_on") == "2027-03-31"

    move_clock(24h * 10)
    expect acme.get("/forecast?days=21").text_at("jobs.0.runs_out_on") == "2027-03-31"
    expect acme.get("/plan?days=20").json_at("purchases") == "[]"
  })
}

// Job 1 makes `parts_per_day`, and the workshop's one cutter has just been issued to it.
fn shop_making(parts_per_day: Int) -> Shop {
  shop = stocked_shop(11, cutters: 1, regrind_days: 2)
  shop.set_rate(1, parts_per_day)
  expect shop.issue(1, 1).status() == 200
  shop
}

fn Shop.runs_out_on(self) -> Text { @get("/forecast?days=90").text_at("jobs.0.runs_out_on") }

test "a job that's slowed doesn't get back the parts that its cutter has made" {
  with_server(() => {
    acme = shop_making(20)
    move_clock(24h * 4)
    acme.set_rate(1, 5)
    expect acme.runs_out_on() == "2027-03-09"
    advice = acme.get("/plan")
    expect advice.int_at("purchases.0.quantity") == 1 and advice.json_at("cost") == "60.00"
    expect advice.text_at("purchases.0.needed_on") == "2027-03-09"

    move_clock(24h * 2)
    expect acme.runs_out_on() == "2027-03-09"
    expect acme.change_job(1, `{"parts_per_cutter":120}`).status() == 200
    expect acme.runs_out_on() == "2027-03-13"
  })
}

test "a rate that's corrected on the same day takes nothing off a cutter" {
  with_server(() => {
    acme = shop_making(5)
    move_clock(24h * 8)
    acme.set_rate(1, 2000)
    acme.set_rate(1, 20)
    expect acme.runs_out_on() == "2027-03-12"
    move_clock(24h)
    expect acme.runs_out_on() == "2027-03-12"
  })
}

test "a job works on the days of its stop and its restart, and on none between" {
  (days_since_restart, runs_out_on) = each((0, "2027-03-20"), (2, "2027-03-18"))
  with_server(() => {
    acme = shop_making(10)
    move_clock(24h * 2)
    acme.set_active(1, false)
    move_clock(24h * (10 - days_since_restart))
    acme.set_active(1, true)
    move_clock(24h * days_since_restart)
    expect acme.runs_out_on() == runs_out_on
  })
}

test "changes to a job that race leave its earlier days as they were" {
  with_server(() => {
    acme = shop_making(20)
    move_clock(24h * 4)
    changes = [`{"parts_per_day":1}`, `{"parts_per_day":2000}`, `{"is_active":false}`]
    statuses = simulate(only: [], () => tasks.map(changes, it => acme.change_job(1, it).status()))
    expect statuses == [200, 200, 200]
    expect acme.change_job(1, `{"parts_per_day":5,"is_active":true}`).status() == 200
    expect acme.runs_out_on() == "2027-03-09"
  })
}

test "however a job is changed, each day takes off its cutters just what it made on that day" (
  entries: [Entry; 16],
) {
  with_server(() => {
    acme = shop_making(10)
    var diary = Diary {}

    // It ends at one part a day, where a small error moves the date.
    for entry in entries[..] + [Entry.change(none, none, true), Entry.change(1, none, none)] {
      diary.record(acme, entry)
      if not diary.is_active { continue }
      if diary.runs_out_on() is some(date) {
        expect acme.runs_out_on() == date
      } else {
        expect acme.get("/forecast?days=90").int_at("jobs.0.cutters_needed") == 0
      }
    }
  })
}
