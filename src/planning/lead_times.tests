// What a plan buys when new cutters take time to come, and what waiting for them is worth.
import ../jobs { Job, Parts }
import ../products { LeadDays, Product }
import ../samples { date_of, end_mill, in_use, order, sharp, slotting, workshop, worn }
import ../units { Diameter, Price }
import ./forecast { forecast }
import ./model { after_following }
import ./plan { plan }
import ./shorthand {
  drawn, forecast_for, issued, levels, mill, other_mill, schedule, shopping, summaries, summary,
  tolerant,
}

test "a cutter in stock bridges the wait for a new one" {
  result = plan(workshop([tolerant()], [issued(1, tolerant(), 0), sharp(2, 12)], [mill()], 21))
  expect schedule(result) == ["cutter 2 to job 1 on day 10"]
  expect shopping(result) == ["1 of product 1 for day 20, on day 14"] and result.cost == 60
}

test "a job buys a dearer, quicker product for an early need, and a cheaper one for the rest" {
  result = plan(workshop([tolerant()], [issued(1, tolerant(), 5)], [mill(), other_mill(90, 3)], 21))
  expect shopping(result)
    == ["1 of product 2 for day 5, on day 3", "1 of product 1 for day 15, on day 14"]
  expect result.cost == 150 and summary(result.jobs[0]) == "2 of 2"
}

test "a job that runs out while it waits for new cutters still gets as many as it needs" {
  bare = plan(workshop([tolerant()], [], [mill()], 21))
  expect shopping(bare) == ["3 of product 1 for day 0, on day 14"] and bare.cost == 180
  expect summary(bare.jobs[0]) == "1 of 3, out on day 0"

  helped = plan(workshop([tolerant()], [worn(1, 12)], [mill()], 21))
  expect schedule(helped) == ["cutter 1 to job 1 on day 2"]
  expect shopping(helped) == ["2 of product 1 for day 10, on day 14"] and helped.cost == 135
  expect summary(helped.jobs[0]) == "2 of 3, out on day 0"
}

test "an unmet need takes the soonest cutter, and the cheaper of two that come together" {
  for (regrind_days, regrind_price, due_in, expected) in [
    (13, Price(99), 14, "regrind"),
    (14, 15, 14, "order"),
    (14, 15, 15, "regrind"),
    (14, 99, 15, "purchase"),
    (15, 0, 15, "purchase"),
  ] {
    catalog = [Product { ..mill(), regrind_days, regrind_price }]
    result =
      plan(workshop([tolerant()], [worn(1, 12)], catalog, 10, [order(1, 1, date_of(due_in))]))
    taken = result.regrind_batches.map(_ => Text("regrind"))
      + result.from_orders.map(_ => Text("order"))
      + result.purchases.map(_ => Text("purchase"))
    expect taken == [expected]
  }
}

test "a late cutter goes to the job that has no other, though the one that can buy needs it first" {
  small = slotting(2, 11, 11.8)
  cutters = [in_use(1, 11.8, small, date_of(-9)), worn(2, 12)]
  result = plan(workshop([tolerant(), small], cutters, [mill()], 2))
  expect schedule(result) == ["cutter 2 to job 2 on day 2"]
  expect shopping(result) == ["1 of product 1 for day 0, on day 14"]
}

// ## What waiting is worth
// Product 1 is slow, and product 2 is quick and dear.

fn quick() -> Product { other_mill(90, 3) }

fn smaller_mill(diameter: Diameter, lead_days: LeadDays) -> Product {
  Product { ..mill(), id: end_mill(3).id, diameter_mm: diameter, lead_days }
}

fn making(id: Int, parts_per_cutter: Parts) -> Job {
  Job { ..slotting(id, 11, 12), parts_per_cutter }
}

test "a new job's plan doesn't ask again for what has just been ordered" {
  outlook = workshop([making(1, 100)], [], [mill(), quick()], 21)
  first = plan(outlook)
  expect shopping(first)
    == ["2 of product 2 for day 0, on day 3", "1 of product 1 for day 20, on day 14"]
  expect first.cost == 240 and summaries(first) == ["2 of 3, out on day 0"]

  second = plan(after_following(outlook, first))
  expect shopping(second) == [] and second.cost == 0 and second.jobs == first.jobs
  expect drawn(second) == ["2 of order 0 to job 1", "1 of order 1 to job 1"]
}

test "a busy new job's plan doesn't ask again for what has just been ordered" {
  outlook = workshop([slotting(1, 11, 12, parts_per_day: 100)], [], [mill(), quick()], 40)
  first = plan(outlook)
  expect shopping(first)
    == ["14 of product 2 for day 0, on day 3", "26 of product 1 for day 14, on day 14"]
  expect first.cost == 2820

  second = plan(after_following(outlook, first))
  expect shopping(second) == []
  expect drawn(second) == ["14 of order 0 to job 1", "26 of order 1 to job 1"]
}

test "a job that has run out doesn't pay for speed that it doesn't need" {
  result = plan(workshop([making(1, 200)], [worn(1, 12)], [mill(), quick()], 21))
  expect schedule(result) == ["cutter 1 to job 1 on day 2"]
  expect shopping(result) == ["1 of product 1 for day 20, on day 14"] and result.cost == 75
}

test "a regrind isn't kept from an idle job for a need that a new cutter would meet in time" {
  (idle, running) = (Job { ..making(1, 400), max_diameter_mm: 11.8 }, making(2, 200))
  catalog = [mill(), Product { ..smaller_mill(11.8, 28), is_offered: each(true, false) }]
  result = plan(workshop([idle, running], [issued(1, running, 0), worn(2, 12)], catalog, 30))
  expect schedule(result) == ["cutter 2 to job 1 on day 2"]
  expect shopping(result) == ["1 of product 1 for day 20, on day 14"] and result.cost == 75
  expect result.purchases[0].job_id == running.id
  expect summaries(result) == ["0 of 1, out on day 0", "1 of 1"]
}

test "an idle job waits for an order only if no new cutter would come sooner" {
  var outlook = workshop([making(1, 400)], [], [mill(), quick()], 21, [order(1, 1, date_of(3))])
  waiting = plan(outlook)
  expect shopping(waiting) == [] and drawn(waiting) == ["1 of order 1 to job 1"]

  outlook.orders[0].due_on = date_of(4)
  buying = plan(outlook)
  expect shopping(buying) == ["1 of product 2 for day 0, on day 3"] and buying.cost == 90
  expect drawn(buying) == []
}

test "an idle job gets the first order to come, if the second is in time for the other job" {
  jobs = [making(1, 400), making(2, 200)]
  orders = [order(1, 1, date_of(3), quick()), order(2, 1, date_of(14))]
  outlook = workshop(jobs, [issued(1, jobs[1], 0)], [mill(), quick()], 21, orders)
  result = plan(outlook)
  expect shopping(result) == []
  expect drawn(result) == ["1 of order 1 to job 1", "1 of order 2 to job 2"]
  expect summaries(result) == ["0 of 1, out on day 0", "1 of 1"] == forecast_for(outlook, 21)
  expect forecast(outlook).sizes.map(pool => levels(pool)) == [[(0, 0), (14, 1), (20, 0)]]
}

test "a running job isn't stopped so that an idle one can start sooner" {
  jobs = [making(1, 400), making(2, 100)]
  result = plan(workshop(jobs, [issued(1, jobs[1], 0), worn(2, 12)], [mill()], 21))
  expect schedule(result) == ["cutter 2 to job 2 on day 10"] and result.cost == 135
  expect shopping(result)
    == ["1 of product 1 for day 0, on day 14", "1 of product 1 for day 20, on day 14"]
  expect result.purchases.map(line => line.job_id.value) == [1, 2]
  expect summaries(result) == ["0 of 1, out on day 0", "2 of 2"]
}

test "once one of two jobs has been bought for, the cutter in stock stays with the other" {
  (large, small) = each((1, 2), (2, 1))
  jobs = [
    Job { ..making(large, 400), min_diameter_mm: 11.8 },
    Job { ..making(small, 400), max_diameter_mm: 11.8 },
  ].sorted_by(job => job.id.value)
  outlook = workshop(jobs, [sharp(1, 11.8)], [mill(), smaller_mill(11.6, 14)], 21)
  first = plan(outlook)
  ([issue], [purchase]) = (first.issues[..], first.purchases[..]) else panic("each job gets one")
  expect issue.on == date_of(0) and issue.job_id != purchase.job_id
  expect purchase.quantity == 1 and first.cost == 60

  second = plan(after_following(outlook, first))
  expect shopping(second) == [] and second.issues == first.issues
}
