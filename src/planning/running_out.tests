// When jobs run out, and what a forecast and a plan each say of the same workshop.
import ../jobs { Job, Parts }
import ../lifecycle { Cutter }
import ../products { LeadDays, Product }
import ../samples { away, end_mill, in_use, order, sharp, slotting, workshop, worn }
import ../units { Diameter, Price }
import ./forecast { Pool, forecast }
import ./generated { after_following, date_of, day_of }
import ./outlook { Coverage, Days, Outlook }
import ./plan { Plan, plan }

// A cutter lasts each of these ten days.
fn tolerant() -> Job { slotting(1, 11, 12) }

fn fussy() -> Job { slotting(2, 11.9, 12) }

fn mill(is_offered: Bool = true) -> Product {
  Product { ..end_mill(), regrind_days: 2, lead_days: 14, is_offered }
}

fn issued(id: Int, job: Job, days_ago: Int) -> Cutter { in_use(id, 12, job, date_of(-days_ago)) }

fn Coverage.summary(self) -> Text {
  ending = @runs_out_on.map(date => ", out on day {day_of(date)}") else ""
  "{@cutters_on_time} of {@cutters_needed}{ending}"
}

fn forecast_for(outlook: Outlook, days: Days) -> List<Text> {
  forecast(Outlook { ..outlook, days }).jobs.map(job => job.summary())
}

fn Pool.levels(self) -> List<(Int, Int)> { @shelf.map(level => (day_of(level.on), level.cutters)) }

fn Plan.schedule(self) -> List<Text> {
  @issues.map(line => "cutter {line.cutter_id} to job {line.job_id.value} on day {day_of(line.on)}")
}

test "cutters that were issued together last as long as they would in turn" {
  cutters = List.filled_by(3, id => issued(id, tolerant(), 10))
  var outlook = workshop([tolerant()], cutters, [mill()], days: 20)
  expect forecast_for(outlook, 21) == ["0 of 1, out on day 20"]
  expect plan(outlook).purchases.is_empty()

  // What a returned one made is charged to the others.
  outlook.cutters[0] = outlook.cutters[0].after(:take_back(true), mill())
  expect forecast_for(outlook, 21) == ["0 of 2, out on day 10"]
}

test "a second cutter adds to what the first has left, which is never less than nothing" {
  for (first, second, expected) in [
    (9, 4, "0 of 1, out on day 11"),
    (30, 5, "0 of 1, out on day 5"),
    (5, 30, "0 of 1, out on day 5"),
  ] {
    cutters = [issued(1, tolerant(), first), issued(2, tolerant(), second)]
    expect forecast_for(workshop([tolerant()], cutters, [mill()]), 14) == [expected]
  }
}

// The tolerant job needs cutters on days 3 and 13, and the fussy one on day 5. Only cutter 3 fits
// both.
fn two_jobs_and_two_spares(product: Product) -> Outlook {
  cutters = [issued(1, tolerant(), 7), issued(2, fussy(), 5), sharp(3, 12), away(4, 12, date_of(2))]
  workshop([tolerant(), fussy()], cutters, [product])
}

test "a forecast doesn't stop one job so that another can run later" {
  outlook = two_jobs_and_two_spares(mill())
  expect forecast_for(outlook, 14) == ["1 of 2, out on day 13", "1 of 1"]
  [new, reground] = forecast(outlook).sizes else panic("there are two sizes")
  expect new.diameter_mm == 12 and new.levels() == [(0, 1), (5, 0)]
  expect reground.diameter_mm == 11.8 and reground.levels() == [(0, 0), (2, 1), (3, 0)]
}

test "a plan doesn't stop one job so that another can run later" {
  result = plan(two_jobs_and_two_spares(mill(is_offered: false)))
  expect result.schedule() == ["cutter 4 to job 1 on day 3", "cutter 3 to job 2 on day 5"]
  expect result.cost == 0
  expect result.jobs.map(job => job.summary()) == ["1 of 2, out on day 13", "1 of 1"]
}

test "a job that has run out gets its cutter on the day that it's back, whatever the horizon" {
  outlook = workshop([tolerant()], [away(1, 12, date_of(2))], [mill(is_offered: false)], days: 15)
  result = plan(outlook)
  expect result.schedule() == ["cutter 1 to job 1 on day 2"]
  expect plan(Outlook { ..outlook, days: 9 }).issues == result.issues
  expect result.jobs.map(job => job.summary()) == ["1 of 2, out on day 0"]
  expect forecast_for(outlook, 15) == ["1 of 2, out on day 0"]
  [reground] = forecast(outlook).sizes else panic("there's one size")
  expect reground.diameter_mm == 11.8 and reground.levels() == [(0, 0)]
}

test "a job that has run out takes its cutters in the order that they come, as it needs them" {
  product = Product { ..mill(is_offered: false), regrind_days: 5 }
  result = plan(workshop([tolerant()], [away(1, 12, date_of(2)), worn(2, 12)], [product], days: 25))
  expect result.regrind_batches.flat_map(batch => batch.cutters.map(line => line.cutter_id)) == [2]
  expect result.cost == 15
  expect result.schedule() == ["cutter 1 to job 1 on day 2", "cutter 2 to job 1 on day 10"]
  expect result.jobs.map(job => job.summary()) == ["2 of 3, out on day 0"]
}

// ## Orders

fn Plan.drawn(self) -> List<Text> {
  @from_orders.map(line => "{line.quantity} of order {line.order_id} to job {line.job_id.value}")
}

test "cutters on order aren't usable yet, but reach the shelf on their day and meet needs" {
  cutters = [issued(1, tolerant(), 0), sharp(2, 12)]
  outlook = workshop([tolerant()], cutters, [mill()], days: 21, orders: [order(1, 1, date_of(14))])
  [pool] = forecast(outlook).sizes else panic("there's one size")
  expect (pool.sharp, pool.in_use, pool.on_order, pool.usable) == (1, 1, 1, 2)
  expect pool.levels() == [(0, 1), (10, 0), (14, 1), (20, 0)]
  result = plan(outlook)
  expect result.cost == 0 and result.drawn() == ["1 of order 1 to job 1"]
}

test "a plan buys rather than wait for an order, unless there's nothing to buy" {
  cutters = [issued(1, tolerant(), 0), sharp(2, 12)]
  var outlook =
    workshop([tolerant()], cutters, [mill()], days: 21, orders: [order(1, 1, date_of(25))])
  expect forecast_for(outlook, 21) == ["1 of 2, out on day 20"]
  buying = plan(outlook)
  expect buying.purchases.map(line => line.quantity) == [1] and buying.drawn() == []
  expect buying.jobs[0].summary() == "2 of 2"

  for _, edit product in outlook.products { product.is_offered = false }
  waiting = plan(outlook)
  expect waiting.purchases.is_empty() and waiting.drawn() == ["1 of order 1 to job 1"]
  expect waiting.jobs[0].summary() == "1 of 2, out on day 20"
}

test "an order that's due today counts for today, and an overdue one for tomorrow" {
  (due_in, expected) = each((0, "1 of 1"), (-1, "0 of 1, out on day 0"))
  outlook = workshop([tolerant()], [], [mill()], 10, [order(1, 1, date_of(due_in))])
  expect forecast_for(outlook, 10) == [expected]
  result = plan(outlook)
  expect result.purchases.is_empty() and result.drawn() == ["1 of order 1 to job 1"]
  expect result.jobs[0].summary() == expected
}

test "an order goes to the job that only it suits, and any more of it saves a regrind" {
  cutters = [
    issued(1, tolerant(), 5),
    issued(2, fussy(), 5),
    issued(3, fussy(), 5),
    worn(4, 12),
    worn(5, 12),
  ]
  var outlook = workshop([tolerant(), fussy()], cutters, [mill()], 16, [order(1, 1, date_of(14))])
  one = plan(outlook)
  expect one.schedule() == ["cutter 4 to job 1 on day 5", "cutter 5 to job 1 on day 15"]
  expect one.cost == 30 and one.purchases.is_empty() and one.drawn() == ["1 of order 1 to job 2"]

  outlook.orders = [order(1, 2, date_of(14))]
  two = plan(outlook)
  expect two.cost == 15 and two.hold.map(line => "{line.reason}") == ["not_needed"]
  expect two.drawn() == ["1 of order 1 to job 1", "1 of order 1 to job 2"]
}

test "in a tie, an order comes after a cutter that's away, and before a free regrind or purchase" {
  free = Product { ..mill(), price: 0, regrind_price: 0, lead_days: 0 }
  cutters = [issued(1, tolerant(), 0), worn(2, 12), away(3, 12, date_of(8))]
  var outlook = workshop([tolerant()], cutters, [free], 14, [order(1, 1, date_of(5))])
  expect plan(outlook).schedule() == ["cutter 3 to job 1 on day 10"]
  expect plan(Outlook { ..outlook, orders: [] }).schedule() == ["cutter 2 to job 1 on day 10"]

  _ = outlook.cutters.pop()
  expect plan(outlook).drawn() == ["1 of order 1 to job 1"]
}

test "an order that no active job could use doesn't settle a tie, or move a purchase" {
  free = Product { ..mill(), regrind_price: 0, lead_days: 1 }
  drill = Product { ..end_mill(2), family: "drill" }
  jobs = [slotting(1, 11, 12, 28), slotting(2, 11.6, 12, 28), slotting(3, 11.6, 12, 25)]
  var outlook = workshop(jobs, [sharp(1, 12), worn(3, 11.6)], [free, drill], days: 13)
  for day in [2, 4, 5, 6, 7, 8, 9] { outlook.cutters.push(away(day, 12, date_of(day))) }
  with_drills = Outlook { ..outlook, orders: [order(1, 1, date_of(5), drill)] }
  expect plan(with_drills).purchases == plan(outlook).purchases
}

// ## Lead times

fn Plan.shopping(self) -> List<Text> {
  @purchases.map(line => {
    days = "for day {day_of(line.needed_on)}, on day {day_of(line.arrives_on)}"
    "{line.quantity} of product {line.product_id.value} {days}"
  })
}

fn other_mill(price: Price, lead_days: LeadDays) -> Product {
  Product { ..mill(), id: end_mill(2).id, price, lead_days }
}

test "a cutter in stock bridges the wait for a new one" {
  result = plan(workshop([tolerant()], [issued(1, tolerant(), 0), sharp(2, 12)], [mill()], 21))
  expect result.schedule() == ["cutter 2 to job 1 on day 10"]
  expect result.shopping() == ["1 of product 1 for day 20, on day 14"] and result.cost == 60
}

test "a job buys a dearer, quicker product for an early need, and a cheaper one for the rest" {
  result = plan(workshop([tolerant()], [issued(1, tolerant(), 5)], [mill(), other_mill(90, 3)], 21))
  expect result.shopping()
    == ["1 of product 2 for day 5, on day 3", "1 of product 1 for day 15, on day 14"]
  expect result.cost == 150 and result.jobs[0].summary() == "2 of 2"
}

test "of two that cost the same, the lower price wins where it's on time, and then the quicker" {
  job = slotting(1, 11.6, 12)  // Both products cost it 90 for three uses.
  catalog = [mill(), Product { ..other_mill(70, 3), regrind_price: 10 }]
  expect plan(workshop([job], [issued(1, job, 5)], catalog, 21)).shopping()
    == ["1 of product 2 for day 5, on day 3", "1 of product 1 for day 15, on day 14"]
  expect plan(workshop([job], [issued(1, job, 5)], [mill(), other_mill(60, 3)], 21)).shopping()
    == ["2 of product 2 for day 5, on day 3"]
}

test "a job that runs out while it waits for new cutters still gets as many as it needs" {
  bare = plan(workshop([tolerant()], [], [mill()], 21))
  expect bare.shopping() == ["3 of product 1 for day 0, on day 14"] and bare.cost == 180
  expect bare.jobs[0].summary() == "1 of 3, out on day 0"

  helped = plan(workshop([tolerant()], [worn(1, 12)], [mill()], 21))
  expect helped.schedule() == ["cutter 1 to job 1 on day 2"]
  expect helped.shopping() == ["2 of product 1 for day 10, on day 14"] and helped.cost == 135
  expect helped.jobs[0].summary() == "2 of 3, out on day 0"
}

test "an unmet need takes the soonest cutter, and the cheaper of two that come together" {
  for (regrind_days, regrind_price, due_in, expected) in [
    (13, Price(99), 14, "regrind"),
    (14, 15, 14, "order"),
    (14, 15, 15, "regrind"),
    (14, 99, 15, "purchase"),
    (15, 0, 15, "purchase"),
  ] {
    catalog = [Product { ..mill(), regrind_days, regrind_price }]
    result =
      plan(workshop([tolerant()], [worn(1, 12)], catalog, 10, [order(1, 1, date_of(due_in))]))
    taken = result.regrind_batches.map(_ => Text("regrind"))
      + result.from_orders.map(_ => Text("order"))
      + result.purchases.map(_ => Text("purchase"))
    expect taken == [expected]
  }
}

test "a late cutter goes to the job that has no other, though the one that can buy needs it first" {
  small = slotting(2, 11, 11.8)
  cutters = [in_use(1, 11.8, small, date_of(-9)), worn(2, 12)]
  result = plan(workshop([tolerant(), small], cutters, [mill()], 2))
  expect result.schedule() == ["cutter 2 to job 2 on day 2"]
  expect result.shopping() == ["1 of product 1 for day 0, on day 14"]
}

// ## What waiting is worth
// Product 1 is slow, and product 2 is quick and dear.

fn quick() -> Product { other_mill(90, 3) }

fn smaller_mill(diameter: Diameter, lead_days: LeadDays) -> Product {
  Product { ..mill(), id: end_mill(3).id, diameter_mm: diameter, lead_days }
}

fn making(id: Int, parts_per_cutter: Parts) -> Job {
  Job { ..slotting(id, 11, 12), parts_per_cutter }
}

fn Plan.summaries(self) -> List<Text> { @jobs.map(job => job.summary()) }

test "a new job's plan doesn't ask again for what has just been ordered" {
  outlook = workshop([making(1, 100)], [], [mill(), quick()], 21)
  first = plan(outlook)
  expect first.shopping()
    == ["2 of product 2 for day 0, on day 3", "1 of product 1 for day 20, on day 14"]
  expect first.cost == 240 and first.summaries() == ["2 of 3, out on day 0"]

  second = plan(after_following(outlook, first))
  expect second.shopping() == [] and second.cost == 0 and second.jobs == first.jobs
  expect second.drawn() == ["2 of order 0 to job 1", "1 of order 1 to job 1"]
}

test "a busy new job's plan doesn't ask again for what has just been ordered" {
  outlook = workshop([slotting(1, 11, 12, parts_per_day: 100)], [], [mill(), quick()], 40)
  first = plan(outlook)
  expect first.shopping()
    == ["14 of product 2 for day 0, on day 3", "26 of product 1 for day 14, on day 14"]
  expect first.cost == 2820

  second = plan(after_following(outlook, first))
  expect second.shopping() == []
  expect second.drawn() == ["14 of order 0 to job 1", "26 of order 1 to job 1"]
}

test "a job that has run out doesn't pay for speed that it doesn't need" {
  result = plan(workshop([making(1, 200)], [worn(1, 12)], [mill(), quick()], 21))
  expect result.schedule() == ["cutter 1 to job 1 on day 2"]
  expect result.shopping() == ["1 of product 1 for day 20, on day 14"] and result.cost == 75
}

test "a regrind isn't kept from an idle job for a need that a new cutter would meet in time" {
  (idle, running) = (Job { ..making(1, 400), max_diameter_mm: 11.8 }, making(2, 200))
  catalog = [mill(), Product { ..smaller_mill(11.8, 28), is_offered: each(true, false) }]
  result = plan(workshop([idle, running], [issued(1, running, 0), worn(2, 12)], catalog, 30))
  expect result.schedule() == ["cutter 2 to job 1 on day 2"]
  expect result.shopping() == ["1 of product 1 for day 20, on day 14"] and result.cost == 75
  expect result.purchases[0].job_id == running.id
  expect result.summaries() == ["0 of 1, out on day 0", "1 of 1"]
}

test "an idle job waits for an order only if no new cutter would come sooner" {
  var outlook = workshop([making(1, 400)], [], [mill(), quick()], 21, [order(1, 1, date_of(3))])
  waiting = plan(outlook)
  expect waiting.shopping() == [] and waiting.drawn() == ["1 of order 1 to job 1"]

  outlook.orders[0].due_on = date_of(4)
  buying = plan(outlook)
  expect buying.shopping() == ["1 of product 2 for day 0, on day 3"] and buying.cost == 90
  expect buying.drawn() == []
}

test "an idle job gets the first order to come, if the second is in time for the other job" {
  jobs = [making(1, 400), making(2, 200)]
  orders = [order(1, 1, date_of(3), quick()), order(2, 1, date_of(14))]
  outlook = workshop(jobs, [issued(1, jobs[1], 0)], [mill(), quick()], 21, orders)
  result = plan(outlook)
  expect result.shopping() == []
  expect result.drawn() == ["1 of order 1 to job 1", "1 of order 2 to job 2"]
  expect result.summaries() == ["0 of 1, out on day 0", "1 of 1"] == forecast_for(outlook, 21)
  expect forecast(outlook).sizes.map(pool => pool.levels()) == [[(0, 0), (14, 1), (20, 0)]]
}

test "a running job isn't stopped so that an idle one can start sooner" {
  jobs = [making(1, 400), making(2, 100)]
  result = plan(workshop(jobs, [issued(1, jobs[1], 0), worn(2, 12)], [mill()], 21))
  expect result.schedule() == ["cutter 2 to job 2 on day 10"] and result.cost == 135
  expect result.shopping()
    == ["1 of product 1 for day 0, on day 14", "1 of product 1 for day 20, on day 14"]
  expect result.purchases.map(line => line.job_id.value) == [1, 2]
  expect result.summaries() == ["0 of 1, out on day 0", "2 of 2"]
}

test "once one of two jobs has been bought for, the cutter in stock stays with the other" {
  (large, small) = each((1, 2), (2, 1))
  jobs = [
    Job { ..making(large, 400), min_diameter_mm: 11.8 },
    Job { ..making(small, 400), max_diameter_mm: 11.8 },
  ].sorted_by(job => job.id.value)
  outlook = workshop(jobs, [sharp(1, 11.8)], [mill(), smaller_mill(11.6, 14)], 21)
  first = plan(outlook)
  ([issue], [purchase]) = (first.issues[..], first.purchases[..]) else panic("each job gets one")
  expect issue.on == date_of(0) and issue.job_id != purchase.job_id
  expect purchase.quantity == 1 and first.cost == 60

  second = plan(after_following(outlook, first))
  expect second.shopping() == [] and second.issues == first.issues
}
