// What forecasts and plans make of cutters that are on order.
import ../samples { date_of, order, sharp, workshop, worn }
import ./forecast { forecast }
import ./plan { plan }
import ./shorthand { drawn, forecast_for, fussy, issued, levels, mill, schedule, summary, tolerant }

test "cutters on order aren't usable yet, but reach the shelf on their day and meet needs" {
  cutters = [issued(1, tolerant(), 0), sharp(2, 12)]
  outlook = workshop([tolerant()], cutters, [mill()], days: 21, orders: [order(1, 1, date_of(14))])
  [pool] = forecast(outlook).sizes else panic("there's one size")
  expect (pool.sharp, pool.in_use, pool.on_order, pool.usable) == (1, 1, 1, 2)
  expect levels(pool) == [(0, 1), (10, 0), (14, 1), (20, 0)]
  result = plan(outlook)
  expect result.cost == 0 and drawn(result) == ["1 of order 1 to job 1"]
}

test "a plan buys rather than wait for an order, unless there's nothing to buy" {
  cutters = [issued(1, tolerant(), 0), sharp(2, 12)]
  var outlook =
    workshop([tolerant()], cutters, [mill()], days: 21, orders: [order(1, 1, date_of(25))])
  expect forecast_for(outlook, 21) == ["1 of 2, out on day 20"]
  buying = plan(outlook)
  expect buying.purchases.map(line => line.quantity) == [1] and drawn(buying) == []
  expect summary(buying.jobs[0]) == "2 of 2"

  for _, edit product in outlook.products { product.is_offered = false }
  waiting = plan(outlook)
  expect waiting.purchases.is_empty() and drawn(waiting) == ["1 of order 1 to job 1"]
  expect summary(waiting.jobs[0]) == "1 of 2, out on day 20"
}

test "an order that's due today counts for today, and an overdue one for tomorrow" {
  (due_in, expected) = each((0, "1 of 1"), (-1, "0 of 1, out on day 0"))
  outlook = workshop([tolerant()], [], [mill()], 10, [order(1, 1, date_of(due_in))])
  expect forecast_for(outlook, 10) == [expected]
  result = plan(outlook)
  expect result.purchases.is_empty() and drawn(result) == ["1 of order 1 to job 1"]
  expect summary(result.jobs[0]) == expected
}

test "an order goes to the job that only it suits, and any more of it saves a regrind" {
  cutters = [
    issued(1, tolerant(), 5),
    issued(2, fussy(), 5),
    issued(3, fussy(), 5),
    worn(4, 12),
    worn(5, 12),
  ]
  var outlook = workshop([tolerant(), fussy()], cutters, [mill()], 16, [order(1, 1, date_of(14))])
  one = plan(outlook)
  expect schedule(one) == ["cutter 4 to job 1 on day 5", "cutter 5 to job 1 on day 15"]
  expect one.cost == 30 and one.purchases.is_empty() and drawn(one) == ["1 of order 1 to job 2"]

  outlook.orders = [order(1, 2, date_of(14))]
  two = plan(outlook)
  expect two.cost == 15 and two.hold.map(line => "{line.reason}") == ["not_needed"]
  expect drawn(two) == ["1 of order 1 to job 1", "1 of order 1 to job 2"]
}
