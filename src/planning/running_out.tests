// When jobs run out, and what a forecast and a plan each say of the same workshop.
import ../products { Product }
import ../samples { away, date_of, sharp, workshop, worn }
import ./forecast { forecast }
import ./outlook { Outlook }
import ./plan { plan }
import ./shorthand { forecast_for, fussy, issued, levels, mill, schedule, summaries, tolerant }

test "cutters that were issued together last as long as they would in turn" {
  cutters = List.filled_by(3, id => issued(id, tolerant(), 10))
  var outlook = workshop([tolerant()], cutters, [mill()], days: 20)
  expect forecast_for(outlook, 21) == ["0 of 1, out on day 20"]
  expect plan(outlook).purchases.is_empty()

  // What a returned one made is charged to the others.
  outlook.cutters[0] = outlook.cutters[0].after(:take_back(true), mill())
  expect forecast_for(outlook, 21) == ["0 of 2, out on day 10"]
}

test "a second cutter adds to what the first has left, which is never less than nothing" {
  for (first, second, expected) in [
    (9, 4, "0 of 1, out on day 11"),
    (30, 5, "0 of 1, out on day 5"),
    (5, 30, "0 of 1, out on day 5"),
  ] {
    cutters = [issued(1, tolerant(), first), issued(2, tolerant(), second)]
    expect forecast_for(workshop([tolerant()], cutters, [mill()]), 14) == [expected]
  }
}

// The tolerant job needs cutters on days 3 and 13, and the fussy one on day 5. Only cutter 3 fits
// both.
fn two_jobs_and_two_spares(product: Product) -> Outlook {
  cutters = [issued(1, tolerant(), 7), issued(2, fussy(), 5), sharp(3, 12), away(4, 12, date_of(2))]
  workshop([tolerant(), fussy()], cutters, [product])
}

test "a forecast doesn't stop one job so that another can run later" {
  outlook = two_jobs_and_two_spares(mill())
  expect forecast_for(outlook, 14) == ["1 of 2, out on day 13", "1 of 1"]
  [new, reground] = forecast(outlook).sizes else panic("there are two sizes")
  expect new.diameter_mm == 12 and levels(new) == [(0, 1), (5, 0)]
  expect reground.diameter_mm == 11.8 and levels(reground) == [(0, 0), (2, 1), (3, 0)]
}

test "a plan doesn't stop one job so that another can run later" {
  result = plan(two_jobs_and_two_spares(mill(is_offered: false)))
  expect schedule(result) == ["cutter 4 to job 1 on day 3", "cutter 3 to job 2 on day 5"]
  expect result.cost == 0
  expect summaries(result) == ["1 of 2, out on day 13", "1 of 1"]
}

test "a job that has run out gets its cutter on the day that it's back, whatever the horizon" {
  outlook = workshop([tolerant()], [away(1, 12, date_of(2))], [mill(is_offered: false)], days: 15)
  result = plan(outlook)
  expect schedule(result) == ["cutter 1 to job 1 on day 2"]
  expect plan(Outlook { ..outlook, days: 9 }).issues == result.issues
  expect summaries(result) == ["1 of 2, out on day 0"]
  expect forecast_for(outlook, 15) == ["1 of 2, out on day 0"]
  [reground] = forecast(outlook).sizes else panic("there's one size")
  expect reground.diameter_mm == 11.8 and levels(reground) == [(0, 0)]
}

test "a job that has run out takes its cutters in the order that they come, as it needs them" {
  product = Product { ..mill(is_offered: false), regrind_days: 5 }
  result = plan(workshop([tolerant()], [away(1, 12, date_of(2)), worn(2, 12)], [product], days: 25))
  expect result.regrind_batches.flat_map(batch => batch.cutters.map(line => line.cutter_id)) == [2]
  expect result.cost == 15
  expect schedule(result) == ["cutter 1 to job 1 on day 2", "cutter 2 to job 1 on day 10"]
  expect summaries(result) == ["2 of 3, out on day 0"]
}
