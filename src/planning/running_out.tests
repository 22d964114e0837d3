// When jobs run out, and what a forecast and a plan each say of the same workshop.
import time
import ../jobs { Job }
import ../lifecycle { Cutter }
import ../products { Product }
import ../samples { end_mill, in_use, slotting, workshop }
import ./forecast { forecast }
import ./generated { date_of }
import ./outlook { Coverage, Days, Outlook }
import ./plan { plan }

// A cutter lasts each of these ten days.
fn tolerant() -> Job { slotting(1, 11, 12) }

fn mill() -> Product { Product { ..end_mill(), regrind_days: 2 } }

fn issued(id: Int, job: Job, days_ago: Int) -> Cutter { in_use(id, 12, job, date_of(-days_ago)) }

fn Coverage.summary(self) -> Text {
  ending = @runs_out_on.map(date => ", out on day {time.days_between(date_of(0), date)}") else ""
  "{@cutters_on_time} of {@cutters_needed}{ending}"
}

fn forecast_for(outlook: Outlook, days: Days) -> List<Text> {
  forecast(Outlook { ..outlook, days }).jobs.map(job => job.summary())
}

test "cutters that were issued together last as long as they would in turn" {
  cutters = List.filled_by(3, id => issued(id, tolerant(), 10))
  var outlook = workshop([tolerant()], cutters, [mill()], days: 20)
  expect forecast_for(outlook, 21) == ["0 of 1, out on day 20"]
  expect plan(outlook).purchases.is_empty()

  // What a returned one made is charged to the others.
  outlook.cutters[0] = outlook.cutters[0].after(:take_back(true), mill())
  expect forecast_for(outlook, 21) == ["0 of 2, out on day 10"]
}

test "a second cutter adds to what the first has left, which is never less than nothing" {
  for (first, second, expected) in [
    (9, 4, "0 of 1, out on day 11"),
    (30, 5, "0 of 1, out on day 5"),
    (5, 30, "0 of 1, out on day 5"),
  ] {
    cutters = [issued(1, tolerant(), first), issued(2, tolerant(), second)]
    expect forecast_for(workshop([tolerant()], cutters, [mill()]), 14) == [expected]
  }
}
