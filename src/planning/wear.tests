import ../jobs { Parts }
import ../samples { march, slotting }

fn stint(parts_per_day: Parts, is_active: Bool, until: Int) -> Stint {
  Job { ..slotting(1, 11, 12, parts_per_day), is_active }.stint_until(march(until))
}

// From March 1 to 6, for a job that now makes 10 a day.
fn made(stints: [Stint]) -> List<Int> { made_by_day(slotting(1, 11, 12), stints, march(7), -6) }

test "a day goes by the rate at its end, unless the job was stopped throughout" {
  expect made([]) == [10, 10, 10, 10, 10, 10]
  expect made([stint(5, true, 3), stint(2000, true, 3)]) == [5, 5, 10, 10, 10, 10]
  expect made([stint(5, true, 2), stint(7, false, 4), stint(8, false, 5)]) == [5, 7, 0, 0, 10, 10]
  expect made([stint(5, false, 3), stint(5, true, 3), stint(5, false, 7)]) == [0, 0, 5, 0, 0, 0]
}

test "a change that another server dated too late counts from its date, with any made after it" {
  expect made([stint(5, true, 31)]) == [5, 5, 5, 5, 5, 5]
  expect made([stint(5, false, 4), stint(7, true, 3)]) == [0, 0, 0, 10, 10, 10]
}
