import ../samples { date_of, in_use, march, slotting, workshop }
import ./generator { Mixed }
import ./model

test "a job takes a cutter on each day that the last one runs out" {
  (slow, fast) = (slotting(1, 11, 12, parts_per_day: 40), slotting(2, 11, 12, parts_per_day: 250))
  outlook = workshop([slow, fast], [], days: 6)
  expect needs_of(outlook, slow) == [1, 0, 1, 0, 0, 1]
  expect needs_of(outlook, fast) == [3, 2, 3, 2, 3, 2]
}

test "a cutter in use counts for what it should have left" {
  (job, other) = (slotting(1, 11, 12, parts_per_day: 50), slotting(2, 11, 12))
  cutters = [in_use(1, 12, job, march(1)), in_use(2, 12, other, march(1))]
  var outlook = workshop([job, other], cutters, days: 3)
  expect needs_of(outlook, job) == [0, 0, 1]
  outlook.today = march(2)
  expect needs_of(outlook, job) == [0, 1, 0]
  outlook.today = march(30)
  expect needs_of(outlook, job) == [1, 0, 1]
}

type Rate = Int where 1 <= it <= 120
type DaysAgo = Int where 0 <= it <= 30

test "as days pass, the date on which any cutters in use run out doesn't move before it comes" (
  parts_per_day: Rate,
  issues: [DaysAgo?; 5],
) {
  job = slotting(1, 11, 12, parts_per_day)
  var outlook = workshop([job], [], days: 90)
  for id, issue in issues {
    if issue is some(days_ago) {
      outlook.cutters.push(in_use(id, 12, job, date_of(-days_ago)))
    }
  }

  // The horizon stays on the same date.
  last_day = needs_of(outlook, job).find_where(count => count > 0)
  for day in 1..=(last_day else 89) {
    (outlook.today, outlook.days) = (date_of(day), 90 - day)
    expect needs_of(outlook, job).find_where(count => count > 0) == last_day.map(it => it - day)
  }
}

test "any job needs what it would take if it were run a day at a time" (mixed: Mixed) {
  outlook = mixed.outlook()
  for job in outlook.jobs {
    days = model.days_of_need(outlook, job)
    expect needs_of(outlook, job)
      == List.filled_by(outlook.days, day => Size(days.count(it => it == day)))
  }
}
