import ../samples { away, date_of, in_use, march, sharp, slotting, workshop, worn }
import ./generator { Mixed }
import ./model { Outcome }

test "a job takes a cutter on each day that the last one runs out" {
  (slow, fast) = (slotting(1, 11, 12, parts_per_day: 40), slotting(2, 11, 12, parts_per_day: 250))
  outlook = workshop([slow, fast], [], days: 6)
  expect outlook.needs_of(slow) == [1, 0, 1, 0, 0, 1]
  expect outlook.needs_of(fast) == [3, 2, 3, 2, 3, 2]
}

test "a cutter in use counts for what it should have left" {
  (job, other) = (slotting(1, 11, 12, parts_per_day: 50), slotting(2, 11, 12))
  cutters = [in_use(1, 12, job, march(1)), in_use(2, 12, other, march(1))]
  var outlook = workshop([job, other], cutters, days: 3)
  expect outlook.needs_of(job) == [0, 0, 1]
  outlook.today = march(2)
  expect outlook.needs_of(job) == [0, 1, 0]
  outlook.today = march(30)
  expect outlook.needs_of(job) == [1, 0, 1]
}

type Rate = Int where 1 <= it <= 120
type DaysAgo = Int where 0 <= it <= 30

test "as days pass, the date on which any cutters in use run out doesn't move before it comes" (
  parts_per_day: Rate,
  issues: [DaysAgo?; 5],
) {
  job = slotting(1, 11, 12, parts_per_day)
  var outlook = workshop([job], [], days: 90)
  for id, issue in issues {
    if issue is some(days_ago) {
      outlook.cutters.push(in_use(id, 12, job, date_of(-days_ago)))
    }
  }

  // The horizon stays on the same date.
  last_day = outlook.needs_of(job).find_where(count => count > 0)
  for day in 1..=(last_day else 89) {
    (outlook.today, outlook.days) = (date_of(day), 90 - day)
    expect outlook.needs_of(job).find_where(count => count > 0) == last_day.map(it => it - day)
  }
}

test "a cutter is counted at the size it will have, from the day it will be here" {
  outlook = workshop([], [])
  for (cutter, expected) in [
    (sharp(1, 11.9), "11.900 on day 0"),
    (worn(1, 11.9), "11.700 on day 7"),
    (away(1, 11.9, march(4)), "11.700 on day 3"),
    (away(1, 11.9, march(1)), "11.700 on day 1"),
    (worn(1, 11.1), "never"),
    (in_use(1, 12, slotting(1, 11, 12), march(1)), "never"),
  ] {
    supply = outlook.supply_from(cutter)
    expect (supply.map(it => "{it.diameter} on day {it.ready_day}") else "never") == expected
  }
}

test "the one cutter that suits a fussy job is kept for it" {
  jobs = [slotting(1, 11, 12), slotting(2, 11.5, 11.5)]
  outlook = workshop(jobs, [sharp(1, 11.5), sharp(2, 12)], days: 1)
  allotments = outlook.allot(outlook.own_supplies())
  expect allotments.map(allotment => (allotment.job.id.value, allotment.supply.diameter.units))
    == [(1, 12_000), (2, 11_500)]
}

test "the cutter in stock goes to the job whose new ones would cost more" {
  jobs = [slotting(1, 11, 12), slotting(2, 12, 12)]
  outlook = workshop(jobs, [sharp(1, 12)], days: 1)
  supplies = outlook.purchases() + outlook.own_supplies()
  expect outlook.allot(supplies)
      .map(allotment => (allotment.job.id.value, allotment.supply.price()))
    == [(1, 60), (2, 0)]
}

test "any job needs what it would take if it were run a day at a time" (mixed: Mixed) {
  outlook = mixed.outlook()
  for job in outlook.jobs {
    days = model.days_of_need(outlook, job)
    expect outlook.needs_of(job)
      == List.filled_by(outlook.days, day => Size(days.count(it => it == day)))
  }
}

test "any workshop meets all the needs that it could, goes short latest, and then spends the least" (
  mixed: Mixed,
) {
  (outlook, may_buy) = (mixed.outlook(), each(true, false))
  allotments = outlook.allot(
    outlook.own_supplies()
      + outlook.ordered_supplies()
      + if may_buy { outlook.purchases() } else { [] }
  )

  var unmet = List<Int>(), days = List<List<Int>>()
  for job in outlook.jobs {
    own = allotments.filter(allotment => allotment.job.id == job.id)
    arrivals = own.flat_map(it => List.filled(it.count, Int(it.supply.ready_day))).sorted()
    unmet.append(model.days_unmet(model.days_of_need(outlook, job), arrivals))
    days.push(model.days_in_turn(outlook, job, arrivals))
  }

  prospects = model.prospects(outlook)
  expect unmet.sorted() == model.best_by_trial(outlook, prospects, may_buy).unmet
  expect outlook.coverage(allotments).sum(job => job.cutters_needed - job.cutters_on_time)
    == unmet.size
  cost = allotments.sum(allotment => {
    product = allotment.supply.product
    allotment.count * match allotment.supply.source {
      :shelf(_) | :grinder(_) | :order(_) => 0
      :regrind(_) => model.share_of(product.regrind_price, 1)
      :purchase(_) => model.cost_per_use(allotment.job, product)
    }
  })

  expect model.best_for(outlook, prospects, may_buy, days) == Outcome { unmet: [], cost }
}
