import ../samples { away, in_use, march, sharp, slotting, workshop, worn }
import ./generator { Mixed }
import ./model { Outcome }

test "a cutter is counted at the size it will have, from the day it will be here" {
  outlook = workshop([], [])
  for (cutter, expected) in [
    (sharp(1, 11.9), "11.900 on day 0"),
    (worn(1, 11.9), "11.700 on day 7"),
    (away(1, 11.9, march(4)), "11.700 on day 3"),
    (away(1, 11.9, march(1)), "11.700 on day 1"),
    (worn(1, 11.1), "never"),
    (in_use(1, 12, slotting(1, 11, 12), march(1)), "never"),
  ] {
    supply = outlook.supply_from(cutter)
    expect (supply.map(it => "{it.diameter} on day {it.ready_day}") else "never") == expected
  }
}

test "the one cutter that suits a fussy job is kept for it" {
  jobs = [slotting(1, 11, 12), slotting(2, 11.5, 11.5)]
  outlook = workshop(jobs, [sharp(1, 11.5), sharp(2, 12)], days: 1)
  allotments = outlook.allot(outlook.own_supplies())
  expect allotments.map(allotment => (allotment.job.id.value, allotment.supply.diameter.units))
    == [(1, 12_000), (2, 11_500)]
}

test "the cutter in stock goes to the job whose new ones would cost more" {
  jobs = [slotting(1, 11, 12), slotting(2, 12, 12)]
  outlook = workshop(jobs, [sharp(1, 12)], days: 1)
  supplies = outlook.purchases() + outlook.own_supplies()
  expect outlook.allot(supplies)
      .map(allotment => (allotment.job.id.value, allotment.supply.price()))
    == [(1, 60), (2, 0)]
}

test "any workshop meets all the needs that it could, goes short latest, and then spends the least" (
  mixed: Mixed,
) {
  (outlook, may_buy) = (mixed.outlook(), each(true, false))
  allotments = outlook.allot(
    outlook.own_supplies()
      + outlook.ordered_supplies()
      + if may_buy { outlook.purchases() } else { [] }
  )

  var unmet = List<Int>(), days = List<List<Int>>()
  for job in outlook.jobs {
    own = allotments.filter(allotment => allotment.job.id == job.id)
    arrivals = own.flat_map(it => List.filled(it.count, Int(it.supply.ready_day))).sorted()
    unmet.append(model.days_unmet(model.days_of_need(outlook, job), arrivals))
    days.push(model.days_in_turn(outlook, job, arrivals))
  }

  prospects = model.prospects(outlook)
  expect unmet.sorted() == model.best_by_trial(outlook, prospects, may_buy).unmet
  expect outlook.coverage(allotments).sum(job => job.cutters_needed - job.cutters_on_time)
    == unmet.size
  cost = allotments.sum(allotment => {
    product = allotment.supply.product
    allotment.count * match allotment.supply.source {
      :shelf(_) | :grinder(_) | :order(_) => 0
      :regrind(_) => model.share_of(product.regrind_price, 1)
      :purchase(_) => model.cost_per_use(allotment.job, product)
    }
  })

  expect model.best_for(outlook, prospects, may_buy, days) == Outcome { unmet: [], cost }
}
