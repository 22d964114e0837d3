import ../samples { sharp, slotting, workshop }
import ./allotting { allot }
import ./coverage { coverage }
import ./generator { Mixed }
import ./model { Outcome }
import ./supply { new_supplies, ordered_supplies, own_supplies }

test "the one cutter that suits a fussy job is kept for it" {
  jobs = [slotting(1, 11, 12), slotting(2, 11.5, 11.5)]
  outlook = workshop(jobs, [sharp(1, 11.5), sharp(2, 12)], days: 1)
  allotments = allot(outlook, own_supplies(outlook))
  expect allotments.map(allotment => (allotment.job.id.value, allotment.supply.diameter.units))
    == [(1, 12_000), (2, 11_500)]
}

test "the cutter in stock goes to the job whose new ones would cost more" {
  jobs = [slotting(1, 11, 12), slotting(2, 12, 12)]
  outlook = workshop(jobs, [sharp(1, 12)], days: 1)
  supplies = new_supplies(outlook) + own_supplies(outlook)
  expect allot(outlook, supplies)
      .map(allotment => (allotment.job.id.value, allotment.supply.price()))
    == [(1, 60), (2, 0)]
}

test "any workshop meets all the needs that it could, goes short latest, and then spends the least" (
  mixed: Mixed,
) {
  (outlook, may_buy) = (mixed.outlook(), each(true, false))
  allotments = allot(
    outlook,
    own_supplies(outlook)
      + ordered_supplies(outlook)
      + if may_buy { new_supplies(outlook) } else { [] },
  )

  var unmet = List<Int>(), days = List<List<Int>>()
  for job in outlook.jobs {
    own = allotments.filter(allotment => allotment.job.id == job.id)
    arrivals = own.flat_map(it => List.filled(it.count, Int(it.supply.ready_day))).sorted()
    unmet.append(model.days_unmet(model.days_of_need(outlook, job), arrivals))
    days.push(model.days_in_turn(outlook, job, arrivals))
  }

  prospects = model.prospects(outlook)
  expect unmet.sorted() == model.best_by_trial(outlook, prospects, may_buy).unmet
  expect coverage(outlook, allotments).sum(job => job.cutters_needed - job.cutters_on_time)
    == unmet.size
  cost = allotments.sum(allotment => {
    product = allotment.supply.product
    allotment.count * match allotment.supply.source {
      :shelf(_) | :grinder(_) | :order(_) => 0
      :regrind(_) => model.share_of(product.regrind_price, 1)
      :purchase(_) => model.cost_per_use(allotment.job, product)
    }
  })

  expect model.best_for(outlook, prospects, may_buy, days) == Outcome { unmet: [], cost }
}
