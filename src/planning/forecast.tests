import ../samples { away, date_of, in_use, march, sharp, slotting, workshop, worn }
import ./allotting { Allotment, allot }
import ./coverage { Coverage }
import ./generator { Mixed }
import ./model { Prospect }
import ./shorthand { levels }
import ./supply { ordered_supplies, own_supplies }

fn Pool.counts(self) -> Text {
  "{@diameter_mm}: {@sharp} sharp, {@in_use} in use, {@away} away, {@worn} worn, {@usable} usable"
}

test "a size's pool includes the cutters that will come back at that size" {
  job = slotting(1, 11.8, 12)
  cutters = [
    sharp(1, 11.8),
    away(2, 12, march(8)),
    worn(3, 12),
    in_use(4, 12, job, march(1)),
    away(5, 11.8, march(8)),
    worn(6, 11),
  ]
  expect forecast(workshop([job], cutters)).sizes.map(pool => pool.counts()) == [
    "12.000: 0 sharp, 1 in use, 0 away, 0 worn, 1 usable",
    "11.800: 1 sharp, 0 in use, 1 away, 1 worn, 2 usable",
    "11.600: 0 sharp, 0 in use, 1 away, 0 worn, 0 usable",
  ]
}

test "the shelf falls as a job takes cutters, and rises as they come back" {
  job = slotting(1, 11.8, 12, parts_per_day: 25)  // It takes one on days 0, 4, 8 and 12.
  result = forecast(workshop([job], [sharp(1, 11.8), sharp(2, 11.8), away(3, 12, march(7))]))
  expect levels(result.sizes[0]) == [(0, 1), (4, 0), (6, 1), (8, 0)]
  expect result.jobs
    == [Coverage { job_id: job.id, cutters_needed: 4, cutters_on_time: 3, runs_out_on: march(13) }]
}

test "a cutter that comes back too late doesn't hide a shortage" {
  result =
    forecast(workshop([slotting(1, 11, 12, parts_per_day: 1)], [away(1, 12, march(each(2, 31)))]))
  expect result.jobs[0].runs_out_on == march(1)
  expect levels(result.sizes[0]) == [(0, 0)]
}

test "two jobs that share a size share its shortage" {
  jobs = [slotting(1, 11, 12, parts_per_day: 25), slotting(2, 11, 12, parts_per_day: 20)]
  result = forecast(workshop(jobs, [sharp(1, 12), sharp(2, 12), sharp(3, 12)]))
  expect result.jobs.map(job => job.runs_out_on) == [march(9), march(6)]
}

// ## Generated workshops

fn Pool.holds(self, prospect: Prospect) -> Bool {
  @family == prospect.product.family and @diameter_mm == prospect.size
}

test "any forecast counts each cutter once, in the pool of the size that it will have" (
  mixed: Mixed,
) {
  outlook = mixed.each_outlook()
  (sizes, prospects) = (forecast(outlook).sizes, model.prospects(outlook))
  working = outlook.cutters.filter(cutter => cutter.state == :in_use)
  expect sizes.sum(pool => pool.sharp + pool.in_use + pool.away + pool.worn + pool.on_order)
    == prospects.size + working.size
  expect sizes.map(pool => (copy pool.family, -pool.diameter_mm.units)).is_sorted()
  for pool in sizes {
    expected = prospects.filter(prospect => pool.holds(prospect))
    members = expected.filter_map(prospect => prospect.cutter) + working.filter(cutter => {
      outlook.products[cutter.product_id].family == pool.family
        and cutter.diameter_mm == pool.diameter_mm
    })

    expect members.size + pool.on_order > 0
    expect pool.on_order == expected.count(prospect => prospect.cutter is none)
    expect pool.sharp == members.count(cutter => cutter.state == :in_stock and not cutter.is_worn)
    expect pool.worn == members.count(cutter => cutter.state == :in_stock and cutter.is_worn)
    expect pool.in_use == members.count(cutter => cutter.state == :in_use)
    expect pool.away == members.count(cutter => cutter.state == :away)

    takers = outlook.jobs.filter(job => model.takes(job, pool.family, pool.diameter_mm))
    expect pool.job_ids == takers.map(job => job.id)
    expect pool.usable == if takers.is_empty() { 0 } else { members.size - pool.worn }
  }
}

fn allotments_in(outlook: Outlook) -> List<Allotment> {
  supplies = own_supplies(outlook) + ordered_supplies(outlook)
  allot(outlook, supplies.filter(supply => supply.source is not :regrind(_)))
}

test "any shelf holds the cutters that have come and not yet gone, so it's never below zero" (
  mixed: Mixed,
) {
  outlook = mixed.each_outlook()
  coming = model.prospects(outlook).filter(prospect => not prospect.needs_sending())

  // Several ways to share them out may be equally good, so this takes the code's choice.
  allotments = allotments_in(outlook)
  result = forecast(outlook)
  var issued = List<(Prospect, Int)>()
  for index, job in outlook.jobs {
    own = allotments
      .filter(allotment => allotment.job.id == job.id)
      .sorted_by(allotment => (allotment.supply.ready_day, allotment.scheduled_day))
    given = own.filter_map(it => match it.supply.source {
      :order(order) => model.prospect_on(outlook, order)
      else => model.prospect_of(outlook, try it.supply.cutter())
    })

    days = if result.jobs[index].runs_out_on is none {
      own.map(allotment => Int(allotment.scheduled_day))
    } else {
      model.days_in_turn(outlook, job, given.map(prospect => prospect.day))
    }

    for turn, prospect in given { issued.push((prospect, days[turn])) }
  }

  for pool in result.sizes {
    var levels = List<Level>()
    for day in 0..outlook.days {
      cutters = coming.count(prospect => pool.holds(prospect) and prospect.day <= day)
        - issued.count(((prospect, on)) => pool.holds(prospect) and max(prospect.day, on) <= day)
      if levels.last()?.cutters != cutters { levels.push(Level { on: date_of(day), cutters }) }
    }

    expect pool.shelf == levels
  }
}

test "any forecast shows just the shortages that no way of sharing would avoid" (mixed: Mixed) {
  outlook = mixed.each_outlook()
  result = forecast(outlook)
  coming = model.prospects(outlook).filter(prospect => not prospect.needs_sending())
  unmet = model.best_by_trial(outlook, coming, may_buy: false).unmet
  expect result.jobs.sum(job => job.cutters_needed - job.cutters_on_time) == unmet.size
  expect result.jobs.filter_map(job => job.runs_out_on).min()
    == unmet.first().map(day => date_of(day))
  for index, job in outlook.jobs {
    (coverage, days) = (result.jobs[index], model.days_of_need(outlook, job))
    expect coverage.job_id == job.id and coverage.cutters_needed == days.size
    if coverage.runs_out_on is some(date) {
      expect days[..=coverage.cutters_on_time].any(day => date_of(day) == date)
    } else {
      expect coverage.cutters_on_time == days.size
    }
  }
}

test "no forecast keeps a job waiting for longer than the other needs make it" (mixed: Mixed) {
  outlook = mixed.each_outlook()
  allotments = allotments_in(outlook)
  days = outlook.jobs.map(job => {
    own = allotments.filter(allotment => allotment.job.id == job.id)
    model.days_in_turn(outlook, job, own.map(it => Int(it.supply.ready_day)).sorted())
  })

  coming = model.prospects(outlook).filter(prospect => not prospect.needs_sending())
  expect not model.could_be_sooner(outlook, coming, may_buy: false, days)
}
