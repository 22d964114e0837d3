// What a workshop's jobs will need in the coming days, and where sharp cutters could come from. The
// forecast and the plan are both worked out from this.
import json { Json }
import time { Date }
import server/row_ids { Id }
import ../access { Jobs, Products }
import ../jobs { ActiveJob, Job, Stint, StoppedJob }
import ../lifecycle { Cutter, can_use, misfit }
import ../orders { Order }
import ../products { Product }
import ../units { Diameter }
import ./demand { cutters_needed, needed_on, needs_of }
import ./horizon { Days }
import ./matching { Offer, Share }
import ./ranking
import ./schedule
import ./supply { PoolSize, Supply, takers_of, vouches_for }

part proofs/outlook

// A workshop at one moment, and how far to look ahead. Today is day 0.
pub data Outlook {
  today: Date,
  days: Days,
  jobs: List<ActiveJob>,                    // oldest first
  stopped_jobs: Map<Id<Jobs>, StoppedJob>,  // They only bear on which cutters are replaced.
  cutters: List<Cutter>,
  orders: List<Order>,                   // those with any outstanding
  products: Map<Id<Products>, Product>,  // of its cutters and orders, and what its jobs could buy
  stints: Map<Id<Jobs>, List<Stint>>,    // oldest first, back to each job's oldest cutter in use
}

// What's loaded of a workshop, before it has a horizon.
pub data Rows {
  today: Date,
  jobs: List<Job>,
  cutters: List<Cutter>,
  orders: List<Order>,
  products: List<Product>,
  stints: List<Stint>,
}

// With no `days`, it has the default horizon.
pub fn Outlook.new(rows: Rows, days: Days?) -> Outlook {
  jobs = rows.jobs.filter_map(job => ActiveJob.of(job))
  products = Map.of(rows.products, product => (product.id, copy product))
  var stopped_jobs = Map<Id<Jobs>, StoppedJob>()
  for job in rows.jobs {
    if not job.is_active { stopped_jobs[job.id] = job }
  }

  Outlook {
    today: rows.today,
    days: days else horizon.default_days(jobs, rows.cutters, products),
    jobs,
    stopped_jobs,
    cutters: rows.cutters,
    orders: rows.orders,
    products,
    stints: rows.stints.group_by(stint => stint.job_id),
  }
}

// They're primary keys, so this is true of whatever is loaded.
pub spec fn Outlook.has_unique_ids(self) -> Bool {
  @cutters.all_distinct(cutter => cutter.id) and @jobs.all_distinct(job => job.id)
}

pub fn Outlook.date(self, day: Int) -> Date {
  claim time.days_between(@today, result) == day

  units.day_after(@today, day)
}

pub fn Outlook.product_of(self, cutter: Cutter) -> read Product {
  @products.get(cutter.product_id) else panic("a cutter's product is loaded with it")
}

// Returns one of the workshop's jobs, active or stopped.
pub fn Outlook.job(self, id: Id<Jobs>) -> read Job {
  if @stopped_jobs.get(id) is some(job) { return job }
  @jobs.first_where(job => job.id == id) else panic("all of a workshop's jobs are loaded")
}

// `count` cutters from `supply` are there for `job` by `day`, which is one of its scheduled days.
pub data Allotment {
  supply: Supply,
  job: Job,
  day: Size,
  count: Size,
  wanted_on: Size,  // the need that the first is taken for, which is `day` unless the job runs out
}

pub fn Allotment.issue_day(self) -> Size { max(@wanted_on, @supply.ready_day) }

pub spec fn Outlook.allows(self, allotment: Allotment) -> Bool {
  vouches_for(self, allotment.supply)
    and allotment.count > 0
    and @jobs.has(allotment.job)
    and can_use(allotment.job, allotment.supply.product.family, allotment.supply.diameter)
}

pub spec fn allotted_to(allotments: [Allotment], job_id: Id<Jobs>) -> Int {
  allotments.sum(allotment => if allotment.job.id == job_id { allotment.count } else { 0 })
}

spec fn allotted_on(allotments: [Allotment], job_id: Id<Jobs>, day: Int) -> Int {
  allotments.sum(allotment => if allotment.job.id == job_id and allotment.day == day {
    allotment.count
  } else {
    0
  })
}

// On each day, the job gets the cutters that it needs on that day.
pub spec fn Outlook.is_kept_running(self, job: Job, allotments: [Allotment]) -> Bool {
  every day in 0..@days {
    allotted_on(allotments, job.id, day) == needed_on(self, job, day)
  }
}

// Meets the jobs' needs as early as `supplies` can, and only then as cheaply as they can.
pub fn Outlook.allot(self, supplies: [Supply]) -> List<Allotment> {
  claim every allotment in result {
    supplies.has(allotment.supply)
      and allotment.supply.ready_day <= allotment.day
      and (allotment.count == 1 or allotment.count > 1 and allotment.supply.source is :purchase(_))
      and @jobs.has(allotment.job)
      and can_use(allotment.job, allotment.supply.product.family, allotment.supply.diameter)
  }

  // It uses each cutter that's owned or on order once at most, whether you count by id, by order or
  // by shelf.
  claim every id: Int {
    result.count(allotment => allotment.supply.is_of(id))
      <= supplies.count(supply => supply.is_of(id))
  }

  claim every id: Int {
    result.count(allotment => allotment.supply.is_from_order(id))
      <= supplies.count(supply => supply.is_from_order(id))
  }

  claim every size: PoolSize {
    every day: Int {
      result.count(allotment => allotment.supply.arrives_before(size, day))
        <= supplies.count(supply => supply.arrives_before(size, day))
    }
  }

  // No job gets more than it needs. One that can buy gets all of that, and on time if it needn't
  // wait.
  claim every job in @jobs {
    if @has_unique_ids() { allotted_to(result, job.id) <= cutters_needed(self, job) }
  }

  claim every job in @jobs {
    if @has_unique_ids() and any supply in supplies { supply.is_new_for(job) } {
      allotted_to(result, job.id) == cutters_needed(self, job)
    }
  }

  claim every job in @jobs {
    if @has_unique_ids()
        and any supply in supplies { supply.is_new_for(job) and supply.ready_day == 0 } {
      @is_kept_running(job, result)
    }
  }

  ranked = ranking.cheapest_first(self, supplies)
  needs = @jobs.map(job => needs_of(self, job))
  total = needs.sum(days => days.sum())
  offers = ranked.map(supply => Offer {
    jobs: takers_of(self, supply),
    ready_day: supply.ready_day,
    count: if supply.source is :purchase(_) { total } else { 1 },
  })

  served = schedule.days_served(offers, needs)
  prove every index, job in @jobs {
    every at, supply in ranked {
      if supply.is_new_for(job) {
        served[index].sum() == cutters_needed(self, job)
          and (supply.ready_day > 0 or served[index] == needs[index])
      }
    }
  } by {
    prove offers[at].jobs.has(index) and offers[at].count == schedule.total_of(needs)
  }

  shares = matching.share_out(offers, served)
  prove every id: Int {
    shares.count(share => share.offer < ranked.size and ranked[share.offer].is_of(id))
      <= supplies.count(supply => supply.is_of(id))
  } by {
    one_share_each(shares, ranked, supply => supply.is_of(id))
  }

  prove every id: Int {
    shares.count(share => share.offer < ranked.size and ranked[share.offer].is_from_order(id))
      <= supplies.count(supply => supply.is_from_order(id))
  } by {
    one_share_each(shares, ranked, supply => supply.is_from_order(id))
  }

  prove every size: PoolSize {
    every day: Int {
      shares.count(
        share => share.offer < ranked.size and ranked[share.offer].arrives_before(size, day)
      ) <= supplies.count(supply => supply.arrives_before(size, day))
    }
  } by {
    one_share_each(shares, ranked, supply => supply.arrives_before(size, day))
  }

  turns = turns_of_short_jobs(shares, offers, needs, served)
  allotments = shares.map(share => Allotment {
    supply: ranked[share.offer],
    job: @jobs[share.job],
    day: share.day,
    count: share.count,
    wanted_on: turns.get((share.offer, share.day)) else share.day,
  })

  prove every index, job in @jobs {
    if @has_unique_ids() {
      allotted_to(allotments, job.id) == matching.given_to(shares, index)
    }
  }

  prove every index, job in @jobs {
    every day: Int {
      if @has_unique_ids() {
        allotted_on(allotments, job.id, day) == matching.given_on(shares, index, day)
      }
    }
  }

  allotments
}

// A job that runs out keeps nothing back for a later need. It takes its cutters in the order that
// they come, for its needs in order of day. Returns the day of the first need that each share is
// taken for, by its offer and its own day.
fn turns_of_short_jobs(
  shares: [Share],
  offers: [Offer],
  needs: [List<Size>],
  served: [List<Size>],
) -> Map<(Size, Size), Size> {
  var turns = Map<(Size, Size), Size>()
  for job, given in shares.group_by(share => share.job) {
    if served[job] == needs[job] { continue }

    // `waiting` is how many of its needs up to `day` have no cutter yet.
    var day: Size = 0, waiting: Int = needs[job][0]
    for share in given.sorted_by(share => (offers[share.offer].ready_day, share.day)) {
      while waiting <= 0 {
        day += 1
        waiting += needs[job][day]
      }

      waiting -= share.count
      turns[(share.offer, share.day)] = day
    }
  }

  turns
}

// Returns the positions in `jobs` of those that could use a sharp cutter of this family and size.
pub fn Outlook.takers(self, family: Str, diameter: Diameter) -> List<Size> {
  claim every index in result {
    index < @jobs.size and can_use(@jobs[index], family, diameter)
  }

  claim every index, job in @jobs {
    if can_use(job, family, diameter) { result.has(index) }
  }

  var takers = List<Size>()
  for index, job in @jobs {
    if misfit(job, family, diameter) is none { takers.push(index) }
  }

  takers
}

pub data Coverage is Json {
  job_id: Id<Jobs>,
  cutters_needed: Int,
  cutters_on_time: Int,
  runs_out_on: Date?,  // the first day on which it lacks a cutter
}

// How many more cutters the job needs before `day` than it's given before then.
spec fn Outlook.shortfall(self, job: Job, allotments: [Allotment], day: Int) -> Int {
  range_list(0, day)
    .sum(earlier => needed_on(self, job, earlier) - allotted_on(allotments, job.id, earlier))
}

// A cutter is in time for any need from its own day on. So the needs that can't be met on time are
// as many as the job's worst shortfall, and `count` is the rest.
spec fn Outlook.meets_on_time(self, job: Job, allotments: [Allotment], count: Int) -> Bool {
  missed = cutters_needed(self, job) - count
  (every day in 0..=@days { @shortfall(job, allotments, day) <= missed })
    and any day in 0..=@days { @shortfall(job, allotments, day) == missed }
}

// Says how well `allotments` serve each job.
pub fn Outlook.coverage(self, allotments: [Allotment]) -> List<Coverage> {
  claim result.size == @jobs.size and every index, job in @jobs {
    result[index].job_id == job.id
      and @meets_on_time(job, allotments, result[index].cutters_on_time)
  }

  @jobs.map(job => @coverage_of(job, allotments))
}

fn Outlook.coverage_of(self, job: ActiveJob, allotments: [Allotment]) -> Coverage {
  claim result.job_id == job.id and result.cutters_needed == cutters_needed(self, job)
  claim @meets_on_time(job, allotments, result.cutters_on_time)
  claim result.cutters_on_time <= allotted_to(allotments, job.id)
  claim if @is_kept_running(job, allotments) { result.runs_out_on is none }
  claim (result.runs_out_on is none) == (result.cutters_on_time == result.cutters_needed)

  var given = List.filled(@days, 0)
  for at, allotment in allotments {
    invariant given.size == @days
      and every day, count in given { count == allotted_on(allotments[..at], job.id, day) }
    invariant given.sum() <= allotted_to(allotments[..at], job.id)

    if allotment.job.id == job.id and allotment.day < @days {
      given[allotment.day] += allotment.count
    }
  }

  // A cutter that's late for one need may be in time for a later one.
  needs = needs_of(self, job)
  var unmet = List<Int>(), spare = 0
  for day, count in needs {
    invariant spare >= 0 and needs[..day].sum() - unmet.sum() + spare == given[..day].sum()
    invariant unmet.sum() - spare == @shortfall(job, allotments, day)
    invariant every earlier in 0..=day { @shortfall(job, allotments, earlier) <= unmet.sum() }
    invariant any earlier in 0..=day { @shortfall(job, allotments, earlier) == unmet.sum() }
    invariant if @is_kept_running(job, allotments) {
      spare == 0 and every short in unmet { short == 0 }
    }

    spare += given[day] - count
    unmet.push(max(-spare, 0))
    spare = max(spare, 0)
  }

  Coverage {
    job_id: job.id,
    cutters_needed: needs.sum(),
    cutters_on_time: needs.sum() - unmet.sum(),
    runs_out_on: unmet.find_where(count => count > 0).map(day => @date(day)),
  }
}
