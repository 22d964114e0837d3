// Decides which job gets each cutter, and on what day.
//
// That takes two searches, because time comes before cost. Each adds one thing at a time, and may
// move what it has added but never drops it. So each can only favor the side that it adds from:
//
// - schedule and bookings add needs, most pressing first. That settles the days, and ignores cost.
// - matching then adds supplies, cheapest first. That settles which cutters keep those days.
//
// Bookings alone could hold a dear cutter where a cheap one would do. Matching alone could spend a
// cutter on a later need, and leave an earlier one unmet.
import server/row_ids { Id }
import ../access { Jobs }
import ../jobs { Job }
import ../lifecycle { can_use }
import ./demand { cutters_needed, needed_on, needs_of }
import ./matching { Offer, Share }
import ./outlook { Outlook }
import ./ranking
import ./schedule
import ./supply { PoolSize, Supply, takers_of, vouches_for }
import ./turns { Turns }

part proofs/allotting

// `count` cutters from `supply` go to `job`. Its three days only differ for a job that runs out.
// Say that one needs cutters on days 0 and 10, and has just one, which comes on day 2. That's
// scheduled for day 10, taken for the need of day 0, and issued on day 2.
pub data Allotment {
  supply: Supply,
  job: Job,
  count: Size,
  scheduled_day: Size,  // The schedule has them there by this day. Coverage goes by it.
  need_day: Size,       // the day of the need that the first is really taken for
}

// The first leaves the shelf on the day of its need, or on the day that it comes if that's later.
pub fn Allotment.issue_day(self) -> Size { max(@need_day, @supply.ready_day) }

pub spec fn allows(outlook: Outlook, allotment: Allotment) -> Bool {
  vouches_for(outlook, allotment.supply)
    and allotment.count > 0
    and outlook.has_active_job(allotment.job)
    and can_use(allotment.job, allotment.supply.product.family, allotment.supply.diameter)
}

pub spec fn allotted_to(allotments: [Allotment], job_id: Id<Jobs>) -> Int {
  allotments.sum(allotment => if allotment.job.id == job_id { allotment.count } else { 0 })
}

pub spec fn allotted_on(allotments: [Allotment], job_id: Id<Jobs>, day: Int) -> Int {
  allotments.sum(allotment => if allotment.job.id == job_id and allotment.scheduled_day == day {
    allotment.count
  } else {
    0
  })
}

// On each day, the job gets the cutters that it needs on that day.
pub spec fn is_kept_running(outlook: Outlook, job: Job, allotments: [Allotment]) -> Bool {
  every day in 0..outlook.days {
    allotted_on(allotments, job.id, day) == needed_on(outlook, job, day)
  }
}

// Meets the jobs' needs as early as `supplies` can, and only then as cheaply as they can.
pub fn allot(outlook: Outlook, supplies: [Supply]) -> List<Allotment> {
  claim every allotment in result {
    supplies.has(allotment.supply)
      and allotment.supply.ready_day <= allotment.scheduled_day
      and (allotment.count == 1 or allotment.count > 1 and allotment.supply.source is :purchase(_))
      and outlook.has_active_job(allotment.job)
      and can_use(allotment.job, allotment.supply.product.family, allotment.supply.diameter)
  }

  // It uses each cutter that's owned or on order once at most, whether you count by id, by order or
  // by shelf.
  claim every id: Int {
    result.count(allotment => allotment.supply.is_of(id))
      <= supplies.count(supply => supply.is_of(id))
  }

  claim every id: Int {
    result.count(allotment => allotment.supply.is_from_order(id))
      <= supplies.count(supply => supply.is_from_order(id))
  }

  claim every size: PoolSize {
    every day: Int {
      result.count(allotment => allotment.supply.arrives_before(size, day))
        <= supplies.count(supply => supply.arrives_before(size, day))
    }
  }

  // No job gets more than it needs. One that can buy gets all of that, and on time if it needn't
  // wait.
  claim every job in outlook.jobs {
    if outlook.has_unique_ids() { allotted_to(result, job.id) <= cutters_needed(outlook, job) }
  }

  claim every job in outlook.jobs {
    if outlook.has_unique_ids() and any supply in supplies { supply.is_new_for(job) } {
      allotted_to(result, job.id) == cutters_needed(outlook, job)
    }
  }

  claim every job in outlook.jobs {
    if outlook.has_unique_ids()
        and any supply in supplies { supply.is_new_for(job) and supply.ready_day == 0 } {
      is_kept_running(outlook, job, result)
    }
  }

  ranked = ranking.cheapest_first(outlook, supplies)
  needs = outlook.jobs.map(job => needs_of(outlook, job))
  offers = offers_of(outlook, ranked, needs)
  served = schedule.days_served(offers, needs)
  shares = matching.share_out(offers, served)
  need_days = need_days_of_short_jobs(shares, offers, needs, served)
  allotments = shares.map(share => Allotment {
    supply: ranked[share.offer],
    job: outlook.jobs[share.job],
    count: share.count,
    scheduled_day: share.day,
    need_day: need_days.get((share.offer, share.day)) else share.day,
  })

  proof buyers_are_served(outlook, ranked, offers, needs, served)
  proof none_is_shared_twice(shares, ranked)
  proof jobs_get_their_shares(outlook, shares, allotments)
  allotments
}

// Each supply is one cutter, apart from a purchase, which has as many as are wanted.
fn offers_of(outlook: Outlook, supplies: [Supply], needs: [List<Size>]) -> List<Offer> {
  unlimited = schedule.unlimited_count(needs)
  supplies.map(supply => Offer {
    jobs: takers_of(outlook, supply),
    ready_day: supply.ready_day,
    count: if supply.source is :purchase(_) { unlimited } else { 1 },
  })
}

// Returns the day of the first need that each share is taken for, by its offer and its scheduled
// day. It leaves out the jobs that don't run out, for which the two days are the same.
fn need_days_of_short_jobs(
  shares: [Share],
  offers: [Offer],
  needs: [List<Size>],
  served: [List<Size>],
) -> Map<(Size, Size), Size> {
  var need_days = Map<(Size, Size), Size>()
  for job, given in shares.group_by(share => share.job) {
    if served[job] == needs[job] { continue }
    var turns = Turns(needs[job])
    for share in given.sorted_by(share => (offers[share.offer].ready_day, share.day)) {
      need_days[(share.offer, share.day)] = turns.give(share.count)
    }
  }

  need_days
}
