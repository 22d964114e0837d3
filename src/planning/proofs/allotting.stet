// Lemmas that carry what the schedule and the matching promise over to allotments.
part of allotting

// A purchase is an unlimited offer, so its job gets all that it needs.
proof fn buyers_are_served(
  outlook: Outlook,
  supplies: [Supply],
  offers: [Offer],
  needs: [List<Size>],
  served: [List<Size>],
) {
  require offers.size == supplies.size and served.size == needs.size == outlook.jobs.size
  require every index, job in outlook.jobs {
    every at, supply in supplies {
      if supply.is_new_for(job) {
        offers[at].jobs.has(index)
          and offers[at].count == schedule.total_of(needs)
          and offers[at].ready_day == supply.ready_day
      }
    }
  }

  require every offer in offers {
    every job, days in needs {
      if offer.count >= schedule.total_of(needs) and offer.jobs.has(job) {
        served[job].sum() == days.sum() and (offer.ready_day > 0 or served[job] == days)
      }
    }
  }

  claim every index, job in outlook.jobs {
    every supply in supplies {
      if supply.is_new_for(job) {
        served[index].sum() == needs[index].sum()
          and (supply.ready_day > 0 or served[index] == needs[index])
      }
    }
  }
}

// Any other supply is one cutter, so it has one share at most, however they're counted.
proof fn none_is_shared_twice(shares: [Share], supplies: [Supply]) {
  require every share in shares { share.count > 0 }
  require every index, supply in supplies {
    supply.source is :purchase(_) or matching.taken_from(shares, index) <= 1
  }

  claim every id: Int {
    shares.count(share => share.offer < supplies.size and supplies[share.offer].is_of(id))
      <= supplies.count(supply => supply.is_of(id))
  } by {
    one_share_each(shares, supplies, supply => supply.is_of(id))
  }

  claim every id: Int {
    shares.count(share => share.offer < supplies.size and supplies[share.offer].is_from_order(id))
      <= supplies.count(supply => supply.is_from_order(id))
  } by {
    one_share_each(shares, supplies, supply => supply.is_from_order(id))
  }

  claim every size: PoolSize {
    every day: Int {
      shares.count(
        share => share.offer < supplies.size and supplies[share.offer].arrives_before(size, day)
      ) <= supplies.count(supply => supply.arrives_before(size, day))
    }
  } by {
    one_share_each(shares, supplies, supply => supply.arrives_before(size, day))
  }
}

// If no more than one is taken from each of some supplies, they have no more shares than that.
proof fn one_share_each(shares: [Share], supplies: [Supply], test: fn(Supply) -> Bool) {
  require every share in shares { share.count > 0 }
  require every index, supply in supplies {
    if test(supply) { matching.taken_from(shares, index) <= 1 }
  }

  claim shares.count(share => share.offer < supplies.size and test(supplies[share.offer]))
    <= supplies.count(test)

  if supplies.size > 0 {
    last = supplies.size - 1
    rest = supplies[..last]
    one_share_each(shares, rest, test)
    prove shares.count(share => share.offer < supplies.size and test(supplies[share.offer]))
      <= shares.count(share => share.offer < rest.size and test(rest[share.offer]))
        + if test(supplies[last]) { matching.taken_from(shares, last) } else { 0 }
  }
}

// A share names its job by position, and an allotment by id, which comes to the same.
proof fn jobs_get_their_shares(outlook: Outlook, shares: [Share], allotments: [Allotment]) {
  require allotments.size == shares.size and every at, share in shares {
    share.job < outlook.jobs.size
      and allotments[at].job.id == outlook.jobs[share.job].id
      and allotments[at].count == share.count
      and allotments[at].scheduled_day == share.day
  }

  claim every index, job in outlook.jobs {
    if outlook.has_unique_ids() {
      allotted_to(allotments, job.id) == matching.given_to(shares, index)
    }
  }

  claim every index, job in outlook.jobs {
    every day: Int {
      if outlook.has_unique_ids() {
        allotted_on(allotments, job.id, day) == matching.given_on(shares, index, day)
      }
    }
  }
}
