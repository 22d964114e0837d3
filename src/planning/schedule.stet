// Works out the day on which each job gets each of its cutters, before any thought of cost.
//
// Each step asks only whether one more need could have a cutter by some day, and the needs ask in a
// fixed order. So the days are the same whether a cutter is still to be reground or bought, or has
// been sent or ordered. That's why a plan that has been followed buys nothing more.
import ./bookings { Bookings }
import ./matching { Offer, sum_before }
import ./turns { Turns }

part proofs/schedule

pub spec fn total_of(needs: [List<Size>]) -> Int { needs.sum(days => days.sum()) }

// An offer with this count has enough for every need, so it's as good as unlimited.
pub fn unlimited_count(needs: [List<Size>]) -> Int {
  claim result == total_of(needs)

  needs.sum(days => days.sum())
}

// `needs[job][day]` is how many sharp cutters the job takes on that day. Returns how many it gets
// on each day, which may be past the horizon. `offers` come cheapest first.
//
// As many needs as possible are met on time, and none is missed for a later one. As many of the
// rest as possible are met late. None could then be met sooner, unless another waited longer.
pub fn days_served(offers: [Offer], needs: [List<Size>]) -> List<List<Size>> {
  // No job gets more than it needs.
  claim result.size == needs.size and every job, days in needs { result[job].sum() <= days.sum() }

  // If an offer has enough for everyone, its jobs get all they need, and on time if it's ready
  // today.
  claim every offer in offers {
    every job, days in needs {
      if offer.count >= total_of(needs) and offer.jobs.has(job) {
        result[job].sum() == days.sum() and (offer.ready_day > 0 or result[job] == days)
      }
    }
  }

  // The offers are enough to keep all of those days.
  claim matching.can_be_kept(offers, result)

  total = unlimited_count(needs)
  fallbacks = fallbacks_in(offers, needs.size, total)
  scarce = offers.filter(offer => offer.count < total)
  var bookings = Bookings(scarce, needs.size)
  unmet = book_on_time(edit bookings, needs, fallbacks)
  book_for_those_who_cannot_buy(edit bookings, unmet, fallbacks)
  book_ahead_of_fallbacks(edit bookings, unmet, fallbacks)
  spec booked = bookings
  for job, days in needs {
    invariant every other: Int { bookings.count_for(other) == booked.count_for(other) }

    take_in_turn(edit bookings, job, days)
  }

  var served = List<List<Size>>()
  for job, days in needs {
    invariant served.size == job
      and every done, counts in served { is_full_tally(counts, needs[done], fallbacks[done]) }

    // This is what lets the bookings show that the days can be kept.
    invariant every done, counts in served {
      follows_bookings(counts, bookings, done, fallbacks[done])
    }

    served.push(tally(bookings.days_of(job), days, fallbacks[job]))
  }

  prove every ends: List<Size> {
    if ends.size == served.size {
      matching.scheduled_before(served, ends) <= matching.offered_before(offers, ends)
    }
  } by {
    is_covered(offers, total, served, bookings, fallbacks, ends)
  }

  served
}

// A job's soonest offer that has enough for everyone, as a purchase does. From that day on, the job
// needn't book anything.
data Fallback { day: Size, offer: Size }

fn fallbacks_in(offers: [Offer], job_count: Size, total: Int) -> List<Fallback?> {
  claim result.size == job_count and every offer in offers {
    every job in offer.jobs {
      offer.count < total
        or result.get(job) is some(some(fallback)) and fallback.day <= offer.ready_day
    }
  }

  claim are_in(offers, result, total)

  var fallbacks: List<Fallback?> = List.filled(job_count, none)
  for index, offer in offers {
    if offer.count < total { continue }
    for job in offer.jobs {
      if fallbacks[job] is some(other) and other.day <= offer.ready_day { continue }
      fallbacks[job] = Fallback { day: offer.ready_day, offer: index }
    }
  }

  fallbacks
}

// `count` needs that `job` has on `day`.
data Needs { job: Size, day: Size, count: Size }

// Returns the needs that can't be met on time, earliest first.
fn book_on_time(
  edit bookings: Bookings,
  needs: [List<Size>],
  fallbacks: [Fallback?],
) -> List<Needs> {
  proved require bookings.are_kept()
  proved require fallbacks.size == needs.size
  claim bookings.follow(old bookings)
  claim every job, days in needs {
    bookings.count_for(job) + unmet_for(result, job)
      <= (old bookings).count_for(job) + needs_to_book(days, fallbacks[job])
  }

  var unmet = List<Needs>()
  for day in 0..(needs.map(days => days.size).max() else 0) {
    invariant every job, days in needs {
      bookings.count_for(job) + unmet_for(unmet, job)
        <= (old bookings).count_for(job)
          + sum_before(days, min(day, booking_end(days, fallbacks[job])))
    }

    for job, days in needs {
      invariant every other, its_days in needs {
        bookings.count_for(other) + unmet_for(unmet, other)
          <= (old bookings).count_for(other) + sum_before(
            its_days,
            min(day + Int(other < job), booking_end(its_days, fallbacks[other])),
          )
      }

      if fallbacks[job] is some(fallback) and fallback.day <= day { continue }
      var count = days[day]
      spec before = bookings
      while count > 0 and bookings.book(job, day) is not none {
        invariant every other: Int {
          bookings.count_for(other)
            == before.count_for(other) + if other == job { days[day] - count } else { 0 }
        }

        count -= 1
      }

      if count > 0 { unmet.push(Needs { job, day, count }) }
    }
  }

  unmet
}

// These needs would go without, so as many as possible get a cutter before any gets a sooner one.
fn book_for_those_who_cannot_buy(edit bookings: Bookings, unmet: [Needs], fallbacks: [Fallback?]) {
  proved require bookings.are_kept()
  claim bookings.follow(old bookings)
  claim every job, fallback in fallbacks {
    bookings.count_for(job)
      <= (old bookings).count_for(job) + if fallback is none { unmet_for(unmet, job) } else { 0 }
  }

  var waiting = List<(Size, Needs)>()
  for at, needs in unmet {
    invariant every job, fallback in fallbacks {
      bookings.count_for(job)
        <= (old bookings).count_for(job)
          + if fallback is none { unmet_for(unmet[..at], job) } else { 0 }
    }

    if fallbacks[needs.job] is not none { continue }
    spec before = bookings
    for done in 0..needs.count {
      invariant every job: Int {
        bookings.count_for(job) == before.count_for(job) + if job == needs.job { done } else { 0 }
      }

      waiting.push((bookings.book(needs.job, bookings.last_day()) else break, needs))
    }
  }

  // None can come sooner than the job's last one did.
  var soonest = List.filled(fallbacks.size, Size(0))
  for (booking, needs) in waiting {
    soonest[needs.job] = bookings.bring_forward(booking, max(soonest[needs.job], needs.day))
  }
}

// The jobs whose fallback is latest choose first, and then those whose fallback is dearest.
fn book_ahead_of_fallbacks(edit bookings: Bookings, unmet: [Needs], fallbacks: [Fallback?]) {
  proved require bookings.are_kept()
  claim bookings.follow(old bookings)
  claim every job, fallback in fallbacks {
    bookings.count_for(job)
      <= (old bookings).count_for(job) + if fallback is none { 0 } else { unmet_for(unmet, job) }
  }

  var soonest = List.filled(fallbacks.size, Size(0))
  var waiting = unmet.filter_map(needs => (try fallbacks[needs.job], copy needs))
  prove every job, fallback in fallbacks {
    waiting_for(waiting, job) == if fallback is none { 0 } else { unmet_for(unmet, job) }
  } by {
    cases fallback is none
  }

  waiting.sort_by(((it, _)) => (-it.day, -it.offer))
  for at, (fallback, needs) in waiting {
    invariant bookings.follow(old bookings)
    invariant every job: Int {
      bookings.count_for(job) <= (old bookings).count_for(job) + waiting_for(waiting[..at], job)
    }

    var day = max(soonest[needs.job], needs.day), left = needs.count
    spec before = bookings
    while left > 0 and day < fallback.day {
      invariant bookings.follow(before)
      invariant every job: Int {
        bookings.count_for(job)
          == before.count_for(job) + if job == needs.job { needs.count - left } else { 0 }
      }

      if bookings.book(needs.job, day) is not none { left -= 1 } else { day += 1 }
    }

    soonest[needs.job] = day
  }
}

// A job that runs out takes its cutters as they come. So one that was booked in time for a later
// need goes to an earlier one, which is idle until it's there. Brings each as near to the need that
// it goes to as it can.
fn take_in_turn(edit bookings: Bookings, job: Size, needs: [Size]) {
  proved require bookings.are_kept()
  claim bookings.follow(old bookings)
  claim every other: Int { bookings.count_for(other) == (old bookings).count_for(other) }

  var turns = Turns(needs), last_day: Size = 0
  for booking in bookings.of(job) {
    last_day = bookings.bring_forward(booking, max(turns.give(1), last_day))
  }
}

spec fn is_full_tally(served: [Size], needs: [Size], fallback: Fallback?) -> Bool {
  match fallback {
    some(plenty) => served.sum() == needs.sum() and (plenty.day > 0 or served == needs)
    none => served.sum() <= needs.sum()
  }
}

// Counts a job's cutters by day. It has those that are `booked`, and its fallback has the rest.
fn tally(booked: [Size], needs: [Size], fallback: Fallback?) -> List<Size> {
  proved require booked.size <= needs_to_book(needs, fallback)
  claim is_full_tally(result, needs, fallback)
  claim every end: Size {
    has_come(fallback, end) or sum_before(result, end) == booked.count(day => day < end)
  }

  var served = List.filled_by(needs.size, day => {
    if fallback is some(plenty) and plenty.day <= day { needs[day] } else { 0 }
  })

  spec unbooked = served
  proof rest_is_left_to_fallback(needs, unbooked, booking_end(needs, fallback))
  for at, day in booked {
    invariant served.sum() == unbooked.sum() + at and (at > 0 or served == unbooked)
    invariant every end: Size {
      has_come(fallback, end) or sum_before(served, end) == booked[..at].count(done => done < end)
    }

    add(edit served, day, 1)
  }

  // No job has booked more than it needs, so what's left for its fallback isn't negative.
  prove served.sum() <= needs.sum()
  if fallback is some(plenty) { add(edit served, plenty.day, needs.sum() - served.sum()) }
  served
}

fn add(edit served: List<Size>, day: Size, count: Size) {
  claim served.sum() == (old served).sum() + count and (count > 0 or served == old served)
  claim every end: Size {
    sum_before(served, end) == sum_before(old served, end) + if day < end { count } else { 0 }
  }

  if count == 0 { return }
  served.grow_to(day + 1, 0)
  served[day] += count
}
