// Terms and lemmas for counting a schedule's cutters.
part of schedule

// A job only books cutters for its needs before this day.
spec fn booking_end(needs: [Size], fallback: Fallback?) -> Int {
  if fallback is some(plenty) { min(plenty.day, needs.size) } else { needs.size }
}

spec fn needs_to_book(needs: [Size], fallback: Fallback?) -> Int {
  sum_before(needs, booking_end(needs, fallback))
}

spec fn unmet_for(unmet: [Needs], job: Int) -> Int {
  unmet.sum(needs => if needs.job == job { needs.count } else { 0 })
}

spec fn waiting_for(waiting: [(Fallback, Needs)], job: Int) -> Int {
  waiting.sum(((_, needs)) => if needs.job == job { needs.count } else { 0 })
}

proof fn rest_is_left_to_fallback(needs: [Size], rest: [Size], end: Int) {
  require rest.size == needs.size and 0 <= end <= needs.size
  require every day, count in rest {
    count == if day < end { 0 } else { needs[day] }
  }

  claim sum_before(needs, end) + rest.sum() == needs.sum()
}

// ## Why the days can be kept

spec fn has_come(fallback: Fallback?, end: Int) -> Bool {
  fallback is some(plenty) and plenty.day < end
}

// Each job's fallback is an offer that suits it, and that has `total` cutters.
spec fn are_in(offers: [Offer], fallbacks: [Fallback?], total: Int) -> Bool {
  every job, fallback in fallbacks {
    if fallback is some(plenty) {
      offers.get(plenty.offer) is some(offer)
        and offer.jobs.has(job)
        and offer.ready_day == plenty.day
        and offer.count >= total
    }
  }
}

// Until its fallback has come, the job is served just what it has booked.
spec fn follows_bookings(
  served: [Size],
  bookings: Bookings,
  job: Int,
  fallback: Fallback?,
) -> Bool {
  every end: Size {
    has_come(fallback, end) or sum_before(served, end) == bookings.count_before(job, end)
  }
}

proof fn no_more_before(served: [List<Size>], ends: [Size], jobs: Int) {
  require 0 <= jobs <= served.size
  claim range_list(0, jobs).sum(job => sum_before(served.get(job) else [], ends.get(job) else 0))
    <= total_of(served[..jobs])

  if jobs > 0 {
    last = jobs - 1
    no_more_before(served, ends, last)
    prove sum_before(served[last], ends.get(last) else 0) <= served[last].sum()
  }
}

// If some job's fallback comes before its day in `ends`, that alone has enough for everyone.
// Otherwise all that's served before those days was booked.
proof fn is_covered(
  offers: [Offer],
  total: Int,
  served: [List<Size>],
  bookings: Bookings,
  fallbacks: [Fallback?],
  ends: List<Size>,
) {
  require served.size == fallbacks.size == ends.size and total_of(served) <= total
  require are_in(offers, fallbacks, total)
  require bookings.are_kept() and bookings.are_from(offers.filter(offer => offer.count < total))
  require every job, days in served { follows_bookings(days, bookings, job, fallbacks[job]) }
  claim matching.scheduled_before(served, ends) <= matching.offered_before(offers, ends)

  if range_list(0, ends.size)
        .find_where(job => has_come(fallbacks.get(job) else none, ends.get(job) else 0))
      is some(job) {
    no_more_before(served, ends, served.size)
    if fallbacks[job] is some(plenty) {
      prove offers[plenty.offer].count <= matching.offered_before(offers, ends)
    }
  } else {
    scarce = offers.filter(offer => offer.count < total)
    bookings.are_covered(scarce, ends)
    prove every job, days in served {
      sum_before(days, ends[job]) == bookings.count_before(job, ends[job])
    }

    prove matching.offered_before(scarce, ends) <= matching.offered_before(offers, ends)
  }
}
