// What stays true of Bookings as they're made and moved.
part of bookings

// Each cutter has its offer's day, and they're soonest first.
spec fn are_numbered(cutters: [Bookable], sources: [Offer]) -> Bool {
  cutters.size == sources.size
    and (every at, cutter in cutters { cutter.ready_day == sources[at].ready_day })
    and every at, source in sources {
      every sooner in 0..at { sources[sooner].ready_day <= source.ready_day }
    }
}

spec fn are_suited(suited_to: [BitSet], sources: [Offer]) -> Bool {
  every job, choices in suited_to {
    every cutter: Size {
      if choices.has(cutter) { cutter < sources.size and sources[cutter].jobs.has(job) }
    }
  }
}

spec fn Bookings.is_in_order(self) -> Bool {
  are_numbered(@cutters, @sources) and are_suited(@suited_to, @sources)
}

spec fn Bookings.suits(self, booking: Booking, cutter: Size) -> Bool {
  booking.job < @suited_to.size
    and cutter < @cutters.size
    and @suited_to[booking.job].has(cutter)
    and @cutters[cutter].ready_day <= booking.day
}

spec fn Bookings.has_no_choice(self, booking: Booking, among: BitSet) -> Bool {
  every cutter: Size { not (among.has(cutter) and @suits(booking, cutter)) }
}

spec fn Bookings.is_held(self, cutter: Size) -> Bool {
  cutter < @cutters.size
    and @cutters[cutter].held_by < @made.size
    and @made[@cutters[cutter].held_by].cutter == cutter
}

// Each booking has a cutter of its own, unless it's `waiting`. Each cutter is free or held, but for
// the one that's `loose` on its way to another booking. Either is -1 if there's none.
spec fn Bookings.are_held(self, waiting: Int, loose: Int) -> Bool {
  (every at, booking in @made {
    match booking.cutter {
      some(cutter) => @suits(booking, cutter)
        and @cutters[cutter].held_by == at
        and not @free.has(cutter)
        and cutter != loose
      none => at == waiting
    }
  })
    and every cutter in 0..@cutters.size {
      cutter == loose or @free.has(cutter) or @is_held(cutter)
    }
}

// The cutters are as they were `before`, but for a search's marks on them.
spec fn Bookings.has_holders_of(self, before: Bookings) -> Bool {
  identical(@sources, before.sources)
    and identical(@suited_to, before.suited_to)
    and identical(@free, before.free)
    and @cutters.size == before.cutters.size
    and every at, cutter in @cutters {
      cutter.ready_day == before.cutters[at].ready_day
        and cutter.held_by == before.cutters[at].held_by
    }
}

spec fn Bookings.has_jobs_of(self, before: Bookings) -> Bool {
  @made.size == before.made.size
    and every at, booking in @made { booking.job == before.made[at].job }
}

// It's the booking that has no cutter, or a search has seen the one that it has.
spec fn Bookings.is_reached(self, booking: Size, seen: [Size]) -> Bool {
  booking < @made.size and match @made[booking].cutter {
    some(cutter) => seen.has(cutter)
    none => true
  }
}

// Each of these cutters is wanted by a booking that it suits, and that could then give up its own.
spec fn Bookings.lead_back(self, seen: [Size]) -> Bool {
  every cutter in seen {
    cutter < @cutters.size
      and @is_reached(@cutters[cutter].wanted_by, seen)
      and @suits(@made[@cutters[cutter].wanted_by], cutter)
  }
}

spec fn Booking.is_before(self, ends: [Size]) -> Bool { @job < ends.size and @day < ends[@job] }

proof fn counted_by_job(bookings: Bookings, ends: [Size], jobs: Int) {
  require 0 <= jobs <= ends.size
  claim range_list(0, jobs).sum(job => bookings.count_before(job, ends.get(job) else 0))
    == bookings.made.count(booking => booking.job < jobs and booking.is_before(ends))

  if jobs > 0 { counted_by_job(bookings, ends, jobs - 1) }
}

// Each of the first `count` cutters is held by one booking at most, and comes before its day.
proof fn one_booking_each(bookings: Bookings, ends: [Size], count: Int) {
  require bookings.are_kept() and 0 <= count <= bookings.sources.size
  claim bookings.made.count(it => it.is_before(ends) and (it.cutter else 0) < count)
    <= bookings.sources[..count].count(offer => offer.comes_before(ends))

  if count > 0 {
    last = count - 1
    one_booking_each(bookings, ends, last)

    // Only the booking that a cutter is `held_by` can have it.
    prove bookings.made.count(it => it.cutter == last) <= 1
  }
}
