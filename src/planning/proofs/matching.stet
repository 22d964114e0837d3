// What stays true of a Matcher as offers are placed and moved.
part of matching

spec fn can_fill(offers: [Offer], offer: Int, job: Int, day: Int) -> Bool {
  0 <= offer < offers.size and offers[offer].jobs.has(job) and offers[offer].ready_day <= day
}

// Each place is only held by offers that can fill it.
spec fn Matcher.is_sound(self) -> Bool {
  @held.size == @open.size and every job, days in @held {
    days.size == @open[job].size and every day, holders in days {
      every offer, count in holders { count > 0 and can_fill(@offers, offer, job, day) }
    }
  }
}

spec fn Matcher.placed(self, offer: Size) -> Int {
  @held.sum(days => days.sum(holders => holders.get(offer) else 0))
}

spec fn cutters_in(holders: Map<Size, Size>) -> Int {
  holders.entry_list().sum(entry => entry.value)
}

spec fn filled(days: [Map<Size, Size>]) -> Int { days.sum(holders => cutters_in(holders)) }

// A job's places on a day, filled or not.
spec fn Matcher.wanted(self, job: Int, day: Int) -> Int {
  if @open.get(job)?.get(day) is some(open) and @held.get(job)?.get(day) is some(holders) {
    open + cutters_in(holders)
  } else {
    0
  }
}

spec fn Matcher.accounts_for(self, schedule: [List<Size>]) -> Bool {
  @open.size == schedule.size and every job, days in schedule {
    @open[job].size == days.size and every day, count in days { @wanted(job, day) == count }
  }
}

// Since `before`, `count` more places are filled, and `offer` alone has given more. Others may have
// moved.
spec fn Matcher.has_placed(self, before: Matcher, offer: Size, count: Int) -> Bool {
  @is_sound()
    and identical(@offers, before.offers)
    and @open.size == before.open.size
    and (every other: Size {
      @placed(other) == before.placed(other) + if other == offer { count } else { 0 }
    })
    and every job, days in @open {
      days.size == before.open[job].size
        and every day in 0..days.size { @wanted(job, day) == before.wanted(job, day) }
    }
}

// Every chain of links starts at `first`, and each offer in it can take the slot that the next
// leaves.
spec fn leads_back(offers: [Offer], links: [Link], first: Int) -> Bool {
  links.size > 0 and links[0].offer == first and every at, link in links {
    match link.leaves {
      some((slot, previous)) =>
        previous < at and can_fill(offers, links[previous].offer, slot.job, slot.day)
      none => link.offer == first
    }
  }
}

// ## Why no place is left open

spec fn Slot.is_before(self, ends: [Size]) -> Bool { @job < ends.size and @day < ends[@job] }

spec fn is_no_later(ends: [Size], others: [Size]) -> Bool {
  ends.size == others.size and every job, end in ends { end <= others[job] }
}

spec fn all_leave_before(links: [Link], ends: [Size]) -> Bool {
  every link in links {
    if link.leaves is some((slot, _)) { slot.is_before(ends) }
  }
}

spec fn Matcher.has_true_kinds(self) -> Bool {
  @kinds.size == @offers.size and every one, kind in @kinds {
    every other in 0..@kinds.size {
      if @kinds[other] == kind { @offers[one].jobs == @offers[other].jobs }
    }
  }
}

// From `full_from` on, every place is filled, by offers that are of no use before then.
spec fn Matcher.is_settled(self) -> Bool {
  @full_from.size == @open.size and @held.size == @open.size and every job, days in @held {
    days.size == @open[job].size and every day, holders in days {
      if day >= @full_from[job] {
        @open[job][day] == 0 and every offer, _ in holders {
          offer < @offers.size and not @offers[offer].comes_before(@full_from)
        }
      }
    }
  }
}

// A search has a link for this offer, or for one of its kind that's ready as soon.
spec fn Matcher.is_linked(self, offer: Int, soonest_linked: [Int]) -> Bool {
  0 <= offer < min(@offers.size, @kinds.size)
    and @kinds[offer] < soonest_linked.size
    and soonest_linked[@kinds[offer]] <= @offers[offer].ready_day
}

// A search has reached all that its first `done` links could fill, and `soonest_linked` is true.
spec fn Matcher.has_searched(
  self,
  links: [Link],
  done: Int,
  reached_from: [Size],
  soonest_linked: [Int],
) -> Bool {
  is_no_later(reached_from, @full_from)
    and all_leave_before(links, @full_from)
    and (every at, link in links {
      link.offer < @offers.size
        and (at >= done or not @offers[link.offer].comes_before(reached_from))
    })
    and every kind, soonest in soonest_linked {
      soonest == Int.max_value() or any link in links {
        @kinds.get(link.offer) == kind and @offers[link.offer].ready_day == soonest
      }
    }
}

// The places that a search has reached are all filled, by offers that it has linked.
spec fn Matcher.has_linked_from(self, reached_from: [Size], soonest_linked: [Int]) -> Bool {
  every job, days in @held {
    every day, holders in days {
      slot = Slot { job, day }
      if slot.is_before(@full_from) and not slot.is_before(reached_from) {
        @open.get(job)?.get(day) == 0
          and every offer, _ in holders { @is_linked(offer, soonest_linked) }
      }
    }
  }
}

spec fn given_before(shares: [Share], job: Int, end: Int) -> Int {
  shares.sum(share => if share.job == job and share.day < end { share.count } else { 0 })
}

// The offers that come before `full_from` have all been placed there, and were enough for the
// places there. So those are all filled, as the later ones are.
proof fn leaves_none_open(matcher: Matcher, schedule: [List<Size>], shares: [Share]) {
  require matcher.is_sound() and matcher.is_settled() and matcher.accounts_for(schedule)
  require every index, offer in matcher.offers {
    if offer.comes_before(matcher.full_from) { taken_from(shares, index) == offer.count }
  }

  require every share in shares {
    share.job < matcher.held.size
      and share.day < matcher.held[share.job].size
      and matcher.held[share.job][share.day].has(share.offer)
  }

  require every job, days in matcher.held {
    every day, holders in days { given_on(shares, job, day) == cutters_in(holders) }
  }

  require can_be_kept(matcher.offers, schedule)
  claim every days in matcher.open {
    every count in days { count == 0 }
  }

  ends = matcher.full_from
  early_offers_are_given(matcher.offers, shares, ends)
  given_by_job(shares, ends, schedule.size)
  prove every job, days in schedule {
    given_before(shares, job, ends[job]) + sum_before(matcher.open[job], ends[job])
      == sum_before(days, ends[job])
  } by {
    given_by_day(shares, job, days, matcher.open[job], ends[job])
  }

  prove scheduled_before(schedule, ends)
    == scheduled_before(matcher.open, ends)
      + range_list(0, schedule.size).sum(job => given_before(shares, job, ends.get(job) else 0))
  none_before(matcher.open, ends)
}

proof fn early_offers_are_given(offers: [Offer], shares: [Share], ends: [Size]) {
  require every index, offer in offers {
    if offer.comes_before(ends) { taken_from(shares, index) == offer.count }
  }

  require every share in shares {
    if share.offer < offers.size and offers[share.offer].comes_before(ends) {
      share.job < ends.size and share.day < ends[share.job]
    }
  }

  claim offered_before(offers, ends) <= shares.sum(share => {
    if share.offer < offers.size and share.day < (ends.get(share.job) else 0) {
      share.count
    } else {
      0
    }
  })

  if offers.size > 0 {
    early_offers_are_given(offers[..offers.size - 1], shares, ends)
  }
}

proof fn given_by_job(shares: [Share], ends: [Size], jobs: Int) {
  require 0 <= jobs <= ends.size
  claim range_list(0, jobs).sum(job => given_before(shares, job, ends.get(job) else 0))
    == shares.sum(share => {
      if share.job < jobs and share.day < ends[share.job] { share.count } else { 0 }
    })

  if jobs > 0 { given_by_job(shares, ends, jobs - 1) }
}

proof fn given_by_day(shares: [Share], job: Int, days: [Size], open: [Size], end: Int) {
  require open.size == days.size and end >= 0
  require every share in shares { share.job != job or share.day < days.size }
  require every day, count in days { given_on(shares, job, day) + open[day] == count }
  claim given_before(shares, job, end) + sum_before(open, end) == sum_before(days, end)

  if end > 0 { given_by_day(shares, job, days, open, end - 1) }
}

proof fn none_before(open: [List<Size>], ends: [Size]) {
  require ends.size == open.size and scheduled_before(open, ends) <= 0
  claim every job, days in open {
    every day, count in days { day >= ends[job] or count == 0 }
  }
}
