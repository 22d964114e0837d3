// What stays true of a Matcher as offers are placed and moved.
part of matching

spec fn can_fill(offers: [Offer], offer: Int, job: Int, day: Int) -> Bool {
  0 <= offer < offers.size and offers[offer].jobs.has(job) and offers[offer].ready_day <= day
}

// Each need is only held by offers that can meet it.
spec fn Matcher.is_sound(self) -> Bool {
  @held.size == @open.size and every job, days in @held {
    days.size == @open[job].size and every day, holders in days {
      every offer, count in holders { count > 0 and can_fill(@offers, offer, job, day) }
    }
  }
}

spec fn Matcher.placed(self, offer: Size) -> Int {
  @held.sum(days => days.sum(holders => holders.get(offer) else 0))
}

spec fn cutters_in(holders: Map<Size, Size>) -> Int {
  holders.entry_list().sum(entry => entry.value)
}

spec fn filled(days: [Map<Size, Size>]) -> Int { days.sum(holders => cutters_in(holders)) }

// A job's needs on a day, met or not.
spec fn Matcher.wanted(self, job: Int, day: Int) -> Int {
  if @open.get(job)?.get(day) is some(open) and @held.get(job)?.get(day) is some(holders) {
    open + cutters_in(holders)
  } else {
    0
  }
}

spec fn Matcher.accounts_for(self, needs: [List<Size>]) -> Bool {
  @open.size == needs.size and every job, days in needs {
    @open[job].size == days.size and every day, count in days { @wanted(job, day) == count }
  }
}

// Since `before`, `count` more needs are met, and `offer` alone has given more. Others may have
// moved.
spec fn Matcher.has_placed(self, before: Matcher, offer: Size, count: Int) -> Bool {
  @is_sound()
    and identical(@offers, before.offers)
    and @open.size == before.open.size
    and (every other: Size {
      @placed(other) == before.placed(other) + if other == offer { count } else { 0 }
    })
    and every job, days in @open {
      days.size == before.open[job].size
        and every day in 0..days.size { @wanted(job, day) == before.wanted(job, day) }
    }
}

// Every chain of links starts at `first`, and each offer in it can take the slot that the next
// leaves.
spec fn leads_back(offers: [Offer], links: [Link], first: Int) -> Bool {
  links.size > 0 and links[0].offer == first and every at, link in links {
    match link.leaves {
      some((slot, previous)) =>
        previous < at and can_fill(offers, links[previous].offer, slot.job, slot.day)
      none => link.offer == first
    }
  }
}
