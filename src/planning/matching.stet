// Picks the cheapest cutters that keep a schedule, whose days are already fixed (allotting.stet
// says why that's a search of its own). It knows nothing of sizes or prices, only which jobs each
// offer suits and from which day.
//
// Taking the first job that fits would let a tolerant job use up a cutter that a fussy one needs.
// So when all that an offer suits is already covered, this looks for a chain of earlier offers that
// can each move over to make room (an augmenting path). An offer that's been taken may move but is
// never dropped, so offers that come cheapest first give the cheapest of the fullest matchings.

part proofs/matching

// Cutters that are alike. A job is a position in the schedule, and today is day 0.
pub data Offer { jobs: List<Size>, ready_day: Size = 0, count: Size = 1 }

// `count` of an offer's cutters go to `job` on `day`.
pub data Share { offer: Size, job: Size, day: Size, count: Size }

pub spec fn taken_from(shares: [Share], offer: Int) -> Int {
  shares.sum(share => if share.offer == offer { share.count } else { 0 })
}

pub spec fn given_to(shares: [Share], job: Int) -> Int {
  shares.sum(share => if share.job == job { share.count } else { 0 })
}

pub spec fn given_on(shares: [Share], job: Int, day: Int) -> Int {
  shares.sum(share => if share.job == job and share.day == day { share.count } else { 0 })
}

// `ends` has a day for each job. The offer is there for some job that it suits before that day.
pub spec fn Offer.comes_before(self, ends: [Size]) -> Bool {
  any job in @jobs { job < ends.size and @ready_day < ends[job] }
}

pub spec fn offered_before(offers: [Offer], ends: [Size]) -> Int {
  offers.sum(offer => if offer.comes_before(ends) { offer.count } else { 0 })
}

pub spec fn sum_before(days: [Size], end: Int) -> Int { days[..max(min(end, days.size), 0)].sum() }

pub spec fn scheduled_before(schedule: [List<Size>], ends: [Size]) -> Int {
  range_list(0, schedule.size)
    .sum(job => sum_before(schedule.get(job) else [], ends.get(job) else 0))
}

// Whichever day is picked for each job, enough cutters come in time for the places before those
// days. That's so just when there's a way to fill every place (Hall's theorem).
pub spec fn can_be_kept(offers: [Offer], schedule: [List<Size>]) -> Bool {
  every ends: List<Size> {
    if ends.size == schedule.size {
      scheduled_before(schedule, ends) <= offered_before(offers, ends)
    }
  }
}

// `schedule[job][day]` is how many sharp cutters the job is to have on that day, each of which has
// a place there. There has to be a way to fill all of the places, and this finds the cheapest.
pub fn share_out(offers: [Offer], schedule: [List<Size>]) -> List<Share> {
  proved require can_be_kept(offers, schedule)
  claim every share in result {
    share.count > 0 and can_fill(offers, share.offer, share.job, share.day)
  }

  // No offer gives more than it has, and each job gets just what is scheduled for it.
  claim every index, offer in offers { taken_from(result, index) <= offer.count }
  claim every job, days in schedule { given_to(result, job) == days.sum() }
  claim every job, days in schedule {
    every day, count in days { given_on(result, job, day) == count }
  }

  var matcher = Matcher(offers, schedule)
  for index in 0..offers.size {
    invariant every later in index..offers.size { matcher.placed(later) == 0 }
    invariant every other, offer in offers {
      if other < index and offer.comes_before(matcher.full_from) {
        matcher.placed(other) == offer.count
      }
    }

    _ = matcher.place(index)
  }

  shares = matcher.shares()
  proof leaves_none_open(matcher, schedule, shares)
  shares
}

data Slot { job: Size, day: Size }

// An offer that could move out of `slot`, to make room for the one at `previous` in the search.
data Link { offer: Size, leaves: (Slot, Size)? }

type Matcher {
  offers: [Offer],
  open: List<List<Size>>,             // the places that are still empty
  held: List<List<Map<Size, Size>>>,  // for each job and day, how many of each offer it has

  // Offers that suit the same jobs have the same number here, and are of one kind.
  kinds: List<Size>,
  kind_count: Size,

  // For each job, the day from which it has no places, or a search has shown that no room can be
  // made. Later offers can't change that, so no search looks there again.
  full_from: List<Size>,
}

fn Matcher.new(offers: [Offer], schedule: [List<Size>]) -> Matcher {
  claim result.is_sound() and result.accounts_for(schedule)
  claim identical(result.offers, offers) and identical(result.open, schedule)
  claim every offer: Size { result.placed(offer) == 0 }
  claim result.is_settled() and result.has_true_kinds()

  var numbers = Map<List<Size>, Size>(), kinds = List<Size>()
  for at, offer in offers {
    invariant every number, entry in numbers.entry_list() { entry.value == number }
    invariant kinds.size == at and every done, kind in kinds {
      kind < numbers.size and numbers.entry_list()[kind].key == offers[done].jobs
    }

    kinds.push(numbers.get_or_insert(offer.jobs, numbers.size))
  }

  Matcher {
    offers,
    kinds,
    kind_count: numbers.size,
    open: copy schedule,
    held: schedule.map(days => List.filled(days.size, Map<Size, Size>())),
    full_from: schedule.map(days => (days.find_last_where(count => count > 0) else -1) + 1),
  }
}

// Places as many of an offer's cutters as it can, and returns how many are left.
fn Matcher.place(edit self, offer: Size) -> Size {
  proved require @is_sound() and @is_settled() and @has_true_kinds() and offer < @offers.size
  claim @has_placed(old self, offer, (old @offers)[offer].count - result)
  claim @is_settled() and @has_true_kinds() and is_no_later(@full_from, old @full_from)
  claim result == 0 or not @offers[offer].comes_before(@full_from)

  var left = @offers[offer].count
  while left > 0 {
    (links, free) = @search(offer) else break
    left -= @shift(links, free, left)
  }

  left
}

// Searches breadth first for an empty place that `first` can fill, if others move over. Returns the
// links that it followed, the last of which can take that place's slot.
fn Matcher.search(edit self, first: Size) -> (List<Link>, Slot)? {
  proved require @is_sound() and @is_settled() and @has_true_kinds() and first < @offers.size
  claim @is_sound()
    and identical(@offers, old @offers)
    and identical(@open, old @open)
    and identical(@held, old @held)
  claim if result is some((links, free)) {
    leads_back(@offers, links, first)
      and can_fill(@offers, links[links.size - 1].offer, free.job, free.day)
      and free.is_before(@full_from)
      and all_leave_before(links, @full_from)
  }

  // It only gives up once all that `first` could reach is full for good.
  claim @is_settled() and @has_true_kinds() and is_no_later(@full_from, old @full_from)
  claim if result is none { not @offers[first].comes_before(@full_from) }

  var links: List<Link> = [Link { offer: first, leaves: none }]
  var reached_from = copy @full_from

  // An offer can reach nothing more than one of its kind that's ready as soon.
  var soonest_linked = List.filled(@kind_count, Int.max_value())
  var at: Size = 0
  while at < links.size {
    // This is why a search that finds no open slot shows that no room can be made.
    invariant @has_searched(links, at, reached_from, soonest_linked)

    offer = @offers[links[at].offer]
    if @earliest_open_slot(offer, reached_from) is some(free) {
      links.truncate(at + 1)
      return (links, free)
    }

    spec before = reached_from
    for turn, job in offer.jobs {
      invariant every done in offer.jobs[..turn] {
        done < reached_from.size and reached_from[done] <= offer.ready_day
      }

      // Latest first, so that the cheaper cutters keep the earlier days.
      while reached_from[job] > offer.ready_day {
        invariant leads_back(@offers, links, first) and is_no_later(reached_from, before)
        invariant @has_searched(links, at, reached_from, soonest_linked)
        invariant @has_linked_from(reached_from, soonest_linked)

        spec linked_from = reached_from
        reached_from[job] -= 1
        slot = Slot { job, day: reached_from[job] }
        holders = @held[job][slot.day]
        for holder, _ in holders {
          invariant @has_linked_from(linked_from, soonest_linked)
          invariant every done, _ in holders { _rest.has(done) or @is_linked(done, soonest_linked) }

          edit soonest = soonest_linked[@kinds[holder]]
          if soonest <= @offers[holder].ready_day { continue }
          soonest = @offers[holder].ready_day
          links.push(Link { offer: holder, leaves: (slot, at) })
        }
      }
    }

    at += 1
  }

  // Every link has been followed, so no offer that was met could be of use outside what was
  // reached.
  prove every holder in 0..@offers.size {
    if @is_linked(holder, soonest_linked) { not @offers[holder].comes_before(reached_from) }
  }

  @full_from = reached_from
  none
}

// Returns the earliest empty place that the offer can fill.
fn Matcher.earliest_open_slot(self, offer: Offer, reached_from: [Size]) -> Slot? {
  claim if result is some(slot) { offer.jobs.has(slot.job) and offer.ready_day <= slot.day }
  claim if result is some(slot) { slot.is_before(reached_from) }
  claim if result is none {
    every job in offer.jobs {
      job < reached_from.size
        and every day in offer.ready_day..reached_from[job] { @open.get(job)?.get(day) == 0 }
    }
  }

  var best: Slot? = none
  for job in offer.jobs {
    for day in offer.ready_day..reached_from[job] {
      if best is some(slot) and slot.day <= day { break }
      if @open[job][day] > 0 { best = Slot { job, day } }
    }
  }

  best
}

// Moves as many cutters as it can, up to `most`, along the chain that ends at the last link.
// Returns how many that is.
fn Matcher.shift(edit self, links: [Link], free: Slot, most: Size) -> Size {
  proved require @is_sound() and links.size > 0 and leads_back(@offers, links, links[0].offer)
  proved require can_fill(@offers, links[links.size - 1].offer, free.job, free.day)
  proved require @is_settled()
    and free.is_before(@full_from)
    and all_leave_before(links, @full_from)
  claim result <= most and @has_placed(old self, links[0].offer, result)
  claim @is_settled() and identical(@full_from, old @full_from) and identical(@kinds, old @kinds)

  var count = min(most, @open[free.job][free.day])
  var link = links[links.size - 1]
  while link.leaves is some((slot, previous)) {
    count = min(count, @held_count(slot, link.offer))
    link = links[previous]
  }

  @open[free.job][free.day] -= count
  link = links[links.size - 1]
  @add_held(free, link.offer, count)
  while link.leaves is some((slot, previous)) {
    invariant links.has(link) and @has_placed(old self, link.offer, count)

    @add_held(slot, link.offer, -count)
    link = links[previous]
    @add_held(slot, link.offer, count)
  }

  count
}

fn Matcher.held_count(self, slot: Slot, offer: Size) -> Size {
  @held[slot.job][slot.day].get(offer) else 0
}

fn Matcher.add_held(edit self, slot: Slot, offer: Size, change: Int) {
  proved require @is_sound() and (change <= 0 or can_fill(@offers, offer, slot.job, slot.day))
  claim @is_sound() and identical(@offers, old @offers) and identical(@open, old @open)
  claim if (old self).is_settled() and slot.is_before(@full_from) { @is_settled() }
  claim every other: Size {
    @placed(other) == (old self).placed(other) + if other == offer { change } else { 0 }
  }

  claim every job in 0..@open.size {
    every day in 0..@open[job].size {
      @wanted(job, day)
        == (old self).wanted(job, day)
          + if job == slot.job and day == slot.day { change } else { 0 }
    }
  }

  count = @held_count(slot, offer) + change
  edit holders = @held[slot.job][slot.day]
  if count == 0 { _ = holders.swap_remove(offer) } else { holders[offer] = count }
}

fn Matcher.shares(self) -> List<Share> {
  proved require @is_sound()
  claim every share in result {
    share.count > 0
      and share.job < @held.size
      and share.day < @held[share.job].size
      and @held[share.job][share.day].has(share.offer)
      and can_fill(@offers, share.offer, share.job, share.day)
  }

  claim every offer: Size { taken_from(result, offer) == @placed(offer) }
  claim every job, days in @held { given_to(result, job) == filled(days) }
  claim every job, days in @held {
    every day, holders in days { given_on(result, job, day) == cutters_in(holders) }
  }

  var shares = List<Share>()
  for job, days in @held {
    invariant every other, its_days in @held {
      given_to(shares, other) == if other < job { filled(its_days) } else { 0 }
    }

    spec before_job = shares
    for day, holders in days {
      invariant every other, its_days in @held {
        every its_day, its_holders in its_days {
          given_on(shares, other, its_day)
            == if other < job or other == job and its_day < day {
              cutters_in(its_holders)
            } else {
              0
            }
        }
      }

      invariant every other: Size {
        given_to(shares, other)
          == given_to(before_job, other) + if other == job { filled(days[..day]) } else { 0 }
      }

      shares.append(shares_in(Slot { job, day }, holders))
    }
  }

  shares
}

fn shares_in(slot: Slot, holders: Map<Size, Size>) -> List<Share> {
  claim every share in result {
    share.job == slot.job and share.day == slot.day and holders.get(share.offer) == share.count
  }

  claim every offer: Size { taken_from(result, offer) == (holders.get(offer) else 0) }
  claim every job: Size {
    given_to(result, job) == if job == slot.job { cutters_in(holders) } else { 0 }
  }

  claim every job: Size {
    every day: Size {
      given_on(result, job, day)
        == if job == slot.job and day == slot.day { cutters_in(holders) } else { 0 }
    }
  }

  holders.map((offer, count) => Share { offer, job: slot.job, day: slot.day, count })
}
