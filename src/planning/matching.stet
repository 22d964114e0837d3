// Shares cutters out among jobs whose size ranges overlap. It knows nothing of sizes or prices,
// only which jobs each offer suits and from which day.
//
// Taking the first job that fits would let a tolerant job use up a cutter that a fussy one needs.
// So when all that an offer suits is already covered, this looks for a chain of earlier offers that
// can each move over to make room (an augmenting path). An offer that's been taken may move but is
// never dropped, so offers that come cheapest first give the cheapest of the fullest matchings.

// Cutters that are alike. A job is a position in the list of needs, and today is day 0.
pub data Offer { jobs: List<Size>, ready_day: Size = 0, count: Size = 1 }

// `count` of an offer's cutters meet a need on `day`, of the job at `choice` in that offer's
// `jobs`.
pub data Share { offer: Size, choice: Size, day: Size, count: Size }

// `needs[job][day]` is how many sharp cutters the job takes on that day. As many needs as possible
// are met on time. Any that remain get the offers that are left over, which will be late.
pub fn share_out(offers: [Offer], needs: [List<Size>]) -> List<Share> {
  var on_time = Matcher(offers, needs)
  var leftovers = List<Offer>()
  for index, offer in offers {
    leftovers.push(Offer { ..offer, ready_day: 0, count: on_time.place(index) })
  }

  var late = Matcher(leftovers, on_time.open)
  for index in 0..leftovers.size { _ = late.place(index) }
  on_time.shares() + late.shares()
}

data Slot { job: Size, day: Size }

// An offer that could move out of `slot`, to make room for the one at `previous` in the search.
data Link { offer: Size, leaves: (Slot, Size)? }

type Matcher {
  offers: [Offer],
  open: List<List<Size>>,             // the needs that are still unmet
  held: List<List<Map<Size, Size>>>,  // for each job and day, how many of each offer it has

  // For each job, the day from which a search has shown that no room can be made. Later offers
  // can't change that, so no search looks there again.
  full_from: List<Size>,
}

fn Matcher.new(offers: [Offer], needs: [List<Size>]) -> Matcher {
  Matcher {
    offers,
    open: copy needs,
    held: needs.map(days => List.filled(days.size, Map<Size, Size>())),
    full_from: needs.map(days => days.size),
  }
}

// Places as many of an offer's cutters as it can, and returns how many are left.
fn Matcher.place(edit self, offer: Size) -> Size {
  var left = @offers[offer].count
  while left > 0 {
    (links, free) = @search(offer) else break
    left -= @shift(links, free, left)
  }

  left
}

// Searches breadth first for an unmet need that `first` can meet, if others move over. Returns the
// links that it followed, the last of which can take that need's slot.
fn Matcher.search(edit self, first: Size) -> (List<Link>, Slot)? {
  var links: List<Link> = [Link { offer: first, leaves: none }]
  var reached_from = copy @full_from
  var at: Size = 0
  while at < links.size {
    offer = @offers[links[at].offer]
    if @earliest_open_slot(offer, reached_from) is some(free) {
      links.truncate(at + 1)
      return (links, free)
    }

    for job in offer.jobs {
      // Latest first, so that the cheaper cutters keep the earlier days.
      while reached_from[job] > offer.ready_day {
        reached_from[job] -= 1
        slot = Slot { job, day: reached_from[job] }
        for holder, _ in @held[job][slot.day] {
          links.push(Link { offer: holder, leaves: (slot, at) })
        }
      }
    }

    at += 1
  }

  @full_from = reached_from
  none
}

// Returns the earliest unmet need that the offer can meet.
fn Matcher.earliest_open_slot(self, offer: Offer, reached_from: [Size]) -> Slot? {
  var best: Slot? = none
  for job in offer.jobs {
    for day in offer.ready_day..reached_from[job] {
      if best is some(slot) and slot.day <= day { break }
      if @open[job][day] > 0 { best = Slot { job, day } }
    }
  }

  best
}

// Moves as many cutters as it can, up to `most`, along the chain that ends at the last link.
// Returns how many that is.
fn Matcher.shift(edit self, links: [Link], free: Slot, most: Size) -> Size {
  var count = min(most, @open[free.job][free.day])
  var link = links[links.size - 1]
  while link.leaves is some((slot, previous)) {
    count = min(count, @held_count(slot, link.offer))
    link = links[previous]
  }

  @open[free.job][free.day] -= count
  link = links[links.size - 1]
  @add_held(free, link.offer, count)
  while link.leaves is some((slot, previous)) {
    @add_held(slot, link.offer, -count)
    link = links[previous]
    @add_held(slot, link.offer, count)
  }

  count
}

fn Matcher.held_count(self, slot: Slot, offer: Size) -> Size {
  @held[slot.job][slot.day].get(offer) else 0
}

fn Matcher.add_held(edit self, slot: Slot, offer: Size, change: Int) {
  count = @held_count(slot, offer) + change
  edit holders = @held[slot.job][slot.day]
  if count == 0 { _ = holders.swap_remove(offer) } else { holders[offer] = count }
}

fn Matcher.shares(self) -> List<Share> {
  var shares = List<Share>()
  for job, days in @held {
    for day, holders in days {
      for offer, count in holders {
        choice = @offers[offer].jobs.find(job) else panic("an offer only goes to its own jobs")
        shares.push(Share { offer, choice, day, count })
      }
    }
  }

  shares
}
