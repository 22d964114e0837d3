// Promises cutters to jobs, each by some day, and never promises more than can be kept.
//
// Each booking holds a cutter, but has no claim on that one. If all that would suit a new booking
// are held, this looks for a chain of bookings that can each move over (an augmenting path). So one
// is only refused if there's no way at all to keep it along with the others.
//
// Only the bookings' days are used afterward. Which cutter each job gets is left to matching, which
// makes the same kind of search from the cutters' side (allotting.stet says why there are two).
import bitset { BitSet }
import ./matching { Offer }

part proofs/bookings

// `job` is to have a cutter by `day`. Cutters are numbered soonest first.
data Booking { job: Size, day: Size, cutter: Size? }

// One of an offer's cutters. Here it's only known by its position, and may still be on order.
data Bookable {
  ready_day: Size,
  group: Size = 0,
  held_by: Size = 0,    // a booking, unless it's free
  wanted_by: Size = 0,  // the booking that would move to it, in the last search that reached it
}

// A booking is known by its position in `made`.
pub type Bookings {
  made: List<Booking>,
  cutters: List<Bookable>,
  suited_to: List<BitSet>,  // the cutters that each job could use
  free: BitSet,

  // When a search fails, the bookings that it reached need all of the cutters that it reached, and
  // always will. Those become a group of their own, which no search enters or leaves. So group 0
  // has all the free cutters, and searches get shorter as shortages are found.
  groups: List<BitSet>,
  sources: ProofOnly<List<Offer>>,  // the offer that each cutter is from
}

// Each booking holds a cutter of its own, which suits its job and is there by its day.
pub spec fn Bookings.are_kept(self) -> Bool { @is_in_order() and @are_held(waiting: -1, loose: -1) }

// Its cutters are just those of `offers`, as far as counting them by any days can tell.
pub spec fn Bookings.are_from(self, offers: [Offer]) -> Bool {
  every ends: List<Size> {
    @sources.count(offer => offer.comes_before(ends)) == matching.offered_before(offers, ends)
  }
}

pub spec fn Bookings.count_for(self, job: Int) -> Int { @made.count(booking => booking.job == job) }

pub spec fn Bookings.count_before(self, job: Int, end: Int) -> Int {
  @made.count(booking => booking.job == job and booking.day < end)
}

// However a day is picked for each job, no more is booked before those days than is offered.
pub proof fn Bookings.are_covered(self, offers: [Offer], ends: List<Size>) {
  require @are_kept() and @are_from(offers)
  claim range_list(0, ends.size).sum(job => @count_before(job, ends.get(job) else 0))
    <= matching.offered_before(offers, ends)

  counted_by_job(self, ends, ends.size)
  one_booking_each(self, ends, @sources.size)
}

// They're kept, with the cutters that they had `before`.
pub spec fn Bookings.follow(self, before: Bookings) -> Bool {
  @are_kept() and identical(@sources, before.sources)
}

pub fn Bookings.new(offers: [Offer], job_count: Size) -> Bookings {
  claim result.are_kept() and result.are_from(offers)
  claim every job: Int { result.count_for(job) == 0 }

  var cutters = List<Bookable>(), suited_to = List.filled(job_count, BitSet())
  spec var sources: [Offer] = []
  soonest_first = offers.sorted_by(offer => offer.ready_day)
  for at, offer in soonest_first {
    invariant are_numbered(cutters, sources) and are_suited(suited_to, sources)
    invariant every cutter in cutters {
      every later in soonest_first[at..] { cutter.ready_day <= later.ready_day }
    }

    invariant every ends: List<Size> {
      sources.count(it => it.comes_before(ends))
        == matching.offered_before(soonest_first[..at], ends)
    }

    spec earlier = sources
    for done in 0..offer.count {
      invariant are_numbered(cutters, sources) and are_suited(suited_to, sources)
      invariant every cutter in cutters { cutter.ready_day <= offer.ready_day }
      invariant every ends: List<Size> {
        sources.count(it => it.comes_before(ends))
          == earlier.count(it => it.comes_before(ends))
            + if offer.comes_before(ends) { done } else { 0 }
      }

      spec sources += [offer]
      for job in offer.jobs {
        invariant are_suited(suited_to, sources)

        suited_to[job].add(cutters.size)
      }

      cutters.push(Bookable { ready_day: offer.ready_day })
    }
  }

  free = BitSet().complement(cutters.size)
  Bookings { made: [], cutters, suited_to, free, groups: [free], sources: proof_only(sources) }
}

// The day by which every cutter has come.
pub fn Bookings.last_day(self) -> Size { @cutters.last()?.ready_day else 0 }

// Returns the job's bookings, soonest first.
pub fn Bookings.of(self, job: Size) -> List<Size> {
  List
    .filled_by(@made.size, booking => Size(booking))
    .filter(booking => @made[booking].job == job)
    .sorted_by(booking => @made[booking].day)
}

// Returns the days of the job's bookings, in any order.
pub fn Bookings.days_of(self, job: Size) -> List<Size> {
  claim result.size == @count_for(job)
  claim every end: Size { result.count(day => day < end) == @count_before(job, end) }

  @made.filter(booking => booking.job == job).map(booking => booking.day)
}

// Books a cutter for the job by `day`, if one can be spared, and returns the booking.
pub fn Bookings.book(edit self, job: Size, day: Size) -> Size? {
  proved require @are_kept()
  claim @follow(old self)
  claim every other: Int {
    @count_for(other) == (old self).count_for(other) + Int(other == job and result is not none)
  }

  booking = @made.size
  @made.push(Booking { job, day, cutter: none })
  if @seat(booking, group: 0) { return booking }
  _ = @made.pop()
  none
}

// Moves a booking to the soonest day that it can have, from `first_day` on, and returns its day.
pub fn Bookings.bring_forward(edit self, booking: Size, first_day: Size) -> Size {
  proved require @are_kept()
  claim @follow(old self)
  claim every job: Int { @count_for(job) == (old self).count_for(job) }

  before = copy @made[booking]
  cutter = before.cutter else panic("a booking has a cutter once it's made")
  @free.add(cutter)
  spec freed = self
  for day in first_day..before.day {
    invariant @has_holders_of(freed) and @made.size == freed.made.size

    @made[booking] = Booking { job: before.job, day, cutter: none }
    if @seat(booking, @cutters[cutter].group) { return day }
  }

  @made[booking] = before
  @free.remove(cutter)
  before.day
}

data Search {
  unseen: BitSet,  // the cutters that it has yet to look at
  reached: List<Int>,  // for each job, the day of the latest booking that it has come to, or -1
  seen: ProofOnly<List<Size>> = proof_only([]),  // the cutters that it has looked at
}

// Searches the group breadth first for a cutter for `booking`, which has none. Returns false, and
// moves nobody, if there's no way to free one.
fn Bookings.seat(edit self, booking: Size, group: Size) -> Bool {
  proved require @is_in_order() and @are_held(waiting: booking, loose: -1)
  proved require booking < @made.size and @made[booking].cutter is none
  claim if result {
    @follow(old self) and @has_jobs_of(old self)
  } else {
    @has_holders_of(old self) and identical(@made, old @made)
  }

  var free = copy @groups[group]
  free.retain_all(@free)
  first_free_day = free.first_from(0).map(cutter => @cutters[cutter].ready_day) else return false
  var search = Search { unseen: @groups[group], reached: List.filled(@suited_to.size, -1) }
  var movers: List<Size> = [booking]
  search.reached[@made[booking].job] = @made[booking].day
  while not movers.is_empty() {
    invariant @lead_back(search.seen) and every mover in movers { @is_reached(mover, search.seen) }
    invariant every cutter: Size {
      if search.unseen.has(cutter) and @free.has(cutter) { free.has(cutter) }
    }

    for mover in movers {
      if @made[mover].day < first_free_day { continue }
      if @first_suited(@made[mover], free) is some(cutter) {
        @move_over(mover, cutter, search.seen, proof_only(booking))
        return true
      }
    }

    movers = @holders_in_the_way(movers, edit search)
  }

  @split(group, search.unseen)
  false
}

fn Bookings.first_suited(self, booking: Booking, among: BitSet) -> Size? {
  proved require @is_in_order()
  claim match result {
    some(cutter) => among.has(cutter) and @suits(booking, cutter)
    none => @has_no_choice(booking, among)
  }

  var choices = copy @suited_to[booking.job]
  choices.retain_all(among)
  cutter = try choices.first_from(0)
  if @cutters[cutter].ready_day <= booking.day { cutter } else { none }
}

// Looks at the cutters that `movers` could use, and returns the bookings that hold them. It returns
// just the latest for each job, which has all the choices that the job's earlier ones have.
fn Bookings.holders_in_the_way(edit self, movers: [Size], edit search: Search) -> List<Size> {
  proved require @lead_back(search.seen)
    and every mover in movers { @is_reached(mover, search.seen) }
  proved require every mover in movers {
    every cutter: Size {
      if search.unseen.has(cutter) and @suits(@made[mover], cutter) { @is_held(cutter) }
    }
  }

  claim @has_holders_of(old self) and identical(@made, old @made)
  claim @lead_back(search.seen) and every holder in result { @is_reached(holder, search.seen) }
  claim (old search).unseen.has_all(search.unseen)

  var latest: List<Size?> = List.filled(@suited_to.size, none)
  for mover in movers {
    invariant @lead_back(search.seen) and every it in movers { @is_reached(it, search.seen) }
    invariant every it in latest {
      if it is some(holder) { @is_reached(holder, search.seen) }
    }

    var choices = copy @suited_to[@made[mover].job]
    choices.retain_all(search.unseen)
    for cutter in choices.iter() {
      if @cutters[cutter].ready_day > @made[mover].day { break }
      search.unseen.remove(cutter)
      search.seen = proof_only(search.seen + [cutter])
      @cutters[cutter].wanted_by = mover
      holder = @cutters[cutter].held_by
      (job, day) = (@made[holder].job, @made[holder].day)
      if day > search.reached[job] { (search.reached[job], latest[job]) = (day, holder) }
    }
  }

  latest.filter_map(holder => holder)
}

// Gives a free cutter to `last`, its old one to the booking that wanted that, and so on back to the
// booking that had none.
fn Bookings.move_over(
  edit self,
  last: Size,
  free: Size,
  seen: ProofOnly<List<Size>>,
  waiting: ProofOnly<Size>,
) {
  proved require @is_in_order() and @are_held(waiting, loose: -1) and @lead_back(seen)
  proved require @is_reached(last, seen) and @suits(@made[last], free) and @free.has(free)
  claim @follow(old self) and @has_jobs_of(old self)

  @free.remove(free)
  @cutters[free].wanted_by = last
  var cutter = free
  spec chain = seen + [free]
  loop {
    invariant @are_held(waiting, loose: cutter) and not @free.has(cutter)
    invariant @lead_back(chain) and chain.has(cutter)

    mover = @cutters[cutter].wanted_by
    @cutters[cutter].held_by = mover
    cutter = replace(edit @made[mover].cutter, cutter) else return
  }
}

// Leaves the group with just `kept`, and makes another of the rest.
fn Bookings.split(edit self, group: Size, take kept: BitSet) {
  claim @has_holders_of(old self) and identical(@made, old @made)

  var rest = replace(edit @groups[group], kept)
  rest.remove_all(@groups[group])
  if rest.is_empty() { return }
  for cutter in rest.iter() { @cutters[cutter].group = @groups.size }
  @groups.push(rest)
}
