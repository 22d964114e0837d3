// Promises cutters to jobs, each by some day, and never promises more than can be kept.
//
// Each booking holds a cutter, but has no claim on that one. If all that would suit a new booking
// are held, this looks for a chain of bookings that can each move over (an augmenting path). So one
// is only refused if there's no way at all to keep it along with the others.
import bitset { BitSet }
import ./matching { Offer }

// `job` is to have a cutter by `day`. Cutters are numbered soonest first.
data Booking { job: Size, day: Size, cutter: Size? }

data Cutter {
  ready_day: Size,
  group: Size = 0,
  held_by: Size = 0,    // a booking, unless it's free
  wanted_by: Size = 0,  // the booking that would move to it, in the last search that reached it
}

// A booking is known by its position in `made`.
pub type Bookings {
  made: List<Booking>,
  cutters: List<Cutter>,
  suited_to: List<BitSet>,  // the cutters that each job could use
  free: BitSet,

  // When a search fails, the bookings that it reached need all of the cutters that it reached, and
  // always will. Those become a group of their own, which no search enters or leaves. So group 0
  // has all the free cutters, and searches get shorter as shortages are found.
  groups: List<BitSet>,
}

pub fn Bookings.new(offers: [Offer], job_count: Size) -> Bookings {
  var cutters = List<Cutter>(), suited_to = List.filled(job_count, BitSet())
  for index in List.filled_by(offers.size, at => at).sorted_by(at => offers[at].ready_day) {
    offer = offers[index]
    for job in offer.jobs {
      _ = suited_to[job].add_range(cutters.size, cutters.size + offer.count)
    }

    cutters.grow_by(offer.count, Cutter { ready_day: offer.ready_day })
  }

  free = BitSet().complement(cutters.size)
  Bookings { made: [], cutters, suited_to, free, groups: [free] }
}

// The day by which every cutter has come.
pub fn Bookings.last_day(self) -> Size { @cutters.last()?.ready_day else 0 }

// Returns the job's bookings, soonest first.
pub fn Bookings.of(self, job: Size) -> List<Size> {
  List
    .filled_by(@made.size, booking => Size(booking))
    .filter(booking => @made[booking].job == job)
    .sorted_by(booking => @made[booking].day)
}

// Books a cutter for the job by `day`, if one can be spared, and returns the booking.
pub fn Bookings.book(edit self, job: Size, day: Size) -> Size? {
  booking = @made.size
  @made.push(Booking { job, day, cutter: none })
  if @seat(booking, group: 0) { return booking }
  _ = @made.pop()
  none
}

// Moves a booking to the soonest day that it can have, from `first_day` on, and returns its day.
pub fn Bookings.bring_forward(edit self, booking: Size, first_day: Size) -> Size {
  before = copy @made[booking]
  cutter = before.cutter else panic("a booking has a cutter once it's made")
  @free.add(cutter)
  for day in first_day..before.day {
    @made[booking] = Booking { job: before.job, day, cutter: none }
    if @seat(booking, @cutters[cutter].group) { return day }
  }

  @made[booking] = before
  @free.remove(cutter)
  before.day
}

data Search {
  unseen: BitSet,      // the cutters that it has yet to look at
  reached: List<Int>,  // for each job, the day of the latest booking that it has come to, or -1
}

// Searches the group breadth first for a cutter for `booking`, which has none. Returns false, and
// moves nobody, if there's no way to free one.
fn Bookings.seat(edit self, booking: Size, group: Size) -> Bool {
  var free = copy @groups[group]
  free.retain_all(@free)
  first_free_day = free.first_from(0).map(cutter => @cutters[cutter].ready_day) else return false
  var search = Search { unseen: @groups[group], reached: List.filled(@suited_to.size, -1) }
  var movers: List<Size> = [booking]
  search.reached[@made[booking].job] = @made[booking].day
  while not movers.is_empty() {
    for mover in movers {
      if @made[mover].day < first_free_day { continue }
      if @first_suited(@made[mover], free) is some(cutter) {
        @move_over(mover, cutter)
        return true
      }
    }

    movers = @holders_in_the_way(movers, edit search)
  }

  @split(group, search.unseen)
  false
}

fn Bookings.first_suited(self, booking: Booking, among: BitSet) -> Size? {
  var choices = copy @suited_to[booking.job]
  choices.retain_all(among)
  cutter = try choices.first_from(0)
  if @cutters[cutter].ready_day <= booking.day { cutter } else { none }
}

// Looks at the cutters that `movers` could use, and returns the bookings that hold them. It returns
// just the latest for each job, which has all the choices that the job's earlier ones have.
fn Bookings.holders_in_the_way(edit self, movers: [Size], edit search: Search) -> List<Size> {
  var latest: List<Size?> = List.filled(@suited_to.size, none)
  for mover in movers {
    var choices = copy @suited_to[@made[mover].job]
    choices.retain_all(search.unseen)
    for cutter in choices.iter() {
      if @cutters[cutter].ready_day > @made[mover].day { break }
      search.unseen.remove(cutter)
      @cutters[cutter].wanted_by = mover
      holder = @cutters[cutter].held_by
      (job, day) = (@made[holder].job, @made[holder].day)
      if day > search.reached[job] { (search.reached[job], latest[job]) = (day, holder) }
    }
  }

  latest.filter_map(holder => holder)
}

// Gives a free cutter to `last`, its old one to the booking that wanted that, and so on back to the
// booking that had none.
fn Bookings.move_over(edit self, last: Size, free: Size) {
  @free.remove(free)
  var mover = last, cutter = free
  loop {
    @cutters[cutter].held_by = mover
    cutter = replace(edit @made[mover].cutter, cutter) else return
    mover = @cutters[cutter].wanted_by
  }
}

// Leaves the group with just `kept`, and makes another of the rest.
fn Bookings.split(edit self, group: Size, take kept: BitSet) {
  var rest = replace(edit @groups[group], kept)
  rest.remove_all(@groups[group])
  if rest.is_empty() { return }
  for cutter in rest.iter() { @cutters[cutter].group = @groups.size }
  @groups.push(rest)
}
