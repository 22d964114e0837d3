import ./model

// Returns the day on which each job gets each of its cutters, if it needs them on the days in
// `wanted`.
fn schedule(offers: [Offer], wanted: [List<Int>]) -> List<List<Int>> {
  needs = wanted.map(days => List.filled_by(21, day => Size(days.count(it => it == day))))
  days_served(offers, needs).map(counts => {
    List.filled_by(counts.size, day => List.filled(counts[day], day)).join([])
  })
}

fn one(jobs: List<Size>, ready_day: Size) -> Offer { Offer { jobs, ready_day } }

fn purchase(job: Size, ready_day: Size) -> Offer { Offer { jobs: [job], ready_day, count: 100 } }

test "a cutter goes to the job that needs it first, or on the same day to the first job" {
  expect schedule([one([0, 1], 0)], [[1], [0]]) == [[], [0]]
  expect schedule([one([1, 0], 0)], [[1], [1]]) == [[1], []]
}

test "a cutter that would be late is only waited for if no other can be there" {
  expect schedule([one([0], 5), one([0], 0)], [[0]]) == [[0]]
  expect schedule([one([0], 5)], [[0]]) == [[5]]
  expect schedule([one([0], 365)], [[0, 1]]) == [[365]]
}

test "no job goes without so that another can wait less" {
  expect schedule([one([0, 1], 2), one([0], 5)], [[0], [1]]) == [[5], [2]]
}

test "a late cutter goes to the job whose new one would come later, or else cost more" {
  late = one([0, 1], 2)
  expect schedule([late, purchase(1, 14), purchase(0, 10)], [[0], [1]]) == [[10], [2]]
  expect schedule([late, purchase(0, 14), purchase(1, 14)], [[0], [1]]) == [[14], [2]]
  expect schedule([late, purchase(1, 14), purchase(0, 14)], [[0], [1]]) == [[2], [14]]
}

// Either cutter is in time for both of the later needs, but job 0 is idle until it has one.
test "a job that has run out gets the sooner of two cutters, if the other job can wait" {
  (first, second) = each((2, 8), (8, 2))
  offers = [one([0, 1], first), one([0, 1], second), purchase(0, 14)]
  expect schedule(offers, [[0, 10], [9]]) == [[2, 14], [9]]
  expect schedule(offers, [[0, 10], [7]]) == [[8, 14], [7]]
}

type Few = Int where 0 <= it <= 2
type Day = Int where 0 <= it <= 6

data SmallOffer { suits: [Bool; 3], ready_day: Day }

// Later than any cutter comes.
const without = 99

// Returns the day on which each need is met, by job and in order, if each job has the cutters that
// come on its days in `arrivals`.
fn days_met(arrivals: [List<Int>], wanted: [List<Int>]) -> List<Int> {
  var days = List<Int>()
  for job, needs in wanted {
    in_order = arrivals[job].sorted()
    for turn, need in needs { days.push(max(need, in_order.get(turn) else without)) }
  }

  days
}

// Returns the days of the needs that those cutters can't meet on time, in order.
fn days_unmet(arrivals: [List<Int>], wanted: [List<Int>]) -> List<Int> {
  List.filled_by(wanted.size, job => model.days_unmet(wanted[job], arrivals[job])).join([]).sorted()
}

test "the days can be kept, and no way meets more on time, goes short later or is sooner" (
  small: [SmallOffer; 5],
  slots: [(Few, Day); 6],
  lead_days: [Day?; 3],
) {
  wanted = List.filled_by(3, job => {
    slots.filter(slot => slot.0 == job).map(slot => Int(slot.1)).sorted()
  })

  var offers = small.map(offer => {
    one(List.filled_by(3, job => Size(job)).filter(job => offer.suits[job]), offer.ready_day)
  })

  var bought = List.filled(3, List<Int>())
  for job, lead in lead_days {
    if lead is some(day) {
      offers.push(purchase(job, day + 1))
      bought[job] = List.filled(wanted[job].size, day + 1)
    }
  }

  served = schedule(offers, wanted)
  (met, unmet) = (days_met(served, wanted), days_unmet(served, wanted))
  expect met.filter(day => day != without) == served.join([])

  // Each digit of `way` says which job a cutter goes to, if it suits it.
  var can_be_kept = false
  for way in 0..3.pow(small.size) {
    var arrivals = copy bought
    for at, offer in small {
      job = way / 3.pow(at) % 3
      if offer.suits[job] { arrivals[job].push(offer.ready_day) }
    }

    (other_met, other_unmet) = (days_met(arrivals, wanted), days_unmet(arrivals, wanted))
    expect unmet.size < other_unmet.size or unmet.size == other_unmet.size and unmet >= other_unmet
    if List.filled_by(met.size, at => other_met[at] <= met[at]).all(it => it) {
      expect other_met == met
      can_be_kept = true
    }
  }

  expect can_be_kept
}
