import ./model { Outcome }

test "a cutter moves over to make room for one that suits fewer jobs" {
  shares = share_out([Offer { jobs: [0, 1] }, Offer { jobs: [0] }], [[1], [1]])
  expect shares
    == [Share { offer: 1, job: 0, day: 0, count: 1 }, Share { offer: 0, job: 1, day: 0, count: 1 }]
}

test "a cheaper cutter is passed over if it would be late" {
  offers = [Offer { jobs: [0], ready_day: 1 }, Offer { jobs: [0] }]
  expect share_out(offers, [[0, 1]]).map(share => share.offer) == [0]
  expect share_out(offers, [[1, 0]]).map(share => share.offer) == [1]
}

type Few = Int where 0 <= it <= 2

data SmallOffer { suits: [Bool; 3], ready_day: Few, count: Few }

// Tries every way to give each of `wanted` a cutter on time or leave it unmet, and returns the
// best. Each offer's price is its position.
fn best_by_trial(wanted: [Slot], edit offers: List<Offer>) -> Outcome {
  slot = wanted.first() else return Outcome { unmet: [], cost: 0 }
  var best = best_by_trial(wanted[1..], edit offers)
  best.unmet.push(slot.day)
  best.unmet.sort()
  for price in 0..offers.size {
    if offers[price].count == 0 or offers[price].ready_day > slot.day { continue }
    if not offers[price].jobs.has(slot.job) { continue }
    offers[price].count -= 1
    var outcome = best_by_trial(wanted[1..], edit offers)
    offers[price].count += 1
    outcome.cost += price
    if outcome.beats(best) { best = outcome }
  }

  best
}

test "any schedule that can be kept is kept, at the least cost, and nothing is used twice" (
  small: [SmallOffer; 6],
  slots: [(Few, Few); 6],
) {
  var offers = small.map(offer => {
    var jobs = List<Size>()
    for job, suits in offer.suits {
      if suits { jobs.push(job) }
    }

    Offer { jobs, ready_day: offer.ready_day, count: offer.count }
  })

  var wanted = List<Slot>(), schedule = List.filled(3, List.filled(3, Size(0)))
  for (job, day) in slots {
    more = wanted + [Slot { job, day }]
    if not best_by_trial(more, edit offers).unmet.is_empty() { continue }
    wanted = more
    schedule[job][day] += 1
  }

  shares = share_out(offers, schedule)
  expect shares.sum(share => share.count * share.offer) == best_by_trial(wanted, edit offers).cost
  for share in shares {
    job = share.job
    expect offers[share.offer].jobs.has(job) and offers[share.offer].ready_day <= share.day
    expect 0 < share.count <= min(offers[share.offer].count, schedule[job][share.day])
    offers[share.offer].count -= share.count
    schedule[job][share.day] -= share.count
  }

  expect schedule.all(days => days.sum() == 0)
}
