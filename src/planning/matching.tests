import ./generated { Outcome }

test "a cutter moves over to make room for one that suits fewer jobs" {
  shares = share_out([Offer { jobs: [0, 1] }, Offer { jobs: [0] }], [[1], [1]])
  expect shares
    == [Share { offer: 1, job: 0, day: 0, count: 1 }, Share { offer: 0, job: 1, day: 0, count: 1 }]
}

test "a cutter goes to the job that needs it first" {
  needs: List<List<Size>> = [[0, 1], [1, 0]]
  expect share_out([Offer { jobs: [0, 1] }], needs).map(share => share.job) == [1]
}

test "a cutter that would be late is only used if nothing else can be" {
  slow = Offer { jobs: [0], ready_day: 5 }
  expect share_out([slow, Offer { jobs: [0] }], [[1]]).map(share => share.offer) == [1]
  expect share_out([slow], [[1]]).map(share => share.offer) == [0]
}

type Few = Int where 0 <= it <= 2

data SmallOffer { suits: [Bool; 3], ready_day: Few, count: Few }

// Tries every way to give each of `wanted` a cutter on time or leave it unmet, and returns the
// best. Each offer's price is its position.
fn best_by_trial(wanted: [Slot], edit offers: List<Offer>) -> Outcome {
  slot = wanted.first() else return Outcome { unmet: [], cost: 0 }
  var best = best_by_trial(wanted[1..], edit offers)
  best.unmet.push(slot.day)
  best.unmet.sort()
  for price in 0..offers.size {
    if offers[price].count == 0 or offers[price].ready_day > slot.day { continue }
    if not offers[price].jobs.has(slot.job) { continue }
    offers[price].count -= 1
    var outcome = best_by_trial(wanted[1..], edit offers)
    offers[price].count += 1
    outcome.cost += price
    if outcome.beats(best) { best = outcome }
  }

  best
}

test "no way meets more needs on time, costs less or goes short later, and nothing is used twice" (
  small: [SmallOffer; 6],
  slots: [(Few, Few); 6],
) {
  var offers = small.map(offer => {
    var jobs = List<Size>()
    for job, suits in offer.suits {
      if suits { jobs.push(job) }
    }

    Offer { jobs, ready_day: offer.ready_day, count: offer.count }
  })

  wanted = slots.map(((job, day)) => Slot { job, day })
  var needs = List.filled(3, List.filled(3, Size(0)))
  for slot in wanted { needs[slot.job][slot.day] += 1 }

  shares = share_out(offers, needs)
  on_time = shares.filter(share => offers[share.offer].ready_day <= share.day)
  var unmet = wanted.map(slot => Int(slot.day)).sorted()
  for share in on_time {
    for _ in 0..share.count { unmet.remove(unmet.find(share.day) else panic("no need")) }
  }

  expect Outcome { unmet, cost: on_time.sum(share => share.count * share.offer) }
    == best_by_trial(wanted, edit offers)

  for share in shares {
    job = share.job
    expect offers[share.offer].jobs.has(job)
    expect 0 < share.count <= min(offers[share.offer].count, needs[job][share.day])
    offers[share.offer].count -= share.count
    needs[job][share.day] -= share.count
  }

  // No cutter is left over while a job that it suits goes without.
  for offer in offers {
    expect offer.count == 0 or offer.jobs.all(job => needs[job].sum() == 0)
  }
}
