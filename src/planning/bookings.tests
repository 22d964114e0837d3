test "a booking moves over to make room for one that has fewer choices" {
  var bookings = Bookings([Offer { jobs: [0, 1] }, Offer { jobs: [0], ready_day: 3 }], 2)
  expect bookings.book(0, 3) == 0 and bookings.book(1, 0) == 1
  expect bookings.book(0, 9) is none
}

test "a booking is brought forward by swapping with one that can wait" {
  offers = [Offer { jobs: [0, 1], ready_day: 8 }, Offer { jobs: [0, 1], ready_day: 2 }]
  (other_day, soonest) = each((8, 2), (7, 8))
  var bookings = Bookings(offers, 2)
  expect bookings.book(0, other_day) == 0 and bookings.book(1, 10) == 1
  expect bookings.book(1, 10) is none
  expect bookings.bring_forward(1, first_day: 0) == soonest and bookings.made[0].day == other_day
}

type Few = Int where 0 <= it <= 2
type Day = Int where 0 <= it <= 5

data SmallOffer { suits: [Bool; 3], ready_day: Day, count: Few }

type Step = book(Few, Day) | bring_forward(u8, Day)

// Tries every way to give each job in `wanted` a cutter by its day.
fn can_keep(wanted: [(Size, Size)], edit offers: List<Offer>) -> Bool {
  (job, day) = wanted.first() else return true
  for at in 0..offers.size {
    if offers[at].count == 0 or offers[at].ready_day > day { continue }
    if not offers[at].jobs.has(job) { continue }
    offers[at].count -= 1
    is_kept = can_keep(wanted[1..], edit offers)
    offers[at].count += 1
    if is_kept { return true }
  }

  false
}

test "a booking is made or brought forward just when some way would keep them all" (
  small: [SmallOffer; 5],
  steps: [Step; 20],
) {
  var offers = small.map(offer => Offer {
    jobs: List.filled_by(3, job => Size(job)).filter(job => offer.suits[job]),
    ready_day: offer.ready_day,
    count: offer.count,
  })

  var bookings = Bookings(offers, 3), model = List<(Size, Size)>()
  for step in steps {
    match step {
      :book(job, day) => {
        model.push((job, day))
        is_kept = can_keep(model, edit offers)
        expect bookings.book(job, day) == if is_kept { model.size - 1 } else { none }
        if not is_kept { _ = model.pop() }
      }
      :bring_forward(pick, first_day) => {
        if model.is_empty() { continue }
        booking = pick % model.size
        model[booking].1 = min(model[booking].1, first_day)
        while not can_keep(model, edit offers) { model[booking].1 += 1 }
        expect bookings.bring_forward(booking, first_day) == model[booking].1
      }
    }

    expect bookings.made.map(booking => (booking.job, booking.day)) == model
  }
}
