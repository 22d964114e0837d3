import ../samples { end_mill, slotting }

test "a cutter's life on a job ends at the job's smallest size, or at its own" {
  expect life_on(slotting(1, 11.6, 12), end_mill()) == Life { regrinds: 2, cost: 90, parts: 300 }
  expect life_on(slotting(1, 11.601, 12), end_mill()).regrinds == 1
  expect life_on(slotting(1, 5, 12), end_mill()).regrinds == 5
}

test "a cutter that's cheaper to replace is never reground" {
  expect life_on(slotting(1, 11, 12), end_mill(price: 14))
    == Life { regrinds: 0, cost: 14, parts: 100 }
}

test "a dearer product is the better buy if it can be reground for the job" {
  (small, large) = (end_mill(1, diameter: 11, price: 50), end_mill(2, diameter: 12, price: 60))
  job = slotting(1, 11, 12)
  expect best_buy(job, [small, large]) == large
  expect best_buy(job, [small, Product { ..large, is_offered: false }]) == small
  expect best_buy(slotting(1, 11.1, 11.9), [small, large]) is none
}

test "of two that cost the same over their lives, the one with less to pay now is bought" {
  (dear, cheap) = (end_mill(1, price: 60), Product { ..end_mill(2, price: 50), regrind_price: 20 })
  job = slotting(1, 11.6, 12)
  expect life_on(job, dear) == life_on(job, cheap)
  expect best_buy(job, each([dear, cheap], [cheap, dear])) == cheap
}

test "a product is only a choice if every quicker one is dearer, and the quicker wins a tie" {
  job = slotting(1, 11, 12)
  catalog = [(1, 60, 14), (2, 90, 3), (3, 60, 20), (4, 95, 5), (5, 80, 3), (6, 99, 0)].map(
    ((id, price, lead_days)) => Product {
      ..end_mill(id, price: units.Price(units.Money(price))),
      lead_days,
    }
  )
  for products in [catalog, catalog.reversed()] {
    expect choices(job, products).map(product => product.id.value) == [6, 5, 1]
    expect best_buy(job, products) == catalog[0]
  }
}
