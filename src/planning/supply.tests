import ../samples { away, in_use, march, sharp, slotting, workshop, worn }

test "a cutter is counted at the size it will have, from the day it will be here" {
  outlook = workshop([], [])
  for (cutter, expected) in [
    (sharp(1, 11.9), "11.900 on day 0"),
    (worn(1, 11.9), "11.700 on day 7"),
    (away(1, 11.9, march(4)), "11.700 on day 3"),
    (away(1, 11.9, march(1)), "11.700 on day 1"),
    (worn(1, 11.1), "never"),
    (in_use(1, 12, slotting(1, 11, 12), march(1)), "never"),
  ] {
    supply = supply_from(outlook, cutter)
    expect (supply.map(it => "{it.diameter} on day {it.ready_day}") else "never") == expected
  }
}
