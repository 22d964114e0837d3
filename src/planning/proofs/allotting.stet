// Lemmas that carry what the schedule and the matching promise over to allotments.
part of allotting

// If no more than one is taken from each of some supplies, they have no more shares than that.
proof fn one_share_each(shares: [Share], supplies: [Supply], test: fn(Supply) -> Bool) {
  require every share in shares { share.count > 0 }
  require every index, supply in supplies {
    if test(supply) { matching.taken_from(shares, index) <= 1 }
  }

  claim shares.count(share => share.offer < supplies.size and test(supplies[share.offer]))
    <= supplies.count(test)

  if supplies.size > 0 {
    last = supplies.size - 1
    rest = supplies[..last]
    one_share_each(shares, rest, test)
    prove shares.count(share => share.offer < supplies.size and test(supplies[share.offer]))
      <= shares.count(share => share.offer < rest.size and test(rest[share.offer]))
        + if test(supplies[last]) { matching.taken_from(shares, last) } else { 0 }
  }
}
