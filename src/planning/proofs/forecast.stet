// What the tallies hold, for a size that may not have one yet.
part of forecast

spec fn Tallies.is_labeled(self) -> Bool {
  every size, tally in @by_size {
    tally.pool.family == size.0
      and tally.pool.diameter_mm == size.1
      and tally.changes.size == @outlook.days
      and tally.pool.job_ids.is_empty() != is_wanted(@outlook, size)
  }
}

spec fn Tallies.count(self, size: PoolSize, place: Place) -> Int {
  if @by_size.get(size) is some(tally) { tally.pool.count(place) } else { 0 }
}

// What's on the shelf before `day` begins.
spec fn Tally.level(self, day: Int) -> Int { @changes[..day.clamp(0, @changes.size)].sum() }

spec fn Tallies.level(self, size: PoolSize, day: Int) -> Int {
  if @by_size.get(size) is some(tally) { tally.level(day) } else { 0 }
}

spec fn is_counted(supply: Supply, size: PoolSize, place: Place) -> Bool {
  supply.product.family == size.0 and supply.diameter == size.1 and match supply.source {
    :shelf(_) => place == :sharp
    :regrind(_) => place == :worn
    :grinder(_) => place == :away
    :order(_) | :purchase(_) => place == :on_order
  }
}

spec fn issued_before(allotment: Allotment, size: PoolSize, day: Int) -> Int {
  supply = allotment.supply
  if supply.product.family == size.0
      and supply.diameter == size.1
      and max(allotment.need_day, supply.ready_day) < day {
    allotment.count
  } else {
    0
  }
}

// Counting the supplies counts the cutters that they come from.
proof fn supplies_match_cutters(
  outlook: Outlook,
  supplies: [Supply],
  size: PoolSize,
  place: Place,
) {
  require place != :in_use,
    every cutter in outlook.cutters { supply_from(outlook, cutter) returns _ }
  require identical(supplies, outlook.cutters.filter_map(cutter => supply_from(outlook, cutter)))
  claim supplies.count(supply => is_counted(supply, size, place))
    == outlook.cutters.count(cutter => belongs(outlook, cutter, size, place))

  count_kept(
    outlook.cutters,
    cutter => supply_from(outlook, cutter),
    supply => is_counted(supply, size, place),
    cutter => belongs(outlook, cutter, size, place),
  )
}

proof fn count_kept(
  cutters: [Cutter],
  keep: fn(Cutter) -> Supply?,
  test: fn(Supply) -> Bool,
  same: fn(Cutter) -> Bool,
) {
  require every cutter in cutters {
    same(cutter) == (keep(cutter) is some(supply) and test(supply))
  }

  claim cutters.filter_map(keep).count(test) == cutters.count(same)
}

// A cutter that has left the shelf had arrived on it.
proof fn issued_had_arrived(allotments: [Allotment], size: PoolSize, day: Int) {
  require every allotment in allotments {
    allotment.count == 1 and allotment.supply.source is :shelf(_) | :grinder(_) | :order(_)
  }

  claim 0
    <= allotments.sum(allotment => issued_before(allotment, size, day))
    <= allotments.count(allotment => allotment.supply.arrives_before(size, day))
}

proof fn arrivals_are_counted(supplies: [Supply], size: PoolSize, day: Int) {
  claim supplies.count(supply => supply.arrives_before(size, day))
    <= supplies.count(supply => is_counted(supply, size, :sharp))
      + supplies.count(supply => is_counted(supply, size, :away))
      + supplies.count(supply => is_counted(supply, size, :on_order))
}
