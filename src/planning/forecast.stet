// What becomes of each size's pool of cutters if nothing more is reground or bought.
import json { Json }
import time { Date }
import server/row_ids { Id }
import ../access { Jobs }
import ../lifecycle { Cutter, can_use }
import ../units { Diameter }
import ./allotting { Allotment, allot }
import ./coverage { Coverage, coverage }
import ./outlook { Outlook }
import ./supply {
  PoolSize, Supply, can_have, on_order, ordered_supplies, own_supplies, supply_from,
}

part proofs/forecast

pub data Forecast is Json { from: Date, days: Int, sizes: List<Pool>, jobs: List<Coverage> }

// Cutters that are away or worn are counted at the size they're expected to come back with.
pub data Pool is Json {
  family: Text,
  diameter_mm: Diameter,
  job_ids: List<Id<Jobs>>,  // the active jobs that can use this size
  sharp: Int = 0,
  in_use: Int = 0,
  away: Int = 0,
  worn: Int = 0,
  on_order: Int = 0,
  usable: Int = 0,          // the sharp, in use and away together, or 0 if no job can use them
  shelf: List<Level> = [],  // today, and each later day on which it changes
}

// How many sharp cutters are left in stock at the end of a day.
pub data Level is Json { on: Date, cutters: Int }

spec type Place = sharp | in_use | away | worn | on_order

spec fn Pool.size(self) -> PoolSize { (@family, @diameter_mm) }

spec fn Pool.count(self, place: Place) -> Int {
  match place {
    :sharp => @sharp
    :in_use => @in_use
    :away => @away
    :worn => @worn
    :on_order => @on_order
  }
}

// Whether the pool of this size should count the cutter, and under this heading.
spec fn belongs(outlook: Outlook, cutter: Cutter, size: PoolSize, place: Place) -> Bool {
  can_have = can_have(outlook, cutter, size.0, size.1)
  match place {
    :sharp => can_have and cutter.state == :in_stock and not cutter.is_worn
    :worn => can_have and cutter.state == :in_stock and cutter.is_worn
    :away => can_have and cutter.state == :away
    :in_use => cutter.state == :in_use
      and cutter.diameter_mm == size.1
      and outlook.products.get(cutter.product_id) is some(product)
      and product.family == size.0
    :on_order => false
  }
}

// How many the pool of this size should count under this heading.
spec fn headcount(outlook: Outlook, size: PoolSize, place: Place) -> Int {
  if place == :on_order { return on_order(outlook, size) }
  outlook.cutters.count(cutter => belongs(outlook, cutter, size, place))
}

// So no cutter is counted twice.
pub proof fn belongs_in_one_place(
  outlook: Outlook,
  cutter: Cutter,
  size: PoolSize,
  other_size: PoolSize,
) {
  claim every place: Place {
    every other: Place {
      if belongs(outlook, cutter, size, place) and belongs(outlook, cutter, other_size, other) {
        size == other_size and place == other
      }
    }
  }
}

// The usable pool includes those that are away, and is empty if no active job takes the size.
spec fn Pool.has_right_usable(self, outlook: Outlook) -> Bool {
  @usable == if is_wanted(outlook, @size()) { @sharp + @in_use + @away } else { 0 }
}

spec fn is_wanted(outlook: Outlook, size: PoolSize) -> Bool {
  any job in outlook.jobs { can_use(job, size.0, size.1) }
}

pub fn forecast(outlook: Outlook) -> Forecast {
  // No size has two pools, each pool counts just its own cutters, and none is left out.
  claim result.sizes.all_distinct(pool => pool.size())
  claim every pool in result.sizes {
    every place: Place { pool.count(place) == headcount(outlook, pool.size(), place) }
  }

  claim every size: PoolSize {
    every place: Place {
      if headcount(outlook, size, place) > 0 {
        any pool in result.sizes { pool.size() == size }
      }
    }
  }

  claim every pool in result.sizes { pool.has_right_usable(outlook) }

  // A shelf never falls below zero, or holds more than is sharp now or on its way.
  claim every pool in result.sizes {
    every level in pool.shelf { 0 <= level.cutters <= pool.sharp + pool.away + pool.on_order }
  }

  supplies = own_supplies(outlook) + ordered_supplies(outlook)
  allotments = allot(outlook, supplies.filter(supply => supply.source is not :regrind(_)))
  tallies = tally_up(outlook, supplies, allotments)
  prove every size: PoolSize {
    every place: Place {
      tallies.count(size, place) == headcount(outlook, size, place)
    }
  } by {
    if place != :in_use {
      supplies_match_cutters(outlook, own_supplies(outlook), size, place)
    }
  }

  prove every size: PoolSize {
    every day in 0..=outlook.days {
      0
        <= tallies.level(size, day)
        <= tallies.count(size, :sharp) + tallies.count(size, :away) + tallies.count(size, :on_order)
    }
  } by {
    issued_had_arrived(allotments, size, day)
    arrivals_are_counted(supplies, size, day)
  }

  Forecast {
    from: outlook.today,
    days: outlook.days,
    sizes: tallies.pools(),
    jobs: coverage(outlook, allotments),
  }
}

// A pool that's being counted, with how much its shelf rises or falls on each day.
type Tally { pool: Pool, changes: List<Int> }

type Tallies { outlook: read Outlook, by_size: Map<PoolSize, Tally> = Map() }

fn Tallies.of_size(edit self, family: Str, diameter: Diameter) -> edit Tally {
  @by_size.get_or_insert_by((family, diameter), () => {
    job_ids = @outlook.takers(family, diameter).map(index => @outlook.jobs[index].id)
    Tally {
      pool: Pool { family, diameter_mm: diameter, job_ids },
      changes: List.filled(@outlook.days, 0),
    }
  })
}

fn Tallies.add_in_use(edit self, cutter: Cutter) {
  proved require @is_labeled()
  claim @is_labeled()
  claim every size: PoolSize {
    every place: Place {
      @count(size, place)
        == (old self).count(size, place)
          + Int(place == :in_use and belongs(@outlook, cutter, size, place))
    }
  }

  claim every size: PoolSize {
    every day: Int { @level(size, day) == (old self).level(size, day) }
  }

  if cutter.state != :in_use { return }
  @of_size(@outlook.product_of(cutter).family, cutter.diameter_mm).pool.in_use += 1
}

fn Tallies.add_supply(edit self, supply: Supply) {
  proved require @is_labeled() and supply.source is not :purchase(_)
  claim @is_labeled()
  claim every size: PoolSize {
    every place: Place {
      @count(size, place) == (old self).count(size, place) + Int(is_counted(supply, size, place))
    }
  }

  claim every size: PoolSize {
    every day in 0..=@outlook.days {
      @level(size, day) == (old self).level(size, day) + Int(supply.arrives_before(size, day))
    }
  }

  edit tally = @of_size(supply.product.family, supply.diameter)
  match supply.source {
    :shelf(_) => tally.pool.sharp += 1
    :grinder(_) => tally.pool.away += 1
    :regrind(_) => tally.pool.worn += 1
    :order(_) | :purchase(_) => tally.pool.on_order += 1
  }

  if supply.source is not :regrind(_) { tally.change_shelf(supply.ready_day, 1) }
}

fn Tallies.issue(edit self, allotment: Allotment) {
  proved require @is_labeled()
  claim @is_labeled()
  claim every size: PoolSize {
    every place: Place { @count(size, place) == (old self).count(size, place) }
  }

  claim every size: PoolSize {
    every day in 0..=@outlook.days {
      @level(size, day) == (old self).level(size, day) - issued_before(allotment, size, day)
    }
  }

  edit tally = @of_size(allotment.supply.product.family, allotment.supply.diameter)
  tally.change_shelf(allotment.issue_day(), -allotment.count)
}

// A change past the horizon is left out.
fn Tally.change_shelf(edit self, day: Size, change: Int) {
  claim identical(@pool, old @pool) and @changes.size == old @changes.size
  claim every later in 0..=@changes.size {
    @level(later) == (old self).level(later) + if day < later { change } else { 0 }
  }

  if day < @changes.size { @changes[day] += change }
}

fn tally_up(outlook: Outlook, supplies: [Supply], allotments: [Allotment]) -> Tallies {
  proved require every supply in supplies { supply.source is not :purchase(_) }
  claim result.is_labeled() and identical(result.outlook, outlook)
  claim every size: PoolSize {
    every place: Place {
      result.count(size, place)
        == if place == :in_use {
          outlook.cutters.count(cutter => belongs(outlook, cutter, size, place))
        } else {
          supplies.count(supply => is_counted(supply, size, place))
        }
    }
  }

  claim every size: PoolSize {
    every day in 0..=outlook.days {
      result.level(size, day)
        == supplies.count(supply => supply.arrives_before(size, day))
          - allotments.sum(allotment => issued_before(allotment, size, day))
    }
  }

  var tallies = Tallies { outlook }
  for cutter in outlook.cutters { tallies.add_in_use(cutter) }
  for supply in supplies { tallies.add_supply(supply) }
  for allotment in allotments { tallies.issue(allotment) }
  tallies
}

fn Tallies.pools(self) -> List<Pool> {
  proved require @is_labeled()
  claim result.all_distinct(pool => pool.size())
  claim every pool in result { pool.has_right_usable(@outlook) }
  claim every pool in result {
    every place: Place { pool.count(place) == @count(pool.size(), place) }
  }

  claim every size: PoolSize {
    if @by_size.has(size) {
      any pool in result { pool.size() == size }
    }
  }

  claim every pool in result {
    every level in pool.shelf {
      any day in 0..=@outlook.days { level.cutters == @level(pool.size(), day) }
    }
  }

  @by_size
    .map((_, tally) => tally.finish(@outlook))
    .sorted_by(pool => (pool.family[..], -pool.diameter_mm.units))
}

fn Tally.finish(self, outlook: Outlook) -> Pool {
  claim result.size() == @pool.size()
    and every place: Place { result.count(place) == @pool.count(place) }
  claim if @pool.job_ids.is_empty() != is_wanted(outlook, @pool.size()) {
    result.has_right_usable(outlook)
  }

  claim every level in result.shelf {
    any day in 0..=@changes.size { level.cutters == @level(day) }
  }

  var shelf = List<Level>(), cutters = 0
  for day, change in @changes {
    cutters += change
    prove cutters == @level(day + 1)
    if day == 0 or change != 0 { shelf.push(Level { on: outlook.date(day), cutters }) }
  }

  usable = if @pool.job_ids.is_empty() { 0 } else { @pool.sharp + @pool.in_use + @pool.away }
  Pool { ..@pool, usable, shelf }
}
