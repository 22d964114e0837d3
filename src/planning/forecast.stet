// What becomes of each size's pool of cutters if nothing more is reground or bought.
import json { Json }
import time { Date }
import server/row_ids { Id }
import ../access { Jobs }
import ../units { Diameter }
import ./outlook { Allotment, Coverage, Outlook, Supply }

pub data Forecast is Json { from: Date, days: Int, sizes: List<Pool>, jobs: List<Coverage> }

// Cutters that are away or worn are counted at the size they're expected to come back with.
pub data Pool is Json {
  family: Text,
  diameter_mm: Diameter,
  job_ids: List<Id<Jobs>>,  // the active jobs that can use this size
  sharp: Int = 0,
  in_use: Int = 0,
  away: Int = 0,
  worn: Int = 0,
  usable: Int = 0,          // the sharp, in use and away together, or 0 if no job can use them
  shelf: List<Level> = [],  // today, and each later day on which it changes
}

// How many sharp cutters are left in stock at the end of a day.
pub data Level is Json { on: Date, cutters: Int }

pub fn forecast(outlook: Outlook) -> Forecast {
  supplies = outlook.own_supplies()
  allotments = outlook.allot(supplies.filter(supply => supply.source is not :regrind(_)))
  Forecast {
    from: outlook.today,
    days: outlook.days,
    sizes: pools(outlook, supplies, allotments),
    jobs: outlook.coverage(allotments),
  }
}

// A pool that's being counted, with how much its shelf rises or falls on each day.
type Tally { pool: Pool, changes: List<Int> }

type Tallies { outlook: read Outlook, by_size: Map<(Text, Diameter), Tally> = Map() }

fn Tallies.of_size(edit self, family: Str, diameter: Diameter) -> edit Tally {
  @by_size.get_or_insert_by((family, diameter), () => {
    job_ids = @outlook.takers(family, diameter).map(index => @outlook.jobs[index].id)
    Tally {
      pool: Pool { family, diameter_mm: diameter, job_ids },
      changes: List.filled(@outlook.days, 0),
    }
  })
}

fn pools(outlook: Outlook, supplies: [Supply], allotments: [Allotment]) -> List<Pool> {
  var tallies = Tallies { outlook }
  for cutter in outlook.cutters {
    if cutter.state != :in_use { continue }
    tallies.of_size(outlook.product_of(cutter).family, cutter.diameter_mm).pool.in_use += 1
  }

  for supply in supplies {
    edit tally = tallies.of_size(supply.product.family, supply.diameter)
    if supply.source is :regrind(_) {
      tally.pool.worn += 1
      continue
    }

    if supply.source is :shelf(_) { tally.pool.sharp += 1 } else { tally.pool.away += 1 }
    if supply.ready_day < outlook.days { tally.changes[supply.ready_day] += 1 }
  }

  for allotment in allotments {
    edit tally = tallies.of_size(allotment.supply.product.family, allotment.supply.diameter)
    if allotment.issue_day() < outlook.days {
      tally.changes[allotment.issue_day()] -= allotment.count
    }
  }

  tallies.by_size
    .map((_, tally) => tally.finish(outlook))
    .sorted_by(pool => (pool.family[..], -pool.diameter_mm.units))
}

fn Tally.finish(self, outlook: Outlook) -> Pool {
  var shelf = List<Level>(), cutters = 0
  for day, change in @changes {
    cutters += change
    if day == 0 or change != 0 { shelf.push(Level { on: outlook.date(day), cutters }) }
  }

  usable = if @pool.job_ids.is_empty() { 0 } else { @pool.sharp + @pool.in_use + @pool.away }
  Pool { ..@pool, usable, shelf }
}
