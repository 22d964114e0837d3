// A plain model to judge forecasts and plans by. It's written from README.md and NOTES.md, and
// calls none of the code that it checks.
import time
import server/row_ids { Id }
import ../access { Jobs }
import ../jobs { Job }
import ../lifecycle { Cutter }
import ../orders { Order }
import ../products { Product }
import ../samples { date_of }
import ../units { Millimeters, Money }
import ./outlook { Outlook }
import ./plan { Plan }

pub fn cutter_with(outlook: Outlook, id: Int) -> Cutter {
  outlook.cutters.first_where(cutter => cutter.id == id) else panic("there's no cutter {id}")
}

pub fn all_jobs(outlook: Outlook) -> List<Job> {
  var jobs = List<Job>()
  for job in outlook.jobs { jobs.push(job) }
  for _, job in outlook.stopped_jobs { jobs.push(job) }
  jobs
}

pub fn job_with(outlook: Outlook, id: Id<Jobs>) -> Job {
  all_jobs(outlook).first_where(job => job.id == id) else panic("there's no job {id.value}")
}

pub fn order_with(outlook: Outlook, id: Int) -> Order {
  outlook.orders.first_where(order => order.id == id) else panic("there's no order {id}")
}

pub fn takes(job: Job, family: Str, size: Millimeters) -> Bool {
  job.is_active and job.family == family and job.min_diameter_mm <= size <= job.max_diameter_mm
}

// A cutter as it will be when it's next sharp and in stock, and the first day that it could be.
pub data Prospect {
  cutter: Cutter?,  // It's none for one that's yet to be supplied.
  product: Product,
  size: Millimeters,
  day: Int,
}

pub fn prospect_of(outlook: Outlook, cutter: Cutter) -> Prospect? {
  product = outlook.products[cutter.product_id]
  var size: Millimeters = cutter.diameter_mm, day = 0
  match cutter.state {
    :in_use | :scrapped => return none
    :away => (size, day) =
      (try cutter.expected_mm, max(time.days_between(outlook.today, try cutter.due_on), 1))
    :in_stock => if cutter.is_worn { (size, day) = (size - product.loss_mm, product.regrind_days) }
  }

  if size < product.min_diameter_mm { none } else { Prospect { cutter, product, size, day } }
}

// Returns one of the order's cutters.
pub fn prospect_on(outlook: Outlook, order: Order) -> Prospect {
  product = outlook.products[order.product_id]
  day = if order.due_on < outlook.today {
    1
  } else {
    time.days_between(outlook.today, order.due_on)
  }

  Prospect { cutter: none, product, size: product.diameter_mm, day }
}

pub fn prospects(outlook: Outlook) -> List<Prospect> {
  outlook.cutters.filter_map(cutter => prospect_of(outlook, cutter))
    + outlook.orders.flat_map(order => List.filled(order.outstanding, prospect_on(outlook, order)))
}

pub fn Prospect.suits(self, job: Job) -> Bool { takes(job, @product.family, @size) }

// Whether one of `jobs` takes the cutter at the size that a forecast counts it at, or at any that
// it could then be ground to. Generated sizes are whole twentieths of a millimeter.
pub fn could_ever_use(outlook: Outlook, jobs: [Job], cutter: Cutter) -> Bool {
  product = outlook.products[cutter.product_id]
  var size: Millimeters = cutter.diameter_mm
  if cutter.state != :in_use { size = prospect_of(outlook, cutter)?.size else return false }
  while size >= product.min_diameter_mm {
    if jobs.any(job => takes(job, product.family, size)) { return true }
    size -= Millimeters.units(50)
  }

  false
}

pub fn Prospect.needs_sending(self) -> Bool {
  @cutter is some(cutter) and cutter.state == :in_stock and cutter.is_worn
}

// Undoes the changes to an active job, latest first, back to the start of `day`.
fn parts_made_on(outlook: Outlook, job: Job, day: Int) -> Int {
  date = units.day_after(outlook.today, day)
  var rate = job.parts_per_day, has_run = true
  for stint in (outlook.stints.get(job.id) else []).reversed() {
    if stint.ended_on > date { (rate, has_run) = (stint.parts_per_day, stint.is_active) }
    if stint.ended_on == date and stint.is_active { has_run = true }
  }

  if has_run { rate } else { 0 }
}

// Runs an active job a day at a time, and returns the day on which it takes each sharp cutter.
pub fn days_of_need(outlook: Outlook, job: Job) -> List<Int> {
  issue_days = outlook.cutters
    .filter(cutter => cutter.state == :in_use and cutter.job_id == job.id)
    .map(cutter => time.days_between(outlook.today, cutter.issued_on else panic("it's in use")))

  // The cutters in use are one stock of parts, which each of the days before today has drawn on.
  var days = List<Int>(), parts_left = 0
  for day in (issue_days.min() else 0)..0 {
    parts_left += job.parts_per_cutter * issue_days.count(it => it == day)
    parts_left -= min(parts_left, parts_made_on(outlook, job, day))
  }

  parts_left += job.parts_per_cutter * issue_days.count(it => it >= 0)
  for day in 0..outlook.days {
    while parts_left < job.parts_per_day {
      days.push(day)
      parts_left += job.parts_per_cutter
    }

    parts_left -= job.parts_per_day
  }

  days
}

// Returns the day on which a job that runs out takes each of its cutters, which come on the
// days in `arrivals`, soonest first.
pub fn days_in_turn(outlook: Outlook, job: Job, arrivals: [Int]) -> List<Int> {
  needs = days_of_need(outlook, job)
  List.filled_by(arrivals.size, turn => max(needs[turn], arrivals[turn]))
}

// Returns the `needs` that are left once each cutter has met the first that it's in time for.
pub fn days_unmet(needs: [Int], arrivals: [Int]) -> List<Int> {
  var left = copy needs
  for day in arrivals {
    if left.find_where(need => need >= day) is some(at) { left.remove(at) }
  }

  left
}

pub fn products_for(outlook: Outlook, job: Job) -> List<Product> {
  outlook.products.values()
    .filter(product => product.is_offered and takes(job, product.family, product.diameter_mm))
}

// Grinds a new cutter until the job can't use it. Returns all that it cost, and how often it was
// sharp.
pub fn whole_life(job: Job, product: Product) -> (Money, Int) {
  var cost: Money = product.price, lives = 1, next = product.diameter_mm - product.loss_mm
  if product.regrind_price > product.price { return (cost, lives) }
  while next >= job.min_diameter_mm and next >= product.min_diameter_mm {
    (cost, lives, next) = (cost + product.regrind_price, lives + 1, next - product.loss_mm)
  }

  (cost, lives)
}

// In ten-thousandths, with halves going up.
pub fn share_of(cost: Money, count: Int) -> Int { (200 * cost.units + count) / (2 * count) }

pub fn cost_per_use(job: Job, product: Product) -> Int {
  (cost, lives) = whole_life(job, product)
  share_of(cost, lives)
}

pub fn default_horizon(outlook: Outlook) -> Int {
  regrinds = outlook.cutters
    .filter(cutter => could_ever_use(outlook, outlook.jobs, cutter))
    .map(cutter => Int(outlook.products[cutter.product_id].regrind_days))
  leads = outlook.jobs.filter_map(job => {
    cheapest =
      products_for(outlook, job).min_by(it => (cost_per_use(job, it), it.price, it.lead_days))
    Int(try cheapest?.lead_days)
  })

  7 + ((regrinds + leads).max() else 0)
}

// The days of the needs that aren't met on time, in order, and what it costs to meet the rest.
pub data Outcome { unmet: List<Int>, cost: Int }

// Fewer unmet needs are better, then a later first one, second one and so on, and then a lower
// cost.
pub fn Outcome.beats(self, other: Outcome) -> Bool {
  if @unmet.size != other.unmet.size { return @unmet.size < other.unmet.size }
  if @unmet != other.unmet { @unmet > other.unmet } else { @cost < other.cost }
}

// Tries every way to give `prospects` to the jobs, which buy what they still lack if they may,
// and if it can come in time.
pub fn best_by_trial(outlook: Outlook, prospects: [Prospect], may_buy: Bool) -> Outcome {
  best_for(outlook, prospects, may_buy, outlook.jobs.map(job => days_of_need(outlook, job)))
}

// The same, if each job has to have its cutters by its `days`, which are in order.
pub fn best_for(
  outlook: Outlook,
  prospects: [Prospect],
  may_buy: Bool,
  days: [List<Int>],
) -> Outcome {
  var wants = List<Want>()
  for index, job in outlook.jobs {
    products = if may_buy { products_for(outlook, job) } else { [] }
    new_costs = List.filled_by((days[index].last() else 0) + 1, day => {
      products.filter(it => it.lead_days <= day).map(it => cost_per_use(job, it)).min()
    })

    wants.push(Want { job, days: days[index], new_costs })
  }

  var known = Known()
  best_way(prospects.sorted_by(prospect => prospect.day), edit wants, edit known)
}

// `days` has the day on which each job gets each of its cutters, in order. Says whether one job
// could get a cutter sooner, or one that it goes without, while no other comes any later.
pub fn could_be_sooner(
  outlook: Outlook,
  prospects: [Prospect],
  may_buy: Bool,
  days: [List<Int>],
) -> Bool {
  for index, job in outlook.jobs {
    for turn, need in days_of_need(outlook, job).first_items(days[index].size + 1) {
      var sooner = copy days
      if turn == days[index].size {
        sooner[index].push(max_wait)
      } else if days[index][turn] > need and days[index].find(days[index][turn]) == turn {
        sooner[index][turn] -= 1
      } else {
        continue
      }

      if best_for(outlook, prospects, may_buy, sooner).unmet.is_empty() { return true }
    }
  }

  false
}

const max_wait = 90  // Every drawn need and cutter has come by then.

// `new_costs` has the least that a new cutter could cost, if one is to be there on each day.
data Want { job: Job, days: List<Int>, new_costs: List<Int?> }

// The best way on from each point that's been tried, by the cutters and the needs that were left.
type Known = Map<(Int, List<List<Int>>), Outcome>

// The cutters come soonest first, so each that goes to a job can take the earliest need that it's
// in time for, which is also the dearest to buy for.
fn best_way(prospects: [Prospect], edit wants: List<Want>, edit known: Known) -> Outcome {
  prospect = prospects.first() else return Outcome {
    unmet: wants.flat_map(want => want.days.filter(day => want.new_costs[day] is none)).sorted(),
    cost: wants.sum(want => want.days.sum(day => want.new_costs[day] else 0)),
  }

  point = (Int(prospects.size), wants.map(want => want.days))
  if known.get(point) is some(outcome) { return outcome }

  price = if prospect.needs_sending() { share_of(prospect.product.regrind_price, 1) } else { 0 }
  var best = best_way(prospects[1..], edit wants, edit known)
  for index in 0..wants.size {
    if not prospect.suits(wants[index].job) { continue }
    at = wants[index].days.find_where(day => day >= prospect.day) else continue
    day = wants[index].days.remove(at)
    var outcome = best_way(prospects[1..], edit wants, edit known)
    wants[index].days.insert(at, day)
    outcome.cost += price
    if outcome.beats(best) { best = outcome }
  }

  known[point] = best
  best
}

// Returns the workshop once the plan's batches are sent and its purchases ordered.
pub fn after_following(take outlook: Outlook, plan: Plan) -> Outlook {
  for batch in plan.regrind_batches {
    for line in batch.cutters {
      edit cutter =
        outlook.cutters.first_where(it => it.id == line.cutter_id) else panic("it's not ours")
      cutter = cutter.after(:send(1, batch.back_on), outlook.products[cutter.product_id])
    }
  }

  for id, line in plan.purchases {
    product = outlook.products[line.product_id]
    outlook.orders.push(samples.order(id, line.quantity, date_of(product.lead_days), product))
  }

  outlook
}
