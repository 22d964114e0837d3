// What a workshop's jobs will need in the coming days, and where sharp cutters could come from. The
// forecast and the plan are both worked out from this.
import json { Json }
import time { Date }
import server/row_ids { Id }
import ../access { Jobs, Products }
import ../jobs { ActiveJob, Job, Stint, StoppedJob }
import ../lifecycle { Cutter, can_use, could_come_to_fit, misfit }
import ../orders { Order }
import ../products { Product }
import ../units { Diameter, Price, UnitCost }
import ./buying
import ./demand { cutters_needed, needed_on, needs_of }
import ./horizon { Days }
import ./matching { Offer, Share }
import ./schedule

part proofs/outlook

// A workshop at one moment, and how far to look ahead. Today is day 0.
pub data Outlook {
  today: Date,
  days: Days,
  jobs: List<ActiveJob>,                    // oldest first
  stopped_jobs: Map<Id<Jobs>, StoppedJob>,  // They only bear on which cutters are replaced.
  cutters: List<Cutter>,
  orders: List<Order>,                   // those with any outstanding
  products: Map<Id<Products>, Product>,  // of its cutters and orders, and what its jobs could buy
  stints: Map<Id<Jobs>, List<Stint>>,    // oldest first, back to each job's oldest cutter in use
}

// What's loaded of a workshop, before it has a horizon.
pub data Rows {
  today: Date,
  jobs: List<Job>,
  cutters: List<Cutter>,
  orders: List<Order>,
  products: List<Product>,
  stints: List<Stint>,
}

// With no `days`, it has the default horizon.
pub fn Outlook.new(rows: Rows, days: Days?) -> Outlook {
  jobs = rows.jobs.filter_map(job => ActiveJob.of(job))
  products = Map.of(rows.products, product => (product.id, copy product))
  var stopped_jobs = Map<Id<Jobs>, StoppedJob>()
  for job in rows.jobs {
    if not job.is_active { stopped_jobs[job.id] = job }
  }

  Outlook {
    today: rows.today,
    days: days else horizon.default_days(jobs, rows.cutters, products),
    jobs,
    stopped_jobs,
    cutters: rows.cutters,
    orders: rows.orders,
    products,
    stints: rows.stints.group_by(stint => stint.job_id),
  }
}

// They're primary keys, so this is true of whatever is loaded.
pub spec fn Outlook.has_unique_ids(self) -> Bool {
  @cutters.all_distinct(cutter => cutter.id) and @jobs.all_distinct(job => job.id)
}

pub fn Outlook.date(self, day: Int) -> Date {
  claim time.days_between(@today, result) == day

  units.day_after(@today, day)
}

pub fn Outlook.product_of(self, cutter: Cutter) -> read Product {
  @products.get(cutter.product_id) else panic("a cutter's product is loaded with it")
}

// Returns one of the workshop's jobs, active or stopped.
pub fn Outlook.job(self, id: Id<Jobs>) -> read Job {
  if @stopped_jobs.get(id) is some(job) { return job }
  @jobs.first_where(job => job.id == id) else panic("all of a workshop's jobs are loaded")
}

// ## Supply

// A family and a diameter.
pub type PoolSize = (Text, Diameter)

pub type Source = shelf(Cutter) | grinder(Cutter) | regrind(Cutter) | order(Order) | purchase(Job)

// A cutter as it will be once it's sharp, one of an order's, or any number of new ones for one job.
pub data Supply {
  source: Source,
  product: Product,
  diameter: Diameter,
  ready_day: Size,
  undercut_by: Size = 0,  // for a purchase, how many slower ones cost the same at a lower price
}

pub fn Supply.cutter(self) -> Cutter? {
  match @source {
    :shelf(cutter) | :grinder(cutter) | :regrind(cutter) => cutter
    :order(_) | :purchase(_) => none
  }
}

pub spec fn Supply.is_of(self, cutter_id: Int) -> Bool {
  @source is :shelf(cutter) | :grinder(cutter) | :regrind(cutter) and cutter.id == cutter_id
}

pub spec fn Supply.is_from_order(self, order_id: Int) -> Bool {
  @source is :order(order) and order.id == order_id
}

// It's of this family and size, and is sharp in stock before `day` with nothing more being done.
pub spec fn Supply.arrives_before(self, size: PoolSize, day: Int) -> Bool {
  @source is :shelf(_) | :grinder(_) | :order(_)
    and @product.family == size.0
    and @diameter == size.1
    and @ready_day < day
}

// What's still to be decided and paid for each. An order, or a regrind that's under way, is
// already decided.
pub fn Supply.price(self) -> Price {
  match @source {
    :shelf(_) | :grinder(_) | :order(_) => 0
    :regrind(_) => @product.regrind_price
    :purchase(_) => @product.price
  }
}

// `cutter` is one of the workshop's. It's sharp in stock at this size, or is expected to be once
// it's reground.
pub spec fn Outlook.can_have(self, cutter: Cutter, family: Str, size: Diameter) -> Bool {
  @cutters.has(cutter)
    and @products.get(cutter.product_id) is some(product)
    and product.family == family
    and match cutter.state {
      :in_stock if cutter.is_worn =>
        size == cutter.diameter_mm - product.loss_mm and size >= product.min_diameter_mm
      :in_stock => size == cutter.diameter_mm
      :away => cutter.expected_mm == size
      :in_use | :scrapped => false
    }
}

// The first day on which the cutter can be counted on.
pub spec fn Outlook.ready_day(self, cutter: Cutter) -> Int {
  if cutter.state == :away and cutter.due_on is some(due_on) {
    return max(time.days_between(@today, due_on), 1)
  }

  if cutter.is_worn and @products.get(cutter.product_id) is some(product) {
    product.regrind_days
  } else {
    0
  }
}

// The first day on which the order's cutters can be counted on.
pub spec fn Outlook.arrival_day(self, order: Order) -> Int {
  due_in = time.days_between(@today, order.due_on)
  if due_in >= 0 { due_in } else { 1 }
}

// All that the supply says is true of this workshop and its catalog.
pub spec fn Outlook.vouches_for(self, supply: Supply) -> Bool {
  match supply.source {
    :shelf(cutter) | :grinder(cutter) | :regrind(cutter) => supply.ready_day == @ready_day(cutter)
      and @can_have(cutter, supply.product.family, supply.diameter)
      and @products.get(cutter.product_id) == some(supply.product)
      and (supply.source is :grinder(_)) == (cutter.state == :away)
      and (supply.source is :regrind(_)) == (cutter.state == :in_stock and cutter.is_worn)
    :order(order) => @orders.has(order)
      and supply.ready_day == @arrival_day(order)
      and @products.get(order.product_id) == some(supply.product)
      and supply.diameter == supply.product.diameter_mm
    :purchase(_) => (any _, product in @products { product == supply.product })
      and supply.product.is_offered
      and supply.ready_day == supply.product.lead_days
      and supply.diameter == supply.product.diameter_mm
  }
}

pub fn Outlook.own_supplies(self) -> List<Supply> {
  claim every supply in result { supply.cutter() is not none and @vouches_for(supply) }
  claim every id: Int {
    result.count(supply => supply.is_of(id)) <= @cutters.count(cutter => cutter.id == id)
  }

  @cutters.filter_map(cutter => @supply_from(cutter))
}

// Returns none for a cutter that's in use, scrapped, or worn with too little left to grind.
pub fn Outlook.supply_from(self, cutter: Cutter) -> Supply? {
  claim if result is some(supply) { supply.cutter() == cutter }
  claim if result is some(supply) and @cutters.has(cutter) { @vouches_for(supply) }

  product = @product_of(cutter)
  diameter = try cutter.size_when_sharp(product)
  match cutter.state {
    :in_stock if cutter.is_worn => Supply {
      source: :regrind(cutter),
      product,
      diameter,
      ready_day: product.regrind_days,
    }
    :in_stock => Supply { source: :shelf(cutter), product, diameter, ready_day: 0 }
    :away => {
      due_on = cutter.due_on else panic("the database keeps it while a cutter is away")

      // One that's due and isn't here can't be counted on for today.
      ready_day = max(time.days_between(@today, due_on), 1)
      Supply { source: :grinder(cutter), product, diameter, ready_day }
    }
    :in_use | :scrapped => none
  }
}

pub spec fn Outlook.outstanding(self, order_id: Int) -> Int {
  @orders.sum(order => if order.id == order_id { order.outstanding } else { 0 })
}

// How many cutters of this family and size are outstanding.
pub spec fn Outlook.on_order(self, size: PoolSize) -> Int {
  @orders.sum(order => if @is_for_size(order, size) { order.outstanding } else { 0 })
}

spec fn Outlook.is_for_size(self, order: Order, size: PoolSize) -> Bool {
  @products.get(order.product_id) is some(product)
    and product.family == size.0
    and product.diameter_mm == size.1
}

// Returns a supply for each cutter that's outstanding.
pub fn Outlook.ordered_supplies(self) -> List<Supply> {
  claim every supply in result { supply.source is :order(_) and @vouches_for(supply) }
  claim every id: Int {
    result.count(supply => supply.is_from_order(id)) == @outstanding(id)
  }

  claim every size: PoolSize {
    result.count(supply => supply.product.family == size.0 and supply.diameter == size.1)
      == @on_order(size)
  }

  var supplies = List<Supply>()
  for order in @orders { supplies.grow_by(order.outstanding, @supply_on(order)) }
  supplies
}

fn Outlook.supply_on(self, order: Order) -> Supply {
  product = @products.get(order.product_id) else panic("an order's product is loaded with it")

  // One that's due today may yet come today, but one that's overdue can't be counted on to.
  ready_day = Size.of(time.days_between(@today, order.due_on)) else 1
  Supply { source: :order(order), product, diameter: product.diameter_mm, ready_day }
}

pub spec fn Supply.is_new_for(self, job: Job) -> Bool {
  @source is :purchase(buyer) and buyer.id == job.id and can_use(job, @product.family, @diameter)
}

pub spec fn Outlook.can_buy_for(self, job: Job) -> Bool {
  any _, product in @products { buying.can_buy(job, product) }
}

pub spec fn Outlook.can_buy_at_once_for(self, job: Job) -> Bool {
  any _, product in @products { buying.can_buy(job, product) and product.lead_days == 0 }
}

// Returns the new cutters that each job could choose from, if they were ordered today.
pub fn Outlook.purchases(self) -> List<Supply> {
  claim every supply in result { supply.source is :purchase(_) and @vouches_for(supply) }
  claim every job in @jobs {
    if @can_buy_for(job) {
      any supply in result { supply.is_new_for(job) }
    }
  }

  claim every job in @jobs {
    if @can_buy_at_once_for(job) {
      any supply in result { supply.is_new_for(job) and supply.ready_day == 0 }
    }
  }

  catalog = @products.values()
  @jobs.flat_map(job => purchases_of(job, buying.choices(job, catalog)))
}

fn purchases_of(job: Job, choices: [Product]) -> List<Supply> {
  costs = choices.map(product => buying.life_on(job, product).cost_per_use())
  List.filled_by(choices.size, at => Supply {
    source: :purchase(job),
    product: choices[at],
    diameter: choices[at].diameter_mm,
    ready_day: choices[at].lead_days,
    undercut_by: costs[at + 1..].count(cost => cost == costs[at]),
  })
}

// ## Bringing them together

// `count` cutters from `supply` are there for `job` by `day`, which is one of its scheduled days.
pub data Allotment {
  supply: Supply,
  job: Job,
  day: Size,
  count: Size,
  wanted_on: Size,  // the need that the first is taken for, which is `day` unless the job runs out
}

pub fn Allotment.issue_day(self) -> Size { max(@wanted_on, @supply.ready_day) }

pub spec fn Outlook.allows(self, allotment: Allotment) -> Bool {
  @vouches_for(allotment.supply)
    and allotment.count > 0
    and @jobs.has(allotment.job)
    and can_use(allotment.job, allotment.supply.product.family, allotment.supply.diameter)
}

pub spec fn allotted_to(allotments: [Allotment], job_id: Id<Jobs>) -> Int {
  allotments.sum(allotment => if allotment.job.id == job_id { allotment.count } else { 0 })
}

spec fn allotted_on(allotments: [Allotment], job_id: Id<Jobs>, day: Int) -> Int {
  allotments.sum(allotment => if allotment.job.id == job_id and allotment.day == day {
    allotment.count
  } else {
    0
  })
}

// On each day, the job gets the cutters that it needs on that day.
pub spec fn Outlook.is_kept_running(self, job: Job, allotments: [Allotment]) -> Bool {
  every day in 0..@days {
    allotted_on(allotments, job.id, day) == needed_on(self, job, day)
  }
}

// Meets the jobs' needs as early as `supplies` can, and only then as cheaply as they can.
pub fn Outlook.allot(self, supplies: [Supply]) -> List<Allotment> {
  claim every allotment in result {
    supplies.has(allotment.supply)
      and allotment.supply.ready_day <= allotment.day
      and (allotment.count == 1 or allotment.count > 1 and allotment.supply.source is :purchase(_))
      and @jobs.has(allotment.job)
      and can_use(allotment.job, allotment.supply.product.family, allotment.supply.diameter)
  }

  // It uses each cutter that's owned or on order once at most, whether you count by id, by order or
  // by shelf.
  claim every id: Int {
    result.count(allotment => allotment.supply.is_of(id))
      <= supplies.count(supply => supply.is_of(id))
  }

  claim every id: Int {
    result.count(allotment => allotment.supply.is_from_order(id))
      <= supplies.count(supply => supply.is_from_order(id))
  }

  claim every size: PoolSize {
    every day: Int {
      result.count(allotment => allotment.supply.arrives_before(size, day))
        <= supplies.count(supply => supply.arrives_before(size, day))
    }
  }

  // No job gets more than it needs. One that can buy gets all of that, and on time if it needn't
  // wait.
  claim every job in @jobs {
    if @has_unique_ids() { allotted_to(result, job.id) <= cutters_needed(self, job) }
  }

  claim every job in @jobs {
    if @has_unique_ids() and any supply in supplies { supply.is_new_for(job) } {
      allotted_to(result, job.id) == cutters_needed(self, job)
    }
  }

  claim every job in @jobs {
    if @has_unique_ids()
        and any supply in supplies { supply.is_new_for(job) and supply.ready_day == 0 } {
      @is_kept_running(job, result)
    }
  }

  has_orders = @orders
    .map(order => @supply_on(order))
    .any(supply => @could_ever_use(supply.product, supply.diameter))
  ranked = supplies.sorted_by(supply => @rank(supply, has_orders))
  needs = @jobs.map(job => needs_of(self, job))
  total = needs.sum(days => days.sum())
  offers = ranked.map(supply => Offer {
    jobs: @takers_of(supply),
    ready_day: supply.ready_day,
    count: if supply.source is :purchase(_) { total } else { 1 },
  })

  served = schedule.days_served(offers, needs)
  prove every index, job in @jobs {
    every at, supply in ranked {
      if supply.is_new_for(job) {
        served[index].sum() == cutters_needed(self, job)
          and (supply.ready_day > 0 or served[index] == needs[index])
      }
    }
  } by {
    prove offers[at].jobs.has(index) and offers[at].count == schedule.total_of(needs)
  }

  shares = matching.share_out(offers, served)
  prove every id: Int {
    shares.count(share => share.offer < ranked.size and ranked[share.offer].is_of(id))
      <= supplies.count(supply => supply.is_of(id))
  } by {
    one_share_each(shares, ranked, supply => supply.is_of(id))
  }

  prove every id: Int {
    shares.count(share => share.offer < ranked.size and ranked[share.offer].is_from_order(id))
      <= supplies.count(supply => supply.is_from_order(id))
  } by {
    one_share_each(shares, ranked, supply => supply.is_from_order(id))
  }

  prove every size: PoolSize {
    every day: Int {
      shares.count(
        share => share.offer < ranked.size and ranked[share.offer].arrives_before(size, day)
      ) <= supplies.count(supply => supply.arrives_before(size, day))
    }
  } by {
    one_share_each(shares, ranked, supply => supply.arrives_before(size, day))
  }

  turns = turns_of_short_jobs(shares, offers, needs, served)
  allotments = shares.map(share => Allotment {
    supply: ranked[share.offer],
    job: @jobs[share.job],
    day: share.day,
    count: share.count,
    wanted_on: turns.get((share.offer, share.day)) else share.day,
  })

  prove every index, job in @jobs {
    if @has_unique_ids() {
      allotted_to(allotments, job.id) == matching.given_to(shares, index)
    }
  }

  prove every index, job in @jobs {
    every day: Int {
      if @has_unique_ids() {
        allotted_on(allotments, job.id, day) == matching.given_on(shares, index, day)
      }
    }
  }

  allotments
}

// A job that runs out keeps nothing back for a later need. It takes its cutters in the order that
// they come, for its needs in order of day. Returns the day of the first need that each share is
// taken for, by its offer and its own day.
fn turns_of_short_jobs(
  shares: [Share],
  offers: [Offer],
  needs: [List<Size>],
  served: [List<Size>],
) -> Map<(Size, Size), Size> {
  var turns = Map<(Size, Size), Size>()
  for job, given in shares.group_by(share => share.job) {
    if served[job] == needs[job] { continue }

    // `waiting` is how many of its needs up to `day` have no cutter yet.
    var day: Size = 0, waiting: Int = needs[job][0]
    for share in given.sorted_by(share => (offers[share.offer].ready_day, share.day)) {
      while waiting <= 0 {
        day += 1
        waiting += needs[job][day]
      }

      waiting -= share.count
      turns[(share.offer, share.day)] = day
    }
  }

  turns
}

// Returns the positions in `jobs` of those that could use a sharp cutter of this family and size.
pub fn Outlook.takers(self, family: Str, diameter: Diameter) -> List<Size> {
  claim every index in result {
    index < @jobs.size and can_use(@jobs[index], family, diameter)
  }

  claim every index, job in @jobs {
    if can_use(job, family, diameter) { result.has(index) }
  }

  var takers = List<Size>()
  for index, job in @jobs {
    if misfit(job, family, diameter) is none { takers.push(index) }
  }

  takers
}

// Whether an active job takes a cutter of `product` at `size`, or at one that it could be ground
// to.
fn Outlook.could_ever_use(self, product: Product, size: Diameter) -> Bool {
  @jobs.any(job => could_come_to_fit(job, product, size))
}

fn Outlook.takers_of(self, supply: Supply) -> List<Size> {
  claim every index in result {
    index < @jobs.size and can_use(@jobs[index], supply.product.family, supply.diameter)
  }

  claim every index, job in @jobs {
    if supply.is_new_for(job) { result.has(index) }
  }

  var takers = @takers(supply.product.family, supply.diameter)
  if supply.source is :purchase(buyer) { takers.retain(index => @jobs[index].id == buyer.id) }
  takers
}

// Supplies are taken in this order, so the cheapest go first. `has_orders` leaves out those that no
// job could use, since they mustn't change what's bought.
fn Outlook.rank(self, supply: Supply, has_orders: Bool) -> (UnitCost, Int, Int, Int, Diameter) {
  // A new cutter's price is spread over its life.
  cost = match supply.source {
    :shelf(_) | :grinder(_) | :regrind(_) | :order(_) => units.cost_each(supply.price(), 1)
    :purchase(job) => buying.life_on(job, supply.product).cost_per_use()
  }

  // This settles a tie. Only orders part a free regrind from the cutters that are sharp or away.
  precedence = match supply.source {
    :shelf(_) | :grinder(_) => 0
    :order(_) => 1
    :regrind(_) => if has_orders { 2 } else { 0 }
    :purchase(_) => 3 + supply.undercut_by
  }

  // Cutters that suit few jobs choose first, and small ones are used up before large.
  (cost, precedence, supply.ready_day, @takers_of(supply).size, supply.diameter)
}

pub data Coverage is Json {
  job_id: Id<Jobs>,
  cutters_needed: Int,
  cutters_on_time: Int,
  runs_out_on: Date?,  // the first day on which it lacks a cutter
}

// How many more cutters the job needs before `day` than it's given before then.
spec fn Outlook.shortfall(self, job: Job, allotments: [Allotment], day: Int) -> Int {
  range_list(0, day)
    .sum(earlier => needed_on(self, job, earlier) - allotted_on(allotments, job.id, earlier))
}

// A cutter is in time for any need from its own day on. So the needs that can't be met on time are
// as many as the job's worst shortfall, and `count` is the rest.
spec fn Outlook.meets_on_time(self, job: Job, allotments: [Allotment], count: Int) -> Bool {
  missed = cutters_needed(self, job) - count
  (every day in 0..=@days { @shortfall(job, allotments, day) <= missed })
    and any day in 0..=@days { @shortfall(job, allotments, day) == missed }
}

// Says how well `allotments` serve each job.
pub fn Outlook.coverage(self, allotments: [Allotment]) -> List<Coverage> {
  claim result.size == @jobs.size and every index, job in @jobs {
    result[index].job_id == job.id
      and @meets_on_time(job, allotments, result[index].cutters_on_time)
  }

  @jobs.map(job => @coverage_of(job, allotments))
}

fn Outlook.coverage_of(self, job: ActiveJob, allotments: [Allotment]) -> Coverage {
  claim result.job_id == job.id and result.cutters_needed == cutters_needed(self, job)
  claim @meets_on_time(job, allotments, result.cutters_on_time)
  claim result.cutters_on_time <= allotted_to(allotments, job.id)
  claim if @is_kept_running(job, allotments) { result.runs_out_on is none }
  claim (result.runs_out_on is none) == (result.cutters_on_time == result.cutters_needed)

  var given = List.filled(@days, 0)
  for at, allotment in allotments {
    invariant given.size == @days
      and every day, count in given { count == allotted_on(allotments[..at], job.id, day) }
    invariant given.sum() <= allotted_to(allotments[..at], job.id)

    if allotment.job.id == job.id and allotment.day < @days {
      given[allotment.day] += allotment.count
    }
  }

  // A cutter that's late for one need may be in time for a later one.
  needs = needs_of(self, job)
  var unmet = List<Int>(), spare = 0
  for day, count in needs {
    invariant spare >= 0 and needs[..day].sum() - unmet.sum() + spare == given[..day].sum()
    invariant unmet.sum() - spare == @shortfall(job, allotments, day)
    invariant every earlier in 0..=day { @shortfall(job, allotments, earlier) <= unmet.sum() }
    invariant any earlier in 0..=day { @shortfall(job, allotments, earlier) == unmet.sum() }
    invariant if @is_kept_running(job, allotments) {
      spare == 0 and every short in unmet { short == 0 }
    }

    spare += given[day] - count
    unmet.push(max(-spare, 0))
    spare = max(spare, 0)
  }

  Coverage {
    job_id: job.id,
    cutters_needed: needs.sum(),
    cutters_on_time: needs.sum() - unmet.sum(),
    runs_out_on: unmet.find_where(count => count > 0).map(day => @date(day)),
  }
}
