// Generated workshops. Their sizes are in tenths of a millimeter below 12, so that cutters often
// sit on the edge of a range.
import server/row_ids { Id }
import ../access { Jobs }
import ../jobs { Job, Stint }
import ../lifecycle { Cutter }
import ../orders { Order }
import ../products { LeadDays, Product, RegrindDays }
import ../samples { date_of, mm, workshop }
import ../units { Money, Price }
import ./horizon { Days }
import ./outlook { Outlook }

type Few = Int where 0 <= it <= 2
type Tenths = Int where 0 <= it <= 6
type Loss = Int where 1 <= it <= 3
type Cents = Int where 0 <= it <= 9000
type Rate = Int where 1 <= it <= 120
type DueIn = Int where -3 <= it <= 60
type DaysUsed = Int where -1 <= it <= 10  // Another server's clock may be ahead.

// Two in three are end mills, so that jobs often compete for a cutter.
const families: List<Text> = ["end mill", "drill", "end mill"]

data SmallProduct {
  family: Few,
  size: Few,
  loss: Loss,
  price: Cents,
  regrind_price: Cents,
  regrind_days: RegrindDays,
  lead_days: LeadDays?,
  offer: Few,  // One in three is discontinued.
}

data SmallJob {
  family: Few,
  largest: Few,
  lowered_by: Tenths,  // only when the jobs are spread out
  range: Tenths,
  parts_per_day: Rate,
  life: Few,
  work: Few,  // One in three has stopped.
  stints: [SmallStint?; 3],
}

data SmallStint { parts_per_day: Rate, is_active: Bool, days_ago: DaysUsed }

// A cutter that's away has the loss that its product had when it was sent.
type Place = sharp | worn | away(DueIn, Loss) | in_use(DaysUsed) | scrapped

data SmallCutter { product: Few, size: Tenths, place: Place, last_job: Few? }

type Pair = Int where 1 <= it <= 2

data SmallOrder { product: Few, outstanding: Pair, delivered: Few, due_in: DueIn }

pub data Mixed {
  products: [SmallProduct; 3],
  jobs: [SmallJob; 3],
  cutters: [SmallCutter; 10],
  orders: [SmallOrder?; 2],
  days: Days,
}

fn price_of(cents: Cents) -> Price { Price.of(Money.units(cents)) else panic("it's 0 to 90") }

fn SmallProduct.build(self, id: Int) -> Product {
  Product {
    id: Id(id),
    sku: "P{id}",
    family: families[@family],
    diameter_mm: mm(120 - @size),
    min_diameter_mm: mm(114 - @size),
    loss_mm: mm(@loss),
    price: price_of(@price),
    regrind_price: price_of(@regrind_price),
    regrind_days: @regrind_days,
    lead_days: @lead_days else 0,
    is_offered: @offer != 1,
  }
}

fn SmallJob.build(self, id: Int, is_spread_out: Bool) -> Job {
  largest = if is_spread_out { @lowered_by } else { @largest }
  Job {
    id: Id(id),
    name: "job {id}",
    family: families[@family],
    min_diameter_mm: mm(120 - largest - @range),
    max_diameter_mm: mm(120 - largest),
    parts_per_day: @parts_per_day,
    parts_per_cutter: 40 + 60 * @life,
    is_active: @work != 1,
  }
}

fn SmallJob.stints_for(self, job_id: Id<Jobs>) -> List<Stint> {
  @stints
    .filter_map(small => {
      SmallStint { parts_per_day, is_active, days_ago } = try small
      Stint { job_id, parts_per_day, is_active, ended_on: date_of(-days_ago) }
    })
    .sorted_by(stint => stint.ended_on)
}

fn SmallCutter.build(self, id: Int, products: [Product], jobs: [Job]) -> Cutter {
  product = products[@product]
  tenths = product.diameter_mm.units / 100 - @size
  job_id = @last_job.map(index => jobs[index].id)
  cutter = Cutter { id, product_id: product.id, diameter_mm: mm(tenths), job_id }
  match @place {
    :sharp => cutter
    :away(due_in, loss) if @size + loss <= 6 => Cutter {
      ..cutter,
      state: :away,
      is_worn: true,
      batch_id: 1,
      due_on: date_of(due_in),
      expected_mm: mm(tenths - loss),
    }
    :worn | :away(_, _) => Cutter { ..cutter, is_worn: true }
    :in_use(days) => Cutter {
      ..cutter,
      state: :in_use,
      job_id: job_id else jobs[0].id,
      issued_on: date_of(-days),
    }
    :scrapped => Cutter { ..cutter, state: :scrapped }
  }
}

fn SmallOrder.build(self, id: Int, products: [Product]) -> Order {
  Order {
    ..samples.order(id, @outstanding + @delivered, date_of(@due_in), products[@product]),
    outstanding: @outstanding,
    delivered: @delivered,
  }
}

// Has the test run on each of the three workshops that the draw can make.
pub fn Mixed.each_outlook(self) -> Outlook { each(@outlook(), @crowded(), @spread_out()) }

// The workshop as it was drawn. No id is also a position or another kind's id, so a mix-up shows.
pub fn Mixed.outlook(self, is_spread_out: Bool = false) -> Outlook {
  products = List.filled_by(@products.size, index => @products[index].build(100 + index))
  jobs = List.filled_by(@jobs.size, index => @jobs[index].build(200 + index, is_spread_out))
  cutters =
    List.filled_by(@cutters.size, index => @cutters[index].build(300 + index, products, jobs))
  var orders = List<Order>()
  for index, order in @orders {
    if order is some(small) { orders.push(small.build(400 + index, products)) }
  }

  var outlook = workshop(jobs, cutters, products, @days, orders)
  for index, job in jobs { outlook.stints[job.id] = @jobs[index].stints_for(job.id) }
  outlook
}

// The same draw, squeezed into one family and a fortnight. Each job needs a few cutters, and they
// come on many different days, so jobs that have run out often want the same ones.
fn Mixed.crowded(take self) -> Outlook {
  for edit product in @products {
    (product.family, product.regrind_days) = (0, 1 + product.regrind_days % 7)
    product.lead_days = 1 + (product.lead_days else 12) % 13
  }

  for edit job in @jobs {
    (job.family, job.work, job.parts_per_day) = (0, 0, 10 + job.parts_per_day % 20)
    job.range = max(job.range, 3)
  }

  for id, edit cutter in @cutters {
    if cutter.place is :away(due_in, loss) { cutter.place = :away(due_in % 12, loss) }
    if cutter.place is :sharp and id > 1 { cutter.place = :away(id, 1) }
  }

  for edit order in @orders {
    if edit order is some(small) { small.due_in %= 12 }
  }

  @days = 14 - @days % 10
  @outlook()
}

// The same draw, with one product that can be had at once and reground six times, and a fortnight
// to plan. A job's range may lie anywhere on the way down, so cutters pass from job to job, and
// most jobs are too small to buy.
fn Mixed.spread_out(take self) -> Outlook {
  for index, edit product in @products {
    (product.family, product.size, product.loss, product.lead_days) = (0, 0, 1, none)
    (product.regrind_days, product.offer) = (7, if index == 0 { 0 } else { 1 })
  }

  for edit job in @jobs { job.family = 0 }
  for edit cutter in @cutters {
    cutter.product = 0
    if cutter.place is :away(due_in, _) { cutter.place = :away(due_in % 16, 1) }
  }

  (@orders, @days) = ([none, none], 14)
  @outlook(is_spread_out: true)
}
