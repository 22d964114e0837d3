// Plain values for the tests that need no server.
import time { Date }
import server/row_ids { Id }
import ./jobs { ActiveJob, Job, Parts, StoppedJob }
import ./lifecycle { Cutter }
import ./orders { Order }
import ./planning/horizon { Days }
import ./planning/outlook { Outlook }
import ./products { Product }
import ./stock { Quantity }
import ./units { Diameter, Millimeters, Price }

pub fn march(day: Int) -> Date { Date.of(2027, 3, day) else panic("March has that day") }

// A sample workshop's day 0 is March 1.
pub fn date_of(day: Int) -> Date { march(1).plus_days(day) else panic("it's in 2027") }

pub fn day_of(date: Date) -> Int { time.days_between(march(1), date) }

pub fn mm(tenths: Int) -> Diameter {
  Diameter.of(Millimeters.units(100 * tenths)) else panic("it's 0.1 to 1000")
}

// An end mill that can lose 1 mm in all. A regrind takes 0.2 mm and 7 days, and costs 15.
pub fn end_mill(id: Int = 1, diameter: Diameter = 12, price: Price = 60) -> Product {
  Product {
    id: Id(id),
    sku: "EM{id}",
    family: "end mill",
    diameter_mm: diameter,
    min_diameter_mm: Diameter.of(diameter - 1) else panic("it's over 1 mm"),
    loss_mm: 0.2,
    price,
    regrind_price: 15,
    regrind_days: 7,
    lead_days: 0,
    is_offered: true,
  }
}

// A job on which an end mill makes 100 parts.
pub fn slotting(id: Int, smallest: Diameter, largest: Diameter, parts_per_day: Parts = 10) -> Job {
  Job {
    id: Id(id),
    name: "slot {id}",
    family: "end mill",
    min_diameter_mm: smallest,
    max_diameter_mm: largest,
    parts_per_day,
    parts_per_cutter: 100,
    is_active: true,
  }
}

pub fn sharp(id: Int, diameter: Diameter) -> Cutter {
  Cutter { id, product_id: Id(1), diameter_mm: diameter }
}

pub fn worn(id: Int, diameter: Diameter) -> Cutter {
  Cutter { ..sharp(id, diameter), is_worn: true }
}

pub fn away(id: Int, diameter: Diameter, due_on: Date) -> Cutter {
  worn(id, diameter).after(:send(1, due_on), end_mill())
}

pub fn in_use(id: Int, diameter: Diameter, job: Job, since: Date) -> Cutter {
  sharp(id, diameter).after(:issue(job, since), end_mill())
}

// An order with none yet delivered.
pub fn order(id: Int, quantity: Quantity, due_on: Date, product: Product = end_mill()) -> Order {
  Order {
    id,
    product_id: product.id,
    quantity,
    price: product.price,
    due_on,
    outstanding: quantity,
    delivered: 0,
    cancelled: 0,
  }
}

// A workshop on March 1.
pub fn workshop(
  jobs: [Job],
  cutters: [Cutter],
  products: [Product] = [end_mill()],
  days: Days = 14,
  orders: [Order] = [],
) -> Outlook {
  Outlook {
    today: march(1),
    days,
    jobs: jobs.filter_map(job => ActiveJob.of(job)),
    stopped_jobs: Map.of(jobs.filter_map(job => StoppedJob.of(job)), job => (job.id, copy job)),
    cutters,
    orders,
    products: Map.of(products, product => (product.id, copy product)),
    stints: Map(),
  }
}
