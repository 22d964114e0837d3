// All that a forecast or a plan is worked out from.
import time { Date }
import server/row_ids { Id }
import ../access { Jobs, Products }
import ../jobs { ActiveJob, Job, Stint, StoppedJob }
import ../lifecycle { Cutter, can_use, misfit }
import ../orders { Order }
import ../products { Product }
import ../units { Diameter }
import ./horizon { Days }

// A workshop at one moment, and how far to look ahead. Today is day 0.
pub data Outlook {
  today: Date,
  days: Days,
  jobs: List<ActiveJob>,                    // oldest first
  stopped_jobs: Map<Id<Jobs>, StoppedJob>,  // They only bear on which cutters are replaced.
  cutters: List<Cutter>,
  orders: List<Order>,                   // those with any outstanding
  products: Map<Id<Products>, Product>,  // of its cutters and orders, and what its jobs could buy
  stints: Map<Id<Jobs>, List<Stint>>,    // oldest first, back to each job's oldest cutter in use
}

// What's loaded of a workshop, before it has a horizon.
pub data Rows {
  today: Date,
  jobs: List<Job>,
  cutters: List<Cutter>,
  orders: List<Order>,
  products: List<Product>,
  stints: List<Stint>,
}

// With no `days`, it has the default horizon.
pub fn Outlook.new(rows: Rows, days: Days?) -> Outlook {
  jobs = rows.jobs.filter_map(job => ActiveJob.of(job))
  products = Map.of(rows.products, product => (product.id, copy product))
  var stopped_jobs = Map<Id<Jobs>, StoppedJob>()
  for job in rows.jobs {
    if not job.is_active { stopped_jobs[job.id] = job }
  }

  Outlook {
    today: rows.today,
    days: days else horizon.default_days(jobs, rows.cutters, products),
    jobs,
    stopped_jobs,
    cutters: rows.cutters,
    orders: rows.orders,
    products,
    stints: rows.stints.group_by(stint => stint.job_id),
  }
}

// They're primary keys, so this is true of whatever is loaded.
pub spec fn Outlook.has_unique_ids(self) -> Bool {
  @cutters.all_distinct(cutter => cutter.id) and @jobs.all_distinct(job => job.id)
}

pub spec fn Outlook.has_active_job(self, job: Job) -> Bool {
  any active in @jobs { active == job }
}

pub proof fn Outlook.has_each_once(self, id: Int) {
  claim if @has_unique_ids() { @cutters.count(cutter => cutter.id == id) <= 1 }
}

pub fn Outlook.date(self, day: Int) -> Date {
  claim time.days_between(@today, result) == day

  units.day_after(@today, day)
}

pub fn Outlook.product_of(self, cutter: Cutter) -> read Product {
  @products.get(cutter.product_id) else panic("a cutter's product is loaded with it")
}

// Returns one of the workshop's jobs, active or stopped.
pub fn Outlook.job(self, id: Id<Jobs>) -> read Job {
  if @stopped_jobs.get(id) is some(job) { return job }
  @jobs.first_where(job => job.id == id) else panic("all of a workshop's jobs are loaded")
}

// Returns the positions in `jobs` of those that could use a sharp cutter of this family and size.
pub fn Outlook.takers(self, family: Str, diameter: Diameter) -> List<Size> {
  claim every index in result {
    index < @jobs.size and can_use(@jobs[index], family, diameter)
  }

  claim every index, job in @jobs {
    if can_use(job, family, diameter) { result.has(index) }
  }

  var takers = List<Size>()
  for index, job in @jobs {
    if misfit(job, family, diameter) is none { takers.push(index) }
  }

  takers
}
