// Loads a workshop, and answers with what's worked out from it.
import time
import server/db { Tx }
import server/http
import server/verbs { Verbs }
import ../access { Attendant, Pass }
import ../jobs { Stint }
import ../lifecycle { Cutter }
import ../orders { Order }
import ../products { Product }
import ./buying
import ./forecast { Forecast }
import ./outlook { ActiveJob, Days, Outlook, StoppedJob }
import ./plan { Plan }

pub fn add_routes(edit router: http.Router<Text>) {
  // A workshop at its quotas takes longer than a request's usual share of the CPU. With a time
  // limit of their own, these routes only have to keep to that between waits. `slow` wouldn't do,
  // since it stops a request that reaches its share while its reply is being written.
  router.with(http.Options { time_limit: 30s }, group => {
    group.read("GET /workshops/:workshop/forecast", show_forecast)
    group.read("GET /workshops/:workshop/plan", show_plan)
  })
}

const week = 7

data Horizon is http.Query { days: Days? = none }

// The work is done once the database's connection has been given back, and yields to other
// requests.
fn show_forecast(caller: Attendant, request: http.Request, horizon: Horizon) -> Forecast {
  outlook = db.snapshot(tx => load(edit tx, caller.pass))
  request.compute(() => forecast.forecast(horizon.applied_to(outlook)))
}

fn show_plan(caller: Attendant, request: http.Request, horizon: Horizon) -> Plan {
  outlook = db.snapshot(tx => load(edit tx, caller.pass))
  request.compute(() => plan.plan(horizon.applied_to(outlook)))
}

// It looks a week ahead until a horizon is applied, since the default one is slow to work out.
fn load(edit tx: Tx, pass: Pass) -> Outlook {
  active = access.jobs(pass).where("is_active")
  unscrapped = access.cutters(pass).where("state <> 'scrapped'")
  open = access.open_orders(pass)
  jobs = tx.all<ActiveJob>("select * from {active} order by id")
  stopped = tx.all<StoppedJob>("select * from {access.jobs(pass)} where not is_active")
  cutters = tx.all<Cutter>("select * from {unscrapped} order by id")
  orders = tx.all<Order>("select * from {open} order by id")
  catalog = tx.all<Product>("""
    select * from {access.products()}
    where id in (select cutter.product_id from {unscrapped})
      or id in (select purchase_order.product_id from {open})
      or family in (select job.family from {active})
    order by id
    """)

  stints = tx.all<Stint>("""
    select stint.* from {access.stints(pass)}
    join (
      select job_id, min(issued_on) as since from {access.cutters(pass)}
      where state = 'in_use' group by job_id
    ) as in_use on in_use.job_id = stint.job_id and in_use.since <= stint.ended_on
    order by stint.id
    """)

  Outlook {
    today: time.date(Clock.now()),
    days: week,
    jobs,
    stopped_jobs: Map.of(stopped, job => (job.id, copy job)),
    cutters,
    orders,
    products: Map.of(catalog, product => (product.id, copy product)),
    stints: stints.group_by(stint => stint.job_id),
  }
}

fn Horizon.applied_to(self, take outlook: Outlook) -> Outlook {
  outlook.days = @days else default_days(outlook)
  outlook
}

// A plan is taken to be made once a week, so it has to last until what the next one sends away or
// orders can be there.
fn default_days(outlook: Outlook) -> Days {
  wanted = outlook.cutters.filter(cutter => is_of_use(outlook, cutter))
  regrind = wanted.map(cutter => outlook.product_of(cutter).regrind_days).max() else 0
  catalog = outlook.products.values()
  if catalog.all(product => product.lead_days <= regrind) { return week + regrind }
  lead = outlook.jobs.filter_map(job => buying.best_buy(job, catalog)?.lead_days).max() else 0
  week + max(regrind, lead)
}

// Whether an active job could use the cutter, from the size that a forecast counts it at.
fn is_of_use(outlook: Outlook, cutter: Cutter) -> Bool {
  if cutter.state == :in_use {
    return outlook.could_ever_use(outlook.product_of(cutter), cutter.diameter_mm)
  }

  outlook.supply_from(cutter) is some(supply)
    and outlook.could_ever_use(supply.product, supply.diameter)
}
