// Loads a workshop, and answers with what's worked out from it.
import time
import server/db { Tx }
import server/http
import server/verbs { Verbs }
import ../access { Attendant, Pass }
import ../jobs { Job }
import ../lifecycle { Cutter }
import ../orders { Order }
import ../products { Product }
import ./forecast { Forecast }
import ./outlook { Days, Outlook }
import ./plan { Plan }

pub fn add_routes(edit router: http.Router<Text>) {
  // A workshop at its quotas takes longer than a request's usual share of the CPU.
  router.with(http.Options { slow: :cut }, group => {
    group.read("GET /workshops/:workshop/forecast", show_forecast)
    group.read("GET /workshops/:workshop/plan", show_plan)
  })
}

data Horizon is http.Query { days: Days? = none }

// The work is done once the database's connection has been given back, and yields to other
// requests.
fn show_forecast(caller: Attendant, request: http.Request, horizon: Horizon) -> Forecast {
  outlook = db.snapshot(tx => load(edit tx, caller.pass, horizon))
  request.compute(() => forecast.forecast(outlook))
}

fn show_plan(caller: Attendant, request: http.Request, horizon: Horizon) -> Plan {
  outlook = db.snapshot(tx => load(edit tx, caller.pass, horizon))
  request.compute(() => plan.plan(outlook))
}

fn load(edit tx: Tx, pass: Pass, horizon: Horizon) -> Outlook {
  active = access.jobs(pass).where("is_active")
  unscrapped = access.cutters(pass).where("state <> 'scrapped'")
  open = access.open_orders(pass)
  jobs = tx.all<Job>("select * from {active} order by id")
  cutters = tx.all<Cutter>("select * from {unscrapped} order by id")
  orders = tx.all<Order>("select * from {open} order by id")
  catalog = tx.all<Product>("""
    select * from {access.products()}
    where id in (select cutter.product_id from {unscrapped})
      or id in (select purchase_order.product_id from {open})
      or family in (select job.family from {active})
    order by id
    """)
  last_jobs = tx.all<Job>(
    "select * from {access.jobs(pass)} where id in (select cutter.job_id from {unscrapped})"
  )

  Outlook {
    today: time.date(Clock.now()),
    days: horizon.days else default_days(cutters, catalog),
    jobs,
    cutters,
    orders,
    products: Map.of(catalog, product => (product.id, copy product)),
    last_jobs: Map.of(last_jobs, job => (job.id, copy job)),
  }
}

// A plan is taken to be made once a week, so it has to last until what the next one sends away can
// be back.
fn default_days(cutters: [Cutter], catalog: [Product]) -> Days {
  ids = Set.of(cutters.map(cutter => cutter.product_id))
  owned = catalog.filter(product => ids.has(product.id))
  7 + (owned.map(product => product.regrind_days).max() else 0)
}
