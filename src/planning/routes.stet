// Loads a workshop, and answers with what's worked out from it.
import time
import server/db { Tx }
import server/http
import server/verbs { Verbs }
import ../access { Attendant, Pass }
import ../jobs { Job }
import ../lifecycle { Cutter }
import ../products { Product }
import ./forecast { Forecast }
import ./outlook { Days, Outlook }
import ./plan { Plan }

pub fn add_routes(edit router: http.Router<Text>) {
  router.read("GET /workshops/:workshop/forecast", show_forecast)
  router.read("GET /workshops/:workshop/plan", show_plan)
}

data Horizon is http.Query { days: Days? = none }

// The work is done once the database's connection has been given back, and yields to other
// requests.
fn show_forecast(caller: Attendant, request: http.Request, horizon: Horizon) -> Forecast {
  outlook = db.snapshot(tx => load(edit tx, caller.pass, horizon))
  request.compute(() => forecast.forecast(outlook))
}

fn show_plan(caller: Attendant, request: http.Request, horizon: Horizon) -> Plan {
  outlook = db.snapshot(tx => load(edit tx, caller.pass, horizon))
  request.compute(() => plan.plan(outlook))
}

// By default, a plan is taken to be made once a week. It has to last until what the next one sends
// away can be back.
const days_between_plans = 7

fn load(edit tx: Tx, pass: Pass, horizon: Horizon) -> Outlook {
  active = access.jobs(pass).where("is_active")
  unscrapped = access.cutters(pass).where("state <> 'scrapped'")
  jobs = tx.all<Job>("select * from {active} order by id")
  cutters = tx.all<Cutter>("select * from {unscrapped} order by id")
  catalog = tx.all<Product>("""
    select * from {access.products()}
    where id in (select cutter.product_id from {unscrapped})
      or family in (select job.family from {active})
    order by id
    """)
  products = Map.of(catalog, product => (product.id, copy product))

  owned = Set.of(cutters.map(cutter => cutter.product_id))
  longest_regrind = catalog
      .filter(product => owned.has(product.id))
      .map(product => product.regrind_days)
      .max()
    else 0
  days = horizon.days else (days_between_plans + longest_regrind)
  Outlook { today: time.date(Clock.now()), days, jobs, cutters, products }
}
