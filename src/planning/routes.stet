// Loads a workshop, and answers with what's worked out from it.
import time
import server/db { Tx }
import server/http
import server/verbs { Verbs }
import ../access { Attendant, Pass }
import ../jobs { Job, Stint }
import ../lifecycle { Cutter }
import ../orders { Order }
import ../products { Product }
import ./forecast { Forecast }
import ./horizon { Days }
import ./outlook { Outlook, Rows }
import ./plan { Plan }

pub fn add_routes(edit router: http.Router<Text>) {
  // A workshop at its quotas takes longer than a request's usual share of the CPU. With a time
  // limit of their own, these routes only have to keep to that between waits. `slow` wouldn't do,
  // since it stops a request that reaches its share while its reply is being written.
  router.with(http.Options { time_limit: 30s }, group => {
    group.read("GET /workshops/:workshop/forecast", show_forecast)
    group.read("GET /workshops/:workshop/plan", show_plan)
  })
}

data Horizon is http.Query { days: Days? = none }

// The work is done once the database's connection has been given back, and yields to other
// requests.
fn show_forecast(caller: Attendant, request: http.Request, horizon: Horizon) -> Forecast {
  rows = db.snapshot(tx => load(edit tx, caller.pass))
  request.compute(() => forecast.forecast(Outlook(rows, horizon.days)))
}

fn show_plan(caller: Attendant, request: http.Request, horizon: Horizon) -> Plan {
  rows = db.snapshot(tx => load(edit tx, caller.pass))
  request.compute(() => plan.plan(Outlook(rows, horizon.days)))
}

fn load(edit tx: Tx, pass: Pass) -> Rows {
  active = access.jobs(pass).where("is_active")
  unscrapped = access.cutters(pass).where("state <> 'scrapped'")
  open = access.open_orders(pass)
  jobs = tx.all<Job>("select * from {access.jobs(pass)} order by id")
  cutters = tx.all<Cutter>("select * from {unscrapped} order by id")
  orders = tx.all<Order>("select * from {open} order by id")
  products = tx.all<Product>("""
    select * from {access.products()}
    where id in (select cutter.product_id from {unscrapped})
      or id in (select purchase_order.product_id from {open})
      or family in (select job.family from {active})
    order by id
    """)

  stints = tx.all<Stint>("""
    select stint.* from {access.stints(pass)}
    join (
      select job_id, min(issued_on) as since from {access.cutters(pass)}
      where state = 'in_use' group by job_id
    ) as in_use on in_use.job_id = stint.job_id and in_use.since <= stint.ended_on
    order by stint.id
    """)

  Rows { today: time.date(Clock.now()), jobs, cutters, orders, products, stints }
}
