// Short ways to write a worked example, and to read its forecast or plan. Days count from today.
import ../jobs { Job }
import ../lifecycle { Cutter }
import ../products { LeadDays, Product }
import ../samples { date_of, day_of, end_mill, in_use, slotting }
import ../units { Price }
import ./coverage { Coverage }
import ./forecast { Pool, forecast }
import ./horizon { Days }
import ./outlook { Outlook }
import ./plan { Plan }

// A cutter lasts each of these ten days.
pub fn tolerant() -> Job { slotting(1, 11, 12) }

pub fn fussy() -> Job { slotting(2, 11.9, 12) }

pub fn mill(is_offered: Bool = true) -> Product {
  Product { ..end_mill(), regrind_days: 2, lead_days: 14, is_offered }
}

pub fn other_mill(price: Price, lead_days: LeadDays) -> Product {
  Product { ..mill(), id: end_mill(2).id, price, lead_days }
}

pub fn issued(id: Int, job: Job, days_ago: Int) -> Cutter {
  in_use(id, 12, job, date_of(-days_ago))
}

pub fn summary(job: Coverage) -> Text {
  ending = job.runs_out_on.map(date => ", out on day {day_of(date)}") else ""
  "{job.cutters_on_time} of {job.cutters_needed}{ending}"
}

pub fn summaries(plan: Plan) -> List<Text> { plan.jobs.map(job => summary(job)) }

pub fn forecast_for(outlook: Outlook, days: Days) -> List<Text> {
  forecast(Outlook { ..outlook, days }).jobs.map(job => summary(job))
}

pub fn levels(pool: Pool) -> List<(Int, Int)> {
  pool.shelf.map(level => (day_of(level.on), level.cutters))
}

pub fn schedule(plan: Plan) -> List<Text> {
  plan.issues.map(
    line => "cutter {line.cutter_id} to job {line.job_id.value} on day {day_of(line.on)}"
  )
}

pub fn drawn(plan: Plan) -> List<Text> {
  plan.from_orders.map(
    line => "{line.quantity} of order {line.order_id} to job {line.job_id.value}"
  )
}

pub fn shopping(plan: Plan) -> List<Text> {
  plan.purchases.map(line => {
    days = "for day {day_of(line.needed_on)}, on day {day_of(line.arrives_on)}"
    "{line.quantity} of product {line.product_id.value} {days}"
  })
}
