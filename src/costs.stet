// What a workshop's cutters have really cost so far, to set beside what a plan expects.
import json { Json }
import sql { Row }
import server/db { Tx }
import server/http
import server/row
import server/verbs { Verbs }
import ./access { Attendant }
import ./units { Money, UnitCost }

pub fn add_routes(edit router: http.Router<Text>) {
  router.query("GET /workshops/:workshop/costs", show_costs)
}

data Totals is Row { purchases: Money, regrinds: Money, parts: Int }
data Costs is Json { purchases: Money, regrinds: Money, parts: Int, cost_per_part: UnitCost? }

fn show_costs(caller: Attendant, edit tx: Tx) -> Costs {
  Totals { purchases, regrinds, parts } = row.required(tx.one<Totals>("""
    select
      (select coalesce(sum(delivery.cost), 0) from {access.deliveries(caller.pass)}) as purchases,
      coalesce(sum(cost), 0) as regrinds,
      coalesce(sum(parts), 0) as parts
    from {access.events(caller.pass)}
    """))
  cost_per_part = if parts > 0 { units.cost_each(purchases + regrinds, parts) } else { none }
  Costs { purchases, regrinds, parts, cost_per_part }
}
