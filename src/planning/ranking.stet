// The order in which supplies are used, when more than one could be there in time.
import server/row_ids { Id }
import ../access { Jobs }
import ../lifecycle { could_come_to_fit }
import ../units { Diameter, UnitCost }
import ./buying
import ./outlook { Outlook }
import ./supply { Supply, takers_of }

// The lowest goes first. Each field only settles a tie in those above it, and supplies that tie in
// all of them stay in the order that they were given.
data Rank {
  // What's still to be paid for one use. A new cutter's price is spread over its life on the job.
  cost: UnitCost,

  // The position of its Effort, so that what the workshop already has or awaits goes ahead of what
  // it would have to send away or buy.
  effort: Int,

  // Of a job's products that cost the same over their lives, the one with less to pay now goes
  // first. A slower one is only a choice if its price is lower, so this counts those.
  lower_priced_rivals: Int,

  // The one that's there sooner goes first, so the shelf goes ahead of what's still to come.
  ready_day: Int,

  // One that suits few jobs chooses first, which leaves the others to the jobs that remain.
  jobs_suited: Int,

  // Small cutters are used up before large ones, which have more regrinds left.
  diameter: Diameter,
}

Rank is Ordered

type Effort = sharp_or_away | on_order | to_regrind | to_buy

pub fn cheapest_first(outlook: Outlook, supplies: [Supply]) -> List<Supply> {
  claim is_permutation(result, supplies)

  has_orders = has_order_of_use(outlook)
  rivals = lead_times_by_cost(supplies)
  supplies.sorted_by(supply => {
    cost = cost_per_use(supply)
    Rank {
      cost,
      effort: Int(effort_for(supply, has_orders)),
      lower_priced_rivals: match supply.source {
        :purchase(job) => rivals[(job.id, cost)].count(day => day > supply.ready_day)
        :shelf(_) | :grinder(_) | :order(_) | :regrind(_) => 0
      },
      ready_day: supply.ready_day,
      jobs_suited: takers_of(outlook, supply).size,
      diameter: supply.diameter,
    }
  })
}

fn cost_per_use(supply: Supply) -> UnitCost {
  match supply.source {
    :shelf(_) | :grinder(_) | :order(_) | :regrind(_) => units.cost_each(supply.price(), 1)
    :purchase(job) => buying.life_on(job, supply.product).cost_per_use()
  }
}

// A free regrind is only put behind the cutters that are away so that orders can come between them.
// In a workshop with no orders, the two go by which is back sooner.
fn effort_for(supply: Supply, has_orders: Bool) -> Effort {
  match supply.source {
    :shelf(_) | :grinder(_) => :sharp_or_away
    :order(_) => :on_order
    :regrind(_) => if has_orders { :to_regrind } else { :sharp_or_away }
    :purchase(_) => :to_buy
  }
}

// An order that no active job could ever use doesn't count, since it mustn't change what's bought.
fn has_order_of_use(outlook: Outlook) -> Bool {
  outlook.orders.any(order => {
    product = outlook.products[order.product_id]
    outlook.jobs.any(job => could_come_to_fit(job, product, product.diameter_mm))
  })
}

// Returns the lead times of the products that each job could buy at each cost.
fn lead_times_by_cost(supplies: [Supply]) -> Map<(Id<Jobs>, UnitCost), List<Size>> {
  var lead_times = Map<(Id<Jobs>, UnitCost), List<Size>>()
  for supply in supplies {
    if supply.source is :purchase(job) {
      lead_times.get_or_insert((job.id, cost_per_use(supply)), []).push(supply.ready_day)
    }
  }

  lead_times
}
