// How many days a forecast or a plan looks ahead.
import server/row_ids { Id }
import ../access { Products }
import ../jobs { ActiveJob }
import ../lifecycle { Cutter, could_come_to_fit }
import ../products { Product }
import ./buying

pub type Days = Int where 1 <= it <= 90

const week = 7

// A plan is taken to be made once a week, so it has to last until what the next one sends away or
// orders can be there.
pub fn default_days(
  jobs: [ActiveJob],
  cutters: [Cutter],
  products: Map<Id<Products>, Product>,
) -> Days {
  longest_regrind = cutters
      .filter(cutter => is_of_use(jobs, cutter, products[cutter.product_id]))
      .map(cutter => products[cutter.product_id].regrind_days)
      .max()
    else 0

  // This only saves time. Each job's best buy takes a pass over the catalog, and can't matter if no
  // product takes longer to come than that regrind.
  catalog = products.values()
  if catalog.all(product => product.lead_days <= longest_regrind) { return week + longest_regrind }

  longest_lead = jobs.filter_map(job => buying.best_buy(job, catalog)?.lead_days).max() else 0
  week + max(longest_regrind, longest_lead)
}

// Whether one of the jobs could use the cutter, at the size that a forecast counts it at or once
// it's ground smaller.
fn is_of_use(jobs: [ActiveJob], cutter: Cutter, product: Product) -> Bool {
  size = cutter.size_when_sharp(product) else return false
  jobs.any(job => could_come_to_fit(job, product, size))
}
