// Which product a job should buy. The one with the lowest price often isn't the cheapest, since a
// cutter near the top of the job's range can be reground many times before it drops out.
import ../jobs { Job }
import ../lifecycle { can_use, misfit }
import ../products { Product }
import ../units { Money, Price, UnitCost }

// A new cutter's whole life on one job.
pub data Life { regrinds: Int, cost: Money, parts: Int }

pub fn life_on(job: Job, product: Product) -> Life {
  require job.min_diameter_mm <= product.diameter_mm
  require product.min_diameter_mm <= product.diameter_mm

  room = product.diameter_mm - max(job.min_diameter_mm, product.min_diameter_mm)
  regrinds = if product.regrind_price > product.price {
    0
  } else {
    room.units / product.loss_mm.units
  }

  Life {
    regrinds,
    cost: product.price + product.regrind_price * regrinds,
    parts: job.parts_per_cutter * (regrinds + 1),
  }
}

// The average cost of each time that it's sharp, which compares with the price of one regrind.
pub fn Life.cost_per_use(self) -> UnitCost { units.cost_each(@cost, @regrinds + 1) }

pub spec fn can_buy(job: Job, product: Product) -> Bool {
  product.is_offered and can_use(job, product.family, product.diameter_mm)
}

// Returns the product on offer that makes the job's parts most cheaply, over a cutter's life. Of
// two that tie, it's the one with less to pay now, and then the quicker.
pub fn best_buy(job: Job, products: [Product]) -> Product? {
  claim (result is not none) == any product in products { can_buy(job, product) }
  claim if result is some(product) { products.has(product) and can_buy(job, product) }

  on_offer_for(job, products).min_by(product => (expense(job, product), product.lead_days))
}

fn expense(job: Job, product: Product) -> (UnitCost, Price) {
  (life_on(job, product).cost_per_use(), product.price)
}

// Returns the products that are worth buying for the job, quickest first. Each is the best buy of
// those that come as soon as it does.
pub fn choices(job: Job, products: [Product]) -> List<Product> {
  claim every choice in result { products.has(choice) and can_buy(job, choice) }
  claim every product in products {
    if can_buy(job, product) {
      any choice in result { choice.lead_days <= product.lead_days }
    }
  }

  var chosen = List<Product>()
  quickest_first = on_offer_for(job, products).sorted_by(product => product.lead_days)
  for at, product in quickest_first {
    invariant at == 0 or chosen.size > 0 and chosen[0].lead_days == quickest_first[0].lead_days

    if chosen.last() is some(rival) {
      if expense(job, rival) <= expense(job, product) { continue }
      if rival.lead_days == product.lead_days { _ = chosen.pop() }
    }

    chosen.push(product)
  }

  chosen
}

fn on_offer_for(job: Job, products: [Product]) -> List<Product> {
  products.filter(
    product => product.is_offered and misfit(job, product.family, product.diameter_mm) is none
  )
}
