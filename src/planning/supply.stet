// Where sharp cutters could come from, at what size and on what day.
import time
import ../jobs { Job }
import ../lifecycle { Cutter, can_use }
import ../orders { Order }
import ../products { Product }
import ../units { Diameter, Price }
import ./buying
import ./outlook { Outlook }

// A family and a diameter.
pub type PoolSize = (Text, Diameter)

pub type Source = shelf(Cutter) | grinder(Cutter) | regrind(Cutter) | order(Order) | purchase(Job)

// A cutter as it will be once it's sharp, one of an order's, or any number of new ones for one job.
pub data Supply { source: Source, product: Product, diameter: Diameter, ready_day: Size }

pub fn Supply.cutter(self) -> Cutter? {
  match @source {
    :shelf(cutter) | :grinder(cutter) | :regrind(cutter) => cutter
    :order(_) | :purchase(_) => none
  }
}

pub spec fn Supply.is_of(self, cutter_id: Int) -> Bool {
  @source is :shelf(cutter) | :grinder(cutter) | :regrind(cutter) and cutter.id == cutter_id
}

pub spec fn Supply.is_from_order(self, order_id: Int) -> Bool {
  @source is :order(order) and order.id == order_id
}

// It's of this family and size, and is sharp in stock before `day` with nothing more being done.
pub spec fn Supply.arrives_before(self, size: PoolSize, day: Int) -> Bool {
  @source is :shelf(_) | :grinder(_) | :order(_)
    and @product.family == size.0
    and @diameter == size.1
    and @ready_day < day
}

// What's still to be decided and paid for each. An order, or a regrind that's under way, is
// already decided.
pub fn Supply.price(self) -> Price {
  match @source {
    :shelf(_) | :grinder(_) | :order(_) => 0
    :regrind(_) => @product.regrind_price
    :purchase(_) => @product.price
  }
}

// `cutter` is one of the workshop's. It's sharp in stock at this size, or is expected to be once
// it's reground.
pub spec fn can_have(outlook: Outlook, cutter: Cutter, family: Str, size: Diameter) -> Bool {
  outlook.cutters.has(cutter)
    and outlook.products.get(cutter.product_id) is some(product)
    and product.family == family
    and match cutter.state {
      :in_stock if cutter.is_worn =>
        size == cutter.diameter_mm - product.loss_mm and size >= product.min_diameter_mm
      :in_stock => size == cutter.diameter_mm
      :away => cutter.expected_mm == size
      :in_use | :scrapped => false
    }
}

// The first day on which the cutter can be counted on.
pub spec fn ready_day_of(outlook: Outlook, cutter: Cutter) -> Int {
  if cutter.state == :away and cutter.due_on is some(due_on) {
    return max(time.days_between(outlook.today, due_on), 1)
  }

  if cutter.is_worn and outlook.products.get(cutter.product_id) is some(product) {
    product.regrind_days
  } else {
    0
  }
}

// The first day on which the order's cutters can be counted on.
pub spec fn arrival_day(outlook: Outlook, order: Order) -> Int {
  due_in = time.days_between(outlook.today, order.due_on)
  if due_in >= 0 { due_in } else { 1 }
}

// All that the supply says is true of this workshop and its catalog.
pub spec fn vouches_for(outlook: Outlook, supply: Supply) -> Bool {
  match supply.source {
    :shelf(cutter) | :grinder(cutter) | :regrind(cutter) => supply.ready_day
        == ready_day_of(outlook, cutter)
      and can_have(outlook, cutter, supply.product.family, supply.diameter)
      and outlook.products.get(cutter.product_id) == some(supply.product)
      and (supply.source is :grinder(_)) == (cutter.state == :away)
      and (supply.source is :regrind(_)) == (cutter.state == :in_stock and cutter.is_worn)
    :order(order) => outlook.orders.has(order)
      and supply.ready_day == arrival_day(outlook, order)
      and outlook.products.get(order.product_id) == some(supply.product)
      and supply.diameter == supply.product.diameter_mm
    :purchase(_) => (any _, product in outlook.products { product == supply.product })
      and supply.product.is_offered
      and supply.ready_day == supply.product.lead_days
      and supply.diameter == supply.product.diameter_mm
  }
}

pub fn own_supplies(outlook: Outlook) -> List<Supply> {
  claim every supply in result { supply.cutter() is not none and vouches_for(outlook, supply) }
  claim every id: Int {
    result.count(supply => supply.is_of(id)) <= outlook.cutters.count(cutter => cutter.id == id)
  }

  outlook.cutters.filter_map(cutter => supply_from(outlook, cutter))
}

// Returns none for a cutter that's in use, scrapped, or worn with too little left to grind.
pub fn supply_from(outlook: Outlook, cutter: Cutter) -> Supply? {
  claim if result is some(supply) { supply.cutter() == cutter }
  claim if result is some(supply) and outlook.cutters.has(cutter) { vouches_for(outlook, supply) }

  product = outlook.product_of(cutter)
  diameter = try cutter.size_when_sharp(product)
  match cutter.state {
    :in_stock if cutter.is_worn => Supply {
      source: :regrind(cutter),
      product,
      diameter,
      ready_day: product.regrind_days,
    }
    :in_stock => Supply { source: :shelf(cutter), product, diameter, ready_day: 0 }
    :away => {
      due_on = cutter.due_on else panic("the database keeps it while a cutter is away")

      // One that's due and isn't here can't be counted on for today.
      ready_day = max(time.days_between(outlook.today, due_on), 1)
      Supply { source: :grinder(cutter), product, diameter, ready_day }
    }
    :in_use | :scrapped => none
  }
}

pub spec fn outstanding(outlook: Outlook, order_id: Int) -> Int {
  outlook.orders.sum(order => if order.id == order_id { order.outstanding } else { 0 })
}

// How many cutters of this family and size are outstanding.
pub spec fn on_order(outlook: Outlook, size: PoolSize) -> Int {
  outlook.orders.sum(order => if is_for_size(outlook, order, size) { order.outstanding } else { 0 })
}

spec fn is_for_size(outlook: Outlook, order: Order, size: PoolSize) -> Bool {
  outlook.products.get(order.product_id) is some(product)
    and product.family == size.0
    and product.diameter_mm == size.1
}

// Returns a supply for each cutter that's outstanding.
pub fn ordered_supplies(outlook: Outlook) -> List<Supply> {
  claim every supply in result { supply.source is :order(_) and vouches_for(outlook, supply) }
  claim every id: Int {
    result.count(supply => supply.is_from_order(id)) == outstanding(outlook, id)
  }

  claim every size: PoolSize {
    result.count(supply => supply.product.family == size.0 and supply.diameter == size.1)
      == on_order(outlook, size)
  }

  var supplies = List<Supply>()
  for order in outlook.orders {
    supplies.grow_by(order.outstanding, supply_on(outlook, order))
  }

  supplies
}

fn supply_on(outlook: Outlook, order: Order) -> Supply {
  product =
    outlook.products.get(order.product_id) else panic("an order's product is loaded with it")

  // One that's due today may yet come today, but one that's overdue can't be counted on to.
  ready_day = Size.of(time.days_between(outlook.today, order.due_on)) else 1
  Supply { source: :order(order), product, diameter: product.diameter_mm, ready_day }
}

pub spec fn Supply.is_new_for(self, job: Job) -> Bool {
  @source is :purchase(buyer) and buyer.id == job.id and can_use(job, @product.family, @diameter)
}

pub spec fn can_buy_for(outlook: Outlook, job: Job) -> Bool {
  any _, product in outlook.products { buying.can_buy(job, product) }
}

pub spec fn can_buy_at_once_for(outlook: Outlook, job: Job) -> Bool {
  any _, product in outlook.products { buying.can_buy(job, product) and product.lead_days == 0 }
}

// Returns the new cutters that each job could choose from, if they were ordered today.
pub fn new_supplies(outlook: Outlook) -> List<Supply> {
  claim every supply in result {
    supply.source is :purchase(_) and vouches_for(outlook, supply)
  }

  claim every job in outlook.jobs {
    if can_buy_for(outlook, job) {
      any supply in result { supply.is_new_for(job) }
    }
  }

  claim every job in outlook.jobs {
    if can_buy_at_once_for(outlook, job) {
      any supply in result { supply.is_new_for(job) and supply.ready_day == 0 }
    }
  }

  catalog = outlook.products.values()
  outlook.jobs.flat_map(
    job => buying.choices(job, catalog).map(product => purchase_of(job, product))
  )
}

fn purchase_of(job: Job, product: Product) -> Supply {
  Supply {
    source: :purchase(job),
    product,
    diameter: product.diameter_mm,
    ready_day: product.lead_days,
  }
}

// Returns the positions of the jobs that the supply could go to.
pub fn takers_of(outlook: Outlook, supply: Supply) -> List<Size> {
  claim every index in result {
    index < outlook.jobs.size
      and can_use(outlook.jobs[index], supply.product.family, supply.diameter)
  }

  claim every index, job in outlook.jobs {
    if supply.is_new_for(job) { result.has(index) }
  }

  var takers = outlook.takers(supply.product.family, supply.diameter)
  if supply.source is :purchase(buyer) {
    takers.retain(index => outlook.jobs[index].id == buyer.id)
  }

  takers
}
