// Runs two workshops through generated days of work, on the server and in plain values. Each
// workshop's books know nothing of the other's, so a row that crossed over would show in a reply.
import json
import keys
import time { Date }
import server/row_ids { Id }
import server/scenarios { move_clock }
import ./jobs { Job, Stint }
import ./lifecycle { Cutter, State, Step }
import ./orders { Order }
import ./planning/forecast
import ./planning/model
import ./planning/outlook { Outlook }
import ./planning/plan
import ./products { Product }
import ./samples { end_mill, march, mm, slotting }
import ./scenes { Shop, add_shop, admin, created, offer_product, with_server }
import ./units { Diameter, Millimeters, Money, Price }

with scenarios, Keys, keys.KeyChecks = scenes.fake_keys()

type Either = Int where 0 <= it <= 1
type Few = Int where 0 <= it <= 2
type Several = Int where 1 <= it <= 9

type Action =
  | work(cutter: Few, job: Either, steps: Several)  // Takes a cutter on around its usual cycle.
  | interrupt(cutter: Few)                          // Scraps it, rejects it or returns it sharp.
  | deliver(product: Either)
  | order(product: Either, quantity: Several)
  | follow_up(FollowUp)  // on the latest order
  | stop_or_start(job: Either)
  | change_rate(job: Either, fives: Several)
  | change_range(job: Either, smallest: Several?, largest: Several?)  // in tenths above 11.2 mm
  | change_terms(product: Either, loss: Several, regrind_days: Several, is_offered: Bool)
  | change_lead(product: Either, days: Several)

type FollowUp = deliver_one | reschedule(days_ahead: Several) | cancel

data Turn { days_later: Few, shop: Either, action: Action }

// What both workshops share.
data Maker { today: Date, catalog: List<Product> }

data Books {
  shop: Shop,
  jobs: List<Job> = [],
  stints: List<Stint> = [],
  cutters: List<Cutter> = [],
  orders: List<Order> = [],
  purchases: Money = 0,
  regrinds: Money = 0,
  parts: Int = 0,
}

// A workshop with one cutter in use, one worn, one away and two on order.
fn Books.new(name: Str, maker: Maker) -> Books {
  var books = Books { shop: add_shop(name) }
  for job in [slotting(0, 11.7, 12, 30), slotting(0, 11.3, 11.8, 20)] {
    id = created(books.shop.add_job(job.min_diameter_mm, job.max_diameter_mm, job.parts_per_day))
    books.jobs.push(Job { ..job, id: Id(id) })
  }

  for index in 0..3 {
    books.deliver(maker.catalog[index % 2])
    for _ in 0..=index { books.work(maker, index, 0) }
  }

  books.order(maker, 0, 2)
  books
}

fn Books.deliver(edit self, product: Product) {
  reply = @shop.deliver(product.id.value, 1)
  if not product.is_offered {
    expect reply.text_at("code") == "not_offered"
    return
  }

  id = reply.int_at("cutter_ids.0")
  @cutters.push(Cutter { id, product_id: product.id, diameter_mm: product.diameter_mm })
  @purchases += product.price
}

fn Books.order(edit self, maker: Maker, index: Either, quantity: Several) {
  product = maker.catalog[index]
  reply = @shop.order(product.id.value, quantity)
  if not product.is_offered {
    expect reply.text_at("code") == "not_offered"
    return
  }

  due_on = units.day_after(maker.today, product.lead_days)
  @orders.push(samples.order(created(reply), quantity, due_on, product))
}

fn Books.follow_up(edit self, maker: Maker, step: FollowUp) {
  edit order = @orders[@orders.size - 1]
  reply = match step {
    :deliver_one => @shop.deliver_order(order.id, 1)
    :reschedule(days) => @shop.reschedule(order.id, "{units.day_after(maker.today, days)}")
    :cancel => @shop.cancel(order.id)
  }

  if order.outstanding == 0 {
    expect reply.text_at("code") == "order_closed"
    return
  }

  match step {
    :deliver_one => {
      (order.outstanding, order.delivered) = (order.outstanding - 1, order.delivered + 1)
      (id, product) = (reply.int_at("cutter_ids.0"), maker.catalog[order.product_id.value - 1])
      @cutters.push(Cutter { id, product_id: product.id, diameter_mm: product.diameter_mm })
      @purchases += order.price
    }
    :reschedule(days) => order.due_on = units.day_after(maker.today, days)
    :cancel => (order.outstanding, order.cancelled) = (0, order.outstanding)
  }
}

fn Books.stop_or_start(edit self, maker: Maker, index: Either) {
  edit job = @jobs[index]
  @stints.push(job.stint_until(maker.today))
  job.is_active = not job.is_active
  @shop.set_active(job.id.value, job.is_active)
}

fn Books.change_rate(edit self, maker: Maker, index: Either, fives: Several) {
  edit job = @jobs[index]
  @stints.push(job.stint_until(maker.today))
  job.parts_per_day = 5 * fives
  @shop.set_rate(job.id.value, job.parts_per_day)
}

fn Books.change_range(edit self, index: Either, smallest: Several?, largest: Several?) {
  var job = copy @jobs[index], changes = json.object()
  if smallest is some(tenths) {
    job.min_diameter_mm = mm(112 + tenths)
    changes = changes.put("min_diameter_mm", job.min_diameter_mm)
  }

  if largest is some(tenths) {
    job.max_diameter_mm = mm(112 + tenths)
    changes = changes.put("max_diameter_mm", job.max_diameter_mm)
  }

  reply = @shop.change_job(job.id.value, changes.finish())
  in_use = @cutters.filter(cutter => cutter.state == :in_use and cutter.job_id == job.id)
  if job.min_diameter_mm > job.max_diameter_mm {
    expect reply.status() == 400
  } else if in_use.all(it => job.min_diameter_mm <= it.diameter_mm <= job.max_diameter_mm) {
    expect reply.status() == 200
    @jobs[index] = job
  } else {
    expect reply.status() == 409 and reply.text_at("code") == "out_of_range"
  }
}

fn Maker.product_of(self, cutter: Cutter) -> Product { @catalog[cutter.product_id.value - 1] }

fn Books.work(edit self, maker: Maker, index: Int, job: Either) {
  cutter = @cutters[index]
  due_on = units.day_after(maker.today, maker.product_of(cutter).regrind_days)
  @record(maker, index, match cutter.state {
    :in_stock if cutter.is_worn => :send(0, due_on)
    :in_stock | :scrapped => :issue(@jobs[job], maker.today)
    :in_use => :take_back(true)
    :away => :regrind(cutter.expected_mm else panic("it's away"))
  })
}

fn Books.interrupt(edit self, maker: Maker, index: Int) {
  @record(maker, index, match @cutters[index].state {
    :in_stock | :scrapped => :scrap
    :in_use => :take_back(false)
    :away => :reject
  })
}

fn Books.record(edit self, maker: Maker, index: Int, step: Step) {
  cutter = @cutters[index]
  reply = match step {
    :issue(job, _) => @shop.issue(cutter.id, job.id.value)
    :take_back(is_worn) => @shop.take_back(cutter.id, is_worn)
    :send(_, _) => @shop.send([cutter.id])
    :regrind(size) => @shop.regrind(admin(), cutter.id, size)
    :reject => @shop.reject(admin(), cutter.id)
    :scrap => @shop.scrap(cutter.id)
  }

  @cutters[index] = cutter.after(step, maker.product_of(cutter)) catch refusal {
    expect reply.status() == 409 and reply.text_at("code") == "{refusal}"
    return
  }

  expect reply.status() == if step is :send(_, _) { 201 } else { 200 }
  if step is :take_back(_) { @parts += 100 }
  if step is :regrind(_) { @regrinds += maker.product_of(cutter).regrind_price }
}

// Each change also raises both prices.
fn Maker.change_terms(edit self, index: Either, loss: Several, days: Several, is_offered: Bool) {
  edit product = @catalog[index]
  product.loss_mm = Diameter(Millimeters.units(50 * loss))
  (product.regrind_days, product.is_offered) = (days, is_offered)
  (product.price, product.regrind_price) =
    (Price(product.price + 3), Price(product.regrind_price + 1))
  terms = json.object()
    .put("loss_mm", product.loss_mm)
    .put("regrind_days", days)
    .put("is_offered", is_offered)
    .put("price", product.price)
    .put("regrind_price", product.regrind_price)
  expect admin().patch("/products/{product.id.value}", terms.finish()).body == json.encode(product)
}

fn Maker.change_lead(edit self, index: Either, days: Several) {
  edit product = @catalog[index]
  product.lead_days = 3 * days
  terms = json.object().put("lead_days", product.lead_days).finish()
  expect admin().patch("/products/{product.id.value}", terms).body == json.encode(product)
}

fn Books.compare(self, maker: Maker) {
  (inventory, spent) = (@shop.get("/inventory"), @shop.get("/costs"))
  expect inventory.int_at("supplied") == @cutters.size
  expect inventory.int_at("on_order") == @orders.sum(order => order.outstanding)
  expect @shop.get("/orders").json_at("items") == json.encode(@orders)
  for state in State.all {
    expect inventory.int_at(state.name) == @cutters.count(cutter => cutter.state == state)
  }

  expect spent.json_at("purchases") == "{@purchases}" and spent.json_at("regrinds") == "{@regrinds}"
  expect spent.int_at("parts") == @parts

  var expected = Outlook {
    ..samples.workshop(@jobs, @cutters, maker.catalog),
    today: maker.today,
    orders: @orders.filter(order => order.outstanding > 0),
    stints: @stints.group_by(stint => stint.job_id),
  }

  expected.days = model.default_horizon(expected)
  expect @shop.get("/forecast").body == json.encode(forecast.forecast(expected))
  expect @shop.get("/plan").body == json.encode(plan.plan(expected))
}

test "a workshop's counts, costs, forecast and plan follow from its own history alone" (
  turns: [Turn; 12],
) {
  with_server(() => {
    _ = (created(offer_product("EM1")), created(offer_product("EM2", 11.8, 10.8, 45)))
    var maker = Maker { today: march(1), catalog: [end_mill(1), end_mill(2, 11.8, 45)] }
    var shops = [Books("Acme", maker), Books("Bolt", maker)]
    for turn in turns {
      move_clock(24h * turn.days_later)
      maker.today = units.day_after(maker.today, turn.days_later)

      edit books = shops[turn.shop]
      newest = books.cutters.size - 1
      match turn.action {
        :work(cutter, job, steps) => for _ in 0..steps { books.work(maker, newest - cutter, job) }
        :interrupt(cutter) => books.interrupt(maker, newest - cutter)
        :deliver(product) => books.deliver(maker.catalog[product])
        :order(product, quantity) => books.order(maker, product, quantity)
        :follow_up(step) => books.follow_up(maker, step)
        :stop_or_start(job) => books.stop_or_start(maker, job)
        :change_rate(job, fives) => books.change_rate(maker, job, fives)
        :change_range(job, smallest, largest) => books.change_range(job, smallest, largest)
        :change_terms(product, loss, days, is_offered) =>
          maker.change_terms(product, loss, days, is_offered)
        :change_lead(product, days) => maker.change_lead(product, days)
      }

      books.compare(maker)
    }

    for books in shops { books.compare(maker) }
  })
}

// While a transaction waits, any other write in its workshop can make it start again.
test "no request waits on the database for each of its cutters, products or jobs" {
  (count, delay) = (50, 100ms)
  with_server(() => {
    acme = add_shop("Acme")
    var ids = List<Int>()
    for number in 0..count {
      ids.push(acme.deliver(created(offer_product("EM{number}")), 1).int_at("cutter_ids.0"))
      acme.wear_out(ids[number..], created(acme.add_job(11, 12)))
    }

    order_id = created(acme.order(1, count))
    scenarios.set_peer("sql", :slow(delay))
    for request in ["/plan", "/forecast", "/cutters", "batch", "delivery", "order's delivery"] {
      started = Clock.monotonic()
      reply = match request {
        "batch" => acme.send(ids)
        "delivery" => acme.deliver(1, count)
        "order's delivery" => acme.deliver_order(order_id, count)
        else => acme.get(request)
      }

      expect reply.status() is 200 | 201
      expect Clock.monotonic() - started < delay * count / 2
    }
  })
}
