import ../jobs { Job }
import ../lifecycle { Step }
import ../products { Product }
import ../samples { away, date_of, day_of, end_mill, march, sharp, slotting, workshop, worn }
import ./generator { Mixed }
import ./model { Outcome, Prospect, cutter_with, job_with, prospect_of, share_of }

fn Plan.reground(self) -> List<Int> {
  @regrind_batches.flat_map(batch => batch.cutters.map(line => line.cutter_id)).sorted()
}

fn Plan.bought(self) -> Int { @purchases.sum(purchase => purchase.quantity) }

test "new cutters bridge the days until a batch is back, and each has its cost per part" {
  job = slotting(1, 11.6, 12, parts_per_day: 25)  // It takes one on March 1, 5, 9 and 13.
  result = plan(workshop([job], [sharp(1, 12), worn(2, 12), worn(3, 11.8)]))
  expect json.encode(result.regrind_batches)
    == `[{"product_id":1,"back_on":"2027-03-08","cutters":[`
      + `{"cutter_id":3,"expected_mm":11.600,"job_id":1},{"cutter_id":2,"expected_mm":11.800,"job_id":1}],`
      + `"cost":30.00,"parts":200,"cost_per_part":0.1500}]`
  expect json.encode(result.purchases)
    == `[{"product_id":1,"job_id":1,"quantity":1,"needed_on":"2027-03-05","arrives_on":"2027-03-01",`
      + `"cost":60.00,"parts":100,"cost_per_part":0.6000,"lifetime_cost_per_part":0.3000}]`
  expect result.cost == 90 and result.jobs[0].runs_out_on is none
  expect result.issues.map(issue => (issue.cutter_id, issue.on))
    == [(1, march(1)), (3, march(9)), (2, march(13))]
}

test "a cutter isn't reground unless an active job could use the size it would have" {
  job = slotting(1, 11.8, 12)
  expect plan(workshop([job], [worn(1, 12)])).reground() == [1]
  expect plan(workshop([job], [worn(1, 11.999)])).reground() == []
  expect plan(workshop([Job { ..job, is_active: false }], [worn(1, 12)])).reground() == []
  expect plan(workshop([Job { ..job, family: "drill" }], [worn(1, 12)])).reground() == []
  expect plan(workshop([slotting(1, 10, 12)], [worn(1, 11.1)])).reground() == []
}

test "nothing is reground or bought for a need that a cutter on its way back will meet" {
  result =
    plan(workshop([slotting(1, 11, 12)], [sharp(1, 12), away(2, 12, march(11)), worn(3, 12)]))
  expect result.cost == 0
}

test "a new cutter is bought if that's cheaper than a regrind" {
  result = plan(workshop([slotting(1, 11, 12)], [worn(1, 12)], [end_mill(price: 10)]))
  expect result.reground() == [] and result.bought() == 2
}

test "a regrind is weighed against a new cutter's whole life, and wins a tie" {
  job = slotting(1, 11.6, 12)  // A new cutter costs it 90 for three uses.
  for (regrind_price, reground) in [(units.Price(30), 1), (30.01, 0)] {
    catalog = [Product { ..end_mill(1), regrind_price, is_offered: false }, end_mill(2)]
    result = plan(workshop([job], [worn(1, 12)], catalog))
    expect result.reground().size == reground and result.bought() == 2 - reground
  }
}

test "a job that can buy nothing gets a regrind even though it's late, and the shortage is shown" {
  result = plan(workshop([slotting(1, 11.5, 11.9, parts_per_day: 1)], [worn(1, 12)]))
  expect result.reground() == [1] and result.bought() == 0
  expect result.jobs[0].runs_out_on == march(1) and result.issues[0].on == march(8)
}

test "a job that has to wait gets the cutter that can be there first, and not the cheapest" {
  job = slotting(1, 11.5, 11.9, parts_per_day: 1)  // It can't buy, and needs one cutter today.
  result = plan(workshop([job], [away(1, 12, march(31)), worn(2, 12)]))
  expect result.reground() == [2] and result.hold.is_empty()
  expect result.issues.map(issue => (issue.cutter_id, issue.on)) == [(2, march(8))]

  // One that's back as soon as a regrind would be costs nothing more.
  expect plan(workshop([job], [away(1, 12, march(8)), worn(2, 12)])).reground() == []
}

test "more regrinds of one product than a batch can hold are split into batches that can be sent" {
  (count, sizes) = each((1000, "[1000]"), (1001, "[1000, 1]"), (2100, "[1000, 1000, 100]"))
  cutters = List.filled_by(count, id => worn(id, 12))
  result = plan(workshop([slotting(1, 11, 11.8, parts_per_day: 50_000)], cutters))
  expect "{result.regrind_batches.map(batch => batch.cutters.size)}" == sizes
  expect result.reground() == cutters.map(cutter => cutter.id)
  expect result.cost == Money(15) * count
  expect result.regrind_batches.all(batch => batch.cost_per_part == 0.15)
}

test "the largest rates and prices fit" {
  jobs = List.filled_by(200, id => Job { ..slotting(id, 11, 12, 1_000_000), parts_per_cutter: 1 })
  result = plan(workshop(jobs, [], [end_mill(price: 100_000)], days: 90))
  expect result.bought() == 18_000_000_000 and result.purchases[0].cost_per_part == 100_000
}

// Does what each morning's plan says, with grinders who keep to their time and their usual loss.
test "a job that follows its plans never stops, and gets the most out of its cutters" {
  job = slotting(1, 11.4, 12, each(10, 35, 150))
  var outlook = workshop([job], []), parts_left = 0
  for _ in 0..200 {
    today = outlook.today
    for edit cutter in outlook.cutters {
      if cutter.due_on == today and cutter.expected_mm is some(size) {
        cutter = cutter.after(:regrind(size), end_mill())
      }
    }

    result = plan(outlook)
    for id in result.reground() {
      outlook.cutters[id] = outlook.cutters[id].after(:send(1, outlook.date(7)), end_mill())
    }

    if result.purchases.any(purchase => purchase.needed_on == today) {
      for _ in 0..result.bought() { outlook.cutters.push(sharp(outlook.cutters.size, 12)) }
    }

    while parts_left < job.parts_per_day {
      for edit cutter in outlook.cutters {
        if cutter.state == :in_use { cutter = cutter.after(:take_back(true), end_mill()) }
      }

      id = outlook.cutters.find_where(cutter => cutter.state == :in_stock and not cutter.is_worn)
        else panic("the job has stopped on {today}")
      outlook.cutters[id] = outlook.cutters[id].after(:issue(job, today), end_mill())
      parts_left += 100
    }

    parts_left -= job.parts_per_day
    outlook.today = outlook.date(1)
  }

  // Each cutter has four uses in it. Beyond those, it buys no more than one horizon's worth.
  uses_in = job.parts_per_day * 200 / 100
  expect outlook.cutters.size <= uses_in.ceil_div(4) + (job.parts_per_day * 14).ceil_div(100)
}

// ## Generated workshops

fn take_step(edit outlook: Outlook, cutter_id: Int, step: Step) {
  edit cutter = outlook.cutters.first_where(it => it.id == cutter_id) else panic("it's not ours")
  cutter = cutter.after(step, outlook.products[cutter.product_id])
}

fn arrival(outlook: Outlook, issue: Issue) -> Prospect {
  prospect_of(outlook, cutter_with(outlook, issue.cutter_id)) else panic("it can't be issued")
}

test "any plan can be carried out on its days, and counts on no cutter twice" (mixed: Mixed) {
  var outlook = mixed.each_outlook()
  result = plan(outlook)
  for batch in result.regrind_batches {
    expect batch.back_on == date_of(outlook.products[batch.product_id].regrind_days)
    for line in batch.cutters {
      take_step(edit outlook, line.cutter_id, :send(1, batch.back_on))
      sent = cutter_with(outlook, line.cutter_id)
      expect sent.product_id == batch.product_id and sent.expected_mm == line.expected_mm
      expect result.issues.any(
        issue => issue.cutter_id == line.cutter_id and issue.job_id == line.job_id
      )
    }
  }

  for line in result.replace { take_step(edit outlook, line.cutter_id, :scrap) }

  // A second issue of one cutter would be refused, as would one that doesn't fit.
  for issue in result.issues {
    cutter = cutter_with(outlook, issue.cutter_id)
    if (cutter.due_on, cutter.expected_mm) is (some(due_on), some(size)) {
      expect issue.on >= due_on and issue.on > outlook.today
      take_step(edit outlook, cutter.id, :regrind(size))
    }

    take_step(edit outlook, cutter.id, :issue(job_with(outlook, issue.job_id), issue.on))
  }

  expect result.reground().all(id => cutter_with(outlook, id).state == :in_use)
  expect result.hold.all(line => cutter_with(outlook, line.cutter_id).state == :in_stock)
  expect result.issues.map(issue => (issue.on, issue.cutter_id)).is_sorted()
}

// Returns the day on which each cutter that's ordered or bought for the job can be there.
fn Plan.new_arrivals(self, outlook: Outlook, job: Job) -> List<Int> {
  ordered = @from_orders.filter(line => line.job_id == job.id).flat_map(line => {
    prospect = model.prospect_on(outlook, model.order_with(outlook, line.order_id))
    expect prospect.suits(job)
    List.filled(line.quantity, prospect.day)
  })

  bought = @purchases.filter(line => line.job_id == job.id).flat_map(line => {
    lead_days = outlook.products[line.product_id].lead_days
    expect line.arrives_on == date_of(lead_days)
    List.filled(line.quantity, Int(lead_days))
  })

  (ordered + bought).sorted()
}

// The same for all of the job's cutters, soonest first.
fn Plan.arrivals(self, outlook: Outlook, job: Job) -> List<Int> {
  own = @issues.filter(issue => issue.job_id == job.id).map(issue => arrival(outlook, issue).day)
  (own + @new_arrivals(outlook, job)).sorted()
}

// Returns the cutters that are owned or on order, and that no job is given.
fn Plan.unused(self, outlook: Outlook) -> List<Prospect> {
  own = outlook.cutters.filter(cutter => @issues.all(issue => issue.cutter_id != cutter.id))
  own.filter_map(cutter => prospect_of(outlook, cutter)) + outlook.orders.flat_map(order => {
    drawn = @from_orders.filter(line => line.order_id == order.id).sum(line => line.quantity)
    expect drawn <= order.outstanding
    List.filled(order.outstanding - drawn, model.prospect_on(outlook, order))
  })
}

test "a job runs out on the first day that too few of its cutters can be there, and gets no extra" (
  mixed: Mixed,
) {
  outlook = mixed.each_outlook()
  result = plan(outlook)
  expect result.jobs.map(coverage => coverage.job_id) == outlook.jobs.map(job => job.id)
  for index, job in outlook.jobs {
    (needs, arrivals) = (model.days_of_need(outlook, job), result.arrivals(outlook, job))
    expect result.jobs[index].cutters_on_time <= arrivals.size <= needs.size
    expect result.jobs[index].cutters_needed == needs.size
    short_on =
      needs.first_where(day => arrivals.count(it => it <= day) < needs.count(it => it <= day))
    expect result.jobs[index].runs_out_on == short_on.map(day => date_of(day))
    if model.products_for(outlook, job).map(product => product.lead_days).min() is some(wait) {
      expect arrivals.size == needs.size and (wait > 0 or short_on is none)
      expect result.jobs[index].cutters_on_time >= needs.count(day => day >= wait)
    } else {
      expect result.purchases.all(line => line.job_id != job.id)
    }
  }
}

test "no plan lists a stopped job, or gives it anything" (mixed: Mixed) {
  outlook = mixed.each_outlook()
  result = plan(outlook)
  job_ids = result.jobs.map(coverage => coverage.job_id)
    + result.issues.map(line => line.job_id)
    + result.purchases.map(line => line.job_id)
    + result.from_orders.map(line => line.job_id)
  expect job_ids.all(id => job_with(outlook, id).is_active)
}

test "a job that doesn't run out gets a cutter on just the days it needs one" (mixed: Mixed) {
  outlook = mixed.each_outlook()
  result = plan(outlook)
  for index, job in outlook.jobs {
    coverage = result.jobs[index]
    if coverage.runs_out_on is not none { continue }
    expect coverage.cutters_on_time == coverage.cutters_needed

    var left = model.days_of_need(outlook, job)
    for issue in result.issues.filter(line => line.job_id == job.id) {
      left.remove(left.find(day_of(issue.on)) else panic("it needs none on {issue.on}"))
    }

    arrivals = result.new_arrivals(outlook, job)
    expect arrivals.size == left.size
    for turn, day in arrivals { expect day <= left[turn] }

    // Only cutters from orders and from earlier purchases can come ahead of a purchase's first.
    var ahead = result.from_orders.filter(line => line.job_id == job.id).sum(line => line.quantity)
    bought = result.purchases.filter(line => line.job_id == job.id)
    for line in bought {
      expect left[..=ahead].has(day_of(line.needed_on)) and line.arrives_on <= line.needed_on
      ahead += line.quantity
    }
  }
}

// Returns the workshop as it was drawn, or with nothing on offer, so that more of its jobs wait.
fn with_or_without_offers(mixed: Mixed) -> Outlook {
  var outlook = mixed.each_outlook()
  if each(true, false) {
    for _, edit product in outlook.products { product.is_offered = false }
  }

  outlook
}

test "no job waits for a cutter while a new one, or one that's left unused, could be there sooner" (
  mixed: Mixed,
) {
  outlook = with_or_without_offers(mixed)
  result = plan(outlook)
  unused = result.unused(outlook)
  for job in outlook.jobs {
    arrivals = result.arrivals(outlook, job)
    others = unused.filter(prospect => prospect.suits(job)).map(prospect => prospect.day)
      + model.products_for(outlook, job).map(product => Int(product.lead_days))
    soonest = others.min() else continue
    for turn, need in model.days_of_need(outlook, job) {
      expect turn < arrivals.size and arrivals[turn] <= max(need, soonest)
    }
  }
}

test "no job stands idle while a cutter that it's been given is on the shelf" (mixed: Mixed) {
  outlook = with_or_without_offers(mixed)
  result = plan(outlook)
  for job in outlook.jobs {
    (needs, new) = (model.days_of_need(outlook, job), result.new_arrivals(outlook, job))
    own = result.issues.filter(issue => issue.job_id == job.id)
    for day in 0..outlook.days {
      had = own.count(issue => issue.on <= date_of(day)) + new.count(it => it <= day)
      is_idle = had < needs.count(need => need <= day)
      for issue in own {
        expect not (is_idle and arrival(outlook, issue).day <= day and date_of(day) < issue.on)
      }
    }
  }
}

// Returns the needs that the cutters which come on `day` are taken for, by a job that runs out.
fn Plan.turns_on(self, outlook: Outlook, job: Job, day: Int) -> List<Int> {
  (needs, arrivals) = (model.days_of_need(outlook, job), @arrivals(outlook, job))
  needs[arrivals.count(it => it < day)..arrivals.count(it => it <= day)]
}

test "any job that runs out takes its cutters as they come, for its needs in order" (mixed: Mixed) {
  outlook = mixed.each_outlook()
  result = plan(outlook)
  for coverage in result.jobs {
    if coverage.runs_out_on is none { continue }
    job = job_with(outlook, coverage.job_id)
    own = result.issues.filter(issue => issue.job_id == job.id)
    for day, together in own.group_by(issue => arrival(outlook, issue).day) {
      var turns = result.turns_on(outlook, job, day).map(need => date_of(max(need, day)))
      for issue in together {
        expect turns.has(issue.on)
        turns.remove(turns.find(issue.on) else panic("it has that day"))
      }
    }

    for line in result.purchases.filter(it => it.job_id == job.id) {
      turns = result.turns_on(outlook, job, day_of(line.arrives_on))
      expect turns[..=turns.size - line.quantity].has(day_of(line.needed_on))
    }
  }
}

test "any plan's costs follow from the catalog, and it buys the cheapest that's as quick" (
  mixed: Mixed,
) {
  outlook = mixed.each_outlook()
  result = plan(outlook)
  var total: Money = 0
  for batch in result.regrind_batches {
    cost: Money = outlook.products[batch.product_id].regrind_price * batch.cutters.size
    parts = batch.cutters.sum(line => Int(job_with(outlook, line.job_id).parts_per_cutter))
    expect (batch.cost, batch.parts, batch.cost_per_part.units)
      == (cost, parts, share_of(cost, parts))
    expect result.regrind_batches.count(other => other.product_id == batch.product_id) == 1
    total += cost
  }

  for line in result.purchases {
    (job, product) = (job_with(outlook, line.job_id), outlook.products[line.product_id])
    cost: Money = product.price * line.quantity
    parts = job.parts_per_cutter * line.quantity
    expect (line.cost, line.parts, line.cost_per_part.units) == (cost, parts, share_of(cost, parts))

    (life_cost, lives) = model.whole_life(job, product)
    expect line.lifetime_cost_per_part.units == share_of(life_cost, lives * job.parts_per_cutter)
    choices = model.products_for(outlook, job)
    expect choices.has(product)
    for other in choices.filter(
      it => date_of(it.lead_days) <= max(line.arrives_on, line.needed_on)
    ) {
      expect (model.cost_per_use(job, product), product.price, product.lead_days)
        <= (model.cost_per_use(job, other), other.price, other.lead_days)
    }

    expect result.purchases.count(it => it.job_id == job.id and it.product_id == product.id) == 1

    total += cost
  }

  expect result.cost == total and result.from == outlook.today and result.days == outlook.days
}

test "once a plan's batches are sent and its purchases ordered, it buys nothing more" (
  mixed: Mixed,
) {
  var outlook = mixed.each_outlook()

  // Most drawn jobs need a cutter today, so this gives each a quick product, for some a dear one.
  if each(true, false) {
    for index, job in model.all_jobs(outlook) {
      quick = Product { ..end_mill(index, job.max_diameter_mm), family: job.family }
      outlook.products[quick.id] = quick
    }
  }

  result = plan(outlook)
  again = plan(model.after_following(outlook, result))
  expect again.purchases.is_empty() and again.regrind_batches.is_empty()
  expect again.jobs == result.jobs
}

// Returns the day on which each job gets each of its cutters, for its needs in order.
fn Plan.days_served(self, outlook: Outlook) -> List<List<Int>> {
  outlook.jobs.map(job => model.days_in_turn(outlook, job, @arrivals(outlook, job)))
}

test "no other plan gets a job a cutter sooner, unless some need then waits longer" (mixed: Mixed) {
  outlook = mixed.each_outlook()
  days = plan(outlook).days_served(outlook)
  expect not model.could_be_sooner(outlook, model.prospects(outlook), may_buy: true, days)
}

test "no other plan gets every job its cutters as early, and spends less" (mixed: Mixed) {
  outlook = mixed.each_outlook()
  result = plan(outlook)
  cost = result.regrind_batches.sum(batch => share_of(batch.cost, 1))
    + result.purchases.sum(line => {
      job = job_with(outlook, line.job_id)
      line.quantity * model.cost_per_use(job, outlook.products[line.product_id])
    })

  days = result.days_served(outlook)
  expect model.best_for(outlook, model.prospects(outlook), may_buy: true, days)
    == Outcome { unmet: [], cost }
}

test "no need that could be met on time is missed, whatever another would gain" (mixed: Mixed) {
  outlook = mixed.each_outlook()
  result = plan(outlook)
  var unmet = List<Int>()
  for index, job in outlook.jobs {
    left = model.days_unmet(model.days_of_need(outlook, job), result.arrivals(outlook, job))
    coverage = result.jobs[index]
    expect coverage.cutters_needed - coverage.cutters_on_time == left.size
    unmet.append(left)
  }

  expect unmet.sorted()
    == model.best_by_trial(outlook, model.prospects(outlook), may_buy: true).unmet
}
