// What a workshop should regrind and buy, and what to do with the cutters that are left.
//
// A plan is made in five steps, by the modules that are named here:
//
// 1. `routes` loads the workshop, and `outlook` sorts it out. `horizon` says how far to look.
// 2. `wear` estimates what the cutters in use have left, and `demand` turns that into needs.
// 3. `supply` lists where sharp cutters could come from: the shelf, the grinder, an order, a
//    regrind or a purchase. `buying` says which products each job would choose from.
// 4. `allotting` brings those together. `ranking` puts the supplies in order of cost, `schedule`
//    fixes the day on which each job gets each cutter, and `matching` picks the cheapest for them.
// 5. This module writes the allotments up as batches, purchases and issues. `triage` says which
//    cutters to reassign, replace or hold, and `coverage` says which jobs still run out.
//
// A forecast takes the first four steps too, but without regrinds or purchases.
import json { Json }
import time { Date }
import server/row_ids { Id }
import ../access { Jobs, Products }
import ../grinding { max_batch }
import ../lifecycle { can_use }
import ../units { Diameter, Money, UnitCost, cost_each }
import ./allotting { Allotment, allot, allotted_to, allows }
import ./buying
import ./coverage { Coverage, coverage }
import ./demand { cutters_needed }
import ./outlook { Outlook }
import ./supply {
  Supply, can_buy_at_once_for, can_buy_for, can_have, new_supplies, ordered_supplies, outstanding,
  own_supplies, ready_day_of,
}
import ./triage { Hold, Reassignment, Replacement }

part promises, proofs/plan

pub data Plan is Json {
  from: Date,
  days: Int,
  cost: Money,  // of the batches and the purchases together
  regrind_batches: List<Batch>,
  purchases: List<Purchase>,
  from_orders: List<FromOrder>,
  reassign: List<Reassignment>,
  replace: List<Replacement>,
  hold: List<Hold>,
  issues: List<Issue>,
  jobs: List<Coverage>,  // if the plan is followed
}

// Worn cutters of one product, to send away today.
pub data Batch is Json {
  product_id: Id<Products>,
  back_on: Date,
  cutters: List<Regrind>,
  cost: Money,
  parts: Int,  // how many they'll make before they're worn again
  cost_per_part: UnitCost,
}

pub data Regrind is Json { cutter_id: Int, expected_mm: Diameter, job_id: Id<Jobs> }

pub data Purchase is Json {
  product_id: Id<Products>,
  job_id: Id<Jobs>,
  quantity: Int,
  needed_on: Date,   // the day of the first need that they're taken for, even if they come later
  arrives_on: Date,  // if they're ordered today
  cost: Money,
  parts: Int,  // how many they'll make before they're first worn
  cost_per_part: UnitCost,
  lifetime_cost_per_part: UnitCost,  // with all the regrinds that this job could use
}

// How many of an order's outstanding cutters are expected to go to a job.
pub data FromOrder is Json { order_id: Int, job_id: Id<Jobs>, quantity: Int }

// When one of the workshop's own cutters is expected to go to a job.
pub data Issue is Json { cutter_id: Int, job_id: Id<Jobs>, on: Date }

pub fn plan(outlook: Outlook) -> Plan {
  // Each line fits the job that it names.
  claim every batch in result.regrind_batches {
    every line in batch.cutters { is_worth_regrinding(outlook, line) }
  }

  claim every line in result.issues { can_be_issued(outlook, line) }
  claim every line in result.purchases { can_be_bought(outlook, line) }
  claim every line in result.from_orders { can_be_drawn(outlook, line) }
  claim if outlook.has_unique_ids() {
    every line in result.reassign { triage.can_be_moved(outlook, line) }
  }

  // Each batch is of a size that can be sent.
  claim every batch in result.regrind_batches { 1 <= batch.cutters.size <= max_batch }

  // Scrapping is final, so it lists the cutters that are beyond use, and no others.
  claim every line in result.replace { triage.can_be_scrapped(outlook, line) }
  claim every cutter in outlook.cutters {
    if triage.is_beyond_use(outlook, cutter) {
      any line in result.replace { line.cutter_id == cutter.id }
    }
  }

  // It never counts on one cutter twice.
  claim if outlook.has_unique_ids() {
    every id: Int { result.has_one_use_for(id) }
  }

  claim if outlook.has_unique_ids() {
    every issue in result.issues { result.agrees_with(issue) }
  }

  claim every id: Int {
    drawn_from(result.from_orders, id) <= outstanding(outlook, id)
  }

  // A worn cutter is only issued if it's also sent for regrinding.
  claim every cutter in outlook.cutters {
    if outlook.has_unique_ids() and cutter.state == :in_stock and cutter.is_worn {
      times_issued(result.issues, cutter.id) == times_reground(result.regrind_batches, cutter.id)
    }
  }

  // No job gets more cutters than it needs. One that can buy gets them all, and doesn't run out if
  // it can have them at once.
  claim every job in outlook.jobs {
    if outlook.has_unique_ids() { result.cutters_for(job.id) <= cutters_needed(outlook, job) }
  }

  claim every job in outlook.jobs {
    if outlook.has_unique_ids() and can_buy_for(outlook, job) {
      result.cutters_for(job.id) == cutters_needed(outlook, job)
    }
  }

  claim every index, job in outlook.jobs {
    if outlook.has_unique_ids() and can_buy_at_once_for(outlook, job) {
      result.jobs.get(index) is some(coverage)
        and coverage.job_id == job.id
        and coverage.runs_out_on is none
    }
  }

  allotments = allot(outlook, all_supplies(outlook))
  proof each_is_allotted_once(outlook, allotments)
  proof worn_is_reground(outlook, allotments)
  regrind_batches = batches(outlook, allotments)
  purchases = purchases_for(outlook, allotments)
  from_orders = from_orders_for(outlook, allotments)
  advice = triage.triage(outlook, allotments)
  planned_issues = issues(outlook, allotments)

  // What's issued isn't replaced or held, so each cutter is in one of the three lists at most.
  proof allotted_is_not_set_aside(advice, allotments)
  prove every id: Int {
    if outlook.has_unique_ids() { advice.mentions(id) <= 1 }
  } by {
    outlook.has_each_once(id)
  }

  prove every job in outlook.jobs {
    planned_issues.count(line => line.job_id == job.id)
        + bought_for(purchases, job.id)
        + drawn_for(from_orders, job.id)
      == allotted_to(allotments, job.id)
  } by {
    owned_or_bought(allotments, job.id)
  }

  Plan {
    from: outlook.today,
    days: outlook.days,
    cost: regrind_batches.sum(batch => batch.cost) + purchases.sum(purchase => purchase.cost),
    regrind_batches,
    purchases,
    from_orders,
    reassign: advice.reassign,
    replace: advice.replace,
    hold: advice.hold,
    issues: planned_issues,
    jobs: coverage(outlook, allotments),
  }
}

fn all_supplies(outlook: Outlook) -> List<Supply> {
  claim every id: Int {
    result.count(supply => supply.is_from_order(id)) == outstanding(outlook, id)
  } by {
    prove own_supplies(outlook).count(supply => supply.is_from_order(id)) == 0
    prove new_supplies(outlook).count(supply => supply.is_from_order(id)) == 0
  }

  claim every id: Int {
    result.count(supply => supply.is_of(id)) <= outlook.cutters.count(cutter => cutter.id == id)
  } by {
    prove ordered_supplies(outlook).count(supply => supply.is_of(id)) == 0
    prove new_supplies(outlook).count(supply => supply.is_of(id)) == 0
  }

  own_supplies(outlook) + ordered_supplies(outlook) + new_supplies(outlook)
}

fn batches(outlook: Outlook, allotments: [Allotment]) -> List<Batch> {
  claim every batch in result { 1 <= batch.cutters.size <= max_batch }
  claim every batch in result {
    every line in batch.cutters {
      any allotment in allotments { regrind_in(allotment) == some(line) }
    }
  }

  claim every id: Int {
    times_reground(result, id) == allotments.count(allotment => is_regrind_of(allotment, id))
  }

  regrinds = allotments.filter(allotment => allotment.supply.source is :regrind(_))
  by_product = regrinds.group_by(allotment => allotment.supply.product.id)
  prove every _, group in by_product {
    every allotment in group { allotments.has(allotment) }
  }

  prove every id: Int {
    by_product.entry_list()
        .sum(entry => entry.value.sum(allotment => Int(is_regrind_of(allotment, id))))
      == allotments.count(allotment => is_regrind_of(allotment, id))
  } by {
    sum_by_groups(
      regrinds,
      allotment => allotment.supply.product.id,
      by_product,
      allotment => Int(is_regrind_of(allotment, id)),
    )
  }

  groups = by_product.entry_list()
  var to_send = List<Batch>()
  for at, group in groups {
    invariant every id: Int {
      times_reground(to_send, id) == groups[..at].sum(
        entry => entry.value.sum(allotment => Int(is_regrind_of(allotment, id)))
      )
    }

    to_send.append(batches_of(outlook, group.value))
  }

  to_send
}

// Splits one product's regrinds into as few batches as will hold them.
fn batches_of(outlook: Outlook, group: [Allotment]) -> List<Batch> {
  proved require every allotment in group { allotment.supply.source is :regrind(_) }
  claim every batch in result { 1 <= batch.cutters.size <= max_batch }
  claim every batch in result {
    every line in batch.cutters {
      any allotment in group { regrind_in(allotment) == some(line) }
    }
  }

  claim every id: Int {
    times_reground(result, id) == group.sum(allotment => Int(is_regrind_of(allotment, id)))
  }

  var to_send = List<Batch>(), start: Size = 0
  while start < group.size {
    end = min(start + max_batch, group.size)
    to_send.push(batch_of(outlook, group[start..end]))
    start = end
  }

  to_send
}

fn batch_of(outlook: Outlook, group: [Allotment]) -> Batch {
  claim if every allotment in group { allotment.supply.source is :regrind(_) } {
    result.cutters.size == group.size
  }

  claim every line in result.cutters {
    any allotment in group { regrind_in(allotment) == some(line) }
  }

  claim every id: Int {
    result.cutters.count(line => line.cutter_id == id)
      == group.sum(allotment => Int(is_regrind_of(allotment, id)))
  }

  supply = group[0].supply
  (cost, parts) = (cost_of(group), parts_from(group))
  Batch {
    product_id: supply.product.id,
    back_on: outlook.date(supply.ready_day),
    cutters: group.filter_map(allotment => regrind_in(allotment)),
    cost,
    parts,
    cost_per_part: cost_each(cost, parts),
  }
}

fn regrind_in(allotment: Allotment) -> Regrind? {
  :regrind(cutter) = allotment.supply.source else return none
  Regrind { cutter_id: cutter.id, expected_mm: allotment.supply.diameter, job_id: allotment.job.id }
}

fn purchases_for(outlook: Outlook, allotments: [Allotment]) -> List<Purchase> {
  proved require every allotment in allotments { allows(outlook, allotment) }
  claim every line in result { can_be_bought(outlook, line) }
  claim every id: Id<Jobs> {
    bought_for(result, id) == allotments.sum(allotment => new_for(allotment, id))
  }

  bought = allotments
    .filter(allotment => allotment.supply.source is :purchase(_))
    .sorted_by(allotment => allotment.need_day)
  prove are_purchases(outlook, bought)
  by_line = bought.group_by(allotment => (allotment.job.id, allotment.supply.product.id))
  prove every _, group in by_line { are_purchases(outlook, group) }
  prove every id: Id<Jobs> {
    by_line.entry_list().sum(entry => entry.value.sum(allotment => new_for(allotment, id)))
      == allotments.sum(allotment => new_for(allotment, id))
  } by {
    sum_by_groups(
      bought,
      allotment => (allotment.job.id, allotment.supply.product.id),
      by_line,
      allotment => new_for(allotment, id),
    )
  }

  prove every id: Id<Jobs> {
    every ids, group in by_line {
      group[0].job.id == ids.0
        and group.sum(allotment => new_for(allotment, id))
          == if ids.0 == id { group.sum(allotment => allotment.count) } else { 0 }
    }
  }

  by_line.map((_, group) => purchase_of(outlook, group))
}

fn purchase_of(outlook: Outlook, group: [Allotment]) -> Purchase {
  claim if are_purchases(outlook, group) { can_be_bought(outlook, result) }
  claim result.job_id == group[0].job.id
    and result.quantity == group.sum(allotment => allotment.count)

  first = group[0]
  (cost, parts) = (cost_of(group), parts_from(group))
  life = buying.life_on(first.job, first.supply.product)
  Purchase {
    product_id: first.supply.product.id,
    job_id: first.job.id,
    quantity: group.sum(allotment => allotment.count),
    needed_on: outlook.date(first.need_day),
    arrives_on: outlook.date(first.supply.ready_day),
    cost,
    parts,
    cost_per_part: cost_each(cost, parts),
    lifetime_cost_per_part: cost_each(life.cost, life.parts),
  }
}

fn from_orders_for(outlook: Outlook, allotments: [Allotment]) -> List<FromOrder> {
  proved require every allotment in allotments { allows(outlook, allotment) }
  claim every line in result { can_be_drawn(outlook, line) }
  claim every id: Int {
    drawn_from(result, id) == allotments.count(allotment => allotment.supply.is_from_order(id))
  }

  claim every id: Id<Jobs> {
    drawn_for(result, id) == allotments.count(allotment => is_ordered_for(allotment, id))
  }

  var quantities = Map<(Int, Id<Jobs>), Int>()
  for at, allotment in allotments {
    invariant every ids, quantity in quantities {
      can_be_drawn(outlook, FromOrder { order_id: ids.0, job_id: ids.1, quantity })
    }

    invariant every id: Int {
      quantities.entry_list().sum(entry => if entry.key.0 == id { entry.value } else { 0 })
        == allotments[..at].count(done => done.supply.is_from_order(id))
    }

    invariant every id: Id<Jobs> {
      quantities.entry_list().sum(entry => if entry.key.1 == id { entry.value } else { 0 })
        == allotments[..at].count(done => is_ordered_for(done, id))
    }

    if allotment.supply.source is :order(order) {
      quantities.increment((order.id, allotment.job.id))
    }
  }

  quantities
    .map((ids, quantity) => FromOrder { order_id: ids.0, job_id: ids.1, quantity })
    .sorted_by(line => (line.order_id, line.job_id.value))
}

fn cost_of(allotments: [Allotment]) -> Money {
  allotments.sum(allotment => Money(allotment.supply.price()) * allotment.count)
}

fn parts_from(allotments: [Allotment]) -> Int {
  allotments.sum(allotment => allotment.job.parts_per_cutter * allotment.count)
}

fn issues(outlook: Outlook, allotments: [Allotment]) -> List<Issue> {
  proved require every allotment in allotments { allows(outlook, allotment) }
  claim every line in result { can_be_issued(outlook, line) }
  claim every id: Id<Jobs> {
    result.count(line => line.job_id == id)
      == allotments.count(allotment => is_own_for(allotment, id))
  }

  claim every line in result {
    any allotment in allotments {
      allotment.supply.is_of(line.cutter_id) and allotment.job.id == line.job_id
    }
  }

  claim every id: Int {
    times_issued(result, id) == allotments.count(allotment => allotment.supply.is_of(id))
  }

  allotments
    .filter_map(allotment => {
      cutter = try allotment.supply.cutter()
      Issue {
        cutter_id: cutter.id,
        job_id: allotment.job.id,
        on: outlook.date(allotment.issue_day()),
      }
    })
    .sorted_by(issue => (issue.on, issue.cutter_id))
}
