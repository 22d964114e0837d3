// The terms that a plan's claims are stated in. None of this runs.
part of plan

// The line names a worn cutter in stock, the size that a regrind would leave it, and an active job
// that could use that.
spec fn is_worth_regrinding(outlook: Outlook, line: Regrind) -> Bool {
  any cutter in outlook.cutters {
    cutter.id == line.cutter_id
      and cutter.state == :in_stock
      and cutter.is_worn
      and outlook.products.get(cutter.product_id) is some(product)
      and line.expected_mm == cutter.diameter_mm - product.loss_mm
      and line.expected_mm >= product.min_diameter_mm
      and any job in outlook.jobs {
        job.id == line.job_id and can_use(job, product.family, line.expected_mm)
      }
  }
}

// The line names a cutter that's in stock or away, an active job that takes it at the size it will
// have, and a day by which it can be there.
spec fn can_be_issued(outlook: Outlook, line: Issue) -> Bool {
  any cutter in outlook.cutters {
    cutter.id == line.cutter_id
      and time.days_between(outlook.today, line.on) >= ready_day_of(outlook, cutter)
      and any job in outlook.jobs {
        job.id == line.job_id and any size: Diameter {
          can_have(outlook, cutter, job.family, size) and can_use(job, job.family, size)
        }
      }
  }
}

// The line names a product that's on offer, the day that it would come if it were ordered today,
// and an active job that takes it new.
spec fn can_be_bought(outlook: Outlook, line: Purchase) -> Bool {
  line.quantity > 0 and any _, product in outlook.products {
    product.id == line.product_id
      and time.days_between(outlook.today, line.arrives_on) == product.lead_days
      and any job in outlook.jobs { job.id == line.job_id and buying.can_buy(job, product) }
  }
}

// The line names one of the workshop's orders, and an active job that takes its product new.
spec fn can_be_drawn(outlook: Outlook, line: FromOrder) -> Bool {
  line.quantity > 0 and any order in outlook.orders {
    order.id == line.order_id
      and outlook.products.get(order.product_id) is some(product)
      and any job in outlook.jobs {
        job.id == line.job_id and can_use(job, product.family, product.diameter_mm)
      }
  }
}

// The cutter is issued, replaced or held once at most. It's reground or reassigned once at most,
// and not if it's replaced or held.
spec fn Plan.has_one_use_for(self, id: Int) -> Bool {
  set_aside =
    @replace.count(line => line.cutter_id == id) + @hold.count(line => line.cutter_id == id)
  times_issued(@issues, id) + set_aside <= 1
    and @reassign.count(line => line.cutter_id == id) + set_aside <= 1
    and times_reground(@regrind_batches, id) <= times_issued(@issues, id)
}

// No other line sends the cutter to another job.
spec fn Plan.agrees_with(self, issue: Issue) -> Bool {
  (every line in @reassign {
    line.cutter_id != issue.cutter_id or line.to_job_id == issue.job_id
  })
    and every batch in @regrind_batches {
      every line in batch.cutters {
        line.cutter_id != issue.cutter_id or line.job_id == issue.job_id
      }
    }
}

spec fn times_issued(lines: [Issue], id: Int) -> Int { lines.count(line => line.cutter_id == id) }

spec fn times_reground(batches: [Batch], id: Int) -> Int {
  batches.sum(batch => batch.cutters.count(line => line.cutter_id == id))
}

spec fn bought_for(lines: [Purchase], job_id: Id<Jobs>) -> Int {
  lines.sum(line => if line.job_id == job_id { line.quantity } else { 0 })
}

spec fn drawn_from(lines: [FromOrder], order_id: Int) -> Int {
  lines.sum(line => if line.order_id == order_id { line.quantity } else { 0 })
}

spec fn drawn_for(lines: [FromOrder], job_id: Id<Jobs>) -> Int {
  lines.sum(line => if line.job_id == job_id { line.quantity } else { 0 })
}

spec fn Plan.cutters_for(self, job_id: Id<Jobs>) -> Int {
  @issues.count(line => line.job_id == job_id)
    + bought_for(@purchases, job_id)
    + drawn_for(@from_orders, job_id)
}
