import ../samples { away, march, mm, sharp, slotting, workshop, worn }
import ./generator { Mixed }
import ./model
import ./plan

// Returns what the plan says to do with a cutter that the first job had last.
fn advice_for(cutter: Cutter, jobs: [Job]) -> Text {
  result = plan.plan(workshop(jobs, [Cutter { ..cutter, job_id: jobs[0].id }]))
  (
    result.regrind_batches.map(_ => Text("regrind"))
      + result.reassign.map(move => "to job {move.to_job_id.value}")
      + result.replace.map(replacement => "replace: {replacement.reason}")
      + result.hold.map(hold => "hold: {hold.reason}")
  ).join(", ")
}

test "a cutter moves to a smaller job once its own can't use it" {
  jobs = [slotting(1, 11.8, 12), slotting(2, 11, 11.8)]
  expect advice_for(sharp(1, 11.8), jobs) == ""
  expect advice_for(sharp(1, 11.799), jobs) == "to job 2"
  expect advice_for(worn(1, 11.8), jobs) == "regrind, to job 2"
  expect advice_for(away(1, 11.8, march(5)), jobs) == "to job 2"
}

test "a cutter is replaced when it's ground out, or too small for every job" {
  expect advice_for(worn(1, 11.1), [slotting(1, 10, 12)]) == "replace: used_up"
  expect advice_for(each(worn(1, 11.8), sharp(1, 11.7)), [slotting(1, 11.8, 12)])
    == "replace: too_small"
  expect advice_for(away(1, 11.8, march(5)), [slotting(1, 11.8, 12)]) == ""
}

test "a job for much smaller cutters doesn't keep a spent one from being replaced" {
  spent = each(worn(1, 11.8), sharp(1, 11.7))  // It can't be ground below 11 mm.
  own_job = slotting(1, 11.8, 12)
  expect advice_for(spent, [own_job, slotting(2, 5.5, each(6, 10.999))]) == "replace: too_small"
  expect advice_for(spent, [own_job, slotting(2, 5.5, 11)]) == "hold: no_job"
}

test "a cutter that may be wanted later is kept" {
  paused = Job { ..slotting(1, 11, 12), is_active: false }
  expect advice_for(each(sharp(1, 12), worn(1, 12)), [paused, slotting(2, 16, 17)])
    == "hold: no_job"
  expect advice_for(worn(1, 11.8), [slotting(1, 11.8, 12), slotting(2, 11, 11.2)]) == "hold: no_job"
  expect advice_for(worn(1, 12), [slotting(1, 11, 12, parts_per_day: 1)]) == "hold: not_needed"
  expect plan.plan(workshop([slotting(1, 16, 17)], [sharp(1, 12)])).replace.is_empty()
}

// ## Generated workshops

fn all_restarted(outlook: Outlook) -> List<Job> {
  model.all_jobs(outlook).map(job => Job { ..job, is_active: true })
}

test "no plan scraps a cutter that any job, active or stopped, could still use" (mixed: Mixed) {
  outlook = mixed.outlook()
  for line in plan.plan(outlook).replace {
    cutter = model.cutter_with(outlook, line.cutter_id)
    product = outlook.products[cutter.product_id]
    jobs = all_restarted(outlook)

    // This tries every size that it could ever be sharp at.
    var size = cutter.diameter_mm
      - if cutter.is_worn { product.loss_mm } else { units.Millimeters(0) }
    while size >= product.min_diameter_mm {
      expect not jobs.any(job => model.takes(job, product.family, size))
      size -= product.loss_mm
    }
  }
}

// Returns the advice that README.md and NOTES.md give for a cutter, as a list of one or none.
fn advice_by_the_rules(outlook: Outlook, cutter: Cutter, is_in_plan: Bool) -> List<Text> {
  prospect = model.prospect_of(outlook, cutter) else {
    return if cutter.state == :in_stock { ["used_up"] } else { [] }
  }

  last_job = cutter.job_id.map(id => model.job_with(outlook, id))
  if outlook.jobs.any(job => prospect.suits(job)) {
    if prospect.needs_sending() and not is_in_plan { return ["not_needed"] }
    return if last_job is some(job) and not prospect.suits(job) { ["reassign"] } else { [] }
  }

  if cutter.state == :away { return [] }
  has_shrunk = last_job is some(job) and prospect.size < job.min_diameter_mm
  is_wanted = model.could_ever_use(outlook, all_restarted(outlook), cutter)
  if has_shrunk and not is_wanted { ["too_small"] } else { ["no_job"] }
}

test "any plan gives each cutter the advice that the rules call for, and no other" (mixed: Mixed) {
  check_advice(mixed.outlook())
}

type Tenths = Int where 100 <= it <= 125

test "so does one with a job that may lie anywhere, even below all that its cutters can be" (
  mixed: Mixed,
  ends: (Tenths, Tenths),
) {
  var outlook = mixed.outlook()
  job = slotting(9, mm(min(ends.0, ends.1)), mm(max(ends.0, ends.1)))
  if each(true, false) {
    outlook.jobs.push(job)
  } else {
    outlook.stopped_jobs[job.id] = Job { ..job, is_active: false }
  }

  check_advice(outlook)
}

fn check_advice(outlook: Outlook) {
  result = plan.plan(outlook)
  for cutter in outlook.cutters {
    issue = result.issues.first_where(line => line.cutter_id == cutter.id)
    moves = result.reassign.filter(line => line.cutter_id == cutter.id)
    advice = moves.map(_ => Text("reassign"))
      + result.replace.filter(line => line.cutter_id == cutter.id).map(line => "{line.reason}")
      + result.hold.filter(line => line.cutter_id == cutter.id).map(line => "{line.reason}")
    expect advice == advice_by_the_rules(outlook, cutter, issue is not none)

    for move in moves {
      prospect = model.prospect_of(outlook, cutter) else panic("it has no use left")
      expect move.from_job_id == cutter.job_id and move.diameter_mm == prospect.size
      expect prospect.suits(model.job_with(outlook, move.to_job_id))
      expect issue is none or issue?.job_id == move.to_job_id
    }
  }
}
