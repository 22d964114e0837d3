// How many sharp cutters a job needs on each of the coming days. It needs one whenever its last one
// runs out.
import ../jobs { ActiveJob, Job }
import ./outlook { Outlook }
import ./wear

spec fn cutters_to_make(job: Job, parts: Int) -> Int {
  max(parts, 0).ceil_div(job.parts_per_cutter)
}

// The fewest sharp cutters that keep `job` going to the horizon.
pub spec fn cutters_needed(outlook: Outlook, job: Job) -> Int {
  cutters_to_make(job, outlook.days * job.parts_per_day - wear.stock_today(outlook, job))
}

// How many more it takes to keep going to the end of `day` than to its start.
pub spec fn needed_on(outlook: Outlook, job: Job, day: Int) -> Int {
  cutters_to_make(job, (day + 1) * job.parts_per_day - wear.stock_today(outlook, job))
    - cutters_to_make(job, day * job.parts_per_day - wear.stock_today(outlook, job))
}

// Returns how many sharp cutters `job` takes on each day.
pub fn needs_of(outlook: Outlook, job: ActiveJob) -> List<Size> {
  claim result.sum() == cutters_needed(outlook, job)
  claim result.size == outlook.days
    and every day, count in result { count == needed_on(outlook, job, day) }

  parts_left = wear.parts_left(outlook, job)
  needs = List.filled_by(outlook.days, day => {
    Size(cutters_for(job, day + 1, parts_left) - cutters_for(job, day, parts_left))
  })

  proof steps_add_up(needs, day => cutters_to_make(job, day * job.parts_per_day - parts_left))
  needs
}

// Returns the fewest sharp cutters that keep `job` going for `days`, once those that it has in use
// have made their `parts_left`.
fn cutters_for(job: Job, days: Int, parts_left: Int) -> Int {
  claim result >= 0 and parts_left + result * job.parts_per_cutter >= days * job.parts_per_day
  claim result == 0 or parts_left + (result - 1) * job.parts_per_cutter < days * job.parts_per_day
  claim result == cutters_to_make(job, days * job.parts_per_day - parts_left)

  max(days * job.parts_per_day - parts_left, 0).ceil_div(job.parts_per_cutter)
}

// The steps from each level to the next add up to the whole rise.
proof fn steps_add_up(steps: [Size], level: fn(Int) -> Int) {
  require every at, step in steps { step == level(at + 1) - level(at) }
  claim steps.sum() == level(steps.size) - level(0)

  if steps.size > 0 { steps_add_up(steps[..steps.size - 1], level) }
}
