// How many of each job's needs are met on time, and when it runs out.
import json { Json }
import time { Date }
import server/row_ids { Id }
import ../access { Jobs }
import ../jobs { ActiveJob, Job }
import ./allotting { Allotment, allotted_on, allotted_to, is_kept_running }
import ./demand { cutters_needed, needed_on, needs_of }
import ./outlook { Outlook }

pub data Coverage is Json {
  job_id: Id<Jobs>,
  cutters_needed: Int,
  cutters_on_time: Int,
  runs_out_on: Date?,  // the first day on which it lacks a cutter
}

// How many more cutters the job needs before `day` than it's given before then.
spec fn shortfall(outlook: Outlook, job: Job, allotments: [Allotment], day: Int) -> Int {
  range_list(0, day)
    .sum(earlier => needed_on(outlook, job, earlier) - allotted_on(allotments, job.id, earlier))
}

// A cutter is in time for any need from its own day on. So the needs that can't be met on time are
// as many as the job's worst shortfall, and `count` is the rest.
spec fn meets_on_time(outlook: Outlook, job: Job, allotments: [Allotment], count: Int) -> Bool {
  missed = cutters_needed(outlook, job) - count
  (every day in 0..=outlook.days { shortfall(outlook, job, allotments, day) <= missed })
    and any day in 0..=outlook.days { shortfall(outlook, job, allotments, day) == missed }
}

// Says how well `allotments` serve each job.
pub fn coverage(outlook: Outlook, allotments: [Allotment]) -> List<Coverage> {
  claim result.size == outlook.jobs.size and every index, job in outlook.jobs {
    result[index].job_id == job.id
      and meets_on_time(outlook, job, allotments, result[index].cutters_on_time)
  }

  outlook.jobs.map(job => coverage_of(outlook, job, allotments))
}

fn coverage_of(outlook: Outlook, job: ActiveJob, allotments: [Allotment]) -> Coverage {
  claim result.job_id == job.id and result.cutters_needed == cutters_needed(outlook, job)
  claim meets_on_time(outlook, job, allotments, result.cutters_on_time)
  claim result.cutters_on_time <= allotted_to(allotments, job.id)
  claim if is_kept_running(outlook, job, allotments) { result.runs_out_on is none }
  claim (result.runs_out_on is none) == (result.cutters_on_time == result.cutters_needed)

  var given = List.filled(outlook.days, 0)
  for at, allotment in allotments {
    invariant given.size == outlook.days
      and every day, count in given { count == allotted_on(allotments[..at], job.id, day) }
    invariant given.sum() <= allotted_to(allotments[..at], job.id)

    if allotment.job.id == job.id and allotment.scheduled_day < outlook.days {
      given[allotment.scheduled_day] += allotment.count
    }
  }

  // A cutter that's late for one need may be in time for a later one.
  needs = needs_of(outlook, job)
  var unmet = List<Int>(), spare = 0
  spec var worst_day = 0
  for day, count in needs {
    invariant every short in unmet { short >= 0 }
    invariant spare >= 0 and needs[..day].sum() - unmet.sum() + spare == given[..day].sum()
    invariant unmet.sum() - spare == shortfall(outlook, job, allotments, day)
    invariant every earlier in 0..=day {
      shortfall(outlook, job, allotments, earlier) <= unmet.sum()
    }

    invariant 0 <= worst_day <= day
      and shortfall(outlook, job, allotments, worst_day) == unmet.sum()
    invariant if is_kept_running(outlook, job, allotments) {
      spare == 0 and every short in unmet { short == 0 }
    }

    spare += given[day] - count
    spec worst_day = if spare < 0 { day + 1 } else { worst_day }
    unmet.push(max(-spare, 0))
    spare = max(spare, 0)
  }

  Coverage {
    job_id: job.id,
    cutters_needed: needs.sum(),
    cutters_on_time: needs.sum() - unmet.sum(),
    runs_out_on: unmet.find_where(count => count > 0).map(day => outlook.date(day)),
  }
}
