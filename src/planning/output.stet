// How many parts a job made on each day before today, which is day 0. Its `stints` are oldest
// first, and its present rate follows the last of them.
import time { Date }
import ../jobs { Job, Stint }

spec fn last_day(stint: Stint, today: Date) -> Int { time.days_between(today, stint.ended_on) }

spec fn has_run_since(stints: [Stint], today: Date, day: Int) -> Bool {
  any stint in stints { stint.is_active and last_day(stint, today) >= day }
}

// The rate that the job had at the end of `day`, or 0 if it was stopped throughout.
pub spec fn made_on(job: Job, stints: [Stint], today: Date, day: Int) -> Int {
  match stints.find_where(stint => last_day(stint, today) > day) {
    some(at) => if has_run_since(stints[..at + 1], today, day) {
      stints[at].parts_per_day
    } else {
      0
    }
    none => if job.is_active or has_run_since(stints, today, day) { job.parts_per_day } else { 0 }
  }
}

// Whatever a job is changed to, its earlier days stay as they were, once its stint has been added.
pub proof fn earlier_days_stand(job: Job, changed: Job, stints: [Stint], today: Date, day: Int) {
  require day < 0
  claim made_on(changed, stints + [job.stint_until(today)], today, day)
    == made_on(job, stints, today, day)
}

// Returns what the job made on each day from `first` to yesterday.
pub fn by_day(job: Job, stints: [Stint], today: Date, first: Int) -> List<Int> {
  require first <= 0
  claim result.size == -first
    and every at, parts in result { parts == made_on(job, stints, today, first + at) }

  var made = List<Int>(), last_run = first - 1
  all = stints + [job.stint_until(today)]
  for at, stint in all {
    invariant made.size <= -first
    invariant every done in all[..at] { min(last_day(done, today), 0) <= first + made.size }
    invariant every day in first..0 { (day <= last_run) == has_run_since(all[..at], today, day) }

    end = time.days_between(today, stint.ended_on)
    if stint.is_active { last_run = max(last_run, end) }

    // Another server's clock may be ahead, so a stint can end after today, or after the next one.
    for day in first + made.size..min(end, 0) {
      invariant day == first + made.size
      invariant every index, parts in made { parts == made_on(job, stints, today, first + index) }

      made.push(if day <= last_run { stint.parts_per_day } else { 0 })
    }
  }

  made
}
