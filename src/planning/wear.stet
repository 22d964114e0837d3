// Estimates how many parts the cutters that a job has in use can still make. They're one stock of
// parts, which each issue adds to and each day's work draws on. Today is day 0.
import time { Date }
import ../jobs { Job, Stint }
import ./outlook { Outlook }

// The day on which each of the cutters that `job` has in use was issued.
spec fn days_of_issue(outlook: Outlook, job: Job) -> [Int] {
  outlook.cutters.filter_map(cutter => {
    if cutter.job_id != job.id { return none }
    min(time.days_between(outlook.today, try cutter.issued_on), 0)
  })
}

// The parts that cutters issued on `issue_days` have left before `day`'s work, counting from
// `first`. Each adds its parts on its day, and each day takes off what it made, down to zero.
spec fn stock_on(outlook: Outlook, job: Job, issue_days: [Int], first: Int, day: Int) -> Int {
  decreases day - first + 1
  claim result >= 0

  if day < first { return 0 }
  made = made_on(job, stints_of(outlook, job), outlook.today, day - 1)
  max(stock_on(outlook, job, issue_days, first, day - 1) - made, 0)
    + job.parts_per_cutter * issue_days.count(issued => issued == day)
}

pub spec fn stock_today(outlook: Outlook, job: Job) -> Int {
  stock_on(outlook, job, days_of_issue(outlook, job), days_of_issue(outlook, job).min() else 0, 0)
}

// Returns what the cutters that `job` has in use should still make.
pub fn parts_left(outlook: Outlook, job: Job) -> Int {
  claim result == stock_today(outlook, job)

  // Another server's clock may be ahead, so one that's dated after today counts as today's.
  issue_days = outlook.cutters.filter_map(cutter => {
    if cutter.job_id != job.id { return none }
    min(time.days_between(outlook.today, try cutter.issued_on), 0)
  })

  first = issue_days.min() else 0
  var issued = List.filled(1 - first, 0)
  for at, day in issue_days {
    invariant issued.size == 1 - first
    invariant every index, count in issued {
      count == issue_days[..at].count(it => it == first + index)
    }

    issued[day - first] += 1
  }

  var parts = job.parts_per_cutter * issued[0]
  for at, made in made_by_day(job, stints_of(outlook, job), outlook.today, first) {
    invariant parts == stock_on(outlook, job, issue_days, first, first + at)

    parts = max(parts - made, 0) + job.parts_per_cutter * issued[at + 1]
  }

  prove identical(issue_days, days_of_issue(outlook, job))
  parts
}

fn stints_of(outlook: Outlook, job: Job) -> [Stint] { outlook.stints.get(job.id) else [] }

// ## What each day took off
// A job's `stints` are oldest first, and its present rate follows the last of them.

spec fn last_day(stint: Stint, today: Date) -> Int { time.days_between(today, stint.ended_on) }

spec fn has_run_since(stints: [Stint], today: Date, day: Int) -> Bool {
  any stint in stints { stint.is_active and last_day(stint, today) >= day }
}

// The rate that the job had at the end of `day`, or 0 if it was stopped throughout.
spec fn made_on(job: Job, stints: [Stint], today: Date, day: Int) -> Int {
  match stints.find_where(stint => last_day(stint, today) > day) {
    some(at) => if has_run_since(stints[..at + 1], today, day) {
      stints[at].parts_per_day
    } else {
      0
    }
    none => if job.is_active or has_run_since(stints, today, day) { job.parts_per_day } else { 0 }
  }
}

// Whatever a job is changed to, its earlier days stay as they were, once its stint has been added.
pub proof fn earlier_days_stand(job: Job, changed: Job, stints: [Stint], today: Date, day: Int) {
  require day < 0
  claim made_on(changed, stints + [job.stint_until(today)], today, day)
    == made_on(job, stints, today, day)
}

// Returns what the job made on each day from `first` to yesterday.
fn made_by_day(job: Job, stints: [Stint], today: Date, first: Int) -> List<Int> {
  require first <= 0
  claim result.size == -first
    and every at, parts in result { parts == made_on(job, stints, today, first + at) }

  var made = List<Int>(), last_run = first - 1
  all = stints + [job.stint_until(today)]
  for at, stint in all {
    invariant every done in all[..at] { min(last_day(done, today), 0) <= first + made.size }
    invariant every day in first..0 { (day <= last_run) == has_run_since(all[..at], today, day) }

    end = time.days_between(today, stint.ended_on)
    if stint.is_active { last_run = max(last_run, end) }

    // Another server's clock may be ahead, so a stint can end after today, or after the next one.
    for day in first + made.size..min(end, 0) {
      invariant day == first + made.size
      invariant every index, parts in made { parts == made_on(job, stints, today, first + index) }

      made.push(if day <= last_run { stint.parts_per_day } else { 0 })
    }
  }

  made
}
