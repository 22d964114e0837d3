// The work that a workshop uses its cutters for.
import error
import json { Json }
import sql { Row }
import time { Date }
import server/db { Page, Tx }
import server/http { Created }
import server/row
import server/row_ids { Id }
import server/verbs { Verbs }
import ./access { Attendant, Jobs, Manager, Pass }
import ./units { Diameter, Name, Paging }

pub fn add_routes(edit router: http.Router<Text>) {
  router.query("GET /workshops/:workshop/jobs", list_jobs)
  router.change("POST /workshops/:workshop/jobs", add_job)
  router.change("PATCH /workshops/:workshop/jobs/:id", change_job)
}

const max_active_jobs = 200

pub type Parts = Int where 1 <= it <= 1_000_000

pub data Job is Json, Row {
  id: Id<Jobs>,
  name: Text,
  family: Text,
  min_diameter_mm: Diameter,
  max_diameter_mm: Diameter,
  parts_per_day: Parts,
  parts_per_cutter: Parts,  // how many a sharp cutter makes before it's worn
  is_active: Bool,
}

pub type ActiveJob = Job where it.is_active
pub type StoppedJob = Job where not it.is_active

// The rate that a job had, and whether it was active, until one of those was changed.
pub data Stint is Row { job_id: Id<Jobs>, parts_per_day: Parts, is_active: Bool, ended_on: Date }

pub fn Job.stint_until(self, ended_on: Date) -> Stint {
  Stint { job_id: @id, parts_per_day: @parts_per_day, is_active: @is_active, ended_on }
}

pub fn find(edit tx: Tx, pass: Pass, id: Id<Jobs>) -> Job {
  error.found(tx.find<Job>(access.jobs(pass), id))
}

fn list_jobs(caller: Attendant, edit tx: Tx, paging: Paging) -> Page<Job> {
  tx.page<Job>(access.jobs(caller.pass), "id", paging.page())
}

data NewJob is Json {
  name: Name,
  family: Name,
  min_diameter_mm: Diameter,
  max_diameter_mm: Diameter,
  parts_per_day: Parts,
  parts_per_cutter: Parts,
}

fn add_job(manager: Manager, edit tx: Tx, new: NewJob) -> Created<Job> {
  check_range(new.min_diameter_mm, new.max_diameter_mm)

  // A misspelled family would make a job that no cutter ever fits.
  if tx.one<Int>("select id from {access.products()} where family = {new.family} limit 1") is none {
    fail error.conflict("no product is of that family", code: "unknown_family")
  }

  job = row.required(tx.execute_one<Job>("""
    insert into {access.editable_jobs(manager)}
      (name, family, min_diameter_mm, max_diameter_mm, parts_per_day, parts_per_cutter)
    values ({new.name}, {new.family}, {new.min_diameter_mm}, {new.max_diameter_mm},
      {new.parts_per_day}, {new.parts_per_cutter})
    returning *
    """))
  check_quota(edit tx, manager.pass)
  Created(job)
}

// A job's family is left out, since cutters have been issued on the strength of it.
data Workload is Json {
  name: Name,
  min_diameter_mm: Diameter,
  max_diameter_mm: Diameter,
  parts_per_day: Parts,
  parts_per_cutter: Parts,
  is_active: Bool,
}

fn Job.workload(self) -> Workload {
  Job { name, min_diameter_mm, max_diameter_mm, parts_per_day, parts_per_cutter, is_active, .. } =
    self
  Workload { name, min_diameter_mm, max_diameter_mm, parts_per_day, parts_per_cutter, is_active }
}

fn Job.with_workload(self, workload: Workload) -> Job {
  Workload { name, min_diameter_mm, max_diameter_mm, parts_per_day, parts_per_cutter, is_active } =
    workload
  Job { ..self, name, min_diameter_mm, max_diameter_mm, parts_per_day, parts_per_cutter, is_active }
}

fn change_job(manager: Manager, edit tx: Tx, id: Id<Jobs>, patch: http.Patch<Workload>) -> Job {
  job = find(edit tx, manager.pass, id)
  next = job.with_workload(patch.applied_to(job.workload()))
  check_range(next.min_diameter_mm, next.max_diameter_mm)
  check_cutters_in_use(edit tx, manager.pass, next)
  keep_days_worked(edit tx, manager, job, next)
  tx.save(access.editable_jobs(manager), job, next)
  check_quota(edit tx, manager.pass)
  next
}

// What's left of the cutters in use depends on the rate of each day that they've worked.
fn keep_days_worked(edit tx: Tx, manager: Manager, job: Job, next: Job) {
  if next.parts_per_day == job.parts_per_day and next.is_active == job.is_active { return }
  tx.insert(access.editable_stints(manager), job.stint_until(time.date(Clock.now())))
}

fn check_range(smallest: Diameter, largest: Diameter) {
  error.check(smallest <= largest, "min_diameter_mm is above max_diameter_mm")
}

// No job may have a cutter in use outside its range, so such a cutter has to be returned first.
fn check_cutters_in_use(edit tx: Tx, pass: Pass, job: Job) {
  left_out = tx.one<Int>("""
    select id from {access.cutters(pass)}
    where job_id = {job.id} and state = 'in_use'
      and diameter_mm not between {job.min_diameter_mm} and {job.max_diameter_mm}
    order by id limit 1
    """)
  cutter_id = left_out else return
  fail error.conflict(
    "cutter {cutter_id} is in use on the job, and would be outside its size range",
    code: "out_of_range",
  )
}

// Call this after a write, which its failure rolls back.
fn check_quota(edit tx: Tx, pass: Pass) {
  active = row.required(tx.one<Int>("select count(*) from {access.jobs(pass)} where is_active"))
  if active > max_active_jobs {
    fail error.conflict("a workshop can have {max_active_jobs} active jobs", code: "quota")
  }
}
