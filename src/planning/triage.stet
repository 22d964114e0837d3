// Which cutters should move to another job, which should be replaced, and which should wait.
import json { Json }
import server/row_ids { Id }
import ../access { Jobs }
import ../lifecycle { Cutter }
import ../units { Diameter }
import ./outlook { Allotment, Outlook, Supply }

pub data Triage {
  reassign: List<Reassignment> = [],
  replace: List<Replacement> = [],
  hold: List<Hold> = [],
}

// Its last job has stopped, or can't use it at the size that it has or will come back with.
pub data Reassignment is Json {
  cutter_id: Int,
  diameter_mm: Diameter,
  from_job_id: Id<Jobs>,
  to_job_id: Id<Jobs>,
}

pub type WhyReplace =
  | used_up    // It's worn, and another regrind would take it below its product's smallest size.
  | too_small  // for its last job and every active one, now or once it's reground

pub type WhyHold =
  | not_needed  // A job could use it once it's reground, but the plan does without it.
  | no_job      // No active job fits it, but it hasn't shrunk past them all.

pub data Replacement is Json { cutter_id: Int, reason: WhyReplace }
pub data Hold is Json { cutter_id: Int, reason: WhyHold }

pub fn triage(outlook: Outlook, allotments: [Allotment]) -> Triage {
  var planned_jobs = Map<Int, Id<Jobs>>()
  for allotment in allotments {
    if allotment.supply.cutter() is some(cutter) { planned_jobs[cutter.id] = allotment.job.id }
  }

  var advice = Triage {}
  for cutter in outlook.cutters {
    if outlook.supply_from(cutter) is some(supply) {
      advice.add(outlook, cutter, supply, planned_jobs.get(cutter.id))
    } else if cutter.state == :in_stock {
      advice.replace.push(Replacement { cutter_id: cutter.id, reason: :used_up })
    }
  }

  advice
}

fn Triage.add(edit self, outlook: Outlook, cutter: Cutter, supply: Supply, planned_job: Id<Jobs>?) {
  cutter_id = cutter.id
  takers =
    outlook.takers(supply.product.family, supply.diameter).map(index => outlook.jobs[index].id)
  if takers.is_empty() {
    // Nothing can be done about one that's away until it's back and has been measured.
    if cutter.state == :away { return }
    if has_shrunk_past_its_jobs(outlook, cutter, supply) {
      @replace.push(Replacement { cutter_id, reason: :too_small })
    } else {
      @hold.push(Hold { cutter_id, reason: :no_job })
    }
  } else if supply.source is :regrind(_) and planned_job is none {
    @hold.push(Hold { cutter_id, reason: :not_needed })
  } else if cutter.job_id is some(from_job_id) and not takers.has(from_job_id) {
    to_job_id = planned_job else takers[0]
    @reassign.push(Reassignment { cutter_id, diameter_mm: supply.diameter, from_job_id, to_job_id })
  }
}

// Scrapping can't be undone, so a pause in a job mustn't condemn its cutters. One is only given up
// once it has been used, and is too small for the job that had it last as well as for the active
// ones.
fn has_shrunk_past_its_jobs(outlook: Outlook, cutter: Cutter, supply: Supply) -> Bool {
  last_job = outlook.last_jobs.get(cutter.job_id else return false)
    else panic("a cutter's last job is loaded with it")
  supply.diameter < last_job.min_diameter_mm and not outlook.jobs.any(job => {
    job.is_active and job.family == supply.product.family and job.min_diameter_mm <= supply.diameter
  })
}
