// Which cutters should move to another job, which should be replaced, and which should wait.
import json { Json }
import server/row_ids { Id }
import ../access { Jobs }
import ../jobs { Job }
import ../lifecycle { Cutter, can_use, could_come_to_fit, fits }
import ../units { Diameter }
import ./allotting { Allotment, allows }
import ./outlook { Outlook }
import ./supply { Supply, can_have, supply_from, vouches_for }

pub data Triage {
  reassign: List<Reassignment> = [],
  replace: List<Replacement> = [],
  hold: List<Hold> = [],
}

// Its last job has stopped, or can't use it at the size that it has or will come back with.
pub data Reassignment is Json {
  cutter_id: Int,
  diameter_mm: Diameter,
  from_job_id: Id<Jobs>,
  to_job_id: Id<Jobs>,
}

pub type WhyReplace =
  | used_up    // It's worn, and another regrind would take it below its product's smallest size.
  | too_small  // for its last job, now or once it's reground, and can't be ground to fit another

pub type WhyHold =
  | not_needed  // A job could use it once it's reground, but the plan does without it.
  | no_job      // No active job fits it, but one may yet.

pub data Replacement is Json { cutter_id: Int, reason: WhyReplace }
pub data Hold is Json { cutter_id: Int, reason: WhyHold }

spec fn job_with(outlook: Outlook, id: Id<Jobs>) -> Job? {
  if outlook.stopped_jobs.get(id) is some(job) { return job }
  outlook.jobs.first_where(job => job.id == id)
}

spec fn fits_no_job(outlook: Outlook, family: Str, size: Diameter) -> Bool {
  (every job in outlook.jobs { not fits(job, family, size) })
    and every _, job in outlook.stopped_jobs { not fits(job, family, size) }
}

// The cutter is in stock, and either can't be sharpened again, or is too small for its last job and
// no job, active or stopped, takes the size that it will have or any that it could then be ground
// to.
pub spec fn is_beyond_use(outlook: Outlook, cutter: Cutter) -> Bool {
  product = outlook.products.get(cutter.product_id) else return false
  size = cutter.diameter_mm.units - if cutter.is_worn { product.loss_mm.units } else { 0 }
  if cutter.state != :in_stock { return false }
  if cutter.is_worn and size < product.min_diameter_mm.units { return true }
  cutter.job_id is some(id)
    and job_with(outlook, id) is some(last_job)
    and size < last_job.min_diameter_mm.units
    and every later: Diameter {
      if later.units == size or product.min_diameter_mm.units <= later.units < size {
        fits_no_job(outlook, product.family, later)
      }
    }
}

// Scrapping such a cutter takes nothing from any job, at any size that a grinder may record.
pub proof fn scrapping_loses_nothing(
  outlook: Outlook,
  cutter: Cutter,
  family: Str,
  next: Diameter,
  later: Diameter,
) {
  require is_beyond_use(outlook, cutter), can_have(outlook, cutter, family, next), later <= next
  require outlook.products.get(cutter.product_id) is some(product)
    and product.min_diameter_mm <= later
  claim fits_no_job(outlook, family, later)
}

pub spec fn can_be_scrapped(outlook: Outlook, line: Replacement) -> Bool {
  any cutter in outlook.cutters {
    cutter.id == line.cutter_id and is_beyond_use(outlook, cutter)
  }
}

// The line moves a cutter from its last job, which can't use it, to an active one that can.
pub spec fn can_be_moved(outlook: Outlook, line: Reassignment) -> Bool {
  any cutter in outlook.cutters {
    cutter.id == line.cutter_id
      and cutter.job_id == line.from_job_id
      and outlook.products.get(cutter.product_id) is some(product)
      and can_have(outlook, cutter, product.family, line.diameter_mm)
      and (any job in outlook.jobs {
        job.id == line.to_job_id and can_use(job, product.family, line.diameter_mm)
      })
      and not any job in outlook.jobs {
        job.id == line.from_job_id and can_use(job, product.family, line.diameter_mm)
      }
  }
}

// `job_id` is a job that the cutter is allotted to, or none if there's none.
spec fn is_planned(allotments: [Allotment], cutter_id: Int, job_id: Id<Jobs>?) -> Bool {
  match job_id {
    some(id) => any allotment in allotments {
      allotment.supply.is_of(cutter_id) and allotment.job.id == id
    }
    none => every allotment in allotments { not allotment.supply.is_of(cutter_id) }
  }
}

pub spec fn Triage.mentions(self, cutter_id: Int) -> Int {
  @reassign.count(line => line.cutter_id == cutter_id)
    + @replace.count(line => line.cutter_id == cutter_id)
    + @hold.count(line => line.cutter_id == cutter_id)
}

pub spec fn Triage.agrees_with(self, allotments: [Allotment]) -> Bool {
  (every line in @replace { is_planned(allotments, line.cutter_id, none) })
    and (every line in @hold { is_planned(allotments, line.cutter_id, none) })
    and every line in @reassign {
      is_planned(allotments, line.cutter_id, none)
        or is_planned(allotments, line.cutter_id, line.to_job_id)
    }
}

pub fn triage(outlook: Outlook, allotments: [Allotment]) -> Triage {
  proved require every allotment in allotments { allows(outlook, allotment) }
  claim every line in result.replace { can_be_scrapped(outlook, line) }
  claim every cutter in outlook.cutters {
    if is_beyond_use(outlook, cutter) {
      any line in result.replace { line.cutter_id == cutter.id }
    }
  }

  claim if outlook.has_unique_ids() {
    every line in result.reassign { can_be_moved(outlook, line) }
  }

  // A cutter gets one piece of advice at most, and none that goes against its allotment.
  claim every id: Int {
    result.mentions(id) <= outlook.cutters.count(cutter => cutter.id == id)
  }

  claim if outlook.has_unique_ids() { result.agrees_with(allotments) }

  planned_jobs = jobs_by_cutter(allotments)
  var advice = Triage {}
  for at, cutter in outlook.cutters {
    invariant every id: Int {
      advice.mentions(id) <= outlook.cutters[..at].count(done => done.id == id)
    }

    invariant if outlook.has_unique_ids() { advice.agrees_with(allotments) }
    invariant every line in advice.replace { can_be_scrapped(outlook, line) }
    invariant every done in outlook.cutters[..at] {
      if is_beyond_use(outlook, done) {
        any line in advice.replace { line.cutter_id == done.id }
      }
    }

    invariant if outlook.has_unique_ids() {
      every line in advice.reassign { can_be_moved(outlook, line) }
    }

    if supply_from(outlook, cutter) is some(supply) {
      prove every allotment in allotments {
        if outlook.has_unique_ids() and allotment.supply.is_of(cutter.id) {
          can_use(allotment.job, supply.product.family, supply.diameter)
        }
      }

      advice.add(outlook, cutter, supply, planned_jobs.get(cutter.id))
    } else if cutter.state == :in_stock {
      advice.replace.push(Replacement { cutter_id: cutter.id, reason: :used_up })
    }
  }

  advice
}

fn jobs_by_cutter(allotments: [Allotment]) -> Map<Int, Id<Jobs>> {
  claim every id: Int { is_planned(allotments, id, result.get(id)) }

  var job_ids = Map<Int, Id<Jobs>>()
  for allotment in allotments {
    if allotment.supply.cutter() is some(cutter) { job_ids[cutter.id] = allotment.job.id }
  }

  job_ids
}

fn Triage.add(edit self, outlook: Outlook, cutter: Cutter, supply: Supply, planned_job: Id<Jobs>?) {
  proved require vouches_for(outlook, supply) and supply.cutter() == cutter
  claim @replace
    == if is_beyond_use(outlook, cutter) {
      old @replace + [Replacement { cutter_id: cutter.id, reason: :too_small }]
    } else {
      old @replace
    }

  claim if planned_job is none or any job in outlook.jobs {
    job.id == planned_job and can_use(job, supply.product.family, supply.diameter)
  } {
    every line in @reassign { (old @reassign).has(line) or can_be_moved(outlook, line) }
  }

  claim every id: Int {
    @mentions(id) <= (old self).mentions(id) + Int(id == cutter.id)
  }

  claim every allotments: List<Allotment> {
    if (old self).agrees_with(allotments)
        and is_planned(allotments, cutter.id, planned_job)
        and (planned_job is none
          or any job in outlook.jobs { can_use(job, supply.product.family, supply.diameter) }) {
      @agrees_with(allotments)
    }
  }

  cutter_id = cutter.id
  takers =
    outlook.takers(supply.product.family, supply.diameter).map(index => outlook.jobs[index].id)
  if takers.is_empty() {
    // Nothing can be done about one that's away until it's back and has been measured.
    if cutter.state == :away { return }
    if has_shrunk_past_its_jobs(outlook, cutter, supply) {
      @replace.push(Replacement { cutter_id, reason: :too_small })
    } else {
      @hold.push(Hold { cutter_id, reason: :no_job })
    }
  } else if supply.source is :regrind(_) and planned_job is none {
    @hold.push(Hold { cutter_id, reason: :not_needed })
  } else if cutter.job_id is some(from_job_id) and not takers.has(from_job_id) {
    to_job_id = planned_job else takers[0]
    @reassign.push(Reassignment { cutter_id, diameter_mm: supply.diameter, from_job_id, to_job_id })
  }
}

// Scrapping can't be undone, so a pause in a job mustn't condemn its cutters. One is only given up
// once it has been used, is too small for the job that had it last, and can't be ground to fit any
// other, active or stopped.
fn has_shrunk_past_its_jobs(outlook: Outlook, cutter: Cutter, supply: Supply) -> Bool {
  last_job = outlook.job(cutter.job_id else return false)
  supply.diameter < last_job.min_diameter_mm
    and not outlook.jobs.any(job => could_come_to_fit(job, supply.product, supply.diameter))
    and not outlook.stopped_jobs.any(
      (_, job) => could_come_to_fit(job, supply.product, supply.diameter)
    )
}
