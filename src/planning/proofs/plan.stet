// Facts about allotments that tie a plan's lists together.
part of plan

proof fn has_one_job(allotments: [Allotment], id: Int) {
  require allotments.count(allotment => allotment.supply.is_of(id)) <= 1
  claim every i, one in allotments {
    every j, other in allotments {
      if one.supply.is_of(id) and other.supply.is_of(id) { i == j }
    }
  }
}

proof fn worn_is_reground(outlook: Outlook, allotments: [Allotment]) {
  require outlook.has_unique_ids(), every allotment in allotments { outlook.allows(allotment) }
  claim every cutter in outlook.cutters {
    if cutter.state == :in_stock and cutter.is_worn {
      allotments.count(allotment => allotment.supply.is_of(cutter.id))
        == allotments.count(allotment => is_regrind_of(allotment, cutter.id))
    }
  }
}

spec fn is_own_for(allotment: Allotment, job_id: Id<Jobs>) -> Bool {
  allotment.job.id == job_id and allotment.supply.source is not :purchase(_)
}

spec fn new_for(allotment: Allotment, job_id: Id<Jobs>) -> Int {
  if allotment.job.id == job_id and allotment.supply.source is :purchase(_) {
    allotment.count
  } else {
    0
  }
}

proof fn owned_or_bought(allotments: [Allotment], id: Id<Jobs>) {
  require every allotment in allotments {
    allotment.count == 1 or allotment.supply.source is :purchase(_)
  }

  claim allotted_to(allotments, id)
    == allotments.count(allotment => is_own_for(allotment, id))
      + allotments.sum(allotment => new_for(allotment, id))
}
