// Facts about allotments that tie a plan's lists together.
part of plan

spec fn is_regrind_of(allotment: Allotment, cutter_id: Int) -> Bool {
  allotment.supply.source is :regrind(cutter) and cutter.id == cutter_id
}

spec fn are_purchases(outlook: Outlook, allotments: [Allotment]) -> Bool {
  every allotment in allotments {
    allows(outlook, allotment) and allotment.supply.source is :purchase(_)
  }
}

proof fn each_is_allotted_once(outlook: Outlook, allotments: [Allotment]) {
  require every id: Int {
    allotments.count(allotment => allotment.supply.is_of(id))
      <= outlook.cutters.count(cutter => cutter.id == id)
  }

  claim every id: Int {
    if outlook.has_unique_ids() {
      allotments.count(allotment => allotment.supply.is_of(id)) <= 1
    }
  }

  claim every id: Int {
    every i, one in allotments {
      every j, other in allotments {
        if outlook.has_unique_ids() and one.supply.is_of(id) and other.supply.is_of(id) { i == j }
      }
    }
  }
}

proof fn worn_is_reground(outlook: Outlook, allotments: [Allotment]) {
  require every allotment in allotments { allows(outlook, allotment) }
  claim every id: Int {
    allotments.count(allotment => is_regrind_of(allotment, id))
      <= allotments.count(allotment => allotment.supply.is_of(id))
  }

  claim every cutter in outlook.cutters {
    if outlook.has_unique_ids() and cutter.state == :in_stock and cutter.is_worn {
      allotments.count(allotment => allotment.supply.is_of(cutter.id))
        == allotments.count(allotment => is_regrind_of(allotment, cutter.id))
    }
  }
}

proof fn allotted_is_not_set_aside(advice: triage.Triage, allotments: [Allotment]) {
  claim every id: Int {
    if advice.agrees_with(allotments)
        and allotments.count(allotment => allotment.supply.is_of(id)) > 0 {
      advice.replace.count(line => line.cutter_id == id) == 0
        and advice.hold.count(line => line.cutter_id == id) == 0
    }
  }
}

spec fn is_own_for(allotment: Allotment, job_id: Id<Jobs>) -> Bool {
  allotment.job.id == job_id and allotment.supply.source is not :order(_) | :purchase(_)
}

spec fn is_ordered_for(allotment: Allotment, job_id: Id<Jobs>) -> Bool {
  allotment.job.id == job_id and allotment.supply.source is :order(_)
}

spec fn new_for(allotment: Allotment, job_id: Id<Jobs>) -> Int {
  if allotment.job.id == job_id and allotment.supply.source is :purchase(_) {
    allotment.count
  } else {
    0
  }
}

proof fn owned_or_bought(allotments: [Allotment], id: Id<Jobs>) {
  require every allotment in allotments {
    allotment.count == 1 or allotment.supply.source is :purchase(_)
  }

  claim allotted_to(allotments, id)
    == allotments.count(allotment => is_own_for(allotment, id))
      + allotments.count(allotment => is_ordered_for(allotment, id))
      + allotments.sum(allotment => new_for(allotment, id))
}
