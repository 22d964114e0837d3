// Facts about allotments that tie a plan's lists together.
part of plan

proof fn has_one_job(allotments: [Allotment], id: Int) {
  require allotments.count(allotment => allotment.supply.is_of(id)) <= 1
  claim every i, one in allotments {
    every j, other in allotments {
      if one.supply.is_of(id) and other.supply.is_of(id) { i == j }
    }
  }
}

proof fn worn_is_reground(outlook: Outlook, allotments: [Allotment]) {
  require outlook.has_unique_ids(), every allotment in allotments { outlook.allows(allotment) }
  claim every cutter in outlook.cutters {
    if cutter.state == :in_stock and cutter.is_worn {
      allotments.count(allotment => allotment.supply.is_of(cutter.id))
        == allotments.count(allotment => is_regrind_of(allotment, cutter.id))
    }
  }
}
