import ../jobs { Job }
import ../samples { away, end_mill, march, sharp, slotting, workshop, worn }

fn Plan.reground(self) -> List<Int> {
  @regrind_batches.flat_map(batch => batch.cutters.map(line => line.cutter_id)).sorted()
}

fn Plan.bought(self) -> Int { @purchases.sum(purchase => purchase.quantity) }

test "new cutters bridge the days until a batch is back, and each has its cost per part" {
  job = slotting(1, 11.6, 12, parts_per_day: 25)  // It takes one on March 1, 5, 9 and 13.
  result = plan(workshop([job], [sharp(1, 12), worn(2, 12), worn(3, 11.8)]))
  expect json.encode(result.regrind_batches)
    == `[{"product_id":1,"back_on":"2027-03-08","cutters":[`
      + `{"cutter_id":3,"expected_mm":11.600,"job_id":1},{"cutter_id":2,"expected_mm":11.800,"job_id":1}],`
      + `"cost":30.00,"parts":200,"cost_per_part":0.1500}]`
  expect json.encode(result.purchases)
    == `[{"product_id":1,"job_id":1,"quantity":1,"needed_on":"2027-03-05","cost":60.00,"parts":100,`
      + `"cost_per_part":0.6000,"lifetime_cost_per_part":0.3000}]`
  expect result.cost == 90 and result.jobs[0].runs_out_on is none
  expect result.issues.map(issue => (issue.cutter_id, issue.on))
    == [(1, march(1)), (3, march(9)), (2, march(13))]
}

test "a cutter isn't reground unless an active job could use the size it would have" {
  job = slotting(1, 11.8, 12)
  expect plan(workshop([job], [worn(1, 12)])).reground() == [1]
  expect plan(workshop([job], [worn(1, 11.999)])).reground() == []
  expect plan(workshop([Job { ..job, is_active: false }], [worn(1, 12)])).reground() == []
  expect plan(workshop([Job { ..job, family: "drill" }], [worn(1, 12)])).reground() == []
  expect plan(workshop([slotting(1, 10, 12)], [worn(1, 11.1)])).reground() == []
}

test "nothing is reground or bought for a need that a cutter on its way back will meet" {
  result =
    plan(workshop([slotting(1, 11, 12)], [sharp(1, 12), away(2, 12, march(11)), worn(3, 12)]))
  expect result.cost == 0
}

test "a new cutter is bought if that's cheaper than a regrind" {
  result = plan(workshop([slotting(1, 11, 12)], [worn(1, 12)], [end_mill(price: 10)]))
  expect result.reground() == [] and result.bought() == 2
}

test "a job that can buy nothing gets a regrind even though it's late, and the shortage is shown" {
  result = plan(workshop([slotting(1, 11.5, 11.9, parts_per_day: 1)], [worn(1, 12)]))
  expect result.reground() == [1] and result.bought() == 0
  expect result.jobs[0].runs_out_on == march(1) and result.issues[0].on == march(8)
}

test "the largest rates and prices fit" {
  jobs = List.filled_by(200, id => Job { ..slotting(id, 11, 12, 1_000_000), parts_per_cutter: 1 })
  result = plan(workshop(jobs, [], [end_mill(price: 100_000)], days: 90))
  expect result.bought() == 18_000_000_000 and result.purchases[0].cost_per_part == 100_000
}
