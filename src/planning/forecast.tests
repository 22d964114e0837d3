import ../samples { away, in_use, march, sharp, slotting, workshop, worn }

fn Pool.counts(self) -> Text {
  "{@diameter_mm}: {@sharp} sharp, {@in_use} in use, {@away} away, {@worn} worn, {@usable} usable"
}

fn Pool.levels(self) -> List<(Int, Int)> { @shelf.map(level => (Int(level.on.day), level.cutters)) }

test "a size's pool includes the cutters that will come back at that size" {
  job = slotting(1, 11.8, 12)
  cutters = [
    sharp(1, 11.8),
    away(2, 12, march(8)),
    worn(3, 12),
    in_use(4, 12, job, march(1)),
    away(5, 11.8, march(8)),
    worn(6, 11),
  ]
  expect forecast(workshop([job], cutters)).sizes.map(pool => pool.counts()) == [
    "12.000: 0 sharp, 1 in use, 0 away, 0 worn, 1 usable",
    "11.800: 1 sharp, 0 in use, 1 away, 1 worn, 2 usable",
    "11.600: 0 sharp, 0 in use, 1 away, 0 worn, 0 usable",
  ]
}

test "the shelf falls as a job takes cutters, and rises as they come back" {
  job = slotting(1, 11.8, 12, parts_per_day: 25)  // It takes one on March 1, 5, 9 and 13.
  result = forecast(workshop([job], [sharp(1, 11.8), sharp(2, 11.8), away(3, 12, march(7))]))
  expect result.sizes[0].levels() == [(1, 1), (5, 0), (7, 1), (9, 0)]
  expect result.jobs
    == [Coverage { job_id: job.id, cutters_needed: 4, cutters_on_time: 3, runs_out_on: march(13) }]
}

test "a cutter that comes back too late doesn't hide a shortage" {
  result =
    forecast(workshop([slotting(1, 11, 12, parts_per_day: 1)], [away(1, 12, march(each(2, 31)))]))
  expect result.jobs[0].runs_out_on == march(1)
  expect result.sizes[0].levels() == [(1, 0)]
}

test "two jobs that share a size share its shortage" {
  jobs = [slotting(1, 11, 12, parts_per_day: 25), slotting(2, 11, 12, parts_per_day: 20)]
  result = forecast(workshop(jobs, [sharp(1, 12), sharp(2, 12), sharp(3, 12)]))
  expect result.jobs.map(job => job.runs_out_on) == [march(9), march(6)]
}
