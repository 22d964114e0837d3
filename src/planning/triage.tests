import ../jobs { Job }
import ../samples { away, march, sharp, slotting, workshop, worn }
import ./plan

// Returns what the plan says to do with a cutter that the first job had last.
fn advice_for(cutter: Cutter, jobs: [Job]) -> Text {
  result = plan.plan(workshop(jobs, [Cutter { ..cutter, job_id: jobs[0].id }]))
  (
    result.regrind_batches.map(_ => Text("regrind"))
      + result.reassign.map(move => "to job {move.to_job_id.value}")
      + result.replace.map(replacement => "replace: {replacement.reason}")
      + result.hold.map(hold => "hold: {hold.reason}")
  ).join(", ")
}

test "a cutter moves to a smaller job once its own can't use it" {
  jobs = [slotting(1, 11.8, 12), slotting(2, 11, 11.8)]
  expect advice_for(sharp(1, 11.8), jobs) == ""
  expect advice_for(sharp(1, 11.799), jobs) == "to job 2"
  expect advice_for(worn(1, 11.8), jobs) == "regrind, to job 2"
  expect advice_for(away(1, 11.8, march(5)), jobs) == "to job 2"
}

test "a cutter is replaced when it's ground out, or too small for every job" {
  expect advice_for(worn(1, 11.1), [slotting(1, 10, 12)]) == "replace: used_up"
  expect advice_for(each(worn(1, 11.8), sharp(1, 11.7)), [slotting(1, 11.8, 12)])
    == "replace: too_small"
  expect advice_for(away(1, 11.8, march(5)), [slotting(1, 11.8, 12)]) == ""
}

test "a cutter that may be wanted later is kept" {
  paused = Job { ..slotting(1, 11, 12), is_active: false }
  expect advice_for(each(sharp(1, 12), worn(1, 12)), [paused, slotting(2, 16, 17)])
    == "hold: no_job"
  expect advice_for(worn(1, 11.8), [slotting(1, 11.8, 12), slotting(2, 11, 11.2)]) == "hold: no_job"
  expect advice_for(worn(1, 12), [slotting(1, 11, 12, parts_per_day: 1)]) == "hold: not_needed"
  expect plan.plan(workshop([slotting(1, 16, 17)], [sharp(1, 12)])).replace.is_empty()
}
