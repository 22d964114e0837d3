import ./samples { away, end_mill, in_use, march, sharp, slotting, worn }

fn issue(cutter: Cutter, job: Job) -> Cutter { cutter.after(:issue(job, march(1)), end_mill()) }

test "a job's size range includes both of its ends" {
  job = slotting(1, 11.5, 11.8)
  expect issue(sharp(1, each(11.5, 11.8)), job).state == :in_use
  expect issue(sharp(1, each(11.499, 11.801)), job) fails Refusal.out_of_range
}

test "an issue says what's wrong with it" {
  job = slotting(1, 11, 12)
  expect issue(worn(1, 12), job) fails Refusal.worn
  expect issue(sharp(1, 12), Job { ..job, is_active: false }) fails Refusal.job_inactive
  expect issue(sharp(1, 12), Job { ..job, family: "drill" }) fails Refusal.wrong_family
}

test "a regrind leaves a size between the product's smallest and the last one" {
  cutter = away(1, 11.8, march(8))
  size: Diameter = each(11, 11.6, 11.8)
  expect cutter.after(:regrind(size), end_mill()) == Cutter { ..sharp(1, size), regrinds: 1 }
  expect cutter.after(:regrind(11.801), end_mill()) fails Refusal.diameter_grew
  expect cutter.after(:regrind(10.999), end_mill()) fails Refusal.below_minimum
}

test "a cutter is only sent if there's enough of it left to grind" {
  expect away(1, 11.2, march(8)).expected_mm == 11
  expect away(1, 11.199, march(8)) fails Refusal.below_minimum
}

test "each state allows just these steps" {
  job = slotting(1, 11, 12)
  steps: List<Step> = [
    :issue(job, march(1)),
    :take_back(true),
    :send(1, march(8)),
    :regrind(11.8),
    :reject,
    :scrap,
  ]
  for (cutter, outcomes) in [
    (sharp(1, 12), "in_use - - - - scrapped"),
    (worn(1, 12), "- - away - - scrapped"),
    (in_use(1, 12, job, march(1)), "- in_stock - - - -"),
    (away(1, 12, march(8)), "- - - in_stock scrapped -"),
    (sharp(1, 12).after(:scrap, end_mill()), "- - - - - -"),
  ] {
    expect steps.map(step => outcome(cutter, step)).join(" ") == outcomes
  }
}

fn outcome(cutter: Cutter, step: Step) -> Text {
  next = cutter.after(step, end_mill()) catch _ { return "-" }
  next.state.name
}
