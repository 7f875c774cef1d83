import ./results { outcome_of }
import ./samples { run }

fn covered(all_settings: [Text], linked: [List<Text>] = [], max_listed: Size = 9) -> NeverRun {
  heap = List.filled_by(all_settings.size, at => run("r{at}", all_settings[at]))
  outcome = outcome_of(heap)
  NeverRun.of(outcome.experiments[0], outcome.conditions, Study { linked }, max_listed)
}

fn NeverRun.labels(self) -> List<Text> { @first_gaps.map(gap => setups.label(gap.combination)) }

test "the holes in a grid are listed in order" {
  coverage = covered([`{"a": 1, "b": 10}`, `{"a": 2, "b": 9}`, `{"a": 2, "b": 11}`])
  expect coverage.labels() == ["a=1, b=9", "a=1, b=11", "a=2, b=10"]
  expect "{coverage.missing_count} of {coverage.possible_count}" == "3 of 6"
}

test "one condition leaves nothing missing" {
  coverage = covered([`{"a": 1}`])
  expect coverage.labels() == [] and coverage.missing_count.is_zero()
}

test "linked settings aren't crossed with each other" {
  tried: List<Text> = [
    `{"n": 1, "opt": {"name": "adam"}}`,
    `{"n": 2, "opt": {"name": "sgd", "m": 9}}`,
  ]
  expect covered(tried).labels().size == 6
  expect covered(tried, study.parse(`{"linked": [["opt"]]}`).linked).labels()
    == [`n=1, opt.m=9, opt.name="sgd"`, `n=2, opt.m=(unset), opt.name="adam"`]
}

test "a setting that's linked twice belongs to the first list" {
  tried: List<Text> = [`{"a": 1, "b": 1, "c": 1}`, `{"a": 2, "b": 2, "c": 2}`]
  expect covered(tried, [["a", "b"], ["b", "c"]]).labels() == ["a=1, b=1, c=2", "a=2, b=2, c=1"]
}

test "the repeats that began a combination are found when linking reorders its settings" {
  heap = [
    run("a", `{"a": 1, "b": 1, "c": 1}`),
    run("b", `{"b": 2}`, steps: [2], from: ("a", 1)),
    run("c", `{"a": 2, "b": 1, "c": 2}`),
  ]
  outcome = outcome_of(heap)
  plan = Study { linked: [["a", "c"]] }
  coverage = NeverRun.of(outcome.experiments[0], outcome.conditions, plan, 1)
  expect coverage.labels() == ["a=1, c=1, b=1"]
  expect coverage.first_gaps[0].begun_by == ["b"]
}

test "a huge grid is counted exactly, and only its start is listed" {
  coverage = covered(List.filled_by(70, at => "\{\"switch{at}\": true}"), max_listed: 2)
  expect "{coverage.missing_count}" == "1180591620717411303354"  // That's 2^70 - 70.
  expect coverage.first_gaps.size == 2
}
