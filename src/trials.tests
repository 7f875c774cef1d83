import ./exports { with_defaults }
import ./runs { Run }
import ./samples { run }

// The default of dt changes on day 10.
const study_json =
  with_defaults([("1970-01-01", `{"dt": 1}`), ("1970-01-11", `{"dt": 2}`)], `{"ignore": ["host"]}`)

fn trial(heap: [Frozen<Run>]) -> Trial {
  Trial.of(chains.find_all(heap)[0], study.parse(study_json))?.0 else panic("it has a value")
}

fn setup(heap: [Frozen<Run>]) -> Text { setups.label(trial(heap).setup.settings) }

test "a fresh run takes the defaults of its day" {
  expect setup([run("a", `{"seed": 1, "host": "x"}`, day: 9)]) == "dt=1"
  expect setup([run("a", day: 10)]) == "dt=2"
  expect setup([run("a", `{"dt": 1}`, day: 10)]) == "dt=1"
}

test "a resume inherits from its parent" {
  heap = [run("a", `{"n": 4}`), run("b", steps: [2], from: ("a", 1), day: 10)]
  expect setup(heap) == "dt=1, n=4"
}

test "a setting that a resume changes has both values" {
  expect setup([run("a"), run("b", `{"dt": 3, "n": 4}`, steps: [6], from: ("a", 5))])
    == "dt=1 then 3 after step 5, n=(unset) then 4 after step 5"
}

test "a run that was wholly superseded changes nothing" {
  expect setup([
    run("a"),
    run("b", `{"dt": 3}`, steps: [6], from: ("a", 5)),
    run("c", `{"dt": 1}`, steps: [6], from: ("b", 5)),
  ]) == "dt=1"
}

test "a resume that logged nothing makes a change only if a later run carried on from it" {
  start = [run("a", steps: [5]), run("b", `{"dt": 3}`, steps: [], from: ("a", 5))]
  expect setup(start + [run("c", steps: [8], from: ("b", 7))]) == "dt=1 then 3 after step 5"
  expect setup(start + [run("c", steps: [7], from: ("b", 7))]) == "dt=1"
}

test "an empty group is the same as leaving it out, once it's filled" {
  expect setup([
    run("a", `{"grid": {"n": 4}}`),
    run("b", `{"grid": {}}`, steps: [2], from: ("a", 1)),
  ]) == "dt=1, grid.n=4"
}

test "a resume that turns a group on takes the group's other defaults" {
  plan = study.parse(with_defaults([("1970-01-01", `{"grid": {"m": 8}}`)]))
  heap = [run("a", `{"grid": null}`), run("b", `{"grid": {"n": 4}}`, steps: [2], from: ("a", 1))]
  found = Trial.of(chains.find_all(heap)[0], plan)?.0 else panic("it has a value")
  expect found.setup.schedule("grid.m").label() == "(unset) then 8 after step 1"
}

test "a trial has every seed that it used, however they're written" {
  first = each(`{"seed": 7}`, `{"seed": 7.0}`, `{"seed": "7"}`, `{"seed": "007"}`)
  seeds = trial([run("a", first), run("b", `{"seed": "00"}`, steps: [2], from: ("a", 1))]).seeds
  expect seeds.map(seed => seed.json) == ["7", "0"]
}

test "a later seed doesn't make up for an unknown first one" {
  first = each(`{}`, `{"seed": null}`)
  expect trial([run("a", first), run("b", `{"seed": 8}`, steps: [2], from: ("a", 1))]).seeds == []
}

test "a chain that measured nothing is no trial" {
  expect Trial.of(chains.find_all([run("a", steps: [])])[0], Study {}) is none
}
