import ./exports { with_defaults }
import ./results { outcome_of }
import ./runs { Run }
import ./samples { run }

// The default of dt changes on day 10.
fn kept_defaults(heap: [Frozen<Run>]) -> List<KeptDefault> {
  plan = with_defaults([("1970-01-01", `{"dt": 1}`), ("1970-01-11", `{"dt": 2}`)])
  outcome_of(heap, plan).assumptions.kept_defaults
}

test "an inherited default that has changed since is noted, unless the parent recorded it" {
  heap = [run("a", `{"n": 4}`), run("b", steps: [2], from: ("a", 1), day: 10)]
  expect kept_defaults(heap)
    == [KeptDefault { run: "b", name: "dt", kept: Value { json: "1" }, newer: Value { json: "2" } }]
  expect kept_defaults([run("a", `{"dt": 1}`), run("b", steps: [2], from: ("a", 1), day: 10)]) == []
}

test "a resume that leads to no value still has its inherited defaults noted" {
  heap = [run("a"), run("b", steps: [], from: ("a", 1), day: 10)]
  expect kept_defaults(heap).map(stale => (stale.run, stale.name)) == [("b", "dt")]
}
