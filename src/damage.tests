// These tests run the real main on a simulated machine.
import server/scenarios
import ./commands { record, refusal, remodeled, success }

const has_damage = "has damaged text (half of a surrogate pair, or U+FFFD)"

test "runs on two datasets with damaged names are refused" with scenarios {
  heap = [
    record("a", "2026-02-01", `{"dataset": "caf\udce9", "seed": 1}`),
    record("b", "2026-02-01", `{"dataset": "caf\udce8", "seed": 2}`),
  ]
  expect remodeled(heap, `{}`) == refusal("""
    runs.json: run a: dataset {has_damage}
    remodel: runs.json: run b: dataset {has_damage}
    """)
}

test "an ignored setting may be damaged, and a whole pair isn't damage" with scenarios {
  heap = [
    record("a", "2026-02-01", `{"log": {"dir": "caf\udce9"}, "tag": "\ud83d\ude00", "seed": 1}`),
    record("b", "2026-02-01", `{"out_dir": "caf\udce8", "tag": "\ud83d\ude00", "seed": 2}`),
  ]
  plan = `{"ignore": ["log"], "renamed": {"out_dir": "log.dir"}}`
  expect remodeled(heap, plan).ended == success("""
    2 runs became 1 experiment, 1 condition and 2 trials.

    Experiment: all runs
      Conditions:
        the only condition: 2 repeats (a, b)
      Every combination was run.

    """)
}
