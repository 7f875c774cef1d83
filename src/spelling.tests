import server/scenarios
import ./commands { record, remodeled, success }

test "a rerun is a duplicate though its floats have 17 digits" with scenarios {
  rest = `"betas": [0.90000000000000002, 0.98999999999999999], "seed": 1}`
  heap = [
    record("a", "2026-02-01", `{"betas": [0.9, 0.99], "seed": 1}`, steps: [1, 2, 3]),
    record("b", "2026-02-01", `{"dt": 0.10000000000000001, ` + rest),
    record("c", "2026-02-01", `{"dt": 0.29999999999999999, ` + rest),
  ]
  output = remodeled(heap, `{"defaults": [{"since": "2026-01-01", "settings": {"dt": 0.1}}]}`)
  expect output.ended == success("""
    3 runs became 1 experiment, 2 conditions and 2 trials.

    Experiment: all runs
      Varied settings:
        dt: 0.1 | 0.3
      Conditions:
        dt=0.1: 1 repeat (a)
        dt=0.3: 1 repeat (c)
      Duplicate trials:
        b shares seed 1 with a: b steps 1 to 2 (2 values)
      Every combination was run.

    """)
  expect (output.imported else "").contains(`"settings":{"betas":[0.9,0.99],"dt":0.3}`)
}

test "a sweep's values match runs, whichever has 17 digits" with scenarios {
  heap = [
    record("a", "2026-02-01", `{"dt": 0.5, "seed": 1}`),
    record("b", "2026-02-01", `{"dt": 0.10000000000000001, "seed": 1}`),
    record("c", "2026-02-01", `{"dt": 0.2, "seed": 1}`),
  ]
  plan = `{"sweeps": [{"name": "step", "around": "a",`
    + ` "values": {"dt": [0.1, 2.0000000000000001e-01, 0.5]}}]}`
  expect remodeled(heap, plan).ended == success("""
    3 runs became 1 experiment, 3 conditions and 3 trials.

    Experiment: step
      Varied settings:
        dt: 0.1 | 0.2 | 0.5
      Conditions:
        dt=0.1: 1 repeat (b)
        dt=0.2: 1 repeat (c)
        dt=0.5: 1 repeat (a)
      Every combination was run.

    """)
}

test "whole numbers, longer numbers and close floats stay apart" with scenarios {
  heap = [
    record("a", "2026-02-01", `{"dt": 0.3, "seed": 9007199254740992}`),
    record("b", "2026-02-01", `{"dt": 0.3, "seed": 9007199254740993}`),
    record("c", "2026-02-01", `{"dt": 0.300000000000000001, "seed": 1}`),
    record("d", "2026-02-01", `{"dt": 0.30000000000000004, "seed": 1}`),
  ]
  expect remodeled(heap, `{}`).ended == success("""
    4 runs became 1 experiment, 3 conditions and 4 trials.

    Experiment: all runs
      Varied settings:
        dt: 0.3 | 0.300000000000000001 | 0.30000000000000004
      Conditions:
        dt=0.3: 2 repeats (a, b)
        dt=0.300000000000000001: 1 repeat (c)
        dt=0.30000000000000004: 1 repeat (d)
      Every combination was run.

    """)
}
