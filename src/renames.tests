// These tests run the real main on a simulated machine.
import server/scenarios
import ./commands { refusal, remodeled, success }
import ./exports { logged, only_run, record, with_defaults }

test "a run with the old name repeats one with the new name" with scenarios {
  heap = [
    record("a", "2026-01-10", `{"learning_rate": 0.1, "seed": 1}`),
    record("b", "2026-02-01", `{"lr": 0.1, "seed": 2}`),
    record("c", "2026-01-10", `{"learning_rate": 0.2, "seed": 1}`),
  ]
  plan = `{"renamed": {"learning_rate": "lr"}}`
  expect remodeled(heap, plan).ended == success("""
    3 runs became 1 experiment, 2 conditions and 3 trials.

    Experiment: all runs
      Varied settings:
        lr: 0.1 | 0.2
      Conditions:
        lr=0.1: 2 repeats (a, b)
        lr=0.2: 1 repeat (c)
      Every combination was run.

    """)
}

test "runs with the old name land in their sweep" with scenarios {
  heap = [
    record("a", "2026-01-10", `{"learning_rate": 0.1, "batch": 32, "seed": 1}`),
    record("b", "2026-01-10", `{"learning_rate": 0.2, "batch": 32, "seed": 1}`),
    record("c", "2026-02-01", `{"lr": 0.1, "batch": 64, "seed": 1}`),
    record("d", "2026-02-01", `{"lr": 0.1, "batch": 32, "seed": 2}`),
  ]
  plan = `{"renamed": {"learning_rate": "lr"},`
    + ` "sweeps": [{"name": "grid", "around": "d", "vary": ["lr", "batch"], "repeats": 2}]}`
  expect remodeled(heap, plan).ended == success("""
    4 runs became 1 experiment, 3 conditions and 4 trials.

    Experiment: grid
      Varied settings:
        batch: 32 | 64
        lr: 0.1 | 0.2
      Conditions:
        batch=32, lr=0.1: 2 repeats (a, d)
        batch=32, lr=0.2: 1 repeat (b)
        batch=64, lr=0.1: 1 repeat (c)
      Short of repeats:
        batch=32, lr=0.2: needs 1 more
        batch=64, lr=0.1: needs 1 more
      Never run (1 of 4 combinations):
        batch=64, lr=0.2

    """)
}

test "an old name may be nested or dotted, and several may have one new name" with scenarios {
  heap = [
    record("a", "2026-01-10", `{"opt": {"eps": 1}, "seed": 1}`),
    record("b", "2026-01-10", `{"opt.eps": 2, "seed": 1}`),
    record("c", "2026-02-01", `{"eps": 1, "seed": 2}`),
    record("d", "2026-03-01", `{"epsilon": 2, "seed": 2}`),
  ]
  plan = `{"renamed": {"opt.eps": "epsilon", "eps": "epsilon"}}`
  expect remodeled(heap, plan).ended == success("""
    4 runs became 1 experiment, 2 conditions and 4 trials.

    Experiment: all runs
      Varied settings:
        epsilon: 1 | 2
      Conditions:
        epsilon=1: 2 repeats (a, c)
        epsilon=2: 2 repeats (b, d)
      Every combination was run.

    """)
}

test "the seed and an ignored setting can be renamed" with scenarios {
  heap = [
    record("a", "2026-01-10", `{"dt": 1, "rng": 1, "folder": "x"}`, logged([1])),
    record("b", "2026-02-01", `{"dt": 1, "seed": 1, "out_dir": "y"}`),
    record("c", "2026-01-10", `{"dt": 1, "rng": 2, "folder": "z"}`),
  ]
  plan = `{"renamed": {"rng": "seed", "folder": "out_dir"}, "ignore": ["out_dir"]}`
  expect remodeled(heap, plan).ended == success("""
    3 runs became 1 experiment, 1 condition and 2 trials.

    Experiment: all runs
      Conditions:
        the only condition: 2 repeats (b, c)
      Duplicate trials:
        a shares seed 1 with b: a step 1 (1 value)
      Every combination was run.

    """)
}

test "an unclear `renamed` is refused, and nothing is written" with scenarios {
  old_too = "can't be an old name too, so give the latest one"
  (renamed, problem) = each(
    (`{"learning_rate": "rate", "rate": "lr"}`, "renamed.learning_rate: {old_too}"),
    (`{"rate": "lr", "learning_rate": "rate"}`, "renamed.learning_rate: {old_too}"),
    (`{"lr": "lr"}`, "renamed.lr: {old_too}"),
    (`{"learning_rate": ["lr"]}`, "renamed.learning_rate: must be a string"),
    (`{"learning_rate": null}`, "renamed.learning_rate: is needed"),
    (`{"opt": {"eps": "epsilon"}}`, "renamed.opt: must be a string"),
    (`{"learning_rate": ""}`, "renamed.learning_rate: must be 1 or more characters"),
    (`{"": "lr"}`, "renamed: can't have an empty name"),
    (`[]`, "renamed: must be an object"),
    (`false`, "renamed: must be an object"),
  )
  expect remodeled(only_run(`{"learning_rate": 0.1, "seed": 1}`), `{"renamed": ` + renamed + `}`)
    == refusal("study.json: {problem}")
}

test "a `renamed` that's null or empty is the same as none" with scenarios {
  heap = only_run(`{"lr": 1, "seed": 1}`)
  expect remodeled(heap, each(`{"renamed": null}`, `{"renamed": {}}`)) == remodeled(heap, `{}`)
}

const once_renamed = `{"renamed": {"rate": "lr"}}`
const twice_renamed = `{"renamed": {"alpha": "lr", "rate": "lr"}}`

test "a run may have several names of a setting if their values are the same" with scenarios {
  heap = only_run(`{"alpha": 1e-1, "rate": 0.10, "lr": 0.1}`)
  expect remodeled(heap, twice_renamed) == remodeled(only_run(`{"lr": 0.1}`), `{}`)
}

test "a run is refused if two names of a setting have different values" with scenarios {
  (given, names) = each(
    (`{"dt": 1, "rate": 1, "lr": 2}`, "rate and lr"),
    (`{"lr": 1, "rate": null}`, "lr and rate"),
    (`{"alpha": 1, "lr": 1, "rate": "1"}`, "alpha and rate"),
  )
  expect remodeled(only_run(given), twice_renamed) == refusal(
    "runs.json: run a: {names} have different values, but renamed makes them one setting"
  )
}

test "a run that was exported under each name is used once" with scenarios {
  (before, after) = (only_run(`{"rate": 1, "seed": 1}`), only_run(`{"seed": 1, "lr": 1}`))
  output = remodeled(each(before + after, after + before), once_renamed)
  expect output.ended.stdout.ends_with("a was exported more than once, and is used once\n")
  expect output == remodeled(after + after, `{}`)
}

test "values and the names of measurements aren't renamed" with scenarios {
  heap = [
    record("a", "2026-02-01", `{"rate": [{"rate": 1}], "by": "rate"}`, logged([1, 2], "rate")),
  ]
  imported = remodeled(heap, twice_renamed).imported else ""
  expect imported.contains(`"settings":{"by":"rate","lr":[{"rate":1}]}`)
  expect imported.contains(`"measurements":{"rate":[[1,1],[2,1]]}`)
}

test "the defaults may use either name" with scenarios {
  heap = [
    record("a", "2026-01-10", `{"seed": 1}`),
    record("b", "2026-03-10", `{"seed": 1}`),
    record("c", "2026-02-10", `{"seed": 2}`),
  ]
  plan = with_defaults(
    [("2026-01-01", `{"learning_rate": 0.1}`), ("2026-03-01", `{"lr": 0.2}`)],
    `{"renamed": {"learning_rate": "lr"}}`,
  )
  expect remodeled(heap, plan).ended == success("""
    3 runs became 1 experiment, 2 conditions and 3 trials.

    Experiment: all runs
      Varied settings:
        lr: 0.1 | 0.2
      Conditions:
        lr=0.1: 2 repeats (a, c)
        lr=0.2: 1 repeat (b)
      Every combination was run.

    """)
}

test "a default under one name doesn't replace what a run recorded under the other" with scenarios {
  (recorded, default) = each((`{"rate": 1}`, `{"lr": 2}`), (`{"lr": 1}`, `{"rate": 2}`))
  expect remodeled(only_run(recorded), with_defaults([("2026-01-01", default)], once_renamed))
    == remodeled(only_run(`{"lr": 1}`), `{}`)
}

test "defaults are refused if two names of a setting have different values" with scenarios {
  same = with_defaults([("2026-01-01", `{"rate": 1, "lr": 1.0}`)], once_renamed)
  different = with_defaults([("2026-01-01", `{"rate": 1, "lr": 2}`)], once_renamed)
  expect remodeled(only_run(`{}`), same).ended.exit_code == 0
  expect remodeled(only_run(`{}`), different) == refusal(
    "study.json: defaults[0].settings: "
      + "rate and lr have different values, but renamed makes them one setting"
  )
}

test "a group that's turned off hides a default by its new name" with scenarios {
  out_of_group =
    with_defaults([("2026-01-01", `{"opt": {"eps": 1}}`)], `{"renamed": {"opt.eps": "epsilon"}}`)
  expect remodeled(only_run(`{"opt": null}`), out_of_group)
    == remodeled(only_run(`{"opt": null, "epsilon": 1}`), `{}`)

  into_group =
    with_defaults([("2026-01-01", `{"epsilon": 1}`)], `{"renamed": {"epsilon": "opt.eps"}}`)
  expect remodeled(only_run(`{"opt": null}`), into_group)
    == remodeled(only_run(`{"opt": null}`), `{}`)
}

test "an old name that's only a group's or a measurement's gets a warning" with scenarios {
  heap = [
    record("a", "2026-02-01", `{"opt": {"lr": 1}, "seed": 1}`, logged([1, 2], "lrate")),
    record("b", "2026-02-01", `{"opt": {"lr": 2}, "seed": 1}`, logged([1, 2], "lrate")),
  ]
  plan = `{"renamed": {"opt": "optimizer", "lrate": "lr"}}`
  expect remodeled(heap, plan).ended == success("""
    2 runs became 1 experiment, 2 conditions and 2 trials.

    Experiment: all runs
      Varied settings:
        opt.lr: 1 | 2
      Conditions:
        opt.lr=1: 1 repeat (a)
        opt.lr=2: 1 repeat (b)
      Every combination was run.

    Warnings:
      the study names lrate, but no run has that setting
      the study names opt, but no run has that setting

    """)
}

test "an old name that the rest of the study uses matches nothing, and gets a warning"
    with scenarios {
  heap = only_run(`{"folder": "x", "seed": 1}`)
  output = remodeled(heap, `{"renamed": {"folder": "out_dir"}, "ignore": ["folder"]}`)
  expect output.imported is some(imported) and imported.contains(`"settings":{"out_dir":"x"}`)
  expect output.ended.stdout.ends_with(
    "Warnings:\n  the study names folder, but no run has that setting\n"
  )
}

test "an old name gets a warning even if runs have its new one" with scenarios {
  expect remodeled(only_run(`{"rate": 1, "seed": 1}`), twice_renamed).ended.stdout
    .ends_with("Warnings:\n  the study names alpha, but no run has that setting\n")
}

test "two names of the seed agree though one has it in quotes" with scenarios {
  heap = [
    record("a", "2026-02-01", `{"random_seed": "7", "seed": 7}`),
    record("b", "2026-02-01", `{}`),
  ]
  plan = with_defaults(
    [("2026-01-01", `{"random_seed": 8, "seed": "008"}`)],
    `{"renamed": {"random_seed": "seed"}}`,
  )
  output = remodeled(heap, plan)
  expect output.ended == success("""
    2 runs became 1 experiment, 1 condition and 2 trials.

    Experiment: all runs
      Conditions:
        the only condition: 2 repeats (a, b)
      Every combination was run.

    """)
  imported = output.imported else ""
  expect imported.contains(`"id":"a","seeds":[7]`) and imported.contains(`"id":"b","seeds":[8]`)
}

test "two names of any other setting differ if one has it in quotes" with scenarios {
  heap = only_run(`{"batch_size": "7", "batch": 7, "seed": 1}`)
  expect remodeled(heap, `{"renamed": {"batch_size": "batch"}}`) == refusal(
    "runs.json: run a: batch_size and batch have different values, but renamed makes them one setting"
  )
}
