import server/scenarios
import ./commands { remodeled, success }
import ./exports { logged, record, with_defaults }
import ./results { reported }
import ./samples { run }

test "a run that gave its trial nothing but settings is named" {
  heap = [run("a", `{"seed": 1}`, steps: []), run("b", steps: [2], from: ("a", 1))]
  expect reported(heap).ends_with("Warnings:\n  a logged no measurements\n")
}

test "a name in the study gets a warning unless a run or a default has it" {
  plan = with_defaults(
    [("1970-01-01", `{"dt": 1}`)],
    `{"split_by": ["m", "dt"], "linked": [["n", "grid"]]}`,
  )
  expect reported([run("a", `{"seed": 1, "grid": {"x": 1}}`)], plan).ends_with("""
    Warnings:
      the study names m, but no run has that setting
      the study names n, but no run has that setting

    """)
}

test "defaults that have both n and n.iter get a warning" {
  plan = with_defaults([("1970-01-01", `{"n": 3, "n.iter": 1}`), ("1970-01-11", `{"n.iter": 2}`)])
  heap = [run("a", `{"seed": 1, "n": 5}`), run("b", `{"seed": 2, "n": 5}`, day: 10)]
  expect reported(heap, plan).contains("Warnings:\n  n is both a setting and a group")
}

// The report's warnings when the defaults change on day 10, between a run and its two resumes.
fn warnings_after_change(earlier: Str, later: Str, recorded: Str = `{}`) -> Text? {
  plan = with_defaults([("1970-01-01", earlier), ("1970-01-11", later)])
  heap = [
    run("a", `{"seed": 1}`),
    run("b", steps: [2], from: ("a", 1), day: 9),
    run("c", recorded, steps: [3], from: ("b", 2), day: 10),
  ]
  copy try reported(heap, plan).cut_text("Warnings:").1?.trim()
}

test "the report says when a resume inherits a default that has since changed" {
  expect warnings_after_change(`{"dt": 1}`, `{"dt": 2}`)
    == "c inherits dt=1, but the default had become 2"
}

test "it says so when the default is the seed's" {
  plan = with_defaults([("1970-01-01", `{"seed": 1}`), ("1970-01-11", `{"seed": 2}`)])
  heap = [run("a"), run("b", steps: [2], from: ("a", 1), day: 10), run("c", day: 10)]
  expect reported(heap, plan)
    .ends_with("Warnings:\n  b inherits seed=1, but the default had become 2\n")
}

test "it says so too when the default changed between null and a group" {
  expect warnings_after_change(`{"grid": null}`, `{"grid": {"n": 4}}`)
    == "c inherits grid.n=(unset), but the default had become 4"
  expect warnings_after_change(`{"grid": {"n": 4}}`, `{"grid": null}`)
    == "c inherits grid=(unset), but the default had become null"
}

test "it doesn't if the default is the same, or the resume recorded the setting" {
  expect warnings_after_change(`{"dt": 1}`, `{"dt": 1.0}`) is none
  expect warnings_after_change(`{"dt": 1}`, `{"dt": 2}`, `{"dt": 1}`) is none
  expect warnings_after_change(`{"grid": {"n": 1}}`, `{"grid": {"n": 2}}`, `{"grid": null}`) is none
}

test "nor does it if the parent recorded the setting, or the seed was only respelled"
    with scenarios {
  heap = [
    record("a", "2026-02-01", `{"tol": 1}`),
    record("b", "2026-04-01", rows: logged([3]), from: ("a", 2)),
  ]
  plan = with_defaults([
    ("2026-01-01", `{"dt": 1, "tol": 1, "seed": "7"}`),
    ("2026-03-01", `{"dt": 2, "tol": 2, "seed": 7}`),
  ])
  expect remodeled(heap, plan).ended == success("""
    2 runs became 1 experiment, 1 condition and 1 trial.

    Experiment: all runs
      Conditions:
        the only condition: 1 repeat (b)
      Every combination was run.

    Warnings:
      b inherits dt=1, but the default had become 2

    """)
}

test "a default seed is quoted as it was written, though it's compared by its value"
    with scenarios {
  heap = [
    record("a", "2026-02-01"),
    record("b", "2026-04-01", rows: logged([3]), from: ("a", 2)),
    record("c", "2026-02-01", `{"seed": 7}`),
    record("d", "2026-04-01"),
  ]
  plan = with_defaults([("2026-01-01", `{"seed": "007"}`), ("2026-03-01", `{"seed": "8"}`)])
  expect remodeled(heap, plan).ended == success("""
    4 runs became 1 experiment, 1 condition and 2 trials.

    Experiment: all runs
      Conditions:
        the only condition: 2 repeats (b, d)
      Duplicate trials:
        c shares seed 7 with b: c steps 1 to 2 (2 values)
      Every combination was run.

    Warnings:
      b inherits seed="007", but the default had become "8"

    """)
}

test "a default seed with two names is quoted in its one spelling" {
  heap = [run("a"), run("b", steps: [2], from: ("a", 1), day: 10)]
  plan = with_defaults(
    [("1970-01-01", `{"rand": "007", "seed": "007"}`), ("1970-01-11", `{"rand": "8"}`)],
    `{"renamed": {"rand": "seed"}}`,
  )
  expect reported(heap, plan).ends_with(`b inherits seed=7, but the default had become "8"` + "\n")
}
