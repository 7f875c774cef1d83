import ./exports { with_defaults }
import ./results { outcome_of, reported }
import ./runs { Run }
import ./samples { run }

test "the report has abandoned stretches, duplicates and missing combinations" {
  heap = [
    run("a", `{"seed": 1, "x": 1, "y": 1}`, steps: [1, 2, 3]),
    run("b", steps: [1, 2], from: ("a", 1)),
    run("c", `{"seed": 1, "x": 1, "y": 1}`, steps: [9]),
    run("d", `{"seed": 1, "x": 2, "y": 2}`),
  ]
  expect reported(heap, max_listed: 1) == """
    4 runs became 1 experiment, 2 conditions and 2 trials.

    Experiment: all runs
      Varied settings:
        x: 1 | 2
        y: 1 | 2
      Conditions:
        x=1, y=1: 1 repeat (c)
        x=2, y=2: 1 repeat (d)
      Duplicate trials:
        b shares seed 1 with c: a step 1 (1 value) + b step 2 (1 value)
      Never run (2 of 4 combinations):
        x=1, y=2
        (raise --list-missing to see the rest)

    Abandoned stretches:
      a steps 2 to 3 (2 values): superseded by a resume from step 1

    Replayed stretches:
      b step 1 (1 value): not after its own checkpoint, so not used

    """
}

test "the report has the runs that were left out, and what was assumed" {
  found = Heap {
    runs: [
      Frozen.of(Run { ..run("a").into_owned(), overwritten_count: 2 }),
      run("b"),
      run("c", steps: []),
      run("d", from: ("lost\n", 1)),
      run("e", from: ("e", 1)),
    ],
    exported_twice: ["b"],
    skipped_files: ["notes.txt"],
  }

  plan = study.parse(`{"ignore": ["hots"]}`)
  expect write(found, plan, remodel.remodel(found.runs, plan), 1) == """
    5 runs became 1 experiment, 1 condition and 1 trial.

    Experiment: all runs
      Conditions:
        the only condition: 1 repeat (b)
      Duplicate trials:
        a has no known seed, so it may repeat b: a step 1 (1 value)
      Every combination was run.

    Runs left out:
      d resumes lost\u{FFFD}, which is missing
      e resumes e, which doesn't lead back to a fresh start
      c has no measurements to import

    Warnings:
      a replaced 2 values by logging a step again
      a started with no value for seed
      b started with no value for seed
      b was exported more than once, and is used once
      notes.txt was skipped, as it isn't a .json file
      the study names hots, but no run has that setting

    """
}

test "a run that gave its trial nothing but settings is named" {
  heap = [run("a", `{"seed": 1}`, steps: []), run("b", steps: [2], from: ("a", 1))]
  expect reported(heap).ends_with("Warnings:\n  a logged no measurements\n")
}

test "a resume that logged nothing doesn't cost its parent's condition a repeat" {
  heap = [
    run("a", `{"dt": 1, "seed": 1}`, steps: [1, 2, 3]),
    run("b", `{"dt": 2, "seed": 2}`, steps: [], from: ("a", 3), day: 1),
    run("c", `{"dt": 1, "seed": 2}`, steps: [1, 2, 3]),
  ]
  expect reported(heap) == """
    3 runs became 1 experiment, 1 condition and 2 trials.

    Experiment: all runs
      Conditions:
        the only condition: 2 repeats (b, c)
      Every combination was run.

    Warnings:
      b logged no measurements

    """
}

test "a resume that only replayed a step doesn't hide a rerun of its parent's seed" {
  heap = [
    run("a", `{"dt": 1, "seed": 1}`, steps: [1, 2, 3, 4, 5]),
    run("b", `{"dt": 2}`, steps: [3], from: ("a", 3), day: 1),
    run("c", `{"dt": 1, "seed": 1}`, steps: [1, 2, 3, 4, 5]),
  ]
  expect reported(heap) == """
    3 runs became 1 experiment, 1 condition and 1 trial.

    Experiment: all runs
      Conditions:
        the only condition: 1 repeat (c)
      Duplicate trials:
        b shares seed 1 with c: a steps 1 to 3 (3 values)
      Every combination was run.

    Abandoned stretches:
      a steps 4 to 5 (2 values): superseded by a resume from step 3

    Replayed stretches:
      b step 3 (1 value): not after its own checkpoint, so not used

    """
}

test "a combination that was never run to the end names the repeats that began with it" {
  heap = [
    run("a", `{"dt": 1, "g": 1, "seed": 1}`, steps: [1, 2, 3]),
    run("b", `{"dt": 2}`, steps: [3], from: ("a", 2), day: 1),
    run("c", `{"dt": 1, "g": 2, "seed": 1}`, steps: [1, 2, 3]),
    run("d", `{"dt": 1, "g": 1, "seed": 2}`, steps: [1, 2]),
    run("e", `{"dt": 2}`, steps: [3], from: ("d", 2), day: 1),
  ]
  expect reported(heap) == """
    5 runs became 1 experiment, 2 conditions and 3 trials.

    Experiment: all runs
      Varied settings:
        dt: 1 | 1 then 2 after step 2
        g: 1 | 2
      Conditions:
        dt=1, g=2: 1 repeat (c)
        dt=1 then 2 after step 2, g=1: 2 repeats (b, e)
      Never run (2 of 4 combinations):
        dt=1, g=1 (begun by b, e)
        dt=1 then 2 after step 2, g=2

    Abandoned stretches:
      a step 3 (1 value): superseded by a resume from step 2

    """
}

test "the list of what was never run ends by saying that an orphan may have run some" {
  heap = [
    run("a", `{"dt": 1, "g": 1, "seed": 1}`),
    run("b", `{"dt": 2, "g": 2, "seed": 1}`),
    run("c", `{"dt": 1, "g": 2, "seed": 1}`, steps: [6], from: ("lost", 5), day: 1),
  ]
  expect reported(heap, max_listed: 1) == """
    3 runs became 1 experiment, 2 conditions and 2 trials.

    Experiment: all runs
      Varied settings:
        dt: 1 | 2
        g: 1 | 2
      Conditions:
        dt=1, g=1: 1 repeat (a)
        dt=2, g=2: 1 repeat (b)
      Never run (2 of 4 combinations):
        dt=1, g=2
        (raise --list-missing to see the rest)
        (an orphaned resume may have run some of these)

    Runs left out:
      c resumes lost, which is missing

    """
}

test "a combination is begun by repeats of any condition, and not by their duplicates" {
  heap = [
    run("a", `{"dt": 1, "seed": 1}`),
    run("z", `{"dt": 2}`, steps: [2], from: ("a", 1)),
    run("y", `{"dt": 2}`, steps: [2], from: ("a", 1)),
    run("x", `{"dt": 3}`, steps: [2], from: ("a", 1)),
    run("b", `{"dt": 1, "g": 2, "seed": 1}`),
  ]
  expect reported(heap).contains("\n    dt=1, g=(unset) (begun by x, z)\n")
}

test "an orphan gets its line under every experiment's list, and only under a list" {
  tried: List<Text> = [
    `{"m": 1, "x": 1, "y": 1}`,
    `{"m": 1, "x": 2, "y": 2}`,
    `{"m": 2, "x": 1, "y": 1}`,
    `{"m": 2, "x": 2, "y": 2}`,
    `{"m": 3}`,
  ]
  heap = List.filled_by(tried.size, at => run("r{at}", tried[at])) + [run("s", from: ("s", 1))]
  printed = reported(heap, `{"split_by": ["m"]}`, each(0, 50))
  expect printed.count("\n    (an orphaned resume may have run some of these)\n\nExperiment") == 2
  expect printed.contains("  Every combination was run.\n\nRuns left out")
}

test "every level is listed, and conditions are in the grid's order" {
  heap = [run("a", `{"x": 10, "y": 1}`), run("b", `{"x": 9, "y": 2}`), run("c", `{"x": 9, "y": 3}`)]
  expect reported(heap).contains("""
        x: 9 | 10
        y: 1 | 2 | 3
      Conditions:
        x=9, y=2: 1 repeat (b)
        x=9, y=3: 1 repeat (c)
        x=10, y=1: 1 repeat (a)
    """)
}

test "every repeat of a condition is listed" {
  heap = List.filled_by(4, at => run("r{at}", "\{\"seed\": {at}}"))
  expect reported(heap).contains("the only condition: 4 repeats (r0, r1, r2, r3)\n")
}

test "runs that differ only in an ignored setting have one condition, even if it's all of a group" {
  heap = [run("a", `{"seed": 1, "log": {"dir": "x"}}`), run("b", `{"seed": 1, "log": {}}`)]
  expect reported(heap, `{"ignore": ["log.dir"]}`)
    .starts_with("2 runs became 1 experiment, 1 condition and 1 trial.")
}

test "a seed that's a group works with the study that README.md shows" {
  heap = [
    run("a", `{"seed": {"numpy": 1, "torch": 1}}`),
    run("b", `{"seed": {"numpy": 2, "torch": 2}}`),
    run("c", `{"seed": {"numpy": 2, "torch": 3}}`),
  ]
  plan = `{"seed": "seed.numpy", "ignore": ["seed"]}`
  expect reported(heap, plan).ends_with("""
        the only condition: 2 repeats (a, c)
      Duplicate trials:
        b shares seed 2 with c: b step 1 (1 value)
      Every combination was run.

    """)
}

test "a name in the study gets a warning unless a run or a default has it" {
  plan = with_defaults(
    [("1970-01-01", `{"dt": 1}`)],
    `{"split_by": ["m", "dt"], "linked": [["n", "grid"]]}`,
  )
  expect reported([run("a", `{"seed": 1, "grid": {"x": 1}}`)], plan).ends_with("""
    Warnings:
      the study names m, but no run has that setting
      the study names n, but no run has that setting

    """)
}

test "defaults that have both n and n.iter get a warning" {
  plan = with_defaults([("1970-01-01", `{"n": 3, "n.iter": 1}`), ("1970-01-11", `{"n.iter": 2}`)])
  heap = [run("a", `{"seed": 1, "n": 5}`), run("b", `{"seed": 2, "n": 5}`, day: 10)]
  expect reported(heap, plan).contains("Warnings:\n  n is both a setting and a group")
}

test "runs that record n, under different defaults for n.iter, aren't repeats" {
  plan = with_defaults([("1970-01-01", `{"n.iter": 1000}`), ("1970-01-11", `{"n.iter": 5000}`)])
  heap = [run("a", `{"n": 50, "seed": 1}`), run("b", `{"n": 50, "seed": 2}`, day: 10)]
  expect reported(heap, plan) == """
    2 runs became 1 experiment, 2 conditions and 2 trials.

    Experiment: all runs
      Varied settings:
        n.iter: 1000 | 5000
      Conditions:
        n.iter=1000: 1 repeat (a)
        n.iter=5000: 1 repeat (b)
      Every combination was run.

    Warnings:
      n is both a setting and a group, so check its defaults

    """
}

test "a resume that records n.iter keeps its parent's n, so a reused seed counts once" {
  both = `{"n": 50, "n.iter": 10, "seed": 1}`
  heap = [
    run("a", both, steps: [1, 2]),
    run("b", `{"n.iter": 10}`, steps: [3], from: ("a", 2), day: 1),
    run("c", both, steps: [1, 2, 3]),
  ]
  expect reported(heap) == """
    3 runs became 1 experiment, 1 condition and 1 trial.

    Experiment: all runs
      Conditions:
        the only condition: 1 repeat (b)
      Duplicate trials:
        c shares seed 1 with b: c steps 1 to 3 (3 values)
      Every combination was run.

    Warnings:
      n is both a setting and a group, so check its defaults

    """
}

test "null or false and a group of its name still replace each other" {
  plan = with_defaults([
    ("1970-01-01", `{"augment": {"crop": 4}, "schedule": {"decay": 0.5}, "clip": false}`),
    ("1970-01-11", `{"augment": {"crop": 8}, "schedule": {"decay": 0.9}, "clip": null}`),
  ])
  recorded = `{"augment": false, "schedule": null, "clip": {"norm": 1}, "seed": `
  heap = [run("a", recorded + "1}"), run("b", recorded + "2}", day: 10)]
  expect reported(heap, plan) == """
    2 runs became 1 experiment, 1 condition and 2 trials.

    Experiment: all runs
      Conditions:
        the only condition: 2 repeats (a, b)
      Every combination was run.

    """
}

table Dotted | text: Str {
  n          | "n"
  next       | "next"
  n_iter     | "n.iter"
  n_iter_max | "n.iter.max"
}

type DottedSettings = Map<Dotted, Plain>

table Plain | json: Str | is_off: Bool {
  null      | `null`    | true
  no        | `false`   | true
  yes       | `true`    | false
  zero      | `0`       | false
  blank     | `""`      | false
}

fn dotted_json(given: DottedSettings) -> Text {
  "\{{given.map((name, value) => "\"{name.text}\": {value.json}").join(", ")}}"
}

fn Dotted.is_member_of(self, group: Dotted) -> Bool { @text.starts_with("{group.text}.") }

test "only null and false replace a group, and any name that's both gets a warning" (
  recorded: DottedSettings,
  defaulted: DottedSettings,
) {
  var filled = copy recorded
  for name, value in defaulted {
    is_replaced = recorded.any((own, own_value) => {
      own == name
        or (own_value.is_off and name.is_member_of(own))
        or (value.is_off and own.is_member_of(name))
    })

    if not is_replaced { filled[name] = value }
  }

  plan = with_defaults([("1970-01-01", dotted_json(defaulted))])
  heap = [run("a", dotted_json(recorded))]
  setup = outcome_of(heap, plan).experiments[0].conditions[0].setup
  printed = reported(heap, plan)
  for name in Dotted.all {
    expect setup.schedule(name.text).initial?.json == filled.get(name)?.json
    has_clash = [recorded, defaulted, filled].any(given => {
      given.has(name) and given.any((other, _) => other.is_member_of(name))
    })

    expect printed.contains("  {name.text} is both a setting and a group, so check its defaults\n")
      == has_clash
  }
}

// The report's warnings when the defaults change on day 10, between a run and its two resumes.
fn warnings_after_change(earlier: Str, later: Str, recorded: Str = `{}`) -> Text? {
  plan = with_defaults([("1970-01-01", earlier), ("1970-01-11", later)])
  heap = [
    run("a", `{"seed": 1}`),
    run("b", steps: [2], from: ("a", 1), day: 9),
    run("c", recorded, steps: [3], from: ("b", 2), day: 10),
  ]
  copy try reported(heap, plan).cut_text("Warnings:").1?.trim()
}

test "the report says when a resume inherits a default that has since changed" {
  expect warnings_after_change(`{"dt": 1}`, `{"dt": 2}`)
    == "c inherits dt=1, but the default had become 2"
}

test "it says so when the default is the seed's" {
  plan = with_defaults([("1970-01-01", `{"seed": 1}`), ("1970-01-11", `{"seed": 2}`)])
  heap = [run("a"), run("b", steps: [2], from: ("a", 1), day: 10), run("c", day: 10)]
  expect reported(heap, plan)
    .ends_with("Warnings:\n  b inherits seed=1, but the default had become 2\n")
}

test "it says so too when the default changed between null and a group" {
  expect warnings_after_change(`{"grid": null}`, `{"grid": {"n": 4}}`)
    == "c inherits grid.n=(unset), but the default had become 4"
  expect warnings_after_change(`{"grid": {"n": 4}}`, `{"grid": null}`)
    == "c inherits grid=(unset), but the default had become null"
}

test "it doesn't if the default is the same, or the resume recorded the setting" {
  expect warnings_after_change(`{"dt": 1}`, `{"dt": 1.0}`) is none
  expect warnings_after_change(`{"dt": 1}`, `{"dt": 2}`, `{"dt": 1}`) is none
  expect warnings_after_change(`{"grid": {"n": 1}}`, `{"grid": {"n": 2}}`, `{"grid": null}`) is none
}
