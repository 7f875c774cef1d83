import server/scenarios
import ./commands { remodeled }
import ./exports { logged, record }
import ./results { reported }
import ./runs { Run }
import ./samples { run }

test "the report has abandoned stretches, duplicates and missing combinations" {
  heap = [
    run("a", `{"seed": 1, "x": 1, "y": 1}`, steps: [1, 2, 3]),
    run("b", steps: [1, 2], from: ("a", 1)),
    run("c", `{"seed": 1, "x": 1, "y": 1}`, steps: [9]),
    run("d", `{"seed": 1, "x": 2, "y": 2}`),
  ]
  expect reported(heap, max_listed: 1) == """
    4 runs became 1 experiment, 2 conditions and 2 trials.

    Experiment: all runs
      Varied settings:
        x: 1 | 2
        y: 1 | 2
      Conditions:
        x=1, y=1: 1 repeat (c)
        x=2, y=2: 1 repeat (d)
      Duplicate trials:
        b shares seed 1 with c: a step 1 (1 value) + b step 2 (1 value)
      Never run (2 of 4 combinations):
        x=1, y=2
        (raise --list-missing to see the rest)

    Abandoned stretches:
      a steps 2 to 3 (2 values): superseded by a resume from step 1

    Replayed stretches:
      b step 1 (1 value): not after its own checkpoint, so not used

    """
}

test "the report has the runs that were left out, and what was assumed" {
  found = Heap {
    runs: [
      Frozen.of(Run { ..run("a").into_owned(), overwritten_count: 2 }),
      run("b"),
      run("c", steps: []),
      run("d", from: ("lost\n", 1)),
      run("e", from: ("e", 1)),
    ],
    exported_twice: ["b"],
    skipped_files: ["notes.txt"],
  }

  plan = study.parse(`{"ignore": ["hots"]}`)
  expect write(found, plan, remodel.remodel(found.runs, plan), 1) == """
    5 runs became 1 experiment, 1 condition and 1 trial.

    Experiment: all runs
      Conditions:
        the only condition: 1 repeat (b)
      Duplicate trials:
        a has no known seed, so it may repeat b: a step 1 (1 value)
      Every combination was run.

    Runs left out:
      d resumes lost\u{FFFD}, which is missing
      e resumes e, which doesn't lead back to a fresh start
      c has no measurements to import

    Warnings:
      a replaced 2 values by logging a step again
      a started with no value for seed
      b started with no value for seed
      b was exported more than once, and is used once
      notes.txt was skipped, as it isn't a .json file
      the study names hots, but no run has that setting

    """
}

test "the report is whole when a circle of resumes gives exit code 1" with scenarios {
  rows = `{"step": 1, "loss": 1}, {"step": 1, "loss": NaN}, {"step": 2, "loss": null}`
  heap = [
    record("a", given: `{"seed": 1}`, rows: rows),
    record("b", given: `{"seed": "None"}`, rows: logged([1, 2, 3])),
    record("c", given: `{"seed": 2}`, rows: ""),
    record("d", rows: logged([3]), from: ("e", 2)),
    record("e", rows: logged([3]), from: ("d", 2)),
  ]
  ended = remodeled(heap, `{}`).ended
  expect ended.exit_code == 1
  expect ended.stdout == """
    5 runs became 1 experiment, 1 condition and 1 trial.

    Experiment: all runs
      Conditions:
        the only condition: 1 repeat (a)
      Duplicate trials:
        b has no known seed, so it may repeat a: b steps 1 to 3 (3 values)
      Every combination was run.

    Runs left out:
      d resumes e, which doesn't lead back to a fresh start
      e resumes d, which doesn't lead back to a fresh start
      c has no measurements to import

    Warnings:
      a replaced 1 value by logging a step again
      b started with no value for seed

    """
}

test "a combination that was never run to the end names the repeats that began with it" {
  heap = [
    run("a", `{"dt": 1, "g": 1, "seed": 1}`, steps: [1, 2, 3]),
    run("b", `{"dt": 2}`, steps: [3], from: ("a", 2), day: 1),
    run("c", `{"dt": 1, "g": 2, "seed": 1}`, steps: [1, 2, 3]),
    run("d", `{"dt": 1, "g": 1, "seed": 2}`, steps: [1, 2]),
    run("e", `{"dt": 2}`, steps: [3], from: ("d", 2), day: 1),
  ]
  expect reported(heap) == """
    5 runs became 1 experiment, 2 conditions and 3 trials.

    Experiment: all runs
      Varied settings:
        dt: 1 | 1 then 2 after step 2
        g: 1 | 2
      Conditions:
        dt=1, g=2: 1 repeat (c)
        dt=1 then 2 after step 2, g=1: 2 repeats (b, e)
      Never run (2 of 4 combinations):
        dt=1, g=1 (begun by b, e)
        dt=1 then 2 after step 2, g=2

    Abandoned stretches:
      a step 3 (1 value): superseded by a resume from step 2

    """
}

test "the list of what was never run ends by saying that an orphan may have run some" {
  heap = [
    run("a", `{"dt": 1, "g": 1, "seed": 1}`),
    run("b", `{"dt": 2, "g": 2, "seed": 1}`),
    run("c", `{"dt": 1, "g": 2, "seed": 1}`, steps: [6], from: ("lost", 5), day: 1),
  ]
  expect reported(heap, max_listed: 1) == """
    3 runs became 1 experiment, 2 conditions and 2 trials.

    Experiment: all runs
      Varied settings:
        dt: 1 | 2
        g: 1 | 2
      Conditions:
        dt=1, g=1: 1 repeat (a)
        dt=2, g=2: 1 repeat (b)
      Never run (2 of 4 combinations):
        dt=1, g=2
        (raise --list-missing to see the rest)
        (an orphaned resume may have run some of these)

    Runs left out:
      c resumes lost, which is missing

    """
}

test "a combination is begun by repeats of any condition, and not by their duplicates" {
  heap = [
    run("a", `{"dt": 1, "seed": 1}`),
    run("z", `{"dt": 2}`, steps: [2], from: ("a", 1)),
    run("y", `{"dt": 2}`, steps: [2], from: ("a", 1)),
    run("x", `{"dt": 3}`, steps: [2], from: ("a", 1)),
    run("b", `{"dt": 1, "g": 2, "seed": 1}`),
  ]
  expect reported(heap).contains("\n    dt=1, g=(unset) (begun by x, z)\n")
}

test "an orphan gets its line under every experiment's list, and only under a list" {
  tried: List<Text> = [
    `{"m": 1, "x": 1, "y": 1}`,
    `{"m": 1, "x": 2, "y": 2}`,
    `{"m": 2, "x": 1, "y": 1}`,
    `{"m": 2, "x": 2, "y": 2}`,
    `{"m": 3}`,
  ]
  heap = List.filled_by(tried.size, at => run("r{at}", tried[at])) + [run("s", from: ("s", 1))]
  printed = reported(heap, `{"split_by": ["m"]}`, each(0, 50))
  expect printed.count("\n    (an orphaned resume may have run some of these)\n\nExperiment") == 2
  expect printed.contains("  Every combination was run.\n\nRuns left out")
}

test "every level is listed, and conditions are in the grid's order" {
  heap = [run("a", `{"x": 10, "y": 1}`), run("b", `{"x": 9, "y": 2}`), run("c", `{"x": 9, "y": 3}`)]
  expect reported(heap).contains("""
        x: 9 | 10
        y: 1 | 2 | 3
      Conditions:
        x=9, y=2: 1 repeat (b)
        x=9, y=3: 1 repeat (c)
        x=10, y=1: 1 repeat (a)
    """)
}

test "every repeat of a condition is listed" {
  heap = List.filled_by(4, at => run("r{at}", "\{\"seed\": {at}}"))
  expect reported(heap).contains("the only condition: 4 repeats (r0, r1, r2, r3)\n")
}
