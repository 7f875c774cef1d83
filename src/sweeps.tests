import ./exports { with_defaults }
import ./results { outcome_of, reported }
import ./runs { Run }
import ./samples { run }

// Each experiment's name, and the ids of its repeats.
fn members(heap: [Frozen<Run>], plan: Str) -> List<Text> {
  outcome_of(heap, plan).experiments.map(experiment => {
    repeats = experiment.conditions.flat_map(condition => condition.repeats)
    "{experiment.name}: {repeats.map(repeat => repeat.id).sorted().join(" ")}"
  })
}

// A study with one sweep, s, around the trial a.
fn around_a(more: Str) -> Text { `{"sweeps": [{"name": "s", "around": "a", ` + more + `}]}` }

test "a name in vary covers its group, and every other setting must be the baseline's" {
  heap = [
    run("a", `{"grid": {"n": 1}, "dt": 1, "seed": 1}`),
    run("b", `{"grid": {"n": 2, "k": 3}, "dt": 1.0, "seed": 2}`),
    run("c", `{"grid": null, "dt": 1}`),
    run("d", `{"grid": {"n": 2}, "dt": 2}`),
    run("e", `{"grid": {"n": 2}}`),
    run("f", `{"grid": {"n": 2}, "dt": 1, "gridded": true}`),
  ]
  expect members(heap, around_a(`"vary": ["grid"]`)) == ["s: a b c", "other runs: d e f"]
  expect members(heap, around_a(`"vary": ["grid.n", "grid.k"]`))
    == ["s: a b", "other runs: c d e f"]
}

test "a sweep only takes a condition that has the baseline's changes" {
  heap = [
    run("a0", `{"n": 1, "bath": true}`),
    run("a", `{"bath": false}`, steps: [2], from: ("a0", 1)),
    run("b0", `{"n": 2, "bath": true}`),
    run("b", `{"n": 3, "bath": false}`, steps: [2], from: ("b0", 1)),
    run("c0", `{"n": 2, "bath": true}`),
    run("c", `{"bath": false}`, steps: [3], from: ("c0", 2)),
    run("d", `{"n": 2, "bath": true}`),
  ]
  expect members(heap, around_a(`"vary": ["n"]`)) == ["s: a b", "other runs: c d"]
}

test "sweeps come first in the study's order, and the rest are split as ever" {
  heap = [run("a", `{"m": 1}`), run("b", `{"m": 2}`), run("c", `{"m": 3}`), run("d")]
  listed = `"sweeps": [{"name": "z", "around": "a"}, {"name": "m=1", "around": "b"}]`
  expect members(heap, "\{{listed}}") == ["z: a", "m=1: b", "other runs: c d"]
  expect members(heap, "\{{listed}, \"split_by\": [\"m\"]}")
    == ["z: a", "m=1: b", "m=3: c", "other runs: d"]
  expect members(heap, `{"sweeps": []}`) == ["all runs: a b c d"]
}

test "a duplicate may be the baseline" {
  heap = [run("a", `{"seed": 1}`), run("b", `{"seed": 1}`, steps: [1, 2])]
  expect members(heap, around_a(`"vary": []`)) == ["s: b"]
}

test "a sweep may be called other runs if there are none" {
  expect members([run("a")], `{"sweeps": [{"name": "other runs", "around": "a"}]}`)
    == ["other runs: a"]
}

test "a name in vary that no run has gets a warning" {
  expect reported([run("a", `{"grid.n": 1, "seed": 1}`)], around_a(`"vary": ["grid", "typo"]`))
    .ends_with("Warnings:\n  the study names typo, but no run has that setting\n")
}

test "a condition that several sweeps take is reported in each, and counted once" {
  heap = [
    run("a", `{"dt": 1, "g": 1, "n": 8, "seed": 1}`, steps: [1, 2]),
    run("b", `{"dt": 1, "g": 1, "n": 8, "seed": 1}`),
    run("c", `{"dt": 2, "g": 1, "n": 8, "seed": 1}`),
    run("d", `{"dt": 1, "g": 2, "n": 8, "seed": 1}`),
    run("e", `{"dt": 1, "g": 1, "n": 16, "seed": 1}`),
    run("f", `{"dt": 2, "g": 1, "n": 16, "seed": 1}`),
  ]
  plan = `{"sweeps": [{"name": "step", "around": "a", "vary": ["dt", "g"]},`
    + ` {"name": "size", "around": "b", "vary": ["n"]}, {"name": "base", "around": "a"}]}`
  expect reported(heap, plan) == """
    6 runs became 4 experiments, 5 conditions and 5 trials.

    Experiment: step
      Varied settings:
        dt: 1 | 2
        g: 1 | 2
      Conditions:
        dt=1, g=1: 1 repeat (a), also in size, base
        dt=1, g=2: 1 repeat (d)
        dt=2, g=1: 1 repeat (c)
      Duplicate trials:
        b shares seed 1 with a: b step 1 (1 value)
      Never run (1 of 4 combinations):
        dt=2, g=2

    Experiment: size
      Varied settings:
        n: 8 | 16
      Conditions:
        n=8: 1 repeat (a), also in step, base
        n=16: 1 repeat (e)
      Duplicate trials:
        b shares seed 1 with a: b step 1 (1 value)
      Every combination was run.

    Experiment: base
      Conditions:
        the only condition: 1 repeat (a), also in step, size
      Duplicate trials:
        b shares seed 1 with a: b step 1 (1 value)
      Every combination was run.

    Experiment: other runs
      Conditions:
        the only condition: 1 repeat (f)
      Every combination was run.

    """
}

test "each listed value is a level, and its setting isn't linked" {
  heap = [
    run("a", `{"dt": 0.01, "g": 1, "seed": 1}`),
    run("b", `{"dt": 0.02, "g": 2, "seed": 1}`),
    run("c", `{"dt": 0.5, "g": 1, "seed": 1}`),
  ]
  plan = `{"linked": [["dt", "g"]],`
    + ` "sweeps": [{"name": "step", "around": "a", "vary": ["dt", "g"], "values": {"dt": [0.04, 2e-2]}}]}`
  expect reported(heap, plan) == """
    3 runs became 2 experiments, 3 conditions and 3 trials.

    Experiment: step
      Varied settings:
        dt: 0.01 | 0.02 | 0.04
        g: 1 | 2
      Conditions:
        dt=0.01, g=1: 1 repeat (a)
        dt=0.02, g=2: 1 repeat (b)
      Never run (4 of 6 combinations):
        dt=0.01, g=2
        dt=0.02, g=1
        dt=0.04, g=1
        dt=0.04, g=2

    Experiment: other runs
      Conditions:
        the only condition: 1 repeat (c)
      Every combination was run.

    """
}

test "a listed setting has a listed value throughout, or is as the baseline has it" {
  heap = [
    run("a0", `{"dt": 1, "n": 1}`),
    run("a", `{"dt": 2}`, steps: [2], from: ("a0", 1)),
    run("b0", `{"dt": 1, "n": 2}`),
    run("b", `{"dt": 2}`, steps: [2], from: ("b0", 1)),
    run("c0", `{"dt": 2, "n": 1}`),
    run("c", `{"dt": 1}`, steps: [2], from: ("c0", 1)),
    run("d", `{"dt": 2, "n": 1}`),
    run("e", `{"dt": "2", "n": 1}`),
    run("f", `{"n": 1}`),
    run("g", `{"dt": null, "n": 1}`),
  ]
  expect members(heap, around_a(`"vary": ["dt", "n"], "values": {"dt": [1, 2.0, null]}`))
    == ["s: a b d g", "other runs: c e f"]
}

test "a setting that only lists the baseline's value isn't varied" {
  expect reported([run("a", `{"dt": 1, "seed": 1}`)], around_a(`"values": {"dt": [1, 1.0]}`))
    .ends_with(
      "s\n  Conditions:\n    the only condition: 1 repeat (a)\n  Every combination was run.\n"
    )
}

test "a name in values doesn't cover its group, and has its levels even if no run has it" {
  heap = [run("a", `{"grid.n": 1, "seed": 1}`), run("b", `{"grid.n": 2, "seed": 1}`)]
  plan = around_a(`"values": {"grid": [[8], {}]}`)
  expect members(heap, plan) == ["s: a", "other runs: b"]
  expect reported(heap, plan).contains("(2 of 3 combinations):\n    grid=[8]\n    grid=\{}\n")
  expect reported(heap, plan).ends_with("the study names grid, but no run has that setting\n")
}

test "a listed empty group was run by a run that has it, even if it's as good as unset" {
  heap = [run("a", `{"log": false, "seed": 1}`), run("b", `{"log": {}, "seed": 1}`)]
  plan =
    `{"ignore": ["log.dir"], "sweeps": [{"name": "s", "around": "a", "values": {"log": [{}]}}]}`
  expect members(heap, plan) == ["s: a b"]
  expect not reported(heap, plan).contains("Never run")
}

test "a combination counts as run if a sweep ran it with the experiment's other settings" {
  heap = [
    run("a", `{"dt": 1, "g": 1, "m": "x", "seed": 1}`),
    run("b", `{"dt": 1, "g": 2, "m": "x", "seed": 1}`),
    run("c", `{"dt": 2, "g": 1, "m": "x", "seed": 1}`),
    run("d", `{"dt": 2, "g": 2, "m": "y", "seed": 1}`),
  ]
  plan = `{"sweeps": [{"name": "first", "around": "a"}, {"name": "last", "around": "d"}]}`
  expect reported(heap, plan) == """
    4 runs became 3 experiments, 4 conditions and 4 trials.

    Experiment: first
      Conditions:
        the only condition: 1 repeat (a)
      Every combination was run.

    Experiment: last
      Conditions:
        the only condition: 1 repeat (d)
      Every combination was run.

    Experiment: other runs
      Varied settings:
        dt: 1 | 2
        g: 1 | 2
      Conditions:
        dt=1, g=2: 1 repeat (b)
        dt=2, g=1: 1 repeat (c)
      Never run (1 of 4 combinations):
        dt=2, g=2

    """
}

test "a sweep's condition fills one hole, however many take it, and none if it's off the grid" {
  heap = [
    run("a", `{"x": 1, "y": 1, "z": 2, "seed": 1}`),
    run("b", `{"x": 1, "y": 1, "z": 3, "seed": 1}`),  // Only the sweeps have this level.
    run("c", `{"x": 1, "y": 2, "z": 1, "seed": 1}`),  // Only a sweep has this linked pair.
    run("d", `{"x": 1, "y": 1, "z": 1, "seed": 1}`),
    run("e", `{"x": 2, "y": 2, "z": 2, "seed": 1}`),
  ]
  plan = `{"linked": [["x", "y"]], "sweeps": [{"name": "s", "around": "a", "values": {"z": [3]}},`
    + ` {"name": "t", "around": "a"}, {"name": "u", "around": "c"}]}`
  expect reported(heap, plan).ends_with("Never run (1 of 4 combinations):\n    x=2, y=2, z=1\n")
}

test "a sweep's combination is begun by a repeat that left the sweep" {
  heap = [
    run("a", `{"dt": 1, "seed": 1}`, steps: [1, 2]),
    run("b", `{"dt": 2, "seed": 1}`, steps: [1, 2]),
    run("c", `{"length": 4}`, steps: [3, 4], from: ("b", 2)),
    run("d", `{"dt": 4, "seed": 1}`, steps: [1, 2], day: 90),
    run("o", `{}`, steps: [5], from: ("gone", 4)),
  ]
  plan = with_defaults(
    [("1970-01-01", `{"length": 2, "tol": 0.1}`), ("1970-03-01", `{"tol": 0.01}`)],
    `{"sweeps": [{"name": "step", "around": "a", "values": {"dt": [1, 2, 4]}}]}`,
  )
  expect reported(heap, plan) == """
    5 runs became 2 experiments, 3 conditions and 3 trials.

    Experiment: step
      Varied settings:
        dt: 1 | 2 | 4
      Conditions:
        dt=1: 1 repeat (a)
      Never run (2 of 3 combinations):
        dt=2 (begun by c)
        dt=4
        (an orphaned resume may have run some of these)

    Experiment: other runs
      Varied settings:
        dt: 2 | 4
        length: 2 | 2 then 4 after step 2
        tol: 0.01 | 0.1
      Conditions:
        dt=2, length=2 then 4 after step 2, tol=0.1: 1 repeat (c)
        dt=4, length=2, tol=0.01: 1 repeat (d)
      Never run (6 of 8 combinations):
        dt=2, length=2, tol=0.01
        dt=2, length=2, tol=0.1 (begun by c)
        dt=2, length=2 then 4 after step 2, tol=0.01
        dt=4, length=2, tol=0.1
        dt=4, length=2 then 4 after step 2, tol=0.01
        dt=4, length=2 then 4 after step 2, tol=0.1
        (an orphaned resume may have run some of these)

    Runs left out:
      o resumes gone, which is missing

    """
}

test "it's begun by a repeat that has the sweep's starting values, but not its changes" {
  heap = [
    run("a", `{"grid": {"n": 1}, "bath": true, "m": "x", "seed": 1}`),
    run("a2", `{"bath": false}`, steps: [2], from: ("a", 1)),
    run("b", `{"grid": {"n": 2, "k": 3}, "bath": true, "m": "x", "seed": 1}`),
    run("b2", `{"bath": false}`, steps: [2], from: ("b", 1)),
    run("c", `{"grid": {"n": 2}, "bath": true, "m": "x", "seed": 1}`, steps: [1, 2]),
    run("d", `{"grid": {"n": 1}, "bath": true, "m": "y", "seed": 1}`, steps: [1, 2]),
  ]
  plan = `{"split_by": ["m"],`
    + ` "sweeps": [{"name": "quench", "around": "a2", "vary": ["grid", "typo"]}]}`
  expect reported(heap, plan) == """
    6 runs became 3 experiments, 4 conditions and 4 trials.

    Experiment: quench
      Varied settings:
        grid.k: 3 | (unset)
        grid.n: 1 | 2
      Conditions:
        grid.k=3, grid.n=2: 1 repeat (b2)
        grid.k=(unset), grid.n=1: 1 repeat (a2)
      Never run (2 of 4 combinations):
        grid.k=3, grid.n=1
        grid.k=(unset), grid.n=2 (begun by c)

    Experiment: m="x"
      Conditions:
        the only condition: 1 repeat (c)
      Every combination was run.

    Experiment: m="y"
      Conditions:
        the only condition: 1 repeat (d)
      Every combination was run.

    Warnings:
      the study names typo, but no run has that setting

    """
}

test "a sweep lists the conditions that are short of finished repeats" {
  heap = [
    run("a", `{"dt": 1, "seed": 1}`, steps: [10]),
    run("b", `{"dt": 1, "seed": 2}`, steps: [5]),
    run("c", `{}`, steps: [10], from: ("b", 5)),
    run("d", `{"dt": 2, "seed": 1}`, steps: [9]),
    run("e", `{"dt": 2, "seed": 2}`, steps: [2]),
    run("f", `{"dt": 2, "seed": 3}`, steps: [10]),
    run("g", `{"dt": 3, "seed": 1}`, steps: [10]),
    run("h", `{"dt": 3, "seed": 1}`, steps: [10]),
    run("i", `{"dt": 4}`, steps: [10]),
  ]
  plan = `{"sweeps": [{"name": "step", "around": "c", "vary": ["dt"], "repeats": 2, "until": 10},`
    + ` {"name": "pilot", "around": "i", "values": {"dt": [2]}, "until": 11}]}`
  expect reported(heap, plan) == """
    9 runs became 2 experiments, 4 conditions and 7 trials.

    Experiment: step
      Varied settings:
        dt: 1 | 2 | 3 | 4
      Conditions:
        dt=1: 2 repeats (a, c)
        dt=2: 3 repeats (d, e, f), also in pilot
        dt=3: 1 repeat (h)
        dt=4: 1 repeat (i), also in pilot
      Duplicate trials:
        g shares seed 1 with h: g step 10 (1 value)
      Short of repeats:
        dt=2: needs 1 more (d stopped at step 9, e stopped at step 2)
        dt=3: needs 1 more
        dt=4: needs 2 more
      Every combination was run.

    Experiment: pilot
      Varied settings:
        dt: 2 | 4
      Conditions:
        dt=2: 3 repeats (d, e, f), also in step
        dt=4: 1 repeat (i), also in step
      Short of repeats:
        dt=2: needs 1 more (d stopped at step 9, e stopped at step 2, f stopped at step 10)
        dt=4: needs 1 more (i stopped at step 10)
      Every combination was run.

    Warnings:
      i started with no value for seed

    """
}

test "a condition isn't short if it has enough finished repeats, whatever its others did" {
  heap = [
    run("a", `{"seed": 1}`, steps: [5]),
    run("b", `{"seed": 2}`, steps: [6]),
    run("c", `{"seed": 3}`, steps: [4]),
  ]
  plan = around_a(each(`"until": 5`, `"until": 5, "repeats": 2`, `"until": -1, "repeats": 3`))
  expect not reported(heap, plan).contains("Short of repeats")
}

test "a repeat with an unknown seed counts if only one is wanted" {
  expect not reported([run("a")], around_a(`"repeats": 1, "until": 1`)).contains("Short of repeats")
}

test "a resume that logged nothing doesn't finish a repeat" {
  heap = [run("a0", `{"seed": 1}`, steps: [2, 9]), run("a", steps: [], from: ("a0", 5))]
  expect reported(heap, around_a(`"until": 5`)).contains("needs 1 more (a stopped at step 2)\n")
}
