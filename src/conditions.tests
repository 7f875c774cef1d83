import ./chains
import ./results { reported }
import ./runs { Run }
import ./samples { run }
import ./study { Study }

// Describes each condition by its repeats, and then each duplicate as "duplicate=repeat".
fn grouped(heap: [Frozen<Run>]) -> List<Text> {
  by_setup = group(chains.find_all(heap).filter_map(chain => Trial.of(chain, Study {})?.0))
  descriptions = by_setup.map((_, condition) => {
    duplicates = condition.duplicates.map(duplicate => "{duplicate.trial.id}={duplicate.of}")
    (condition.repeats.map(repeat => repeat.id).sorted() + duplicates.sorted()).join(" ")
  })

  descriptions.sorted()
}

const one = `{"seed": 1}`
const two = `{"seed": 2}`

test "a seed counts once in each condition" {
  expect grouped([run("a", one), run("b", two), run("c", one), run("d", `{"seed": 1, "n": 2}`)])
    == ["b c a=c", "d"]
}

test "the duplicate that got furthest counts, and then the newest" {
  expect grouped([run("a", one, steps: [9]), run("b", one, day: 1)]) == ["a b=a"]
  expect grouped([run("a", one, day: 1), run("b", one)]) == ["a b=a"]
}

test "branches of one run aren't independent, even with new seeds" {
  expect grouped([
    run("a", one),
    run("b", two, steps: [2], from: ("a", 1)),
    run("c", `{"seed": 3}`, steps: [2], from: ("a", 1)),
  ]) == ["c b=c"]
}

test "a seed that's reused at a resume is still reused" {
  expect grouped([
    run("a", one),
    run("b", two, steps: [2], from: ("a", 1)),
    run("c", two, steps: [2]),
  ]) == ["c b=c"]
}

test "a negative seed in quotes is still the same seed" {
  expect grouped([run("a", `{"seed": -7}`), run("b", `{"seed": "-7"}`), run("c", `{"seed": 7}`)])
    == ["b c a=b"]
}

test "a seed that an exporter turned into text isn't another repeat" {
  (seed, as_text) = each(("100000", "1e+05"), ("1772323200.5", "1772323200.5"), ("1", "None"))
  expect grouped([run("a", "\{\"seed\": \"{as_text}\"}"), run("b", "\{\"seed\": {seed}}")])
    == ["b a=b"]
}

test "an unknown seed only counts when it's alone" {
  expect grouped([run("a"), run("b")]) == ["b a=b"]
  expect grouped([run("a", one), run("b", `{"seed": ""}`)]) == ["a b=a"]
  expect grouped([run("a", one), run("b", two), run("c", steps: [9])]) == ["a b c=b"]
}

test "a resume that logged nothing doesn't cost its parent's condition a repeat" {
  heap = [
    run("a", `{"dt": 1, "seed": 1}`, steps: [1, 2, 3]),
    run("b", `{"dt": 2, "seed": 2}`, steps: [], from: ("a", 3), day: 1),
    run("c", `{"dt": 1, "seed": 2}`, steps: [1, 2, 3]),
  ]
  expect reported(heap) == """
    3 runs became 1 experiment, 1 condition and 2 trials.

    Experiment: all runs
      Conditions:
        the only condition: 2 repeats (b, c)
      Every combination was run.

    Warnings:
      b logged no measurements

    """
}

test "a resume that only replayed a step doesn't hide a rerun of its parent's seed" {
  heap = [
    run("a", `{"dt": 1, "seed": 1}`, steps: [1, 2, 3, 4, 5]),
    run("b", `{"dt": 2}`, steps: [3], from: ("a", 3), day: 1),
    run("c", `{"dt": 1, "seed": 1}`, steps: [1, 2, 3, 4, 5]),
  ]
  expect reported(heap) == """
    3 runs became 1 experiment, 1 condition and 1 trial.

    Experiment: all runs
      Conditions:
        the only condition: 1 repeat (c)
      Duplicate trials:
        b shares seed 1 with c: a steps 1 to 3 (3 values)
      Every combination was run.

    Abandoned stretches:
      a steps 4 to 5 (2 values): superseded by a resume from step 3

    Replayed stretches:
      b step 3 (1 value): not after its own checkpoint, so not used

    """
}

test "runs that differ only in an ignored setting have one condition, even if it's all of a group" {
  heap = [run("a", `{"seed": 1, "log": {"dir": "x"}}`), run("b", `{"seed": 1, "log": {}}`)]
  expect reported(heap, `{"ignore": ["log.dir"]}`)
    .starts_with("2 runs became 1 experiment, 1 condition and 1 trial.")
}

test "a seed that's a group works with the study that README.md shows" {
  heap = [
    run("a", `{"seed": {"numpy": 1, "torch": 1}}`),
    run("b", `{"seed": {"numpy": 2, "torch": 2}}`),
    run("c", `{"seed": {"numpy": 2, "torch": 3}}`),
  ]
  plan = `{"seed": "seed.numpy", "ignore": ["seed"]}`
  expect reported(heap, plan).ends_with("""
        the only condition: 2 repeats (a, c)
      Duplicate trials:
        b shares seed 2 with c: b step 1 (1 value)
      Every combination was run.

    """)
}
