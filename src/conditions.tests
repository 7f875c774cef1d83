import ./chains
import ./runs { Run }
import ./samples { run }
import ./study { Study }

// Describes each condition by its repeats, and then each duplicate as "duplicate=repeat".
fn grouped(heap: [Frozen<Run>]) -> List<Text> {
  by_setup = group(chains.find_all(heap).filter_map(chain => Trial.of(chain, Study {})))
  descriptions = by_setup.map((_, condition) => {
    duplicates = condition.duplicates.map(duplicate => "{duplicate.trial.id}={duplicate.of}")
    (condition.repeats.map(repeat => repeat.id).sorted() + duplicates.sorted()).join(" ")
  })

  descriptions.sorted()
}

const one = `{"seed": 1}`
const two = `{"seed": 2}`

test "a seed counts once in each condition" {
  expect grouped([run("a", one), run("b", two), run("c", one), run("d", `{"seed": 1, "n": 2}`)])
    == ["b c a=c", "d"]
}

test "the duplicate that got furthest counts, and then the newest" {
  expect grouped([run("a", one, steps: [9]), run("b", one, day: 1)]) == ["a b=a"]
  expect grouped([run("a", one, day: 1), run("b", one)]) == ["a b=a"]
}

test "branches of one run aren't independent, even with new seeds" {
  expect grouped([
    run("a", one),
    run("b", two, steps: [2], from: ("a", 1)),
    run("c", `{"seed": 3}`, steps: [2], from: ("a", 1)),
  ]) == ["c b=c"]
}

test "a seed that's reused at a resume is still reused" {
  expect grouped([
    run("a", one),
    run("b", two, steps: [2], from: ("a", 1)),
    run("c", two, steps: [2]),
  ]) == ["c b=c"]
}

test "a negative seed in quotes is still the same seed" {
  expect grouped([run("a", `{"seed": -7}`), run("b", `{"seed": "-7"}`), run("c", `{"seed": 7}`)])
    == ["b c a=b"]
}

test "a seed that an exporter turned into text isn't another repeat" {
  (seed, as_text) = each(("100000", "1e+05"), ("1772323200.5", "1772323200.5"), ("1", "None"))
  expect grouped([run("a", "\{\"seed\": \"{as_text}\"}"), run("b", "\{\"seed\": {seed}}")])
    == ["b a=b"]
}

test "an unknown seed only counts when it's alone" {
  expect grouped([run("a"), run("b")]) == ["b a=b"]
  expect grouped([run("a", one), run("b", `{"seed": ""}`)]) == ["a b=a"]
  expect grouped([run("a", one), run("b", two), run("c", steps: [9])]) == ["a b c=b"]
}
