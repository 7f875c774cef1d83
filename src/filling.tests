import ./exports { with_defaults }
import ./results { outcome_of, reported }
import ./samples { run }

test "runs that record n, under different defaults for n.iter, aren't repeats" {
  plan = with_defaults([("1970-01-01", `{"n.iter": 1000}`), ("1970-01-11", `{"n.iter": 5000}`)])
  heap = [run("a", `{"n": 50, "seed": 1}`), run("b", `{"n": 50, "seed": 2}`, day: 10)]
  expect reported(heap, plan) == """
    2 runs became 1 experiment, 2 conditions and 2 trials.

    Experiment: all runs
      Varied settings:
        n.iter: 1000 | 5000
      Conditions:
        n.iter=1000: 1 repeat (a)
        n.iter=5000: 1 repeat (b)
      Every combination was run.

    Warnings:
      n is both a setting and a group, so check its defaults

    """
}

test "a resume that records n.iter keeps its parent's n, so a reused seed counts once" {
  both = `{"n": 50, "n.iter": 10, "seed": 1}`
  heap = [
    run("a", both, steps: [1, 2]),
    run("b", `{"n.iter": 10}`, steps: [3], from: ("a", 2), day: 1),
    run("c", both, steps: [1, 2, 3]),
  ]
  expect reported(heap) == """
    3 runs became 1 experiment, 1 condition and 1 trial.

    Experiment: all runs
      Conditions:
        the only condition: 1 repeat (b)
      Duplicate trials:
        c shares seed 1 with b: c steps 1 to 3 (3 values)
      Every combination was run.

    Warnings:
      n is both a setting and a group, so check its defaults

    """
}

test "null or false and a group of its name still replace each other" {
  plan = with_defaults([
    ("1970-01-01", `{"augment": {"crop": 4}, "schedule": {"decay": 0.5}, "clip": false}`),
    ("1970-01-11", `{"augment": {"crop": 8}, "schedule": {"decay": 0.9}, "clip": null}`),
  ])
  recorded = `{"augment": false, "schedule": null, "clip": {"norm": 1}, "seed": `
  heap = [run("a", recorded + "1}"), run("b", recorded + "2}", day: 10)]
  expect reported(heap, plan) == """
    2 runs became 1 experiment, 1 condition and 2 trials.

    Experiment: all runs
      Conditions:
        the only condition: 2 repeats (a, b)
      Every combination was run.

    """
}

table Dotted | text: Str {
  n          | "n"
  next       | "next"
  n_iter     | "n.iter"
  n_iter_max | "n.iter.max"
}

type DottedSettings = Map<Dotted, Plain>

table Plain | json: Str | is_off: Bool {
  null      | `null`    | true
  no        | `false`   | true
  yes       | `true`    | false
  zero      | `0`       | false
  blank     | `""`      | false
}

fn dotted_json(given: DottedSettings) -> Text {
  "\{{given.map((name, value) => "\"{name.text}\": {value.json}").join(", ")}}"
}

fn Dotted.is_member_of(self, group: Dotted) -> Bool { @text.starts_with("{group.text}.") }

test "only null and false replace a group, and any name that's both gets a warning" (
  recorded: DottedSettings,
  defaulted: DottedSettings,
) {
  var filled = copy recorded
  for name, value in defaulted {
    is_replaced = recorded.any((own, own_value) => {
      own == name
        or (own_value.is_off and name.is_member_of(own))
        or (value.is_off and own.is_member_of(name))
    })

    if not is_replaced { filled[name] = value }
  }

  plan = with_defaults([("1970-01-01", dotted_json(defaulted))])
  heap = [run("a", dotted_json(recorded))]
  setup = outcome_of(heap, plan).experiments[0].conditions[0].setup
  printed = reported(heap, plan)
  for name in Dotted.all {
    expect setup.schedule(name.text).initial?.json == filled.get(name)?.json
    has_clash = [recorded, defaulted, filled].any(given => {
      given.has(name) and given.any((other, _) => other.is_member_of(name))
    })

    expect printed.contains("  {name.text} is both a setting and a group, so check its defaults\n")
      == has_clash
  }
}
