import server/scenarios
import ./commands { remodeled, success }
import ./exports { logged, only_run, record, with_defaults }

fn identified(written: Str) -> Text? {
  (try identify(Value { json: spelling.normalize(written) })).json
}

test "a whole number is one seed, however it's written" (number: Int) {
  sign = if number < 0 { "-" } else { each("", "+") }
  digits = "{number}".trim_prefix("-")
  written = each("{number}", "{number}.0", "\"{sign}00{digits}\"", "\" {sign}{digits}.0 \"")
  expect identified(written) == "{number}"
}

test "quotes don't make a number another seed" (whole: Int, fraction: u16, power: u8) {
  exponent = each("", "e+{Int(power).zero_pad(2)}", "E+{power}", "e-{power}")
  number = "{whole}{each("", ".{fraction}")}{exponent}"
  expect identified("\"{number}\"") == spelling.normalize(number)
}

test "a language's word for nothing is no seed, in any case" (capitals: u8) {
  word = each("", "null", "none", "nil", "nothing", "nan", "na", "n/a", "<na>", "[]", `{}`)
  letters = List.filled_by(word.size, at => {
    if capitals >> at & 1 == 1 { word[at..=at].upper_ascii() } else { word[at..=at] }
  })

  expect identified("\"{each("", " ")}{letters.join("")}\"") is none
}

test "a long seed isn't rounded" {
  long = "243799254704924441050048792905230269161"
  expect identified("\"{long}\"") == identified(long)
  expect identified("\"{long}\"") != identified("243799254704924441050048792905230269162")
}

test "other text is a seed just as it's written" {
  written = each(
    `"12e34"`,
    `"7.5.1"`,
    `"1e+"`,
    `"1e+5x"`,
    `"-"`,
    `"--7"`,
    `"-+7"`,
    `".0"`,
    `"abc"`,
    `[1,2]`,
  )
  expect identified(written) == written
}

expect identified(`"-0"`) == "0"

test "a placeholder is no seed" {
  expect identified(each(`null`, `""`, `"NaN"`, `{}`, `[]`)) is none
}

// Spellings with one letter are one seed. Those with none are unknown.
table Spelling  | json: Str               | seed: Str? {
  bare          | `7`                     | "a"
  quoted        | `"7"`                   | "a"
  padded        | `"007.0"`               | "a"
  other         | `"8"`                   | "b"
  fraction      | `0.1`                   | "c"
  long_fraction | `"0.10000000000000001"` | "c"
  list          | `[7]`                   | "d"
  quoted_list   | `"[7]"`                 | "e"
  null          | `null`                  | none
  word          | `"None"`                | none
}

test "wherever two seeds are compared, their spelling makes no difference" with scenarios {
  plan = `{"seed": "rng.seed", "renamed": {"rand": "rng.seed", "old": "seed"}}`
  (a, b) = (each(Spelling.all), each(Spelling.all))
  are_one = a == b or (a.seed is not none and a.seed == b.seed)
  exit_code = if are_one { 0 } else { 2 }
  earlier = json.object().raw("rand", a.json).finish()
  later = json.object().raw("rng.seed", b.json).finish()
  both = json.object().raw("rand", a.json).raw("rng.seed", b.json).finish()

  expect remodeled(only_run(both), plan).ended.exit_code == exit_code
  expect remodeled(only_run(`{}`), with_defaults([("2026-02-01", both)], plan)).ended.exit_code
    == exit_code
  expect remodeled(only_run(earlier) + only_run(later), plan).ended.exit_code == exit_code

  resume = record("b", "2026-03-01", rows: logged([3]), from: ("a", 2))
  changed = with_defaults([("2026-02-01", earlier), ("2026-03-01", later)], plan)
  report = remodeled(only_run(`{}`) + [resume], changed).ended.stdout
  expect report.contains("b inherits rng.seed={a.json}, but the default had become {b.json}")
    != are_one

  // In this study, a setting that's called seed is like any other.
  ordinary = json.object().raw("old", a.json).raw("seed", b.json).finish()
  expect remodeled(only_run(ordinary), plan).ended.exit_code == if a == b { 0 } else { 2 }
}

test "two branches share their parent's seed, though it's a member of a group" with scenarios {
  heap = [
    record("a", given: `{"seed": {"numpy": 1, "torch": 1}}`, rows: logged([1, 2, 3])),
    record("b", given: `{"seed": {"numpy": 2}}`, rows: logged([2, 3, 4]), from: ("a", 1)),
    record("c", given: `{"seed": {"numpy": 3}}`, rows: logged([3]), from: ("a", 2)),
    record("d", given: `{"seed": {"numpy": 3, "torch": 9}}`),
  ]
  expect remodeled(heap, `{"seed": "seed.numpy", "ignore": ["seed"]}`).ended == success("""
    4 runs became 1 experiment, 1 condition and 2 trials.

    Experiment: all runs
      Conditions:
        the only condition: 2 repeats (b, d)
      Duplicate trials:
        c shares seed 1 with b: a steps 1 to 2 (2 values) + c step 3 (1 value)
      Every combination was run.

    Abandoned stretches:
      a step 3 (1 value): superseded by a resume from step 2

    """)
}
