import printf
import random
import server/scenarios
import ./commands { remodeled, success }
import ./exports { logged, record, with_defaults }
import ./seeds
import ./settings { Value }

test "a rerun is a duplicate though its floats have 17 digits" with scenarios {
  rest = `"betas": [0.90000000000000002, 0.98999999999999999], "seed": 1}`
  heap = [
    record("a", "2026-02-01", `{"betas": [0.9, 0.99], "seed": 1}`, logged([1, 2, 3])),
    record("b", "2026-02-01", `{"dt": 0.10000000000000001, ` + rest),
    record("c", "2026-02-01", `{"dt": 0.29999999999999999, ` + rest),
  ]
  output = remodeled(heap, with_defaults([("2026-01-01", `{"dt": 0.1}`)]))
  expect output.ended == success("""
    3 runs became 1 experiment, 2 conditions and 2 trials.

    Experiment: all runs
      Varied settings:
        dt: 0.1 | 0.3
      Conditions:
        dt=0.1: 1 repeat (a)
        dt=0.3: 1 repeat (c)
      Duplicate trials:
        b shares seed 1 with a: b steps 1 to 2 (2 values)
      Every combination was run.

    """)
  expect (output.imported else "").contains(`"settings":{"betas":[0.9,0.99],"dt":0.3}`)
}

test "a sweep's values match runs, whichever has 17 digits" with scenarios {
  heap = [
    record("a", "2026-02-01", `{"dt": 0.5, "seed": 1}`),
    record("b", "2026-02-01", `{"dt": 0.10000000000000001, "seed": 1}`),
    record("c", "2026-02-01", `{"dt": 0.2, "seed": 1}`),
  ]
  plan = `{"sweeps": [{"name": "step", "around": "a",`
    + ` "values": {"dt": [0.1, 2.0000000000000001e-01, 0.5]}}]}`
  expect remodeled(heap, plan).ended == success("""
    3 runs became 1 experiment, 3 conditions and 3 trials.

    Experiment: step
      Varied settings:
        dt: 0.1 | 0.2 | 0.5
      Conditions:
        dt=0.1: 1 repeat (b)
        dt=0.2: 1 repeat (c)
        dt=0.5: 1 repeat (a)
      Every combination was run.

    """)
}

test "whole numbers, longer numbers and close floats stay apart" with scenarios {
  heap = [
    record("a", "2026-02-01", `{"dt": 0.3, "seed": 9007199254740992}`),
    record("b", "2026-02-01", `{"dt": 0.3, "seed": 9007199254740993}`),
    record("c", "2026-02-01", `{"dt": 0.300000000000000001, "seed": 1}`),
    record("d", "2026-02-01", `{"dt": 0.30000000000000004, "seed": 1}`),
  ]
  expect remodeled(heap, `{}`).ended == success("""
    4 runs became 1 experiment, 3 conditions and 4 trials.

    Experiment: all runs
      Varied settings:
        dt: 0.3 | 0.300000000000000001 | 0.30000000000000004
      Conditions:
        dt=0.3: 2 repeats (a, b)
        dt=0.300000000000000001: 1 repeat (c)
        dt=0.30000000000000004: 1 repeat (d)
      Every combination was run.

    """)
}

// Each way that C can write the float has one spelling, which is no longer and is no other float's.
fn check_float(float: F64) {
  if not float.is_finite() or float == float.floor() { return }
  spelled = normalize(printf.format_double(float, 'e', 16))
  expect spelled.to_float() == float
  for digit_count in 1..=17 {
    written = printf.format_double(float, 'g', digit_count)
    if written.to_float() != float { continue }
    expect normalize(written) == spelled
    expect spelled.size <= json.normalize(written).size
    quoted = json.quote(written)
    expect normalize("[{written}, {quoted}, \{{quoted}: {written}}]")
      == "[{spelled},{quoted},\{{quoted}:{spelled}}]"
    expect seeds.identify(Value { json: quoted }) == Value { json: spelled }
  }
}

test "a float that isn't whole has one spelling, however it's written" (
  seed: u64,
  brief: i16,
  exponent: u8,
) {
  var rng = random.new(seed)
  check_float(F64.from_bits(rng.next()))
  check_float(rng.float() * F64(10.pow(rng.below(17))))
  check_float("{brief}e-{exponent}".to_float() else panic("it's a number"))
}

// The gap between floats changes at each of these.
test "so has each power of two, and the floats beside it" {
  var power = F64(1 << 52)
  while power > 0.0 {
    for bits in power.bits() - 1..=power.bits() + 1 { check_float(F64.from_bits(bits)) }
    power /= 2.0
  }
}

test "a fraction may stand for a float that's whole, or for the smallest one" {
  (written, spelled) = each(
    ("0.99999999999999999", "1"),
    ("-9007199254740993.5", "-9007199254740994"),
    ("9999999999999999.5", "10000000000000000"),
    ("3e-324", "5e-324"),
  )
  expect normalize(written) == spelled
}

test "zeros at either end aren't significant digits" {
  expect normalize("0.0000100000000000000010000") == "0.00001"
}

test "a number isn't rounded if it's whole, has 18 digits or would become 0" {
  number = each(
    "9007199254740993",
    "1.0000000000000001e+30",
    "1.5e+999",
    "0.100000000000000001",
    "1.00000000000000001e-7",
    "12345678901234567.5",
    "2e-324",
    "-1.5e-400",
    "1e-99999999999999999999",
  )
  expect normalize(number) == number
}

expect normalize("9007199254740993.0") == "9007199254740993"
