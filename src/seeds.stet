// Tells which seed a setting's value stands for, since exports spell one seed in several ways.
import json
import ./settings { Value }
import ./spelling

// What exports write when no seed was given, in lower case. A data frame writes NaN or NA.
const placeholders: List<Text> = [
  "",
  "null",
  "none",
  "nil",
  "nothing",
  "nan",
  "na",
  "n/a",
  "<na>",
  "[]",
  `{}`,
]

// Returns one spelling for each seed, or none if the value isn't a seed at all.
pub fn identify(value: Value) -> Value? {
  // A seed that came from a command line is often exported in quotes.
  text = json.unquote(value.json) else value.json
  if placeholders.has(text.trim().lower_ascii()) { return none }
  number(text.trim().lower_ascii()) else value
}

// Reads text such as 007, -7, 7.0 or 1e+05, of any length. An exponent needs its sign, since 12e34
// may be a hash.
fn number(text: Str) -> Value? {
  sign = if text.starts_with("-") { "-" } else { "" }
  (mantissa, exponent) = (text.strip_prefix("-") else text.trim_prefix("+")).cut('e')
  (whole, fraction) = mantissa.cut('.')
  if whole.is_empty() or not whole.bytes.all(byte => byte.is_digit()) { return none }
  power = exponent else "+0"
  if power.get(0) is not some('+' | '-') { return none }
  first_digit = whole.bytes.find_where(byte => byte != '0') else (whole.size - 1)
  strict = "{sign}{whole[first_digit..]}.{fraction else ""}0e{power}"
  Value { json: spelling.normalize(strict) catch _ { return none } }
}
