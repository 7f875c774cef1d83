// Tells which seed a setting's value stands for, since exports spell one seed in several ways.
import json
import ./settings { Value }
import ./spelling

// What exports write when no seed was given. A data frame writes NaN.
const placeholders: List<Text> = [`null`, `""`, `"NaN"`, `{}`]

// Returns one spelling for each seed, or none if the value isn't a seed at all.
pub fn identify(value: Value) -> Value? {
  if placeholders.has(value.json) { return none }

  // A seed that came from a command line is often exported in quotes.
  quoted = json.unquote(value.json) else return value
  whole_number(quoted.trim()) else value
}

// Reads text such as 007, -7 or 7.0, of any length.
fn whole_number(text: Str) -> Value? {
  sign = if text.starts_with("-") { "-" } else { "" }
  (digits, fraction) = (text.strip_prefix("-") else text.trim_prefix("+")).cut('.')
  if digits.is_empty() or not digits.bytes.all(byte => byte.is_digit()) { return none }
  if fraction is some(places) and not places.bytes.all(byte => byte == '0') { return none }
  first_digit = digits.bytes.find_where(byte => byte != '0') else (digits.size - 1)
  Value {
    json: spelling.normalize("{sign}{digits[first_digit..]}") catch _ { panic("digits are JSON") },
  }
}
