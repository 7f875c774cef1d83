// Gives each JSON value one spelling, which is used both to compare it and to write it.
import json

const max_float_digits = 17
const number_bytes = ascii_set("0123456789.e+-")

// This is `json.normalize`, with two exceptions. A fraction that may be a float gets that float's
// fewest digits. And a long whole number, such as a 128-bit seed, stays in digits. With an
// exponent, a reader would round it to a float.
pub fn normalize(source: [u8]) -> Text {
  normalized = json.normalize(source)
  var spelled = "", at = 0
  while at < normalized.size {
    end = token_end(normalized, at)
    token = normalized[at..end]
    respelled = if token[0].is_digit() { as_float(token) else in_digits(token) } else { none }
    if respelled is some(number) { spelled.add(number) } else { spelled.add(token) }
    at = end
  }

  spelled
}

// A token is a string, a number without its sign, or one other byte.
fn token_end(normalized: Str, start: Int) -> Int {
  if normalized[start].is_digit() { return normalized.skip(start, number_bytes) }
  if normalized[start] != '"' { return start + 1 }
  var at = start + 1
  while normalized[at] != '"' {
    at += if normalized[at] == '\\' { 2 } else { 1 }
  }

  at + 1
}

// The nearest float, in its fewest digits. Returns none for a number that stays exact: one that's
// whole, has more digits than a float, or would become 0.
fn as_float(token: Str) -> Text? {
  (mantissa, exponent) = token.cut('e')
  if mantissa.replace(".", "").trim_chars("0").size > max_float_digits { return none }

  // A positive exponent is at least 21, which makes so few digits whole.
  is_whole = if exponent is some(power) { power.starts_with("+") } else { not mantissa.has('.') }
  if is_whole { return none }
  float = token.to_float() else panic("a fraction this short isn't too large for a float")
  if float == 0.0 { none } else { json.normalize("{float}") }
}

// Returns none unless the token is a whole number with more digits than a float has. One that's
// mostly zeros keeps its exponent, which could be huge.
fn in_digits(token: Str) -> Text? {
  (mantissa, exponent) = token.cut_text("e+")
  digits = mantissa.replace(".", "")
  zero_count = (try (try exponent).to_int()) - (digits.size - 1)
  if digits.size <= max_float_digits or not (0 <= zero_count <= digits.size) { return none }
  digits + "0".repeat(zero_count)
}

test "the spelling has the same value, or for a short fraction, the same float" (
  text: Text,
  digits: u64,
  more: u64,
  exponent: i8,
) {
  number = "-{digits}.{more}e{exponent}"
  spelled = normalize(number)
  expect normalize("[{json.quote(text)}, {number}, true, null]")
    == "[{json.normalize(json.quote(text))},{spelled},true,null]"

  all_digits = "{digits}{more}"
  fraction = all_digits.last_bytes(max("{more}".size - exponent, 0))
  if all_digits.trim_chars("0").size <= 17 and not fraction.trim_chars("0").is_empty() {
    expect spelled.to_float() == number.to_float()
  } else {
    expect json.normalize(spelled) == json.normalize(number)
  }
}

test "a float, a fraction and a huge number keep their exponents" {
  number = each(
    "1.2345678901234567e+30",
    "1.2345678901234567890123e+21",
    "1.23456789012345678e+999999999",
    "1e+99999999999999999999",
  )
  expect normalize(number) == number
}
