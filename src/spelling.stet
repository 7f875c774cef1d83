// Gives each JSON value one spelling, which is used both to compare it and to write it.
import json

const max_float_digits = 17
const number_bytes = ascii_set("0123456789.e+")

// This is `json.normalize`, except that a long whole number, such as a 128-bit seed, stays in
// digits. With an exponent, a reader would round it to a float.
pub fn normalize(source: [u8]) -> Text {
  normalized = json.normalize(source)
  var spelled = "", at = 0
  while at < normalized.size {
    end = token_end(normalized, at)
    token = normalized[at..end]
    if in_digits(token) is some(digits) { spelled.add(digits) } else { spelled.add(token) }
    at = end
  }

  spelled
}

// A token is a string, a number without its sign, or one other byte.
fn token_end(normalized: Str, start: Int) -> Int {
  if normalized[start].is_digit() { return normalized.skip(start, number_bytes) }
  if normalized[start] != '"' { return start + 1 }
  var at = start + 1
  while normalized[at] != '"' {
    at += if normalized[at] == '\\' { 2 } else { 1 }
  }

  at + 1
}

// Returns none unless the token is a whole number with more digits than a float has. One that's
// mostly zeros keeps its exponent, which could be huge.
fn in_digits(token: Str) -> Text? {
  if not token[0].is_digit() { return none }
  (mantissa, exponent) = token.cut_text("e+")
  digits = mantissa.replace(".", "")
  zero_count = (try (try exponent).to_int()) - (digits.size - 1)
  if digits.size <= max_float_digits or not (0 <= zero_count <= digits.size) { return none }
  digits + "0".repeat(zero_count)
}

test "the spelling has the same value" (text: Text, digits: u64, more: u64, exponent: i8) {
  source = "[{json.quote(text)}, -{digits}.{more}e{exponent}, true, null]"
  expect json.normalize(normalize(source)) == json.normalize(source)
}

test "a float, a fraction and a huge number keep their exponents" {
  number = each(
    "1.2345678901234567e+30",
    "1.2345678901234567890123e+21",
    "1.23456789012345678e+999999999",
    "1e+99999999999999999999",
  )
  expect normalize(number) == number
}
