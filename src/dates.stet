import json
import time

// Reads a date or a time. A date alone means its start, and a time without an offset is in UTC.
pub fn read(node: json.Node) -> Moment {
  parse(node.text()) else fail node.error("must be like 2026-03-01 or 2026-03-01T09:30:00Z")
}

fn parse(text: Str) -> Moment? {
  if time.Date.parse(text) is some(date) { return date.start_of_day() }
  time.parse(text) else time.parse("{text}Z")
}

test "the ways to write one moment agree" {
  text = each(
    "2026-03-01",
    "2026-03-01T00:00:00",
    "2026-03-01 00:00:00.000",
    "2026-02-28T19:00:00-05:00",
  )
  expect parse(text) == Moment.from_seconds(1_772_323_200)
}

expect parse("2026-02-30") is none and parse("03/01/2026") is none and parse("") is none
