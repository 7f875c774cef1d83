// Text that has lost a part, so that two different texts may look the same.
import json

// Half of a surrogate pair is read as U+FFFD too.
pub fn is_damaged(text: [u8]) -> Bool { text.contains("\u{FFFD}") }

// Returns the JSON with each name once, if the error may come from two damaged names in one object
// that were read alike.
pub fn without_repeated_names(source: [u8], error: json.Error) -> Text? {
  if error.cause is not :duplicate_name { return none }
  strict = json.make_strict(source, :text)
  if not is_damaged(strict) and not strict.lower_ascii().contains(`\ufffd`) { return none }
  json.normalize(strict) catch _ { return none }
}
