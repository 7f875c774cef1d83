// Text that has lost a part, so that two different texts may look the same.

// Half of a surrogate pair is read as U+FFFD too.
pub fn is_damaged(text: [u8]) -> Bool { text.contains("\u{FFFD}") }
