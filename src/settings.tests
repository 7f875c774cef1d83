fn parsed(text: Str) -> Settings { Settings.read(json.parse(text).root()) }

test "spelling, order and nesting don't matter" {
  expect parsed(`{"a": {"b": 1e-3}, "c": [1.0]}`) == parsed(`{"c": [1], "a.b": 0.001}`)
}

test "values that only look alike stay different" {
  expect parsed(`{"a": 1}`) != parsed(each(`{"a": "1"}`, `{"a": true}`, `{"a": [1]}`))
  expect parsed(`{"a": 9007199254740993}`) != parsed(`{"a": 9007199254740992}`)
  expect parsed(`{}`) != parsed(each(`{"a": null}`, `{"a": {}}`))
}

test "a setting can't be given twice" {
  expect parsed(`{"a.b": 1, "a": {"b": 2}}`) fails json.Error { path: "a.b", .. }
}

test "only gaps are filled" {
  filled =
    parsed(`{"a": {"b": 1}, "d": null}`).filled_from(parsed(`{"a": {"b": 2, "c": 3}, "d": 4}`))
  expect filled == parsed(`{"a": {"b": 1, "c": 3}, "d": null}`)
}

test "null or false and a group replace each other" {
  plain = parsed(each(`{"schedule": null}`, `{"schedule": false}`))
  group = parsed(`{"schedule": {"decay": 0.5}}`)
  expect plain.filled_from(group) == plain
  expect group.filled_from(plain) == group
  expect parsed(`{"schedule": {}}`).filled_from(group).values.has("schedule.decay")
}

test "an empty group keeps out a plain value of its name only while it's empty" {
  empty = parsed(`{"n": {}}`)
  both = parsed(`{"n": 50, "n.iter": 10}`)
  expect empty.filled_from(parsed(`{"n": 50}`)) == empty
  expect empty.filled_from(both) == both
  expect parsed(`{"n": {}, "n.iter": 10}`).filled_from(parsed(`{"n": 50}`)) == both
}

expect is_within("log", "log") and is_within("log.dir", "log") and not is_within("logit", "log")
