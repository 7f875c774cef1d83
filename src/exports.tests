// Short ways for tests to write the JSON that a user would give the program.
import json

// Rows that give the metric the value 1 at each of the steps.
pub fn logged(steps: [Int], metric: Str = "loss") -> Text {
  steps.map(step => json.object().put("step", step).put(metric, 1).finish()).join(", ")
}

const two_rows = logged([1, 2])

// A run's record. Its settings and rows go in unchecked, so they may have a bare NaN.
pub fn record(
  id: Str = "a",
  started: Str = "2026-02-01",
  given: Str = `{}`,
  rows: Str = two_rows,
  from: (Str, Int)? = none,
) -> Text {
  origin = from.map(((parent, step)) => {
    "\"resumed_from\": {json.object().put("run", parent).put("step", step).finish()}, "
  })

  "\{\"id\": {json.quote(id)}, \"started\": {json.quote(started)}, {origin else ""}"
    + "\"settings\": {given}, \"measurements\": [{rows}]}"
}

// A heap whose only run has these settings.
pub fn only_run(given: Str) -> List<Text> { [record(given: given)] }

// Adds sets of defaults to a study. Each is a date, and the settings that hold from then on.
pub fn with_defaults(dated: [(Str, Str)], plan: Str = `{}`) -> Text {
  sets = dated.map(((since, given)) => "\{\"since\": {json.quote(since)}, \"settings\": {given}}")
  others = if plan == `{}` { "}" } else { ", {plan.trim_prefix(`{`)}" }
  "\{\"defaults\": [{sets.join(", ")}]{others}"
}
