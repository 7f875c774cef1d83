fn record(rows: Str, extra: Str = "") -> Text {
  `{"id": "a", "started": "2026-03-01", "settings": {}, `
    + extra
    + `"measurements": [`
    + rows
    + `]}`
}

fn losses(run: Run) -> List<Text> {
  run.measurements.by_name["loss"].points.map(point => "{point.step}:{point.value()}")
}

test "a file has one run or a list of them" {
  expect parse(record("")).size == 1
  expect parse("[{record("")}, {record("")}]").size == 2
}

test "a checkpoint names a run and a step" {
  run = parse(record("", `"resumed_from": {"run": "b", "step": 5},`))[0]
  expect run.resumed_from == Checkpoint { run: "b", step: 5 }
  expect parse(record("", `"resumed_from": null,`))[0].resumed_from is none
}

test "rows may be out of order, repeat a step and have gaps" {
  rows = `{"step": 2, "loss": 9}, {"step": 1.0, "loss": 4}, {"step": 2, "loss": 3}, {"step": 2, "loss": null}`
  run = parse(record(rows))[0]
  expect losses(run) == ["1:4", "2:3"]
  expect run.overwritten_count == 1
}

test "a diverged run keeps its NaN and infinity" {
  run = parse(record(`{"step": 1, "loss": -Infinity}, {"step": 2, "loss": NaN}`))[0]
  points = run.measurements.by_name["loss"].points
  expect points[0].value() == -F64.infinity() and points[1].value().is_nan()
}

test "a mistake is refused with its place" {
  expect parse(record(`{"loss": 1}`)) fails json.Error { path: "measurements[0].step", .. }
  expect parse(record(`{"step": 1.5}`)) fails json.Error { path: "measurements[0].step", .. }
  expect parse(record(`{"step": 1e30}`)) fails json.Error { path: "measurements[0].step", .. }
  expect parse(record(`{"step": 1, "loss": "low"}`)) fails json.Error {
    path: "measurements[0].loss",
    ..,
  }

  expect parse(record("", `"resume_from": {"run": "b", "step": 5},`)) fails json.Error {
    path: "resume_from",
    ..,
  }
}
