import ./exports { record }

fn losses(run: Run) -> List<Text> {
  run.measurements.by_name["loss"].points.map(point => "{point.step}:{point.value()}")
}

test "a file has one run or a list of them" {
  expect parse(record(rows: "")).size == 1
  expect parse("[{record(rows: "")}, {record(rows: "")}]").size == 2
}

test "a checkpoint names a run and a step" {
  run = parse(record(rows: "", from: ("b", 5)))[0]
  expect run.resumed_from == Checkpoint { run: "b", step: 5 }
  expect parse(record(rows: "").replace(`"id"`, `"resumed_from": null, "id"`))[0].resumed_from
    is none
}

test "rows may be out of order, repeat a step and have gaps" {
  rows = `{"step": 2, "loss": 9}, {"step": 1.0, "loss": 4}, {"step": 2, "loss": 3}, {"step": 2, "loss": null}`
  run = parse(record(rows: rows))[0]
  expect losses(run) == ["1:4", "2:3"]
  expect run.overwritten_count == 1
}

test "a diverged run keeps its NaN and infinity" {
  run = parse(record(rows: `{"step": 1, "loss": -Infinity}, {"step": 2, "loss": NaN}`))[0]
  points = run.measurements.by_name["loss"].points
  expect points[0].value() == -F64.infinity() and points[1].value().is_nan()
}

test "a mistake is refused with its place" {
  expect parse(record(rows: `{"loss": 1}`)) fails json.Error { path: "measurements[0].step", .. }
  expect parse(record(rows: `{"step": 1.5}`)) fails json.Error { path: "measurements[0].step", .. }
  expect parse(record(rows: `{"step": 1e30}`)) fails json.Error { path: "measurements[0].step", .. }
  expect parse(record(rows: `{"step": 1, "loss": "low"}`)) fails json.Error {
    path: "measurements[0].loss",
    ..,
  }

  misspelled = record(rows: "", from: ("b", 5)).replace("resumed_from", "resume_from")
  expect parse(misspelled) fails json.Error { path: "resume_from", .. }
}
