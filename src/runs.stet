// The records that a simulation exported.
import json
import ./dates
import ./measurements { Measurements, Point, Series }
import ./settings { Settings }

// The state that a run saved once it had finished a step.
pub data Checkpoint { run: Text, step: Int }

pub data Run {
  id: Text,
  started: Moment,
  resumed_from: Checkpoint?,
  settings: Settings,  // Only those that the record gives.
  measurements: Measurements,
  overwritten_count: Int,  // Values that this run replaced by logging their step again.
}

// Reads a file that has one run or a list of them. It may have Python's bare NaN and Infinity.
pub fn parse(source: [u8]) -> List<Run> {
  document = json.parse(json.make_strict(source, :text))
  root = document.root()
  if root.value() is :list(_) { root.list(f: read_run) } else { [read_run(root)] }
}

fn read_run(node: json.Node) -> Run {
  // A misspelled resumed_from would otherwise pass for a fresh start.
  node.deny_unknown_names(["id", "started", "resumed_from", "settings", "measurements"])
  var run = Run {
    id: node.at("id").text(min: 1),
    started: dates.read(node.at("started")),
    resumed_from: read_checkpoint(node.at("resumed_from")),
    settings: Settings.read(node.at("settings")),
    measurements: Measurements {},
    overwritten_count: 0,
  }

  for name, logged in read_log(node.at("measurements")) {
    series = Series.of(logged)
    run.overwritten_count += logged.size - series.points.size
    run.measurements.by_name[name] = series
  }

  run
}

fn read_checkpoint(node: json.Node) -> Checkpoint? {
  if not node.has_value() { return none }
  node.deny_unknown_names(["run", "step"])
  Checkpoint { run: node.at("run").text(min: 1), step: read_step(node.at("step")) }
}

// Data frames often write a whole number as 100.0, which `int` would refuse.
pub fn read_step(node: json.Node) -> Int {
  node.decimal(Int.min_value(), Int.max_value(), places: 0)
}

fn read_log(rows: json.Node) -> Map<Text, List<Point>> {
  var log = Map<Text, List<Point>>()
  for row in rows.items() {
    step = read_step(row.at("step"))
    for cell in row.entries() {
      if cell.name == "step" or not cell.value.has_value() { continue }
      log.get_or_insert(cell.name, []).push(Point(step, read_value(cell.value)))
    }
  }

  log
}

// `decode` takes the quoted words for NaN and the infinities.
fn read_value(node: json.Node) -> F64 {
  if node.value() is :text(_) { node.decode<F64>() } else { node.float() }
}
