// Short ways for tests to make runs.
import json
import ./measurements { Measurements, Point, Series }
import ./runs { Checkpoint, Run }
import ./settings { Settings }

// A run that logs `loss` at each of the steps, and starts on the given day of 1970.
pub fn run(
  id: Str,
  settings: Str = `{}`,
  steps: [Int] = [1],
  from: (Str, Int)? = none,
  day: u16 = 0,
  loss: F64 = 1.0,
) -> Frozen<Run> {
  var measurements = Measurements {}
  measurements.by_name["loss"] = Series.of(steps.map(step => Point(step, loss)))
  Frozen.of(Run {
    id,
    started: Moment.epoch() + 24h * day,
    resumed_from: from.map(((parent, step)) => Checkpoint { run: parent, step }),
    settings: Settings.read(json.parse(settings).root()),
    measurements,
    overwritten_count: 0,
  })
}
