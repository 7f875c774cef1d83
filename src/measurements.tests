fn series(points: [(Int, F64)]) -> Series {
  Series.of(points.map(((step, value)) => Point(step, value)))
}

fn measured(name: Str, points: [(Int, F64)]) -> Measurements {
  var measurements = Measurements {}
  measurements.by_name[name] = series(points)
  measurements
}

test "a series has the last value that was logged at each step" (logged: List<(i8, u8)>) {
  points = logged.map(((step, value)) => Point(step % 4, F64(value)))
  expected =
    [-3, -2, -1, 0, 1, 2, 3].filter_map(step => points.filter(point => point.step == step).last())
  expect Series.of(points).points == expected
}

test "the checkpoint's own step is the parent's" {
  var trial = measured("loss", [(1, 1.0), (2, 1.0), (3, 1.0), (9, 1.0)])
  trial.resume(2, measured("loss", [(2, 2.0), (4, 2.0)]))
  expect trial == measured("loss", [(1, 1.0), (2, 1.0), (4, 2.0)])
}

test "a measurement that only one of the runs has is cut at the checkpoint too" {
  var trial = measured("old", [(1, 1.0), (3, 1.0)])
  trial.resume(2, measured("new", [(1, 2.0), (3, 2.0)]))
  expect trial.by_name["old"] == series([(1, 1.0)])
  expect trial.by_name["new"] == series([(3, 2.0)])
}
