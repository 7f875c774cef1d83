// What a run or a trial measured, by name and step, and how a resumed run takes over from its
// parent.

// The value is kept as a float's bits, so that a NaN from a diverged run equals itself.
pub data Point { step: Int, bits: u64 }

pub fn Point.new(step: Int, value: F64) -> Point { Point { step, bits: value.bits() } }

pub fn Point.value(self) -> F64 { F64.from_bits(@bits) }

// The values of one measurement.
pub type Series { pub readonly points: List<Point> = [] }
  // The steps only rise, so no step has two values.
  claim every later in 0..@points.size {
    every earlier in 0..later { @points[earlier].step < @points[later].step }
  }

// Takes points in the order that they were logged. Of several at one step, the last is kept.
pub fn Series.of(logged: [Point]) -> Series {
  var series = Series {}
  for point in logged.sorted_by(point => point.step) { series.end_with(point) }
  series
}

fn Series.end_with(edit self, point: Point) {
  while @points.last() is some(last) and last.step >= point.step { _ = @points.pop() }
  @points.push(point)
}

// How many of the points are at or before the step.
fn Series.count_through(self, step: Int) -> Size {
  claim result <= @points.size
  claim every at, point in @points { (at < result) == (point.step <= step) }

  @points.partition_point(point => point.step <= step)
}

fn Series.resume(edit self, checkpoint: Int, child: Series) {
  claim every point: Point {
    @points.has(point)
      == if point.step <= checkpoint { (old @points).has(point) } else { child.points.has(point) }
  }

  @points.truncate(@count_through(checkpoint))
  @points.extend(child.points[child.count_through(checkpoint)..])
}

pub data Measurements { by_name: Map<Text, Series> = Map() }

pub spec fn Measurements.has(self, name: Text, point: Point) -> Bool {
  @by_name.get(name) is some(series) and series.points.has(point)
}

pub spec fn Measurements.has_step(self, step: Int) -> Bool {
  any _, series in @by_name, point in series.points { point.step == step }
}

// Replaces everything after the checkpoint with the child's values, even where the child has none.
pub fn Measurements.resume(edit self, checkpoint: Int, child: Measurements) {
  claim every name: Text, point: Point {
    @has(name, point)
      == if point.step <= checkpoint { (old self).has(name, point) } else { child.has(name, point) }
  }

  // A name that both have comes up twice, and the second time changes nothing.
  empty = Series {}
  names = @by_name.keys() + child.by_name.keys()
  for at, next in names {
    invariant every name: Text, point: Point {
      @has(name, point)
        == if point.step > checkpoint and names[..at].has(name) {
          child.has(name, point)
        } else {
          (old self).has(name, point)
        }
    }

    @by_name.get_or_insert(next, empty).resume(checkpoint, child.by_name.get(next) else empty)
  }
}

// A range of steps. An end that's none is open.
pub data Window { after: Int? = none, through: Int? = none }

pub spec fn Window.has(self, step: Int) -> Bool {
  (if @after is some(after) { step > after } else { true })
    and (if @through is some(through) { step <= through } else { true })
}

pub fn Window.is_empty(self) -> Bool {
  @after is some(after) and @through is some(through) and through <= after
}

pub data Extent { first_step: Int, last_step: Int, value_count: Int }

pub spec fn Extent.has(self, step: Int) -> Bool { @first_step <= step <= @last_step }

// Returns none if nothing was measured in the window.
pub fn Measurements.extent(self, window: Window) -> Extent? {
  claim every name: Text, point: Point {
    if @has(name, point) and window.has(point.step) {
      result is some(found) and found.has(point.step)
    }
  }

  claim if result is some(found) { window.has(found.first_step) and window.has(found.last_step) }
  claim if result is some(found) { @has_step(found.last_step) }

  extents = @by_name.filter_map((_, series) => series.extent(window))
  Extent {
    first_step: try extents.map(extent => extent.first_step).min(),
    last_step: try extents.map(extent => extent.last_step).max(),
    value_count: extents.sum(extent => extent.value_count),
  }
}

fn Series.extent(self, window: Window) -> Extent? {
  claim every point in @points {
    if window.has(point.step) { result is some(found) and found.has(point.step) }
  }

  claim if result is some(found) { window.has(found.first_step) and window.has(found.last_step) }
  claim if result is some(found) {
    any point in @points { point.step == found.last_step }
  }

  start = window.after.map(step => @count_through(step)) else 0
  end = window.through.map(step => @count_through(step)) else @points.size
  if start >= end { return none }
  Extent {
    first_step: @points[start].step,
    last_step: @points[end - 1].step,
    value_count: end - start,
  }
}
