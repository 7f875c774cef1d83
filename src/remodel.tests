// Compares the whole job, from JSON to JSON, with a slow model that asks about one step at a time.
import json { Json }
import ./coverage { Coverage }
import ./tracker

type Small = Int where 0 <= it <= 3
type Level = Int where 1 <= it <= 2
type Metric = loss | speed

data Sketch {
  parent: Small?,  // An earlier run's position. Any other means a fresh start.
  checkpoint: Small,
  is_late: Bool,
  seed: Small?,
  dt: Level?,
  size: Level?,
  rows: List<(Small, Metric)>,
}

type Sketches = List<Sketch> where it.size <= 10

const study_json = `{"ignore": ["host"], "defaults": [`
  + `{"since": "2026-01-01", "settings": {"dt": 1}}, {"since": "2026-02-01", "settings": {"dt": 2}}]}`

// These reach to before the first checkpoint and after the last.
const all_steps = [0, 1, 2, 3, 4]

// Each value says which run and row it came from.
fn logged_value(at: Int, row: Int) -> Int { row * 10 + at }

fn record(at: Int, sketch: Sketch) -> Text {
  var given = json.object().put("host", at)
  for (name, value) in [("seed", sketch.seed), ("dt", sketch.dt), ("size", sketch.size)] {
    if value is some(number) { given = given.put(name, number) }
  }

  rows = List.filled_by(sketch.rows.size, row => {
    (step, metric) = sketch.rows[row]
    json.object().put("step", step).put(metric.name, logged_value(at, row)).finish()
  })

  started = if sketch.is_late { "2026-02-01" } else { "2026-01-31" }
  origin = match parent_of(at, sketch) {
    some(parent) => json.object().put("run", "{parent}").put("step", sketch.checkpoint).finish()
    none => "null"
  }

  "\{\"id\": \"{at}\", \"started\": \"{started}\", \"resumed_from\": {origin}, "
    + "\"settings\": {given.finish()}, \"measurements\": [{rows.join(",")}]}"
}

fn parent_of(at: Int, sketch: Sketch) -> Int? {
  parent = try sketch.parent
  if parent < at { parent } else { none }
}

data Model { sketches: Sketches }

fn Model.parent(self, at: Int) -> Int? { parent_of(at, @sketches[at]) }

fn Model.leaves(self) -> List<Int> {
  all = List.filled_by(@sketches.size, at => at)
  all.filter(at => not all.any(other => @parent(other) == at))
}

fn Model.owner(self, at: Int, step: Int) -> Int {
  if @parent(at) is some(parent) and step <= @sketches[at].checkpoint {
    @owner(parent, step)
  } else {
    at
  }
}

fn Model.logged(self, at: Int, step: Int, metric: Metric) -> Int? {
  logged_value(at, try @sketches[at].rows.find_last_where(row => row.0 == step and row.1 == metric))
}

// A missing size or seed is -1.
data Filled { dt: Int, size: Int, seed: Int }

fn Model.filled(self, at: Int) -> Filled {
  sketch = @sketches[at]
  base = match @parent(at) {
    some(parent) => @filled(parent)
    none => Filled { dt: if sketch.is_late { 2 } else { 1 }, size: -1, seed: -1 }
  }

  Filled {
    dt: sketch.dt else base.dt,
    size: sketch.size else base.size,
    seed: sketch.seed else base.seed,
  }
}

fn Model.by_step(self, leaf: Int, field: fn(Filled) -> Int) -> List<Int> {
  all_steps.map(step => field(@filled(@owner(leaf, step))))
}

fn Model.condition(self, leaf: Int) -> (List<Int>, List<Int>) {
  (@by_step(leaf, filled => filled.dt), @by_step(leaf, filled => filled.size))
}

fn Model.seeds(self, leaf: Int) -> List<Int> { @by_step(leaf, filled => filled.seed) }

fn Model.values(self, leaf: Int) -> Values {
  var values = Values()
  for step in all_steps {
    for metric in Metric.all {
      value = @logged(@owner(leaf, step), step, metric) else continue
      values.get_or_insert(metric.name, []).push((step, value))
    }
  }

  values
}

fn Model.repeats(self) -> List<Int> {
  ranks = @leaves().filter_map(leaf => {
    last_step = try @values(leaf).map((_, points) => points[points.size - 1].0).max()
    (@seeds(leaf)[0] != -1, last_step, @sketches[leaf].is_late, leaf)
  })

  var kept = List<Int>()
  for (is_seeded, _, _, leaf) in ranks.sorted().reversed() {
    rivals = kept.filter(other => @condition(other) == @condition(leaf))
    if rivals.all(other => is_seeded and not @seeds(other).any(seed => @seeds(leaf).has(seed))) {
      kept.push(leaf)
    }
  }

  kept
}

fn Model.unused_count(self, at: Int) -> Int {
  unused = all_steps.filter(step => not @leaves().any(leaf => @owner(leaf, step) == at))
  unused.sum(step => Metric.all.count(metric => @logged(at, step, metric) is not none))
}

type Values = Map<Text, List<(Int, Int)>>
data Import is Json { experiments: List<ImportedExperiment> }
data ImportedExperiment { factors: List<Text>, conditions: List<ImportedCondition> }
data ImportedCondition { trials: List<ImportedTrial> }
data ImportedTrial { id: Text, measurements: Values }

fn check_against_model(sketches: Sketches) {
  model = Model { sketches }
  records = List.filled_by(sketches.size, at => record(at, sketches[at]))
  heap = runs.parse("[{records.join(",")}]").map(run => Frozen.of(run))
  outcome = remodel(heap, study.parse(study_json))

  unused = outcome.leftovers.abandoned.map(tail => tail.stretch) + outcome.leftovers.replayed
  for at in 0..sketches.size {
    reported = unused.filter(stretch => stretch.run == "{at}")
    expect reported.sum(stretch => stretch.extent.value_count) == model.unused_count(at)
  }

  written = import_of(outcome)
  expect written == import_of(remodel(heap.reversed(), study.parse(study_json)))
  imported = json.decode<Import>(written).experiments
  expected = model.repeats().sorted().group_by(leaf => model.condition(leaf))
  expect imported.size == min(expected.size, 1)
  experiment = imported.first() else return
  expect experiment.conditions
      .map(condition => condition.trials)
      .sorted_by(repeats => repeats[0].id[..])
    == expected.map((_, leaves) => leaves.map(leaf => ImportedTrial {
      id: "{leaf}",
      measurements: model.values(leaf),
    }))

  dt_count = Set.of(expected.keys().map(key => key.0)).size
  size_count = Set.of(expected.keys().map(key => key.1)).size
  varied = [("dt", dt_count), ("size", size_count)].filter(factor => factor.1 > 1)
  expect experiment.factors.join(" ") == varied.map(factor => factor.0).join(" ")

  covered = Coverage.of(outcome.experiments[0], [], 100)
  missing_count = dt_count * size_count - expected.size
  expect Set.of(covered.first_missing).size == missing_count
  expect covered.missing_count.to_u64() == u64(missing_count)
}

fn import_of(outcome: Outcome) -> List<u8> {
  var bytes = List<u8>()
  tracker.write(outcome.experiments, piece => bytes.extend(piece))
  bytes
}

test "any heap matches the model" (sketches: Sketches) { check_against_model(sketches) }

test "a heap with one condition, where seeds often collide, matches the model" (
  sketches: Sketches,
) {
  check_against_model(sketches.map(sketch => Sketch { ..sketch, dt: 1, size: none }))
}
