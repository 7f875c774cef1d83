// Compares the whole job, from JSON to JSON, with the slow model.
import json { RawJson }
import ./coverage { NeverRun }
import ./generated {
  ImportedChange, ImportedCondition, ImportedExperiment, ImportedRun, ImportedTrial,
  imported_experiments, inputs_of,
}
import ./model { Model, Timeline }
import ./results { import_of }
import ./setups
import ./sketches {
  Given, Sketch, Sketches, Small, StudySketch, SweepSketches, with_branches, with_long_chain,
  with_third_setting,
}

fn raw(value: Text?) -> RawJson? { RawJson.read_json(try value) }

fn expected_condition(
  plain: Model,
  experiment: model.Experiment,
  timelines: [Timeline],
  leaves: [Int],
) -> ImportedCondition {
  others = plain.takers(timelines).filter(name => name != experiment.name)
  ImportedCondition {
    name: experiment.name_of(timelines),
    also_in: if others.is_empty() { none } else { others },
    settings: Map.of_pairs(timelines.filter_map(line => (line.name, try raw(line.values[0])))),
    changes: timelines.flat_map(line => line.turns().map(step => ImportedChange {
      setting: line.name,
      after_step: step,
      value: raw(line.values[step + 1]),
    })),
    trials: leaves.map(leaf => ImportedTrial {
      id: "{leaf}",
      seeds: plain.seeds(leaf),
      runs: plain.spans(leaf).map(span => ImportedRun {
        id: "{span.run}",
        first_step: span.first_step,
        last_step: span.last_step,
      }),
      measurements: plain.values(leaf),
    }),
  }
}

fn check_import(plain: Model, outcome: Outcome) {
  expected = plain.experiments().map(experiment => ImportedExperiment {
    name: experiment.name,
    factors: experiment.factors(),
    conditions: experiment.repeats
      .map((timelines, leaves) => expected_condition(plain, experiment, timelines, leaves))
      .sorted_by(condition => condition.name[..]),
  })

  // The model doesn't put conditions in the grid's order.
  var imported = imported_experiments(outcome)
  for edit experiment in imported {
    experiment.conditions.sort_by(condition => condition.name[..])
  }

  expect imported == expected
}

fn check_leftovers(plain: Model, found: Leftovers) {
  unused = found.abandoned.map(tail => tail.stretch) + found.replayed
  for at in plain.runs() {
    expect found.orphans.any(orphan => orphan.run == "{at}") == plain.is_orphan(at)
    if plain.is_orphan(at) { continue }
    reported = unused.filter(stretch => stretch.run == "{at}")
    expect reported.sum(stretch => stretch.extent.value_count)
      == (plain.span(at, plain.unused_steps(at))?.value_count else 0)
  }
}

fn check_coverage(plain: Model, plan: Study, found: Outcome) {
  for at, experiment in plain.experiments() {
    missing = plain.missing(experiment).map(model.label)
    covered = NeverRun.of(found.experiments[at], found.conditions, plan, missing.size + 1)
    listed = covered.first_gaps.map(
      gap => setups.label(gap.combination.sorted_by(setting => setting.name[..]))
    )
    expect listed.sorted() == missing.sorted()
    expect covered.missing_count.to_u64() == u64(missing.size)
    expect covered.possible_count.to_u64() == u64(experiment.combinations(plain.plan).size)
  }
}

fn check_against_model(plain: Model) {
  (heap, plan) = inputs_of(plain)
  outcome = remodel(heap.runs, plan)
  expect import_of(outcome) == import_of(remodel(heap.runs.reversed(), plan))
  check_import(plain, outcome)
  check_leftovers(plain, outcome.leftovers)
  check_coverage(plain, plan, outcome)
}

test "any heap matches the model" (sketches: Sketches, plan: StudySketch) {
  check_against_model(Model { sketches, plan })
}

test "a heap with no orphans, and so longer chains, matches the model" (
  sketches: Sketches,
  plan: StudySketch,
) {
  check_against_model(Model {
    sketches: sketches.map(sketch => Sketch { ..sketch, is_stray: false }),
    plan,
  })
}

test "a heap with one condition, where seeds often collide, matches the model" (
  sketches: Sketches,
  plan: StudySketch,
) {
  check_against_model(Model { sketches: sketches.map(sketch => sketch.with_one_condition()), plan })
}

test "a heap with a long chain matches the model" (sketches: Sketches, plan: StudySketch) {
  check_against_model(Model { sketches: with_long_chain(sketches), plan })
}

test "any heap with sweeps matches the model" (
  sketches: Sketches,
  plan: StudySketch,
  sweeps: SweepSketches,
) {
  check_against_model(Model { sketches, plan }.with_sweeps(sweeps))
}

test "sweeps through a crowded grid match the model" (
  starts: [Sketch; 4],
  branches: [Sketch; 5],
  plan: StudySketch,
  sweeps: SweepSketches,
) {
  sketches = with_third_setting(with_branches(starts, branches))
  check_against_model(Model { sketches, plan }.with_sweeps(sweeps))
}

// For each condition in some experiment, the ids of its repeats and of its duplicates.
fn verdicts(plain: Model) -> Set<(List<Text>, List<Text>)> {
  (heap, plan) = inputs_of(plain)
  found = remodel(heap.runs, plan).experiments
  Set.of(
    found
      .flat_map(experiment => experiment.conditions)
      .map(
        condition => (
          condition.repeats.map(repeat => repeat.id),
          condition.duplicates.map(duplicate => duplicate.trial.id),
        )
      )
  )
}

// This states the harm alone, and doesn't ask the model what a sweep takes.
test "sweeps lose no condition, and don't change which trials are repeats or duplicates" (
  sketches: Sketches,
  plan: StudySketch,
  sweeps: SweepSketches,
) {
  alike = sketches.map(sketch => sketch.with_one_condition())
  plain = Model { sketches: each(sketches, alike), plan }
  expect verdicts(plain.with_sweeps(sweeps)) == verdicts(plain)
}

// This states the harm alone, and doesn't ask the model what the import should be.
test "the import is the same, byte for byte, as if the settings had always had their new names" (
  sketches: Sketches,
  plan: StudySketch,
  sweeps: SweepSketches,
) {
  chosen = each(sketches, with_long_chain(sketches))
  imports = [true, false].map(is_renamed => {
    plain = Model { sketches: chosen, plan: StudySketch { ..plan, is_renamed } }
    (heap, parsed) = inputs_of(plain.with_sweeps(sweeps))
    import_of(remodel(heap.runs, parsed))
  })

  expect imports[0] == imports[1]
}

fn only_trial(chain: Sketches, plan: StudySketch) -> Trial {
  (heap, parsed) = inputs_of(Model { sketches: chain, plan })
  remodel(heap.runs, parsed).experiments[0].conditions[0].repeats[0]
}

// This states the harm alone: a change from nowhere would let a reused seed count again.
test "a resume that records nothing, on its parent's day, changes nothing" (
  sketch: Sketch,
  february: Given,
  january: Given,
) {
  first = Sketch { ..sketch, parent: none, month: 2, rows: [(1, :loss)] }
  resume = Sketch { ..first, parent: 0, checkpoint: 1, given: Given {}, rows: [(2, :loss)] }
  plan = StudySketch { defaults: Map.of_pairs([(1, january), (2, february)]) }
  setup = only_trial([first, resume], plan).setup
  expect setup.settings.all(setting => setting.schedule.changes.is_empty())
}

// This states the harm alone, and doesn't ask the model what the trial should be.
test "a resume that leads to no value leaves its trial's settings and seeds as they were" (
  first: Sketch,
  second: Sketch,
  dead: Sketch,
  plan: StudySketch,
) {
  chain: Sketches = [
    Sketch { ..first, parent: none, rows: [(0, :loss)] },
    Sketch { ..second, parent: 0, checkpoint: 0, rows: [(1, :loss)] },
  ]
  checkpoint: Small = max(dead.checkpoint, 1)
  rows = dead.rows.filter(row => row.0 <= checkpoint)
  before = only_trial(chain, plan)
  after = only_trial(chain + [Sketch { ..dead, parent: 1, checkpoint, rows }], plan)
  expect after.id == "2"
  expect after.setup == before.setup
  expect after.seeds == before.seeds
}
