// Reads the printed report of generated heaps, to see that nothing vanishes silently.
import ./generated { imported_experiments, inputs_of }
import ./model { Model, Span, all_steps }
import ./remodel
import ./report
import ./sketches {
  Given, Sketch, Sketches, StudySketch, SweepSketches, with_branches, with_long_chain,
  with_third_setting,
}

data Output { imported_values: List<Int>, report: Text }

fn Output.of(plain: Model) -> Output {
  (found, plan) = inputs_of(plain)
  outcome = remodel.remodel(found.runs, plan)
  points = imported_experiments(outcome)
    .flat_map(experiment => experiment.conditions)
    .flat_map(condition => condition.trials)
    .flat_map(trial => trial.measurements.values().join([]))
  Output {
    imported_values: points.map(point => point.1),
    report: report.write(found, plan, outcome, 10_000),
  }
}

// The lines that are indented below each title that starts this way, sorted.
fn Output.below(self, title: Str) -> List<Text> {
  var items = List<Text>(), title_indent: Int? = none
  for line in @report.lines() {
    indent = line.size - line.trim_start().size
    if title_indent is some(outer) and indent > outer {
      items.push(line.trim())
    } else {
      title_indent = if line.trim().starts_with(title) { indent } else { none }
    }
  }

  items.sorted()
}

fn Output.has_stretch_over(self, at: Int, step: Int) -> Bool {
  @report.contains(" {at} step {step} (") or all_steps.any(first => {
    all_steps.any(
      last => first <= step <= last and @report.contains(" {at} steps {first} to {last} (")
    )
  })
}

// This states the harm alone, and doesn't ask the model what should have been kept.
fn check_nothing_vanishes(plain: Model, output: Output) {
  notes = output.below("Runs left out") + output.below("Warnings")
  for at, sketch in plain.sketches {
    if notes.any(line => line.starts_with("{at} resumes ")) { continue }
    if sketch.rows.is_empty() {
      expect notes.any(line => line.contains("no measurements") and line.words().has("{at}"))
    }

    for (step, metric) in sketch.rows {
      value = plain.logged(at, step, metric) else panic("this row logged one")
      expect output.imported_values.has(value) or output.has_stretch_over(at, step)
    }

    overwritten_count = sketch.rows.size - Set.of(sketch.rows).size
    expect notes.any(line => line.starts_with("{at} replaced {overwritten_count} "))
      == (overwritten_count > 0)
  }
}

fn describe(span: Span) -> Text {
  steps = if span.first_step == span.last_step {
    "step {span.first_step}"
  } else {
    "steps {span.first_step} to {span.last_step}"
  }

  "{span.run} {steps} ({span.value_count.with_noun("value")})"
}

fn check_stretches(plain: Model, output: Output) {
  var abandoned = List<Text>(), replayed = List<Text>()
  for at in plain.runs().filter(at => not plain.is_orphan(at)) {
    unused = plain.unused_steps(at)
    if plain.span(at, unused.filter(step => plain.owner(at, step) == at)) is some(span) {
      abandoned.push(
        "{describe(span)}: superseded by a resume from step {plain.last_step_carried_on(at)}"
      )
    }

    if plain.span(at, unused.filter(step => plain.owner(at, step) != at)) is some(span) {
      replayed.push("{describe(span)}: not after its own checkpoint, so not used")
    }
  }

  expect output.below("Abandoned stretches") == abandoned
  expect output.below("Replayed stretches") == replayed
}

fn check_left_out(plain: Model, output: Output) {
  orphans = plain.runs().filter(at => plain.is_orphan(at)).map(at => {
    parent = plain.parent(at) else panic("an orphan is a resume")
    reason = if parent < plain.sketches.size {
      "doesn't lead back to a fresh start"
    } else {
      "is missing"
    }

    "{at} resumes {parent}, which {reason}"
  })

  unmeasured = plain.leaves().filter(leaf => plain.spans(leaf).is_empty()).map(leaf => {
    "{plain.history(leaf).map(at => "{at}").join(" + ")} has no measurements to import"
  })

  expect output.below("Runs left out") == (orphans + unmeasured).sorted()
}

fn check_duplicates(plain: Model, output: Output) {
  repeats = plain.repeats()

  // A duplicate is listed in each experiment that has its condition.
  duplicates = plain.trials().filter(leaf => not repeats.has(leaf)).flat_map(leaf => {
    List.filled(max(plain.takers(plain.condition(leaf)).size, 1), leaf)
  })

  lines = output.below("Duplicate trials")
  expect lines.size == duplicates.size
  for at, leaf in duplicates {
    rivals = repeats.filter(other => plain.condition(other) == plain.condition(leaf))
    true_reasons = rivals.flat_map(other => {
      if plain.seeds(leaf).is_empty() { return ["has no known seed, so it may repeat {other}"] }
      plain.seeds(leaf)
        .filter(seed => plain.seeds(other).has(seed))
        .map(seed => "shares seed {seed} with {other}")
    })

    stretches = plain.spans(leaf).map(describe).join(" + ")
    expect true_reasons.any(reason => lines[at] == "{leaf} {reason}: {stretches}")
  }
}

fn check_warnings(plain: Model, output: Output) {
  warnings = output.below("Warnings")
  owners = Set.of(plain.trials().flat_map(leaf => all_steps.map(step => plain.owner(leaf, step))))
  inherited = owners.keys().flat_map(at => plain.kept_defaults(at).map(((name, kept, newer)) => {
    "{at} inherits {name}={kept}, but the default had become {newer}"
  }))

  expect warnings.filter(line => line.contains(" inherits ")) == inherited.sorted()
  expect warnings.has("grid is both a setting and a group, so check its defaults")
    == plain.has_clash()
  unused = plain.unused_old_names()
  for name, _ in plain.plan.renamed() {
    expect warnings.has("the study names {name}, but no run has that setting") == unused.has(name)
  }

  for leaf in plain.trials() {
    expect warnings.any(line => line.starts_with("{leaf} started with no value"))
      == plain.seeds(leaf).is_empty()
  }
}

fn check_experiments(plain: Model, output: Output) {
  all = plain.experiments()
  conditions = all.flat_map(experiment => experiment.repeats.map((timelines, leaves) => {
    ids = leaves.map(leaf => "{leaf}").join(", ")
    others = plain.takers(timelines).filter(name => name != experiment.name)
    "{experiment.name_of(timelines)}: {leaves.size.with_noun("repeat")} ({ids})"
      + if others.is_empty() { "" } else { ", also in {others.join(", ")}" }
  }))

  expect output.below("Conditions") == conditions.sorted()
  expect output.report.starts_with(
    "{plain.sketches.size.with_noun("run")} became {all.size.with_noun("experiment")}, "
      + "{plain.conditions().size.with_noun("condition")} and {plain.repeats().size.with_noun("trial")}."
  )
}

fn check_short_of_repeats(plain: Model, output: Output) {
  expected = plain.experiments().flat_map(experiment => {
    experiment.repeats.filter_map((timelines, leaves) => {
      "{experiment.name_of(timelines)}: {try plain.shortfall(try experiment.sweep, leaves)}"
    })
  })

  expect output.below("Short of repeats") == expected.sorted()
}

// The model doesn't put linked settings next to each other, so each line's settings are sorted.
fn in_any_order(lines: [Text]) -> List<(List<Text>, Text?)> {
  parts = lines.map(line => {
    (combination, begun_by) = line.trim_start().cut_text(" (begun by ")
    (
      combination.split_text(", ").map(setting => "{setting}").sorted(),
      begun_by.map(ids => "{ids}"),
    )
  })

  parts.sorted_by(part => part.0.join(", "))
}

fn check_never_run(plain: Model, output: Output) {
  sections = output.report.split_text("\n\n").filter(section => section.starts_with("Experiment: "))
  in_heap = plain.conditions()
  for at, experiment in plain.experiments() {
    expected = plain.missing(experiment).map(combination => {
      ids = experiment.begun_by(combination, in_heap).map(leaf => "{leaf}")
      model.label(combination) + if ids.is_empty() { "" } else { " (begun by {ids.join(", ")})" }
    })

    var listed =
      (sections[at].cut_text(" combinations):\n").1 else "").lines().map(line => "{line}")
    if expected.size > 0 and plain.runs().any(run => plain.is_orphan(run)) {
      expect listed.pop() == "    (an orphaned resume may have run some of these)"
    }

    expect in_any_order(listed) == in_any_order(expected)
  }
}

fn check_report(plain: Model) {
  output = Output.of(plain)
  check_nothing_vanishes(plain, output)
  check_stretches(plain, output)
  check_left_out(plain, output)
  check_duplicates(plain, output)
  check_warnings(plain, output)
  check_experiments(plain, output)
  check_short_of_repeats(plain, output)
  check_never_run(plain, output)
}

test "the report accounts for any heap" (sketches: Sketches, plan: StudySketch) {
  check_report(Model { sketches, plan })
}

test "the report accounts for a heap with one condition" (sketches: Sketches, plan: StudySketch) {
  check_report(Model { sketches: sketches.map(sketch => sketch.with_one_condition()), plan })
}

test "the report accounts for resumes that record no settings" (
  sketches: Sketches,
  plan: StudySketch,
) {
  bare = sketches.map(sketch => Sketch {
    ..sketch,
    is_stray: false,
    given: Given { seed: sketch.given.seed },
  })

  check_report(Model { sketches: bare, plan })
}

test "the report accounts for a chain that runs on each month's defaults" (
  sketches: Sketches,
  january: Given,
  february: Given,
  plan: StudySketch,
) {
  bare = with_long_chain(sketches).map(sketch => Sketch { ..sketch, given: Given {} })
  var dated = copy plan
  dated.defaults[1] = january
  dated.defaults[2] = february
  check_report(Model { sketches: bare, plan: dated })
}

test "the report accounts for a long chain and its branches" (
  sketches: Sketches,
  plan: StudySketch,
) {
  alike = sketches.map(sketch => sketch.with_one_condition())
  check_report(Model { sketches: with_long_chain(each(sketches, alike)), plan })
}

test "the report accounts for trials that start alike and then change" (
  starts: [Sketch; 4],
  branches: [Sketch; 5],
  plan: StudySketch,
) {
  check_report(Model { sketches: with_branches(starts, branches), plan })
}

test "the report accounts for any heap with sweeps" (
  sketches: Sketches,
  plan: StudySketch,
  sweeps: SweepSketches,
) {
  alike = sketches.map(sketch => sketch.with_one_condition())
  check_report(Model { sketches: each(sketches, alike), plan }.with_sweeps(sweeps))
}

test "the report accounts for sweeps through a crowded grid" (
  starts: [Sketch; 4],
  branches: [Sketch; 5],
  plan: StudySketch,
  sweeps: SweepSketches,
) {
  sketches = with_third_setting(with_branches(starts, branches))
  check_report(Model { sketches, plan }.with_sweeps(sweeps))
}
