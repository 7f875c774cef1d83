// The report that tells the user what was found, and what the import leaves out.
import printf
import ./chains { Chain }
import ./conditions { Condition, Duplicate }
import ./coverage { Gap, NeverRun }
import ./experiments { Experiment }
import ./heap { Heap }
import ./remodel { Outcome }
import ./setups
import ./shortfalls
import ./stretches { Orphan, Stretch }
import ./study { Study }
import ./sweeps { Sweep }
import ./warnings

type Report { text: Text = "" }

pub fn write(heap: Heap, study: Study, outcome: Outcome, max_listed: Size) -> Text {
  var report = Report {}
  report.add_line(summary(heap, outcome))
  for experiment in outcome.experiments {
    report.add_experiment(experiment)
    never_run = NeverRun.of(experiment, outcome.conditions, study, max_listed)
    report.add_never_run(never_run, outcome.leftovers.orphans)
  }

  report.add_section("Abandoned stretches", outcome.leftovers.abandoned.map(tail => {
    "{describe(tail.stretch)}: superseded by a resume from step {tail.checkpoint}"
  }))

  report.add_section("Replayed stretches", outcome.leftovers.replayed.map(head => {
    "{describe(head)}: not after its own checkpoint, so not used"
  }))

  report.add_section(
    "Runs left out",
    outcome.leftovers.orphans.map(orphan_line) + outcome.unmeasured.map(unmeasured_line),
  )
  report.add_section("Warnings", warnings.find(heap, study, outcome))
  report.text
}

fn Report.add_line(edit self, line: Str) { @text.add("{printf.replace_control_chars(line)}\n") }

fn Report.add_list(edit self, indent: Str, title: Str, items: [Text]) {
  if items.is_empty() { return }
  @add_line("{indent}{title}:")
  for item in items { @add_line("{indent}  {item}") }
}

fn Report.add_section(edit self, title: Str, items: [Text]) {
  if not items.is_empty() { @add_line("") }
  @add_list("", title, items)
}

fn summary(heap: Heap, outcome: Outcome) -> Text {
  trial_count = outcome.conditions.sum(condition => condition.repeats.size)
  "{heap.runs.size.with_noun("run")} became {outcome.experiments.size.with_noun("experiment")}, "
    + "{outcome.conditions.size.with_noun("condition")} and {trial_count.with_noun("trial")}."
}

fn Report.add_experiment(edit self, experiment: Experiment) {
  @add_line("")
  @add_line("Experiment: {experiment.name}")
  @add_list("  ", "Varied settings", experiment.factors.map(factor => {
    "{factor.name}: {factor.levels.map(level => level.label()).join(" | ")}"
  }))

  @add_list("  ", "Conditions", experiment.conditions.map(condition => {
    ids = condition.repeats.map(repeat => repeat.id).sorted()
    also = experiment.also_in.get(condition.setup).map(names => ", also in {names.join(", ")}")
    "{experiment.name_of(condition)}: {ids.size.with_noun("repeat")} ({ids.join(", ")}){also else ""}"
  }))

  duplicates = experiment.conditions.flat_map(condition => {
    condition.duplicates.map(duplicate => duplicate_line(condition, duplicate))
  })

  @add_list("  ", "Duplicate trials", duplicates.sorted())
  if experiment.sweep is some(sweep) {
    @add_list("  ", "Short of repeats", experiment.conditions.filter_map(condition => {
      "{experiment.name_of(condition)}: {try describe_shortfall(sweep, condition)}"
    }))
  }
}

fn describe_shortfall(sweep: Sweep, condition: Condition) -> Text? {
  needed = shortfalls.repeats_needed(condition, sweep)
  if needed == 0 { return none }
  stops = condition.repeats
    .filter(repeat => not shortfalls.is_finished(repeat, sweep))
    .sorted_by(repeat => repeat.id[..])
    .map(repeat => "{repeat.id} stopped at step {repeat.last_step}")
  "needs {needed} more" + if stops.is_empty() { "" } else { " ({stops.join(", ")})" }
}

fn Report.add_never_run(edit self, never_run: NeverRun, orphans: [Orphan]) {
  if never_run.missing_count.is_zero() { return @add_line("  Every combination was run.") }
  @add_line("  Never run ({never_run.missing_count} of {never_run.possible_count} combinations):")
  for gap in never_run.first_gaps { @add_line("    {gap_line(gap)}") }

  if never_run.missing_count.to_u64() != u64(never_run.first_gaps.size) {
    @add_line("    (raise --list-missing to see the rest)")
  }

  if not orphans.is_empty() {
    @add_line("    (an orphaned resume may have run some of these)")
  }
}

fn gap_line(gap: Gap) -> Text {
  ids = gap.begun_by
  setups.label(gap.combination) + if ids.is_empty() { "" } else { " (begun by {ids.join(", ")})" }
}

fn duplicate_line(condition: Condition, duplicate: Duplicate) -> Text {
  trial = duplicate.trial
  kept = condition.repeats.first_where(repeat => repeat.id == duplicate.of)
    else panic("a duplicate is of a repeat")
  reason = match trial.seeds.first_where(seed => kept.seeds.has(seed)) {
    some(seed) => "shares seed {seed.json} with {kept.id}"
    none => "has no known seed, so it may repeat {kept.id}"
  }

  "{trial.id} {reason}: {trial.stretches.map(describe).join(" + ")}"
}

fn describe(stretch: Stretch) -> Text {
  (first, last) = (stretch.extent.first_step, stretch.extent.last_step)
  steps = if first == last { "step {first}" } else { "steps {first} to {last}" }
  "{stretch.run} {steps} ({stretch.extent.value_count.with_noun("value")})"
}

fn orphan_line(orphan: Orphan) -> Text {
  reason = if orphan.is_parent_missing {
    "is missing"
  } else {
    "doesn't lead back to a fresh start"
  }

  "{orphan.run} resumes {orphan.parent}, which {reason}"
}

fn unmeasured_line(chain: Chain) -> Text {
  "{chain.legs().map(leg => leg.run.id).join(" + ")} has no measurements to import"
}
