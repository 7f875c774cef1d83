// Things that the user should check, as the program had to assume what they meant.
import ./assumptions { Assumptions }
import ./heap { Heap }
import ./measurements { Window }
import ./remodel { Outcome }
import ./settings { is_within }
import ./setups
import ./study { Study }
import ./trials { Trial }

pub fn find(heap: Heap, study: Study, outcome: Outcome) -> List<Text> {
  var warnings = about_inputs(heap)
    + about_study(heap, study)
    + about_clashes(heap, study)
    + about_assumptions(outcome.assumptions)
  for condition in outcome.conditions {
    for repeat in condition.repeats { warnings += about_trial(repeat, study) }
    for duplicate in condition.duplicates { warnings += about_trial(duplicate.trial, study) }
  }

  Set.of(warnings).keys().sorted()  // Branches of one run have its warnings in common.
}

fn about_inputs(heap: Heap) -> List<Text> {
  overwriting = heap.runs.filter(run => run.overwritten_count > 0)
  heap.skipped_files.map(file => "{file} was skipped, as it isn't a .json file")
    + heap.exported_twice.map(id => "{id} was exported more than once, and is used once")
    + overwriting.map(
      run => "{run.id} replaced {run.overwritten_count.with_noun("value")} by logging a step again"
    )
}

// A name that matches nothing is likely a typo.
fn about_study(heap: Heap, study: Study) -> List<Text> {
  var known = Set<Text>()
  for run in heap.runs { known.extend(run.settings.values.keys()) }
  for change in study.defaults.changes { known.extend(change.settings.values.keys()) }
  named = study.roles.ignored
    + study.split_by
    + study.linked.join([])
    + study.sweeps.flat_map(sweep => sweep.vary)
  listed = study.sweeps.flat_map(sweep => sweep.values.keys())  // These don't cover their groups.
  unknown = named.filter(group => not known.any(name => is_within(name, group)))
    + listed.filter(name => not known.has(name))
    + heap.unused_old_names
  unknown.map(group => "the study names {group}, but no run has that setting")
}

fn about_clashes(heap: Heap, study: Study) -> List<Text> {
  names = heap.runs.flat_map(run => run.settings.clashing_names())
    + study.defaults.changes.flat_map(change => change.settings.clashing_names())
  names.map(about_clash)
}

// The two may have been meant as alternatives, or as separate settings.
fn about_clash(name: Text) -> Text {
  "{name} is both a setting and a group, so check its defaults"
}

fn about_assumptions(assumed: Assumptions) -> List<Text> {
  inherited = assumed.kept_defaults.map(stale => {
    kept = setups.value_label(stale.kept)
    "{stale.run} inherits {stale.name}={kept}, but the default had become {stale.newer.json}"
  })

  inherited + assumed.clashing_names.keys().map(about_clash)
}

fn about_trial(trial: Trial, study: Study) -> List<Text> {
  var warnings = List<Text>()

  // Such a run has no stretch, so nothing else would name it.
  for leg in trial.chain.legs() {
    if leg.run.measurements.extent(Window {}) is none {
      warnings.push("{leg.run.id} logged no measurements")
    }
  }

  if trial.seeds.is_empty() {
    warnings.push("{trial.id} started with no value for {study.roles.seed}")
  }

  warnings
}
