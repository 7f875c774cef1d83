// Finds the combinations of an experiment's levels that were never run.
import big { Nat }
import ./conditions { Condition }
import ./experiments { Experiment }
import ./settings { is_within }
import ./setups { Schedule, Setting, Setup }
import ./study { Study }

pub type Combination = List<Setting>

// A combination that was never run, and the ids of the repeats that began with it.
pub data Gap { combination: Combination, begun_by: List<Text> }

// The counts aren't Ints, since 64 switches that were tried one at a time would overflow one.
pub data NeverRun { possible_count: Nat, missing_count: Nat, first_gaps: List<Gap> }

// Decides which of the heap's conditions count for an experiment, as having run a combination and
// as having begun one.
pub fn NeverRun.of(
  experiment: Experiment,
  all: [Condition],
  study: Study,
  max_listed: Size,
) -> NeverRun {
  // No gap was run by the experiment, or if there are sweeps, anywhere with its other settings.
  claim every gap in result.first_gaps { is_missing(experiment, gap.combination) }
  claim study.sweeps.size == 0 or every gap in result.first_gaps, other in all {
    differs_from(other, gap.combination) or not has_other_settings(other, experiment)
  }

  // Any condition may have run one, and to overlook it would send the user to run it again. A sweep
  // can take such a condition away from any experiment. But with no sweeps there's no need to look,
  // as experiments that were only split differ in a setting that they don't vary.
  elsewhere: [Condition] = if study.sweeps.is_empty() { [] } else { all }

  // "Begun by" is only a hint, and looks less far. A repeat leaves a sweep by a change that the
  // sweep doesn't allow, so a sweep looks through them all. Any other experiment names only its
  // own.
  beginners: [Condition] = if experiment.sweep is none { experiment.conditions } else { all }

  covered = Coverage.of(experiment, study.linked, max_listed, elsewhere)
  NeverRun {
    possible_count: covered.possible_count,
    missing_count: covered.missing_count,
    first_gaps: find_gaps(experiment, covered.first_missing, beginners),
  }
}

data Coverage { possible_count: Nat, missing_count: Nat, first_missing: List<Combination> }

// A condition from `elsewhere` counts as well, if it has the experiment's other settings.
fn Coverage.of(
  experiment: Experiment,
  linked: [List<Text>],
  max_listed: Size,
  elsewhere: [Condition],
) -> Coverage {
  // Each listed combination differs from every condition that was run.
  claim every combination in result.first_missing { is_missing(experiment, combination) }

  // And from every condition elsewhere, unless that differs in a setting that isn't varied.
  claim every combination in result.first_missing, other in elsewhere {
    differs_from(other, combination) or not has_other_settings(other, experiment)
  }

  axes = find_axes(experiment, linked)
  var possible_count = Nat.from_u64(1)
  for axis in axes {
    possible_count = possible_count.mul(Nat.from_u64(u64(axis.choices.size)))
  }

  others = find_others(experiment, elsewhere)
  run_count =
    experiment.conditions.size + others.count(other => axes.all(axis => axis.has(other.setup)))
  missing_count = possible_count.checked_sub(Nat.from_u64(u64(run_count)))
    else panic("each condition is a different combination")

  Coverage {
    possible_count,
    missing_count,
    first_missing: list_missing(experiment, others, axes, max_listed),
  }
}

spec fn is_missing(experiment: Experiment, combination: [Setting]) -> Bool {
  every condition in experiment.conditions { differs_from(condition, combination) }
}

spec fn differs_from(condition: Condition, combination: [Setting]) -> Bool {
  any setting in combination { condition.setup.schedule(setting.name) != setting.schedule }
}

// Whether it agrees with all of the experiment's conditions on each setting that isn't a factor.
spec fn has_other_settings(other: Condition, experiment: Experiment) -> Bool {
  every own in experiment.conditions, name: Text {
    other.setup.schedule(name) == own.setup.schedule(name)
      or any factor in experiment.factors { factor.name == name }
  }
}

// The conditions that aren't the experiment's, but differ from its own only in its factors.
fn find_others(experiment: Experiment, elsewhere: [Condition]) -> List<Condition> {
  claim every other in elsewhere {
    if has_other_settings(other, experiment) {
      (any found in result { identical(found, other) })
        or any own in experiment.conditions { own.setup == other.setup }
    }
  }

  if elsewhere.is_empty() { return [] }
  own = Set.of(experiment.conditions.map(condition => condition.setup))
  elsewhere.filter(other => {
    other.setup.differs_only_in(experiment.conditions[0].setup, name => experiment.varies(name))
      and not own.has(other.setup)
  })
}

// One factor or several linked ones, and the ways that they were set.
data Axis { choices: List<Combination> }

fn Axis.has(self, setup: Setup) -> Bool { @choices.any(choice => setup.has_all(choice)) }

fn find_axes(experiment: Experiment, linked: [List<Text>]) -> List<Axis> {
  experiment.factors
    .group_by(factor => axis_key(factor.name, experiment, linked))
    .map((_, factors) => {
      if factors is [factor] {
        return Axis {
          choices: factor.levels.map(schedule => [Setting { name: factor.name, schedule }]),
        }
      }

      names = factors.map(factor => factor.name)
      choices = Set.of(experiment.conditions.map(condition => condition.setup.pick(names))).keys()
      Axis {
        choices: choices.sorted_by(choice => choice.map(setting => setting.schedule.sort_key())),
      }
    })
}

type AxisKey = link(Int) | alone(Text)

fn axis_key(name: Str, experiment: Experiment, linked: [List<Text>]) -> AxisKey {
  if experiment.sweep is some(sweep) and sweep.values.has(name) { return :alone(name) }
  at = linked.find_where(link => link.any(group => is_within(name, group))) else return :alone(name)
  :link(at)
}

fn list_missing(
  experiment: Experiment,
  others: [Condition],
  axes: [Axis],
  max_listed: Size,
) -> List<Combination> {
  claim every combination in result { is_missing(experiment, combination) }
  claim every combination in result, other in others { differs_from(other, combination) }

  var missing = List<Combination>(), position = List.filled(axes.size, 0)
  while missing.size < max_listed {
    var combination = List<Setting>()
    for at, axis in axes { combination.extend(axis.choices[position[at]]) }
    if not was_run(experiment.conditions, combination) and not was_run(others, combination) {
      missing.push(combination)
    }

    if not advance(edit position, axes) { break }
  }

  missing
}

fn was_run(by: [Condition], combination: [Setting]) -> Bool {
  by.any(condition => condition.setup.has_all(combination))
}

// Counts up like an odometer, and returns false after the last position.
fn advance(edit position: [Int], axes: [Axis]) -> Bool {
  for at, axis in reverse axes {
    position[at] += 1
    if position[at] < axis.choices.size { return true }
    position[at] = 0
  }

  false
}

// A repeat began the combination that it would have run if it had changed nothing. So nobody began
// a combination that has a change.
fn find_gaps(experiment: Experiment, missing: [Combination], beginners: [Condition]) -> List<Gap> {
  claim every gap in result {
    any combination in missing { identical(combination, gap.combination) }
  }

  if missing.is_empty() { return [] }
  names = experiment.factor_names().sorted()
  var ids_by_start = Map<Combination, List<Text>>()
  for condition in beginners {
    if not starts_alike(experiment, condition.setup) { continue }
    start = condition.setup.pick(names).map(setting => {
      Setting { ..setting, schedule: Schedule { initial: setting.schedule.initial } }
    })

    ids_by_start.get_or_insert(start, []).extend(condition.repeats.map(repeat => repeat.id))
  }

  missing.map(combination => {
    ids = ids_by_start.get(combination.sorted_by(setting => setting.name[..])) else []
    Gap { combination, begun_by: ids.sorted() }
  })
}

// Whether it starts with the experiment's values for the settings that aren't varied.
fn starts_alike(experiment: Experiment, setup: Setup) -> Bool {
  own = experiment.conditions[0].setup
  setup.differs_only_in(own, name => {
    experiment.varies(name) or setup.schedule(name).initial == own.schedule(name).initial
  })
}
