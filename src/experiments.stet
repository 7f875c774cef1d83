// Groups conditions into experiments, and discovers which settings each one varied.
import ./conditions { Condition }
import ./setups { Schedule, Setting, Setup }
import ./study { Study }
import ./sweeps { BadSweep, Sweep }

// A setting that was varied, and the values that it took.
pub data Factor { name: Text, levels: List<Schedule> }

pub data Experiment {
  name: Text,
  factors: List<Factor>,
  conditions: List<Condition>,
  sweep: Sweep?,
  also_in: Map<Setup, List<Text>> = Map(),  // The other sweeps that take a condition, if any do.
}

pub spec fn Experiment.has(self, condition: Condition) -> Bool {
  any member in @conditions { identical(member, condition) }
}

// Whether each of the conditions is in some experiment, and the experiments have no others.
pub spec fn have_just(experiments: [Experiment], all: [Condition]) -> Bool {
  (every condition in all {
    any experiment in experiments { experiment.has(condition) }
  })
    and every experiment in experiments, member in experiment.conditions {
      any condition in all { identical(condition, member) }
    }
}

// Whether it's this sweep's, and has just those of the conditions that the sweep admits.
pub spec fn Experiment.is_of(self, sweep: Sweep, all: [Condition]) -> Bool {
  @name == sweep.name and any baseline in all {
    baseline.has_trial(sweep.around)
      and (every member in @conditions { sweep.admits(member.setup, baseline.setup) })
      and every condition in all {
        if sweep.admits(condition.setup, baseline.setup) { @has(condition) }
      }
  }
}

// The sweeps come first, and then the conditions that none of them takes.
pub fn group(all: [Condition], study: Study) -> List<Experiment> {
  claim succeeds or study.sweeps.size > 0
  claim if succeeds { have_just(result, all) }
  claim if succeeds {
    every at, sweep in study.sweeps { at < result.size and result[at].is_of(sweep, all) }
  }

  if study.sweeps.is_empty() { return split(all, study) }
  swept = study.sweeps.map(sweep => Experiment.of_sweep(sweep, all))
  takers = names_by_setup(swept)
  prove every condition in all {
    if takers.has(condition.setup) {
      any experiment in swept { experiment.has(condition) }
    }
  }

  noted = swept.map(experiment => experiment.with_also_in(takers))
  rest = split(all.filter(condition => not takers.has(condition.setup)), study)

  // A condition that a sweep took is in that sweep's experiment.
  prove every condition in all {
    if takers.has(condition.setup) {
      any experiment in noted { experiment.has(condition) }
    }
  }

  // Any other is among the rest.
  prove every condition in all {
    takers.has(condition.setup) or any experiment in rest { experiment.has(condition) }
  }

  experiments = noted + rest
  for sweep in study.sweeps {
    if experiments.count(experiment => experiment.name == sweep.name) > 1 {
      fail BadSweep { name: sweep.name, reason: "another experiment has that name" }
    }
  }

  experiments
}

fn Experiment.of_sweep(sweep: Sweep, all: [Condition]) -> Experiment {
  claim if succeeds { result.is_of(sweep, all) }
  claim if succeeds {
    every member in result.conditions {
      any condition in all { identical(condition, member) }
    }
  }

  baseline = all.first_where(condition => condition.has_trial(sweep.around))
    else fail BadSweep { name: sweep.name, reason: "no trial has the id {sweep.around}" }
  Experiment.of(
    sweep.name,
    all.filter(condition => sweep.takes(condition.setup, baseline.setup)),
    sweep,
  )
}

fn names_by_setup(experiments: [Experiment]) -> Map<Setup, List<Text>> {
  claim every setup, _ in result {
    any experiment in experiments, member in experiment.conditions { member.setup == setup }
  }

  var names = Map<Setup, List<Text>>()
  for experiment in experiments {
    for member in experiment.conditions {
      names.get_or_insert(member.setup, []).push(experiment.name)
    }
  }

  names
}

fn Experiment.with_also_in(self, takers: Map<Setup, List<Text>>) -> Experiment {
  claim result.name == @name and identical(result.conditions, @conditions)

  shared = @conditions.filter_map(member => {
    others = takers[member.setup].filter(name => name != @name)
    if others.is_empty() { none } else { (member.setup, others) }
  })

  Experiment { ..self, also_in: Map.of_pairs(shared) }
}

fn split(all: [Condition], study: Study) -> List<Experiment> {
  claim have_just(result, all)

  groups = all.group_by(condition => condition.setup.select(study.split_by))
  prove every _, members in groups, member in members {
    any condition in all { identical(condition, member) }
  }

  experiments = groups.map((shared, members) => Experiment.of(name_for(shared, study), members))
  prove every experiment in experiments, member in experiment.conditions {
    any condition in all { identical(condition, member) }
  }

  experiments.sorted_by(experiment => experiment.name[..])
}

fn name_for(shared: [Setting], study: Study) -> Text {
  if study.split_by.is_empty() and study.sweeps.is_empty() { return "all runs" }
  if shared.is_empty() { "other runs" } else { setups.label(shared) }
}

fn Experiment.of(name: Str, members: [Condition], sweep: Sweep? = none) -> Experiment {
  claim every condition: Condition {
    result.has(condition) == any member in members { identical(member, condition) }
  }

  factors = find_factors(members.map(condition => condition.setup), sweep?.values else Map())
  Experiment {
    name,
    factors,
    conditions: members.sorted_by(condition => grid_position(factors, condition.setup)),
    sweep,
  }
}

fn find_factors(members: [Setup], listed: Map<Text, List<Schedule>>) -> List<Factor> {
  names =
    Set.of(members.flat_map(setup => setup.settings.map(setting => setting.name)) + listed.keys())
  names.keys().sorted().filter_map(name => {
    levels = Set.of(members.map(setup => setup.schedule(name)) + (listed.get(name) else [])).keys()
    if levels.size == 1 { return none }
    Factor { name, levels: levels.sorted_by(level => level.sort_key()) }
  })
}

fn grid_position(factors: [Factor], setup: Setup) -> List<Int> {
  factors.map(
    factor => factor.levels.find(setup.schedule(factor.name)) else panic("every value is a level")
  )
}

// Names a condition by what sets it apart from the others.
pub fn Experiment.name_of(self, condition: Condition) -> Text {
  if @factors.is_empty() { return "the only condition" }
  setups.label(condition.setup.pick(@factor_names()))
}

pub fn Experiment.factor_names(self) -> List<Text> { @factors.map(factor => factor.name) }

pub fn Experiment.varies(self, name: Str) -> Bool { @factors.any(factor => factor.name == name) }
