// Groups conditions into experiments, and discovers which settings each one varied.
import ./conditions { Condition }
import ./setups { Schedule, Setting, Setup }

// A setting that was varied, and the values that it took.
pub data Factor { name: Text, levels: List<Schedule> }

pub data Experiment { name: Text, factors: List<Factor>, conditions: List<Condition> }

pub fn group(all: [Condition], split_by: [Text]) -> List<Experiment> {
  experiments = all
    .group_by(condition => condition.setup.select(split_by))
    .map((shared, members) => {
      name = if split_by.is_empty() {
        "all runs"
      } else if shared.is_empty() {
        "other runs"
      } else {
        setups.label(shared)
      }

      Experiment.of(name, members)
    })

  experiments.sorted_by(experiment => experiment.name[..])
}

fn Experiment.of(name: Str, members: [Condition]) -> Experiment {
  factors = find_factors(members.map(condition => condition.setup))
  Experiment {
    name,
    factors,
    conditions: members.sorted_by(condition => grid_position(factors, condition.setup)),
  }
}

fn find_factors(members: [Setup]) -> List<Factor> {
  names = Set.of(members.flat_map(setup => setup.settings.map(setting => setting.name)))
  names.keys().sorted().filter_map(name => {
    levels = Set.of(members.map(setup => setup.schedule(name))).keys()
    if levels.size == 1 { return none }
    Factor { name, levels: levels.sorted_by(level => level.sort_key()) }
  })
}

fn grid_position(factors: [Factor], setup: Setup) -> List<Int> {
  factors.map(
    factor => factor.levels.find(setup.schedule(factor.name)) else panic("every value is a level")
  )
}

// Names a condition by what sets it apart from the others.
pub fn Experiment.name_of(self, condition: Condition) -> Text {
  if @factors.is_empty() { return "the only condition" }
  setups.label(condition.setup.pick(@factor_names()))
}

pub fn Experiment.factor_names(self) -> List<Text> { @factors.map(factor => factor.name) }
