// A sweep is an experiment that the study asks for: a baseline, and the settings varied around it.
import json
import ./roles { Roles }
import ./runs
import ./settings { Value, is_nested, is_within, read_names }
import ./setups { Schedule, Setup }

type Wanted = Int where it >= 1

pub data Sweep {
  name: Text,
  around: Text,  // The id of the trial that's its baseline.
  vary: List<Text> = [],  // Settings and groups that may be anything.
  values: Map<Text, List<Schedule>> = Map(),  // The levels that are listed for a setting.
  repeats: Wanted = 1,  // How many finished repeats each condition should have.
  until: Int? = none,  // The step that a finished repeat reaches.
}

// A sweep that reads well, but doesn't fit the heap.
pub data BadSweep { name: Text, reason: Text }

pub fn read(node: json.Node, roles: Roles) -> Sweep {
  name = node.at("name").text(min: 1)
  read_members(name, node, roles) catch e {
    fail json.Error { ..e, path: "{title(name)}: {e.path}" }
  }
}

// How a refusal names a sweep.
pub fn title(name: Str) -> Text { "sweep {json.quote(name)}" }

fn read_members(name: Text, node: json.Node, roles: Roles) -> Sweep {
  node.deny_unknown_names(["name", "around", "vary", "values", "repeats", "until"])
  vary = read_names(node.at("vary"))
  roles.check_meaningful(vary, node.at("vary"))
  (repeats, until) = (node.at("repeats"), node.at("until"))
  Sweep {
    name,
    around: node.at("around").text(min: 1),
    vary,
    values: read_values(node.at("values"), roles),
    repeats: if repeats.has_value() { repeats.decimal(1, Int.max_value(), places: 0) } else { 1 },
    until: if until.has_value() { runs.read_step(until) } else { none },
  }
}

fn read_values(node: json.Node, roles: Roles) -> Map<Text, List<Schedule>> {
  var values = Map<Text, List<Schedule>>()
  if not node.has_value() { return values }
  for member in node.entries() {
    roles.check_meaningful([member.name], member.value)
    values[member.name] =
      member.value.list(min_items: 1, f: item => read_level(member.name, item, roles))
  }

  values
}

// As in a run, an empty group is unset if the seed or an ignored setting belongs in it.
fn read_level(name: Str, node: json.Node, roles: Roles) -> Schedule {
  value = Value.read(node)
  if value.is_group_with_members() {
    fail node.error("can't be a group, so list each member's values by its dotted name")
  }

  if roles.tells_conditions_apart(name, value) { Schedule { initial: value } } else { Schedule {} }
}

pub spec fn Sweep.names(self, name: Text) -> Bool {
  @values.has(name) or any group in @vary { name == group or is_nested(name, group) }
}

// Each setting is as the baseline has it, or else is named, with a listed level if it has a list.
pub spec fn Sweep.admits(self, setup: Setup, baseline: Setup) -> Bool {
  every name: Text {
    setup.schedule(name) == baseline.schedule(name)
      or (@names(name)
        and if @values.get(name) is some(levels) { levels.has(setup.schedule(name)) })
  }
}

pub fn Sweep.takes(self, setup: Setup, baseline: Setup) -> Bool {
  claim result == @admits(setup, baseline)

  setup.differs_only_in(baseline, name => match @values.get(name) {
    some(levels) => levels.has(setup.schedule(name))
    none => @vary.any(group => is_within(name, group))
  })
}
