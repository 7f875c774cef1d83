// Each setting is the seed, is ignored, or else is meaningful. Meaningful settings tell conditions
// apart, and the seed tells the trials of one condition apart.
import json
import ./seeds
import ./settings { Settings, Value, is_nested, is_within }

pub data Roles {
  seed: Text = "seed",       // The name of the setting that holds the random seed.
  ignored: List<Text> = [],  // Settings and groups that mean nothing.
}

// The seed that these settings give, in its one spelling, or none if it's missing or unknown.
pub fn Roles.seed_in(self, all: Settings) -> Value? { seeds.identify(try all.values.get(@seed)) }

spec fn Roles.cares_about(self, name: Text) -> Bool {
  name != @seed and every group in @ignored { name != group and not is_nested(name, group) }
}

// Whether the name is neither the seed's nor ignored, whatever value it has.
fn Roles.is_meaningful_name(self, name: Str) -> Bool {
  claim result == @cares_about(name)

  name != @seed and not @ignored.any(group => is_within(name, group))
}

// Whether a run with this value is in another condition than a run that leaves it unset.
pub fn Roles.tells_conditions_apart(self, name: Str, value: Value) -> Bool {
  @is_meaningful_name(name) and not (value.is_empty_group() and @ignores_part_of(name))
}

// The same question for trials, which also differ by their seeds.
pub fn Roles.tells_trials_apart(self, name: Str, value: Value) -> Bool {
  name == @seed or @tells_conditions_apart(name, value)
}

fn Roles.ignores_part_of(self, group: Str) -> Bool {
  is_within(@seed, group) or @ignored.any(name => is_within(name, group))
}

// An empty group is no different from one that holds only the seed or an ignored setting.
pub spec fn Roles.meaningful_value(self, all: Settings, name: Text) -> Value? {
  value = try all.values.get(name)
  is_as_if_ignored = value.json == `{}`
    and (is_nested(@seed, name) or any member in @ignored { is_nested(member, name) })
  if @cares_about(name) and not is_as_if_ignored { value } else { none }
}

// The settings that tell one condition from another.
pub fn Roles.meaningful_part(self, all: Settings) -> Settings {
  claim every name: Text { result.values.get(name) == @meaningful_value(all, name) }

  var values = copy all.values
  values.retain((name, value) => @tells_conditions_apart(name, value))
  Settings { values }
}

// `node` is the place in the study that gave these names.
pub fn Roles.check_meaningful(self, names: [Text], node: json.Node) {
  if not names.all(name => @is_meaningful_name(name)) {
    fail node.error("can't name the seed or an ignored setting")
  }
}
