// A run's settings, with nested objects flattened to dotted names such as optimizer.rate.
import json
import ./spelling

// A value as normalized JSON, so that 0.001 and 1e-3 are equal, and 1 and "1" aren't.
pub data Value { json: Text }

pub data Settings { values: Map<Text, Value> = Map() }

pub fn Settings.read(node: json.Node) -> Settings {
  var settings = Settings {}
  settings.add_members("", node)
  settings
}

fn Settings.add_members(edit self, prefix: Str, node: json.Node) {
  for member in node.entries() {
    name = "{prefix}{member.name}"
    value = Value { json: spelling.normalize(member.value.json()) }
    if member.value.value() is :object(_) and not value.is_empty_group() {
      @add_members("{name}.", member.value)
    } else if @values.has(name) {
      fail member.value.error("is given twice, once nested and once by a dotted name")
    } else {
      @values[name] = value
    }
  }
}

pub fn Value.is_empty_group(self) -> Bool { @json == `{}` }

// Whether the name is the group's, then a dot, and then anything.
pub spec fn is_nested(name: Text, group: Text) -> Bool {
  group.size < name.size
    and name.bytes[..group.size] == group.bytes
    and name.bytes[group.size] == '.'
}

// Whether the name is the group itself, or is nested in it.
pub fn is_within(name: Str, group: Str) -> Bool {
  claim result == (name == group or is_nested(name, group))

  rest = name.strip_prefix(group) else return false
  rest.is_empty() or rest.starts_with(".")
}

// The groups around a.b.c are a and a.b.
fn groups_around(name: Str) -> List<Text> {
  claim every group: Text { result.has(group) == is_nested(name, group) }

  var groups = List<Text>()
  for at, byte in name.bytes {
    if byte == '.' { groups.push(name[..at]) }
  }

  groups
}

// Whether a setting has this name, is a member of it, or is a plain value in place of its group.
pub spec fn speaks_of(own: Text, value: Value, name: Text) -> Bool {
  own == name or is_nested(own, name) or (is_nested(name, own) and value.json != `{}`)
}

pub spec fn Settings.has_gap_at(self, name: Text) -> Bool {
  every own, value in @values { not speaks_of(own, value, name) }
}

// Fills the gaps from `fallback`. A plain value and a group of the same name replace each other, so
// `"schedule": null` doesn't pick up a fallback's schedule.decay. An empty group does.
pub fn Settings.filled_from(self, fallback: Settings) -> Settings {
  claim every name, value in @values { result.values.get(name) == value }
  claim every name, value in result.values {
    @values.has(name) or fallback.values.get(name) == value
  }

  claim every name: Text {
    result.values.get(name)
      == if @has_gap_at(name) { fallback.values.get(name) } else { @values.get(name) }
  }

  own_groups = @groups()
  var filled = copy @values
  for name, value in fallback.values {
    if @values.has(name) or own_groups.has(name) or @has_value_around(name) { continue }
    filled[name] = value
  }

  Settings { values: filled }
}

fn Settings.has_value_around(self, name: Str) -> Bool {
  claim result == any own, value in @values { is_nested(name, own) and value.json != `{}` }

  groups_around(name).any(group => @values.get(group) is some(value) and not value.is_empty_group())
}

// Drops each `{}` whose group has since been filled, as it no longer says anything.
pub fn Settings.without_filled_groups(self) -> Settings {
  claim every name, value in result.values { @values.get(name) == value }
  claim every name, value in @values {
    result.values.has(name)
      == (value.json != `{}` or not any member, _ in @values { is_nested(member, name) })
  }

  groups = @groups()
  var values = copy @values
  values.retain((name, value) => not (value.is_empty_group() and groups.has(name)))
  Settings { values }
}

// The names that have both a plain value and members, as n has beside n.iter.
pub fn Settings.clashing_names(self) -> List<Text> {
  groups = @groups()
  @without_filled_groups().values.keys().filter(name => groups.has(name))
}

fn Settings.groups(self) -> Set<Text> {
  claim every group: Text {
    result.has(group) == any name, _ in @values { is_nested(name, group) }
  }

  Set.of(@values.keys().flat_map(name => groups_around(name)))
}
