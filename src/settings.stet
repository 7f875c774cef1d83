// A run's settings, with nested objects flattened to dotted names such as optimizer.rate.
part proofs/settings

import json
import ./spelling

// A value as normalized JSON, so that 0.001 and 1e-3 are equal, and 1 and "1" aren't.
pub data Value { json: Text }

pub data Settings { values: Map<Text, Value> = Map() }

pub fn Settings.read(node: json.Node) -> Settings {
  var settings = Settings {}
  settings.add_members("", node)
  settings
}

fn Settings.add_members(edit self, prefix: Str, node: json.Node) {
  for member in node.entries() {
    name = "{prefix}{member.name}"
    value = Value.read(member.value)
    if value.is_group_with_members() {
      @add_members("{name}.", member.value)
    } else if @values.has(name) {
      fail member.value.error("is given twice, once nested and once by a dotted name")
    } else {
      @values[name] = value
    }
  }
}

// Reads a list of the names of settings or groups, which may be left out.
pub fn read_names(node: json.Node) -> List<Text> {
  node.opt_list(f: name => name.text(min: 1)) else []
}

pub fn Value.read(node: json.Node) -> Value { Value { json: spelling.normalize(node.json()) } }

pub fn Value.is_empty_group(self) -> Bool { @json == `{}` }

pub fn Value.is_group_with_members(self) -> Bool {
  @json.starts_with(`{`) and not @is_empty_group()
}

// Whether it stands in for a whole group, as in `"schedule": null`.
fn Value.is_off(self) -> Bool { @json == "null" or @json == "false" }

// Whether it's a setting apart from a group of its name, as `"n": 50` is from n.iter.
fn Value.is_separate(self) -> Bool { not @is_off() and not @is_empty_group() }

// Whether the name is the group's, then a dot, and then anything.
pub spec fn is_nested(name: Text, group: Text) -> Bool {
  group.size < name.size
    and name.bytes[..group.size] == group.bytes
    and name.bytes[group.size] == '.'
}

// Whether the name is the group itself, or is nested in it.
pub fn is_within(name: Str, group: Str) -> Bool {
  claim result == (name == group or is_nested(name, group))

  rest = name.strip_prefix(group) else return false
  rest.is_empty() or rest.starts_with(".")
}

// The groups around a.b.c are a and a.b.
fn groups_around(name: Str) -> List<Text> {
  claim every group: Text { result.has(group) == is_nested(name, group) }

  var groups = List<Text>()
  for at, byte in name.bytes {
    if byte == '.' { groups.push(name[..at]) }
  }

  groups
}

// Whether one setting rules out another: they have one name, or one is a member of the other's
// group, which is null or false. An empty group has nothing to add to a member either.
pub spec fn replaces(own: Text, own_value: Value, name: Text, value: Value) -> Bool {
  own == name
    or (is_nested(own, name)
      and (value.json == "null" or value.json == "false" or value.json == `{}`))
    or (is_nested(name, own) and (own_value.json == "null" or own_value.json == "false"))
}

pub spec fn Settings.has_gap_for(self, name: Text, value: Value) -> Bool {
  every own, own_value in @values { not replaces(own, own_value, name, value) }
}

pub spec fn Settings.has_member_of(self, group: Text) -> Bool {
  any name, _ in @values { is_nested(name, group) }
}

// Whether it still has the value. Only an empty group may be gone, and only if it now has a member.
pub spec fn Settings.keeps(self, name: Text, value: Value) -> Bool {
  @values.get(name) == value or (value.json == `{}` and @has_member_of(name))
}

// Whether there's a gap, or nothing is in the way but an empty group of that name. That gives way
// if the group already has a member, or there's one in the settings that the value comes from.
pub spec fn Settings.has_room_for(self, name: Text, value: Value, from: Settings) -> Bool {
  every own, own_value in @values {
    not replaces(own, own_value, name, value)
      or (own == name
        and own_value.json == `{}`
        and (@has_member_of(name) or from.has_member_of(name)))
  }
}

// Fills the gaps from `fallback`. Null or false and a group of the same name replace each other, so
// `"schedule": null` doesn't pick up a fallback's schedule.decay. Any other value does.
pub fn Settings.filled_from(self, fallback: Settings) -> Settings {
  // Each of its own names is still set, to the same value. Only a `{}` may have given way, and only
  // to a value that can stand beside a group.
  claim every name, value in @values {
    result.values.get(name) is some(kept)
      and (kept == value or (value.json == `{}` and kept.is_separate()))
  }

  // And a `{}` only gives way if its group ends up with a member.
  claim every name, value in @values { result.keeps(name, value) }

  // Every value that the fallback has for a gap is taken.
  claim every name, value in fallback.values {
    if @has_gap_for(name, value) { result.values.get(name) == value }
  }

  // What the fallback kept from an earlier filling is still kept, if there's a gap for it. That
  // includes a `{}` that gave way to members, so the rule holds through several sets of defaults.
  claim every name: Text, value: Value {
    if fallback.keeps(name, value) and @has_gap_for(name, value) { result.keeps(name, value) }
  }

  // Nothing is invented: each value is its own, or is the fallback's and had room.
  claim every name, value in result.values {
    @values.get(name) == value
      or (fallback.values.get(name) == value and @has_room_for(name, value, fallback))
  }

  own_groups = @groups()
  var filled = copy @values
  for name, value in fallback.values {
    is_gap = match @values.get(name) {
      none => value.is_separate() or not own_groups.has(name)
      // Once an empty group has members, it's as if it had been left out.
      some(own) => own.is_empty_group()
        and value.is_separate()
        and (own_groups.has(name) or fallback.groups().has(name))
    }

    if is_gap and not @is_off_around(name) { filled[name] = value }
  }

  merged = Settings { values: filled }
  prove every name, value in fallback.values {
    if @has_gap_for(name, value) { merged.values.get(name) == value }
  }

  prove every name, _ in @values { merged.values.has(name) }
  prove every name, value in @values {
    merged.values.get(name) == value
      or (value.json == `{}`
        and not @is_off_around(name)
        and (@has_member_of(name) or fallback.has_member_of(name)))
  }

  prove every name, value in @values { merged.keeps(name, value) } by {
    if merged.values.get(name) != value and not @has_member_of(name) {
      open_group_takes_members(self, name)
    }
  }

  prove every name: Text, value: Value {
    if fallback.keeps(name, value) and @has_gap_for(name, value) { merged.keeps(name, value) }
  } by {
    if value.json == `{}` { open_group_takes_members(self, name) }
  }

  merged
}

fn Settings.is_off_around(self, name: Str) -> Bool {
  claim result == any own, value in @values { is_nested(name, own) and value.is_off() }

  groups_around(name).any(group => @values.get(group) is some(value) and value.is_off())
}

// Drops each `{}` whose group has since been filled, as it no longer says anything.
pub fn Settings.without_filled_groups(self) -> Settings {
  claim every name, value in result.values { @values.get(name) == value }
  claim every name, value in @values {
    result.values.has(name)
      == (value.json != `{}` or not any member, _ in @values { is_nested(member, name) })
  }

  claim every group: Text { result.has_member_of(group) == @has_member_of(group) }

  groups = @groups()
  var values = copy @values
  values.retain((name, value) => not (value.is_empty_group() and groups.has(name)))
  kept = Settings { values }
  prove every group: Text {
    if @has_member_of(group) { kept.has_member_of(group) }
  } by {
    has_innermost_member(self, group)
  }

  kept
}

// The names that have both a plain value and members, as n has beside n.iter.
pub fn Settings.clashing_names(self) -> List<Text> {
  @groups().filter(name => @values.get(name) is some(value) and not value.is_empty_group()).keys()
}

fn Settings.groups(self) -> Set<Text> {
  claim every group: Text {
    result.has(group) == any name, _ in @values { is_nested(name, group) }
  }

  Set.of(@values.keys().flat_map(name => groups_around(name)))
}
