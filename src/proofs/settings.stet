// Lemmas about groups and their members.
part of settings

proof fn nesting_is_transitive(name: Text, inner: Text, outer: Text) {
  require is_nested(name, inner), is_nested(inner, outer)
  claim is_nested(name, outer)
}

proof fn groups_around_are_nested(name: Text, one: Text, other: Text) {
  require is_nested(name, one), is_nested(name, other)
  claim one == other or is_nested(one, other) or is_nested(other, one)
}

// Nothing keeps out the members of a group that has none, and that isn't turned off.
proof fn open_group_takes_members(own: Settings, group: Text) {
  require not own.has_member_of(group)
  require every name, value in own.values {
    if name == group or is_nested(group, name) { value.json != "null" and value.json != "false" }
  }

  claim every member: Text, value: Value {
    if is_nested(member, group) { own.has_gap_for(member, value) }
  }

  prove every member: Text, name: Text {
    if is_nested(member, group) and is_nested(name, member) { is_nested(name, group) }
  } by {
    if is_nested(member, group) and is_nested(name, member) {
      nesting_is_transitive(name, member, group)
    }
  }

  prove every member: Text, name: Text {
    if is_nested(member, group) and is_nested(member, name) {
      name == group or is_nested(name, group) or is_nested(group, name)
    }
  } by {
    if is_nested(member, group) and is_nested(member, name) {
      groups_around_are_nested(member, name, group)
    }
  }
}

// A group's member with the longest name has no members of its own.
proof fn has_innermost_member(own: Settings, group: Text) {
  require own.has_member_of(group)
  claim any name, _ in own.values { is_nested(name, group) and not own.has_member_of(name) }

  members = own.values.keys().filter(name => is_nested(name, group))
  prove members.size > 0
  if members.max_by(name => name.size) is some(longest) {
    prove every name, _ in own.values { not is_nested(name, longest) } by {
      if is_nested(name, longest) { nesting_is_transitive(name, longest, group) }
    }
  }
}
