// Lemmas about groups and their members.
part of settings

// Nothing keeps out the members of a group that has none, and that isn't turned off.
proof fn open_group_takes_members(own: Settings, group: Text) {
  require not own.has_member_of(group)
  require every name, value in own.values {
    if name == group or is_nested(group, name) { value.json != "null" and value.json != "false" }
  }

  claim every member: Text, value: Value {
    if is_nested(member, group) { own.has_gap_for(member, value) }
  }
}

// A group's member with the longest name has no members of its own.
proof fn has_innermost_member(own: Settings, group: Text) {
  require own.has_member_of(group)
  claim any name, _ in own.values { is_nested(name, group) and not own.has_member_of(name) }

  members = own.values.keys().filter(name => is_nested(name, group))
  if members.max_by(name => name.size) is some(longest) {
    prove every name, _ in own.values { not is_nested(name, longest) }
  }
}
