// Settings that the user's code has renamed. The rest of the program only sees their new names.
import json
import ./settings { Settings, Value }

// The new name for each old one.
pub type Renames { pub readonly new_names: Map<Text, Text> }
  // No name needs renaming twice.
  claim every _, new_name in @new_names { not @new_names.has(new_name) }

// Two names of one setting that have different values. To choose one would lose the other.
pub data Conflict { first: Text, second: Text }

pub fn Conflict.reason(self) -> Text {
  "{@first} and {@second} have different values, but renamed makes them one setting"
}

pub fn Renames.new() -> Renames { Renames { new_names: Map() } }

pub fn Renames.read(node: json.Node) -> Renames {
  if not node.has_value() { return Renames() }
  var new_names = Map<Text, Text>()
  for member in node.entries() {
    if member.name.is_empty() { fail node.error("can't have an empty name") }
    new_names[member.name] = member.value.text(min: 1)
  }

  for old_name, new_name in new_names {
    if new_names.has(new_name) {
      fail node.at(old_name).error("can't be an old name too, so give the latest one")
    }
  }

  Renames { new_names }
}

pub fn Renames.latest(self, name: Str) -> Str { @new_names.get(name) else name }

pub spec fn Renames.new_name(self, name: Text) -> Text { @new_names.get(name) else name }

// Whether the record gives this value to the setting that now has this name.
pub spec fn Renames.gives(self, recorded: Settings, latest: Text, value: Value) -> Bool {
  any name, own in recorded.values { @new_name(name) == latest and own == value }
}

// The same values under their new names.
pub fn Renames.apply(self, take recorded: Settings) -> Settings {
  claim succeeds == every a, first in old recorded.values, b, second in old recorded.values {
    @new_name(a) != @new_name(b) or first == second
  }

  claim if succeeds {
    every name: Text, value: Value {
      (result.values.get(name) == value) == @gives(old recorded, name, value)
    }
  }

  // No old name is left.
  claim if succeeds {
    every name, _ in result.values { not @new_names.has(name) }
  }

  claim if @new_names.is_empty() { succeeds and identical(result, old recorded) }

  if @new_names.is_empty() { return recorded }
  var values = Map<Text, Value>()
  for name, value in recorded.values {
    invariant every latest, own in values { @gives(recorded, latest, own) }
    invariant every done, own in recorded.values {
      _rest.has(done) or values.get(@new_name(done)) == own
    }

    latest = @latest(name)
    if values.get(latest) is some(earlier) and earlier != value {
      first = recorded.values.keys().first_where(other => @latest(other) == latest)
        else panic("the earlier value came from some name")
      fail Conflict { first, second: name }
    }

    values[latest] = value
  }

  Settings { values }
}

// It makes no difference whether a record uses a setting's old name or its new one.
pub proof fn either_name_will_do(
  renamed: Renames,
  before: Settings,
  after: Settings,
  old_name: Text,
  new_name: Text,
) {
  require renamed.new_names.get(old_name) == new_name
  require not before.values.has(new_name) and not after.values.has(old_name)
  require before.values.get(old_name) == after.values.get(new_name)
  require every name: Text {
    name == old_name or name == new_name or before.values.get(name) == after.values.get(name)
  }

  claim (renamed.apply(before) catch _ { none }) == (renamed.apply(after) catch _ { none })
}
