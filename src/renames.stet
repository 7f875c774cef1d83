// Settings that the user's code has renamed. The rest of the program only sees their new names.
import json
import ./settings { Settings, Value }

// The new name for each old one.
pub type Renames { pub readonly new_names: Map<Text, Text> }

// Two names of one setting that have different values. To choose one would lose the other.
pub data Conflict { first: Text, second: Text }

pub fn Conflict.reason(self) -> Text {
  "{@first} and {@second} have different values, but renamed makes them one setting"
}

pub fn Renames.new() -> Renames { Renames { new_names: Map() } }

pub fn Renames.read(node: json.Node) -> Renames {
  if not node.has_value() { return Renames() }
  var new_names = Map<Text, Text>()
  for member in node.entries() {
    if member.name.is_empty() { fail node.error("can't have an empty name") }
    new_names[member.name] = member.value.text(min: 1)
  }

  for old_name, new_name in new_names {
    if new_names.has(new_name) {
      fail node.at(old_name).error("can't be an old name too, so give the latest one")
    }
  }

  Renames { new_names }
}

fn Renames.latest(self, name: Str) -> Str { @new_names.get(name) else name }

pub fn Renames.old_names_in(self, recorded: Settings) -> List<Text> {
  @new_names.keys().filter(name => recorded.values.has(name))
}

// The same values under their new names.
pub fn Renames.apply(self, take recorded: Settings) -> Settings {
  if @new_names.is_empty() { return recorded }
  var values = Map<Text, Value>()
  for name, value in recorded.values {
    latest = @latest(name)
    if values.get(latest) is some(earlier) and earlier != value {
      first = recorded.values.keys().first_where(other => @latest(other) == latest)
        else panic("the earlier value came from some name")
      fail Conflict { first, second: name }
    }

    values[latest] = value
  }

  Settings { values }
}
