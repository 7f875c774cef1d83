// The meaningful settings of a trial over its whole length. A resume may change one partway.
import ./settings { Settings, Value, is_within }

// Here and in a Schedule, none means that the setting isn't set.
pub data Change { after: Int, value: Value? }

pub data Schedule { initial: Value? = none, changes: List<Change> = [] }

pub data Setting { name: Text, schedule: Schedule }

// The settings are sorted by name, so the order that a record gave them in doesn't affect `==`.
pub type Setup { pub readonly settings: List<Setting> }

// The settings that were in force after a checkpoint.
pub data Phase { after: Int, settings: Settings }

pub fn Setup.of(initial: Settings, phases: [Phase], is_meaningful: fn(Str) -> Bool) -> Setup {
  var names = Set.of(initial.values.keys())
  for phase in phases { names.extend(phase.settings.values.keys()) }
  meaningful = names.keys().filter(name => is_meaningful(name)).sorted()
  Setup {
    settings: meaningful.map(name => Setting { name, schedule: follow(name, initial, phases) }),
  }
}

fn follow(name: Str, initial: Settings, phases: [Phase]) -> Schedule {
  var schedule = Schedule { initial: initial.values.get(name) }
  for phase in phases {
    change = Change { after: phase.after, value: phase.settings.values.get(name) }
    if change.value != schedule.latest() { schedule.changes.push(change) }
  }

  schedule
}

fn Schedule.latest(self) -> Value? {
  if @changes.last() is some(change) { change.value } else { @initial }
}

pub fn Setup.schedule(self, name: Str) -> Schedule {
  at = @settings.partition_point(setting => setting.name < name)
  if @settings.get(at) is some(setting) and setting.name == name {
    setting.schedule
  } else {
    Schedule {}
  }
}

// The settings with exactly these names, whether they're set or not.
pub fn Setup.pick(self, names: [Text]) -> List<Setting> {
  names.map(name => Setting { name, schedule: @schedule(name) })
}

// The settings that have one of these names, or are nested in one.
pub fn Setup.select(self, groups: [Text]) -> List<Setting> {
  @settings.filter(setting => groups.any(group => is_within(setting.name, group)))
}

// Sorts numbers first, by their size, and then the rest by their text.
pub fn Schedule.sort_key(self) -> (F64, Text) {
  (@initial?.json.to_float() else F64.infinity(), @label())
}

pub fn Schedule.label(self) -> Text {
  changes = @changes.map(change => " then {value_label(change.value)} after step {change.after}")
  value_label(@initial) + changes.join("")
}

pub fn value_label(value: Value?) -> Text { value?.json else "(unset)" }

pub fn label(chosen: [Setting]) -> Text {
  chosen.map(setting => "{setting.name}={setting.schedule.label()}").join(", ")
}
