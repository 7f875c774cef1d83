// The meaningful settings of a trial over its whole length. A resume may change one partway.
import ./settings { Settings, Value, is_within }

// Here and in a Schedule, none means that the setting isn't set.
pub data Change { after: Int, value: Value? }

pub data Schedule { initial: Value? = none, changes: List<Change> = [] }

pub data Setting { name: Text, schedule: Schedule }

// The settings are sorted by name, so the order that a record gave them in doesn't affect `==`.
pub type Setup { pub readonly settings: List<Setting> }
  claim every later in 0..@settings.size {
    every earlier in 0..later { @settings[earlier].name < @settings[later].name }
  }

// The settings that were in force after a checkpoint.
pub data Phase { after: Int, settings: Settings }

pub spec fn are_in_order(phases: [Phase]) -> Bool {
  every later in 0..phases.size {
    every earlier in 0..later { phases[earlier].after < phases[later].after }
  }
}

pub spec fn in_force(initial: Settings, phases: [Phase], step: Int) -> Settings {
  claim identical(result, initial) or any phase in phases { identical(result, phase.settings) }

  last = phases.last() else return initial
  if step > last.after { last.settings } else { in_force(initial, phases[..phases.size - 1], step) }
}

spec fn value_at(initial: Value?, changes: [Change], step: Int) -> Value? {
  last = changes.last() else return initial
  if step > last.after { last.value } else { value_at(initial, changes[..changes.size - 1], step) }
}

// The value that a setting has at a step, or none if it isn't set.
pub spec fn Setup.value_at(self, name: Text, step: Int) -> Value? {
  setting = @settings.first_where(setting => setting.name == name) else return none
  value_at(setting.schedule.initial, setting.schedule.changes, step)
}

pub fn Setup.of(initial: Settings, phases: [Phase]) -> Setup {
  proved require are_in_order(phases)
  claim every name: Text, step: Int {
    result.value_at(name, step) == in_force(initial, phases, step).values.get(name)
  }

  var names = Set.of(initial.values.keys())
  for at, phase in phases {
    invariant every name: Text { not initial.values.has(name) or names.has(name) }
    invariant every done in phases[..at], name: Text {
      not done.settings.values.has(name) or names.has(name)
    }

    names.extend(phase.settings.values.keys())
  }

  in_order = names.keys().sorted()
  prove every name: Text { in_order.has(name) == names.has(name) }

  prove every name: Text, step: Int {
    names.has(name) or not in_force(initial, phases, step).values.has(name)
  }

  settings = in_order.map(name => Setting { name, schedule: follow(name, initial, phases) })
  prove every setting in settings, step: Int {
    value_at(setting.schedule.initial, setting.schedule.changes, step)
      == in_force(initial, phases, step).values.get(setting.name)
  }

  prove every name: Text {
    in_order.has(name) == any setting in settings { setting.name == name }
  }

  Setup { settings }
}

fn follow(name: Str, initial: Settings, phases: [Phase]) -> Schedule {
  proved require are_in_order(phases)
  claim every step: Int {
    value_at(result.initial, result.changes, step)
      == in_force(initial, phases, step).values.get(name)
  }

  var schedule = Schedule { initial: initial.values.get(name) }
  for at, phase in phases {
    invariant every change in schedule.changes, later in at..phases.size {
      change.after < phases[later].after
    }

    invariant every step: Int {
      value_at(schedule.initial, schedule.changes, step)
        == in_force(initial, phases[..at], step).values.get(name)
    }

    change = Change { after: phase.after, value: phase.settings.values.get(name) }
    if change.value != schedule.latest() { schedule.changes.push(change) }
  }

  schedule
}

fn Schedule.latest(self) -> Value? {
  if @changes.last() is some(change) { change.value } else { @initial }
}

pub fn Setup.schedule(self, name: Str) -> Schedule {
  claim every setting in @settings { setting.name != name or result == setting.schedule }
  claim (any setting in @settings { setting.name == name })
    or (result.initial is none and result.changes.size == 0)

  at = @settings.partition_point(setting => setting.name < name)
  if @settings.get(at) is some(setting) and setting.name == name {
    setting.schedule
  } else {
    Schedule {}
  }
}

// Whether the two have the same settings and changes, apart from those that may differ.
pub fn Setup.differs_only_in(self, other: Setup, may_differ: fn(Text) -> Bool) -> Bool {
  claim result == every name: Text { @schedule(name) == other.schedule(name) or may_differ(name) }

  @is_matched_by(other, may_differ) and other.is_matched_by(self, may_differ)
}

fn Setup.is_matched_by(self, other: Setup, may_differ: fn(Text) -> Bool) -> Bool {
  claim result == every setting in @settings {
    other.schedule(setting.name) == setting.schedule or may_differ(setting.name)
  }

  for at, setting in @settings {
    // Most setups have the same names, so this usually saves a search.
    if at < other.settings.size and other.settings[at] == setting { continue }
    if not other.has(setting) and not may_differ(setting.name) { return false }
  }

  true
}

fn Setup.has(self, setting: Setting) -> Bool { @schedule(setting.name) == setting.schedule }

pub fn Setup.has_all(self, chosen: [Setting]) -> Bool { chosen.all(setting => @has(setting)) }

// The settings with exactly these names, whether they're set or not.
pub fn Setup.pick(self, names: [Text]) -> List<Setting> {
  names.map(name => Setting { name, schedule: @schedule(name) })
}

// The settings that have one of these names, or are nested in one.
pub fn Setup.select(self, groups: [Text]) -> List<Setting> {
  @settings.filter(setting => groups.any(group => is_within(setting.name, group)))
}

// Sorts numbers first, by their size, and then the rest by their text.
pub fn Schedule.sort_key(self) -> (F64, Text) {
  (@initial?.json.to_float() else F64.infinity(), @label())
}

pub fn Schedule.label(self) -> Text {
  changes = @changes.map(change => " then {value_label(change.value)} after step {change.after}")
  value_label(@initial) + changes.join("")
}

pub fn value_label(value: Value?) -> Text { value?.json else "(unset)" }

pub fn label(chosen: [Setting]) -> Text {
  chosen.map(setting => "{setting.name}={setting.schedule.label()}").join(", ")
}
