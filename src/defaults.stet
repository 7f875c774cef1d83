// The values that the user's code gave to settings that a run didn't record, as they changed over
// time.
import json
import system
import ./dates
import ./intake { Intake }
import ./settings { Settings, Value }

// One set of defaults. Those that it doesn't name stay as they were.
pub data Change { since: Moment, settings: Settings }

pub data Defaults { changes: List<Change> = [] }

pub fn Defaults.read(node: json.Node, edit intake: Intake) -> Defaults {
  if not node.has_value() { return Defaults {} }
  var changes = List<Change>()
  for item in node.items() {
    item.deny_unknown_names(["since", "settings"])
    since = dates.read(item.at("since"))
    if changes.any(change => change.since == since) {
      fail item.at("since").error("is given twice")
    }

    given = Settings.read(item.at("settings"))
    settings = intake.accept(given, :defaults) catch e {
      reason = system.unquoted_line(e.reason)
      fail json.Error { ..item.at("settings").error("is refused"), reason }
    }

    changes.push(Change { since, settings })
  }

  Defaults { changes }
}

// Whether the change has come by then, and no later one has replaced this value of it.
pub spec fn Defaults.is_newest(
  self,
  change: Change,
  name: Text,
  value: Value,
  started: Moment,
) -> Bool {
  change.since <= started and every other in @changes {
    identical(other, change)
      or not (change.since <= other.since <= started)
      or other.settings.has_gap_for(name, value)
  }
}

// The defaults of a run that started at this moment.
pub fn Defaults.at(self, started: Moment) -> Settings {
  // No default applies before its date.
  claim every name, value in result.values {
    any change in @changes {
      change.since <= started and change.settings.values.get(name) == value
    }
  }

  // A default holds from its date until a later one replaces it.
  claim every change in @changes, name, value in change.settings.values {
    if @is_newest(change, name, value, started) { result.keeps(name, value) }
  }

  var current = Settings {}
  in_order = @changes.sorted_by(change => change.since)
  for at, change in in_order {
    invariant every earlier in in_order[..at], name, value in earlier.settings.values {
      if @is_newest(earlier, name, value, started) { current.keeps(name, value) }
    }

    if change.since <= started { current = change.settings.filled_from(current) }
  }

  current
}
