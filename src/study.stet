// What the records don't say: the defaults over time, and which settings mean nothing.
import json
import system
import ./dates
import ./intake { Intake }
import ./renames { Renames }
import ./roles { Roles }
import ./settings { Settings, Value, read_names }
import ./sweeps { Sweep }

// A change to the defaults. Those that it doesn't name stay as they were.
pub data Defaults { since: Moment, settings: Settings }

pub data Study {
  roles: Roles = Roles {},
  split_by: List<Text> = [],      // Settings whose values separate one experiment from another.
  linked: List<List<Text>> = [],  // Sets of settings that were never meant to be crossed.
  defaults: List<Defaults> = [],
  sweeps: List<Sweep> = [],
  intake: Intake = Intake(),  // It has taken in the defaults, and is ready for the runs.
}

pub fn parse(source: [u8]) -> Study {
  document = json.parse(json.make_strict(source, :text))
  document.deny_unknown_names([
    "seed", "ignore", "split_by", "linked", "defaults", "sweeps", "renamed",
  ])
  renamed = Renames.read(document.at("renamed"))
  roles = Roles {
    seed: document.at("seed").opt_text(min: 1) else Roles {}.seed,
    ignored: read_names(document.at("ignore")),
  }

  split_by = read_names(document.at("split_by"))
  linked = document.at("linked").opt_list(f: read_names) else []
  var intake = Intake(roles, renamed)
  defaults = read_defaults(document.at("defaults"), edit intake)
  roles.check_meaningful(split_by, document.at("split_by"))
  listed = document.at("sweeps").opt_list(f: node => sweeps.read(node, roles)) else []
  Study { roles, split_by, linked, defaults, sweeps: listed, intake }
}

fn read_defaults(node: json.Node, edit intake: Intake) -> List<Defaults> {
  if not node.has_value() { return [] }
  var changes = List<Defaults>()
  for item in node.items() {
    item.deny_unknown_names(["since", "settings"])
    since = dates.read(item.at("since"))
    if changes.any(change => change.since == since) {
      fail item.at("since").error("is given twice")
    }

    given = Settings.read(item.at("settings"))
    settings = intake.accept(given, :defaults) catch e {
      reason = system.unquoted_line(e.reason)
      fail json.Error { ..item.at("settings").error("is refused"), reason }
    }

    changes.push(Defaults { since, settings })
  }

  changes
}

pub spec fn Study.is_newest(
  self,
  change: Defaults,
  name: Text,
  value: Value,
  started: Moment,
) -> Bool {
  change.since <= started and every other in @defaults {
    identical(other, change)
      or not (change.since <= other.since <= started)
      or other.settings.has_gap_for(name, value)
  }
}

pub fn Study.defaults_at(self, started: Moment) -> Settings {
  // No default applies before its date.
  claim every name, value in result.values {
    any change in @defaults {
      change.since <= started and change.settings.values.get(name) == value
    }
  }

  // A default holds from its date until a later one replaces it.
  claim every change in @defaults, name, value in change.settings.values {
    if @is_newest(change, name, value, started) { result.keeps(name, value) }
  }

  var current = Settings {}
  in_order = @defaults.sorted_by(change => change.since)
  for at, change in in_order {
    invariant every earlier in in_order[..at], name, value in earlier.settings.values {
      if @is_newest(earlier, name, value, started) { current.keeps(name, value) }
    }

    if change.since <= started { current = change.settings.filled_from(current) }
  }

  current
}
