// What the records don't say: the defaults over time, and which settings mean nothing.
import json
import system
import ./damage { is_damaged }
import ./dates
import ./renames { Renames }
import ./roles { Roles }
import ./seeds
import ./settings { Settings, Value, read_names }
import ./sweeps { Sweep }

// A change to the defaults. Those that it doesn't name stay as they were.
pub data Defaults {
  since: Moment,
  settings: Settings,
  old_names: List<Text>,  // Those that it used, before its settings were renamed.
}

pub data Study {
  roles: Roles = Roles {},
  split_by: List<Text> = [],      // Settings whose values separate one experiment from another.
  linked: List<List<Text>> = [],  // Sets of settings that were never meant to be crossed.
  defaults: List<Defaults> = [],
  sweeps: List<Sweep> = [],
  renamed: Renames = Renames(),
}

pub fn parse(source: [u8]) -> Study {
  document = json.parse(json.make_strict(source, :text))
  document.deny_unknown_names([
    "seed", "ignore", "split_by", "linked", "defaults", "sweeps", "renamed",
  ])
  renamed = Renames.read(document.at("renamed"))
  study = Study {
    roles: Roles {
      seed: document.at("seed").opt_text(min: 1) else Roles {}.seed,
      ignored: read_names(document.at("ignore")),
    },
    split_by: read_names(document.at("split_by")),
    linked: document.at("linked").opt_list(f: read_names) else [],
    renamed,
  }

  defaults = read_defaults(document.at("defaults"), study)
  study.roles.check_meaningful(study.split_by, document.at("split_by"))
  listed = document.at("sweeps").opt_list(f: node => sweeps.read(node, study.roles)) else []
  Study { ..study, defaults, sweeps: listed }
}

fn read_defaults(node: json.Node, study: Study) -> List<Defaults> {
  if not node.has_value() { return [] }
  var changes = List<Defaults>()
  for item in node.items() {
    item.deny_unknown_names(["since", "settings"])
    since = dates.read(item.at("since"))
    if changes.any(change => change.since == since) {
      fail item.at("since").error("is given twice")
    }

    given = Settings.read(item.at("settings"))
    settings = study.accept(given) catch e {
      reason = system.unquoted_line(e.reason)
      fail json.Error { ..item.at("settings").error("is refused"), reason }
    }

    changes.push(Defaults { since, settings, old_names: study.renamed.old_names_in(given) })
  }

  changes
}

pub data BadSettings { reason: Text }

// Checks the settings of a run or of a set of defaults, and gives them their new names.
pub fn Study.accept(self, take given: Settings) -> Settings {
  // No damaged text is left to tell one condition or seed from another.
  claim if succeeds {
    every name, value in result.values {
      if name == @roles.seed or @roles.meaningful_value(result, name) is not none {
        not is_damaged(name) and not is_damaged(value.json)
      }
    }
  }

  respelled = @with_one_seed_spelling(given)
  for name, value in respelled.values {
    latest = @renamed.latest(name)
    has_damage = is_damaged(name) or is_damaged(latest) or is_damaged(value.json)
    if has_damage and @roles.tells_trials_apart(latest, value) {
      fail BadSettings { reason: "{name} has damaged text (half of a surrogate pair, or U+FFFD)" }
    }
  }

  @renamed.apply(respelled) catch e { fail BadSettings { reason: e.reason() } }
}

// Makes the seed's names agree if they give one known seed. With only one name, it stays as it was
// written, which is how a warning quotes a default.
fn Study.with_one_seed_spelling(self, take given: Settings) -> Settings {
  names = given.values.keys().filter(name => @renamed.latest(name) == @roles.seed)
  if names.size <= 1 { return given }
  for name in names { given.values[name] = seeds.respell(given.values[name]) }
  given
}

pub spec fn Study.is_newest(
  self,
  change: Defaults,
  name: Text,
  value: Value,
  started: Moment,
) -> Bool {
  change.since <= started and every other in @defaults {
    identical(other, change)
      or not (change.since <= other.since <= started)
      or other.settings.has_gap_for(name, value)
  }
}

pub fn Study.defaults_at(self, started: Moment) -> Settings {
  // No default applies before its date.
  claim every name, value in result.values {
    any change in @defaults {
      change.since <= started and change.settings.values.get(name) == value
    }
  }

  // A default holds from its date until a later one replaces it.
  claim every change in @defaults, name, value in change.settings.values {
    if @is_newest(change, name, value, started) { result.keeps(name, value) }
  }

  var current = Settings {}
  in_order = @defaults.sorted_by(change => change.since)
  for at, change in in_order {
    invariant every earlier in in_order[..at], name, value in earlier.settings.values {
      if @is_newest(earlier, name, value, started) { current.keeps(name, value) }
    }

    if change.since <= started { current = change.settings.filled_from(current) }
  }

  current
}
