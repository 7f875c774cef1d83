// Notes where filling in a trial's settings had to assume what the user meant, for the warnings.
import ./chains { Chain }
import ./roles { Roles }
import ./settings { Settings, Value }
import ./study { Study }

// A resumed run that inherited an old default, although a fresh run would have had a new one. If
// the default changed between null or false and a group, the new name isn't set, and `kept` is
// none.
pub data KeptDefault { run: Text, name: Text, kept: Value?, newer: Value }

pub data Assumptions {
  kept_defaults: List<KeptDefault> = [],
  clashing_names: Set<Text> = Set(),  // Those that are both a setting and a group in a trial's run.
}

// `by_run` has the settings that each run of the chain ran with.
pub fn Assumptions.add_trial(edit self, chain: Chain, by_run: [Settings], study: Study) {
  @kept_defaults += find_kept_defaults(chain, by_run, study)
  for ran_with in by_run { @clashing_names.extend(ran_with.clashing_names()) }
}

// A resume is taken to inherit all of its parent's settings, even those that came from defaults.
// But the user's code may have applied that day's defaults afresh. So this fills each resume in a
// second time, inheriting only what was recorded, to see whether that would make a difference.
fn find_kept_defaults(chain: Chain, by_run: [Settings], study: Study) -> List<KeptDefault> {
  roles = study.roles
  var recorded = Settings {}, found = List<KeptDefault>()
  for at, leg in chain.legs() {
    recorded = leg.run.settings.filled_from(recorded)

    // The fresh start inherits nothing, and a wholly superseded run gives the trial no step.
    if at == 0 or leg.window.is_empty() { continue }
    as_if_fresh = recorded.filled_from(study.defaults.at(leg.run.started)).without_filled_groups()
    for name, newer in as_if_fresh.values {
      if recorded.values.get(name) == newer or not roles.tells_trials_apart(name, newer) {
        continue
      }

      if name == roles.seed and have_one_seed(by_run[at], as_if_fresh, roles) { continue }
      kept = value_that_counts(by_run[at], name, roles)
      if kept != newer {
        found.push(KeptDefault { run: leg.run.id, name, kept, newer })
      }
    }
  }

  found
}

// Another spelling of the same known seed is no change.
fn have_one_seed(a: Settings, b: Settings, roles: Roles) -> Bool {
  roles.seed_in(a) is some(seed) and roles.seed_in(b) == seed
}

// Returns none if the setting is unset, or is as good as unset.
fn value_that_counts(all: Settings, name: Str, roles: Roles) -> Value? {
  value = try all.values.get(name)
  if roles.tells_trials_apart(name, value) { value } else { none }
}
