// Takes in the settings of each run and each set of defaults: checks them for damage, and gives
// them their new names. The rest of the program only sees settings that came through here.
import ./damage { is_damaged }
import ./renames { Renames }
import ./roles { Roles }
import ./seeds
import ./settings { Settings }

pub type Intake {
  roles: Roles,
  renamed: Renames,
  pub readonly unused_old_names: List<Text>,  // Those that nothing taken in so far has had.
}

pub type Source = run | defaults

pub data BadSettings { reason: Text }

pub fn Intake.new(roles: Roles = Roles {}, renamed: Renames = Renames()) -> Intake {
  Intake { roles, renamed, unused_old_names: renamed.new_names.keys() }
}

pub fn Intake.accept(edit self, take given: Settings, source: Source) -> Settings {
  // No damaged text is left to tell one condition or seed from another.
  claim if succeeds {
    every name, value in result.values {
      if name == @roles.seed or @roles.meaningful_value(result, name) is not none {
        not is_damaged(name) and not is_damaged(value.json)
      }
    }
  }

  @unused_old_names.retain(name => not given.values.has(name))
  respelled = @with_seed_respelled(given, source)
  for name, value in respelled.values {
    latest = @renamed.latest(name)
    has_damage = is_damaged(name) or is_damaged(latest) or is_damaged(value.json)
    if has_damage and @roles.tells_trials_apart(latest, value) {
      fail BadSettings { reason: "{name} has damaged text (half of a surrogate pair, or U+FFFD)" }
    }
  }

  @renamed.apply(respelled) catch e { fail BadSettings { reason: e.reason() } }
}

// This is the only place that rewrites a seed. A known seed gets its one spelling wherever it's
// about to be compared as plain JSON: in a run, which may have been exported twice, and wherever it
// has several names, which must agree. Otherwise a default stays as it was written, since a warning
// may quote it. So later code can't count on the spelling, and asks `Roles.seed_in` for the seed.
fn Intake.with_seed_respelled(self, take given: Settings, source: Source) -> Settings {
  names = given.values.keys().filter(name => @renamed.latest(name) == @roles.seed)
  if source is :defaults and names.size == 1 { return given }
  for name in names {
    if seeds.identify(given.values[name]) is some(seed) { given.values[name] = seed }
  }

  given
}
