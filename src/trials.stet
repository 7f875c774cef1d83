// A trial is a chain of runs with its settings filled in.
import ./chains { Chain }
import ./seeds
import ./settings { Settings, Value }
import ./setups { Phase, Setup }
import ./stretches { Stretch }
import ./study { Study }

pub data Trial {
  id: Text,  // The id of its last run.
  last_started: Moment,
  last_step: Int,
  setup: Setup,
  seeds: List<Value>,        // Every seed that it used, or empty if its first isn't known.
  stretches: List<Stretch>,  // Where its values come from, in the order of their steps.
  kept_defaults: List<KeptDefault>,
  chain: Chain,
}

// A resumed run that inherited an old default, although a fresh run would have had a new one. If
// the default changed between a plain value and a group, the new name isn't set, and `kept` is
// none.
pub data KeptDefault { run: Text, name: Text, kept: Value?, newer: Value }

// Returns none if the chain measured nothing, since a run that died at launch is no repeat.
pub fn Trial.of(chain: Chain, study: Study) -> Trial? {
  legs = chain.legs()
  used = legs.filter_map(leg => Stretch.of(leg.run.value, leg.window))
  last_step = try used.last()?.extent.last_step

  var filled = Settings {}, recorded = Settings {}, initial = Settings {}
  var phases = List<Phase>(), kept_defaults = List<KeptDefault>()
  for at, leg in legs {
    invariant setups.are_in_order(phases)
    invariant every phase in phases, later in at..legs.size {
      later > 0 and phase.after < chain.resumes[later - 1].checkpoint
    }

    defaults = study.defaults_at(leg.run.started)

    // What a run recorded comes first, then its parent's settings, and then its day's defaults.
    filled = leg.run.settings.filled_from(filled).filled_from(defaults).without_filled_groups()
    recorded = leg.run.settings.filled_from(recorded)
    if leg.window.is_empty() { continue }
    if leg.window.after is some(after) {
      phases.push(Phase { after, settings: filled })
    } else {
      initial = filled
    }

    as_if_fresh = recorded.filled_from(defaults).without_filled_groups()
    for name, newer in as_if_fresh.values {
      if recorded.values.has(name) or not study.is_meaningful(name) { continue }
      kept = filled.values.get(name)
      if kept != newer {
        kept_defaults.push(KeptDefault { run: leg.run.id, name, kept, newer })
      }
    }
  }

  last = legs[legs.size - 1].run
  Trial {
    id: last.id,
    last_started: last.started,
    last_step,
    setup: Setup.of(initial, phases, study),
    seeds: seeds_used(study.seed, initial, phases),
    stretches: used,
    kept_defaults,
    chain,
  }
}

fn seeds_used(name: Str, initial: Settings, phases: [Phase]) -> List<Value> {
  first = seed_in(initial, name) else return []
  var used: List<Value> = [first]
  for phase in phases {
    if seed_in(phase.settings, name) is some(seed) { _ = used.push_unique(seed) }
  }

  used
}

fn seed_in(filled: Settings, name: Str) -> Value? { seeds.identify(try filled.values.get(name)) }
