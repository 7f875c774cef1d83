// A trial is a chain of runs with its settings filled in.
import ./chains { Chain }
import ./filling
import ./measurements { Point }
import ./roles { Roles }
import ./settings { Settings, Value }
import ./setups { Phase, Setup, in_force }
import ./stretches { Stretch }
import ./study { Study }

pub data Trial {
  id: Text,  // The id of its last run.
  last_started: Moment,
  last_step: Int,  // The step of its last value.
  setup: Setup,
  seeds: List<Value>,        // Every seed that it used, or empty if its first isn't known.
  stretches: List<Stretch>,  // Where its values come from, in the order of their steps.
  chain: Chain,
  by_run: ProofOnly<List<Settings>>,  // What each run of the chain ran with.
}

// Whether its id, setup and seeds are true to its runs' records.
pub spec fn Trial.follows(self, study: Study) -> Bool {
  @id == @chain.last().id
    and @by_run.size == @chain.resumes.size + 1
    and filling.are_filled(@by_run, @chain, study)
    and @chain.ends_at(@last_step)
    and @has_right_setup(study)
    and @has_right_seeds(study)
}

// At each step, it has just the meaningful settings of the run that it takes that step from.
// Nothing changes after its last value.
spec fn Trial.has_right_setup(self, study: Study) -> Bool {
  every at, filled in @by_run, step: Int, name: Text {
    if @chain.takes(at, min(step, @last_step)) {
      @setup.value_at(name, step) == study.roles.meaningful_value(filled, name)
    }
  }
}

pub spec fn Trial.used_seed(self, seed: Value, study: Study) -> Bool {
  any at, filled in @by_run, step: Int {
    step <= @last_step and @chain.takes(at, step) and study.roles.seed_in(filled) == seed
  }
}

spec fn Trial.has_right_seeds(self, study: Study) -> Bool {
  first = @by_run.first() else return false
  if study.roles.seed_in(first) is none { return @seeds.size == 0 }
  @seeds.size > 0
    and (every seed: Value { not @used_seed(seed, study) or @seeds.has(seed) })
    and every seed in @seeds {
      any at, filled in @by_run {
        @chain.begins_before(at, @last_step) and study.roles.seed_in(filled) == seed
      }
    }
}

// Whether it takes this step from this run, and lists it among its stretches.
pub spec fn Trial.takes(self, id: Text, step: Int) -> Bool {
  (any at in 0..=@chain.resumes.size { @chain.run_at(at).id == id and @chain.takes(at, step) })
    and any stretch in @stretches { stretch.has(id, step) }
}

pub spec fn Trial.lists_its_values(self) -> Bool {
  every at in 0..=@chain.resumes.size, name: Text, point: Point {
    if @chain.takes(at, point.step) and @chain.run_at(at).measurements.has(name, point) {
      any stretch in @stretches { stretch.has(@chain.run_at(at).id, point.step) }
    }
  }
}

// Returns none if the chain measured nothing, since a run that died at launch is no repeat.
// With the trial come the settings that each run ran with, which are too large for it to keep.
pub fn Trial.of(chain: Chain, study: Study) -> (Trial, List<Settings>)? {
  claim if result is some((trial, _)) { identical(trial.chain, chain) and trial.follows(study) }

  claim if result is some((trial, _)) { trial.lists_its_values() } else { chain.has_no_values() }

  legs = chain.legs()
  used = find_stretches(chain)
  last_step = try used.map(stretch => stretch.extent.last_step).max()
  prove chain.ends_at(last_step)
  by_run = filling.settings_by_run(chain, study)
  last = legs[legs.size - 1].run
  trial = Trial {
    id: last.id,
    last_started: last.started,
    last_step,
    setup: find_setup(chain, by_run, last_step, study),
    seeds: find_seeds(chain, by_run, last_step, study),
    stretches: used,
    chain,
    by_run: proof_only(by_run),
  }

  (trial, by_run)
}

fn find_stretches(chain: Chain) -> List<Stretch> {
  claim every at in 0..=chain.resumes.size, name: Text, point: Point {
    if chain.takes(at, point.step) and chain.run_at(at).measurements.has(name, point) {
      any stretch in result { stretch.has(chain.run_at(at).id, point.step) }
    }
  }

  claim every stretch in result { chain.has_value_at(stretch.extent.last_step) }

  chain.legs().filter_map(leg => Stretch.of(leg.run.value, leg.window))
}

fn find_setup(chain: Chain, by_run: [Settings], last_step: Int, study: Study) -> Setup {
  proved require by_run.size == chain.resumes.size + 1
  claim every at, filled in by_run, step: Int, name: Text {
    if chain.takes(at, min(step, last_step)) {
      result.value_at(name, step) == study.roles.meaningful_value(filled, name)
    }
  }

  meaningful = by_run.map(filled => study.roles.meaningful_part(filled))
  Setup.of(meaningful[0], find_phases(chain, meaningful, last_step))
}

// A resume that was wholly superseded has no phase, and nor has one that no value follows.
fn find_phases(chain: Chain, by_run: [Settings], last_step: Int) -> List<Phase> {
  proved require by_run.size == chain.resumes.size + 1
  claim setups.are_in_order(result)
  claim every phase in result {
    any at, filled in by_run {
      chain.begins_before(at, last_step) and identical(phase.settings, filled)
    }
  }

  claim every at, filled in by_run, step: Int {
    if chain.takes(at, min(step, last_step)) {
      identical(in_force(by_run[0], result, step), filled)
    }
  }

  var phases = List<Phase>()
  for at, leg in chain.legs() {
    invariant every phase in phases, later in at..by_run.size {
      later > 0 and phase.after < chain.resumes[later - 1].checkpoint
    }

    // A later phase begins after every step that an earlier run still supplies.
    invariant every done in 0..at, step: Int {
      if chain.takes(done, min(step, last_step)) {
        identical(in_force(by_run[0], phases, step), by_run[done])
      }
    }

    if leg.window.after is some(after) and after < last_step and not leg.window.is_empty() {
      phases.push(Phase { after, settings: by_run[at] })
    }
  }

  phases
}

fn find_seeds(chain: Chain, by_run: [Settings], last_step: Int, study: Study) -> List<Value> {
  proved require by_run.size == chain.resumes.size + 1
  claim (result.size == 0) == (study.roles.seed_in(by_run[0]) is none)
  claim result.size == 0 or every at, filled in by_run, step: Int, seed: Value {
    if step <= last_step and chain.takes(at, step) and study.roles.seed_in(filled) == seed {
      result.has(seed)
    }
  }

  claim every seed in result {
    any at, filled in by_run {
      chain.begins_before(at, last_step) and study.roles.seed_in(filled) == seed
    }
  }

  seeds_used(study.roles, by_run[0], find_phases(chain, by_run, last_step))
}

fn seeds_used(roles: Roles, initial: Settings, phases: [Phase]) -> List<Value> {
  claim (result.size == 0) == (roles.seed_in(initial) is none)
  claim result.size == 0 or every seed: Value {
    result.has(seed)
      == (roles.seed_in(initial) == seed
        or any phase in phases { roles.seed_in(phase.settings) == seed })
  }

  first = roles.seed_in(initial) else return []
  var used: List<Value> = [first]
  for at, phase in phases {
    invariant every seed: Value {
      used.has(seed)
        == (roles.seed_in(initial) == seed
          or any done in phases[..at] { roles.seed_in(done.settings) == seed })
    }

    if roles.seed_in(phase.settings) is some(seed) { _ = used.push_unique(seed) }
  }

  used
}
