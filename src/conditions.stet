// Groups trials into conditions, and decides which of them count as independent repeats.
import ./settings { Value }
import ./setups { Setup }
import ./study { Study }
import ./trials { Trial }

// A trial that doesn't count, and the id of a repeat that it may share a seed with.
pub data Duplicate { trial: Trial, of: Text }

pub type Condition {
  pub readonly setup: Setup,
  pub readonly repeats: List<Trial>,
  pub readonly duplicates: List<Duplicate>,
}
  claim @repeats.size > 0
  // Trials whose meaningful settings differ are never repeats of one condition.
  claim every repeat in @repeats { repeat.setup == @setup }
  // No seed is in two repeats.
  claim every later in 0..@repeats.size {
    every earlier in 0..later {
      every seed in @repeats[later].seeds { not @repeats[earlier].seeds.has(seed) }
    }
  }
  // An unknown seed could be any other, so it only counts when it's alone.
  claim every repeat in @repeats { repeat.seeds.size > 0 or @repeats.size == 1 }
  // No trial is called a duplicate without cause.
  claim every duplicate in @duplicates {
    duplicate.trial.setup == @setup and any repeat in @repeats {
      repeat.id == duplicate.of and may_share_seed(duplicate.trial, repeat)
    }
  }

// The spec's rules, said of the runs themselves. `remodel` claims what this requires.
pub proof fn repeats_differ_only_by_seed(condition: Condition, study: Study, one: Int, other: Int) {
  require 0 <= one < other < condition.repeats.size
  require every repeat in condition.repeats { repeat.follows(study) }

  spec a = condition.repeats[one]
  spec b = condition.repeats[other]

  // The runs that two repeats take a step from agree on every meaningful setting. Past the end of
  // a repeat, the run that gave its last value is the one that's compared.
  claim every in_a, of_a in a.by_run, in_b, of_b in b.by_run, step: Int, name: Text {
    if a.chain.takes(in_a, min(step, a.last_step)) and b.chain.takes(in_b, min(step, b.last_step)) {
      study.roles.meaningful_value(of_a, name) == study.roles.meaningful_value(of_b, name)
    }
  }

  // No seed was in use in both, at whatever steps up to their last values.
  claim every seed: Value { not (a.used_seed(seed, study) and b.used_seed(seed, study)) }
}

fn may_share_seed(a: Trial, b: Trial) -> Bool {
  claim result
    == (a.seeds.size == 0 or b.seeds.size == 0 or any seed in b.seeds { a.seeds.has(seed) })

  a.seeds.is_empty() or b.seeds.is_empty() or a.seeds.any(seed => b.seeds.has(seed))
}

pub spec fn Condition.holds(self, trial: Trial) -> Bool {
  (any repeat in @repeats { identical(repeat, trial) })
    or any duplicate in @duplicates { identical(duplicate.trial, trial) }
}

pub fn Condition.has_trial(self, id: Str) -> Bool {
  @repeats.any(repeat => repeat.id == id) or @duplicates.any(duplicate => duplicate.trial.id == id)
}

fn Condition.add(edit self, trial: Trial) {
  proved require trial.setup == @setup
  claim @setup == old @setup
  claim every other: Trial {
    @holds(other) == (identical(other, trial) or (old self).holds(other))
  }

  if @repeats.first_where(repeat => may_share_seed(trial, repeat)) is some(repeat) {
    @duplicates.push(Duplicate { trial, of: repeat.id })
  } else {
    @repeats.push(trial)
  }
}

// Of trials that may share a seed, the one that counts has a known seed, then got furthest, then
// was started last. The id settles a tie, so that the order of the input never does.
pub fn group(trials: [Trial]) -> Map<Setup, Condition> {
  claim every setup, condition in result { condition.setup == setup }
  claim every trial in trials {
    result.get(trial.setup) is some(condition) and condition.holds(trial)
  }

  claim every _, condition in result, held: Trial {
    if condition.holds(held) {
      any trial in trials { identical(trial, held) }
    }
  }

  ranked = trials
    .sorted_by(trial => (trial.seeds.size > 0, trial.last_step, trial.last_started, trial.id[..]))
    .reversed()
  var by_setup = Map<Setup, Condition>()
  for at, trial in ranked {
    invariant every setup, condition in by_setup { condition.setup == setup }
    invariant every done in ranked[..at] {
      by_setup.get(done.setup) is some(condition) and condition.holds(done)
    }

    if edit by_setup.get(trial.setup) is some(condition) {
      condition.add(trial)
    } else {
      by_setup[trial.setup] = Condition { setup: trial.setup, repeats: [trial], duplicates: [] }
    }
  }

  by_setup
}
