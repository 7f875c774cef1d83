// Groups trials into conditions, and decides which of them count as independent repeats.
import ./setups { Setup }
import ./trials { Trial }

// A trial that doesn't count, and the id of a repeat that it may share a seed with.
pub data Duplicate { trial: Trial, of: Text }

pub type Condition {
  pub readonly setup: Setup,
  pub readonly repeats: List<Trial>,
  pub readonly duplicates: List<Duplicate>,
}
  claim @repeats.size > 0
  // Trials whose meaningful settings differ are never repeats of one condition.
  claim every repeat in @repeats { repeat.setup == @setup }
  // No seed is in two repeats.
  claim every later in 0..@repeats.size {
    every earlier in 0..later {
      every seed in @repeats[later].seeds { not @repeats[earlier].seeds.has(seed) }
    }
  }
  // An unknown seed could be any other, so it only counts when it's alone.
  claim every repeat in @repeats { repeat.seeds.size > 0 or @repeats.size == 1 }
  // No trial is called a duplicate without cause.
  claim every duplicate in @duplicates {
    duplicate.trial.setup == @setup and any repeat in @repeats {
      repeat.id == duplicate.of and may_share_seed(duplicate.trial, repeat)
    }
  }

fn may_share_seed(a: Trial, b: Trial) -> Bool {
  claim result
    == (a.seeds.size == 0 or b.seeds.size == 0 or any seed in b.seeds { a.seeds.has(seed) })

  a.seeds.is_empty() or b.seeds.is_empty() or a.seeds.any(seed => b.seeds.has(seed))
}

spec fn Condition.holds(self, id: Text) -> Bool {
  (any repeat in @repeats { repeat.id == id })
    or any duplicate in @duplicates { duplicate.trial.id == id }
}

fn Condition.add(edit self, trial: Trial) {
  proved require trial.setup == @setup
  claim @setup == old @setup
  claim every id: Text { @holds(id) == (id == trial.id or (old self).holds(id)) }

  if @repeats.first_where(repeat => may_share_seed(trial, repeat)) is some(repeat) {
    @duplicates.push(Duplicate { trial, of: repeat.id })
  } else {
    @repeats.push(trial)
  }
}

// Of trials that may share a seed, the one that counts has a known seed, then got furthest, then
// was started last. The id settles a tie, so that the order of the input never does.
pub fn group(trials: [Trial]) -> Map<Setup, Condition> {
  claim every setup, condition in result { condition.setup == setup }
  claim every trial in trials {
    result.get(trial.setup) is some(condition) and condition.holds(trial.id)
  }

  ranked = trials
    .sorted_by(trial => (trial.seeds.size > 0, trial.last_step, trial.last_started, trial.id[..]))
    .reversed()
  var by_setup = Map<Setup, Condition>()
  for at, trial in ranked {
    invariant every setup, condition in by_setup { condition.setup == setup }
    invariant every done in ranked[..at] {
      by_setup.get(done.setup) is some(condition) and condition.holds(done.id)
    }

    if edit by_setup.get(trial.setup) is some(condition) {
      condition.add(trial)
    } else {
      by_setup[trial.setup] = Condition { setup: trial.setup, repeats: [trial], duplicates: [] }
    }
  }

  by_setup
}
