// The whole job, from runs to experiments, with no input or output.
import ./assumptions { Assumptions }
import ./chains { Chain, is_resumed }
import ./conditions { Condition }
import ./experiments { Experiment }
import ./measurements { Point }
import ./runs { Run }
import ./stretches { Leftovers, is_chained }
import ./study { Study }
import ./trials { Trial }

pub data Outcome {
  experiments: List<Experiment>,
  conditions: List<Condition>,  // Each is here once, however many sweeps take it.
  leftovers: Leftovers,
  unmeasured: List<Chain>,  // Those that have no values, and so are no trials.
  assumptions: Assumptions,
}

spec fn Outcome.has_trial(self, trial: Trial) -> Bool {
  any experiment in @experiments, condition in experiment.conditions { condition.holds(trial) }
}

pub fn remodel(heap: [Frozen<Run>], study: Study) -> Outcome {
  proved require heap.all_distinct(run => run.id)

  // Only a sweep can be refused.
  claim succeeds or study.sweeps.size > 0

  // Each repeat is made from the heap's own runs, and is true to their records.
  claim if succeeds {
    every experiment in result.experiments, condition in experiment.conditions, repeat in condition.repeats {
      repeat.follows(study) and repeat.chain.is_drawn_from(heap) and not is_resumed(heap, repeat.id)
    }
  }

  // No run is lost: it's in a trial, in a chain that measured nothing, or an orphan.
  claim if succeeds {
    every run in heap {
      (any trial: Trial { result.has_trial(trial) and trial.chain.has(run.id) })
        or is_chained(result.unmeasured, run.id)
        or result.leftovers.has_orphan(run.id)
    }
  }

  // No run is called an orphan if it leads back to a fresh start.
  claim if succeeds {
    every history: Chain {
      if history.is_drawn_from(heap) { not result.leftovers.has_orphan(history.last().id) }
    }
  }

  // No value is lost: it's in a trial, in a leftover stretch, or an orphan's.
  claim if succeeds {
    every run in heap, name: Text, point: Point {
      if run.measurements.has(name, point) {
        (any trial: Trial { result.has_trial(trial) and trial.takes(run.id, point.step) })
          or result.leftovers.has_step(run.id, point.step)
          or result.leftovers.has_orphan(run.id)
      }
    }
  }

  // Each sweep is an experiment, in the study's order, of just the conditions that it admits.
  claim if succeeds {
    every at, sweep in study.sweeps {
      at < result.experiments.size and result.experiments[at].is_of(sweep, result.conditions)
    }
  }

  // Two conditions of a sweep differ only in settings that it names.
  claim if succeeds {
    every at, sweep in study.sweeps, a in result.experiments[at].conditions, b in result.experiments[at].conditions, name: Text {
      sweep.names(name) or a.setup.schedule(name) == b.setup.schedule(name)
    }
  }

  // The experiments have the heap's conditions as they are, and each is in at least one.
  claim if succeeds { experiments.have_just(result.experiments, result.conditions) }

  all_chains = chains.find_all(heap)
  (measured, unmeasured, assumptions) = make_trials(all_chains, study)

  // This step makes the proof that no value is lost much quicker.
  prove every chain in all_chains, at in 0..=chain.resumes.size, name: Text, point: Point {
    if chain.takes(at, point.step) and chain.run_at(at).measurements.has(name, point) {
      any trial in measured { trial.takes(chain.run_at(at).id, point.step) }
    }
  }

  (all_conditions, arranged) = arrange(measured, study)
  outcome = Outcome {
    experiments: arranged,
    conditions: all_conditions,
    leftovers: stretches.leftovers(heap, all_chains),
    unmeasured,
    assumptions,
  }

  prove every trial in measured { outcome.has_trial(trial) }
  outcome
}

// Returns the trials, the chains that measured nothing, and what was assumed of the trials.
fn make_trials(all: [Chain], study: Study) -> (List<Trial>, List<Chain>, Assumptions) {
  claim every trial in result.0 {
    trial.follows(study) and any chain in all { identical(chain, trial.chain) }
  }

  claim every chain in all { is_kept(chain, result.0, result.1) }

  var measured = List<Trial>(), unmeasured = List<Chain>(), assumptions = Assumptions {}
  for chain in all {
    if Trial.of(chain, study) is some((trial, by_run)) {
      assumptions.add_trial(chain, by_run, study)
      measured.push(trial)
    } else {
      unmeasured.push(chain)
    }
  }

  (measured, unmeasured, assumptions)
}

spec fn is_kept(chain: Chain, measured: [Trial], unmeasured: [Chain]) -> Bool {
  (any trial in measured { identical(trial.chain, chain) and trial.lists_its_values() })
    or (chain.has_no_values() and any other in unmeasured { identical(other, chain) })
}

fn arrange(measured: [Trial], study: Study) -> (List<Condition>, List<Experiment>) {
  claim if succeeds {
    every trial in measured {
      any experiment in result.1, condition in experiment.conditions { condition.holds(trial) }
    }
  }

  claim if succeeds {
    every experiment in result.1, condition in experiment.conditions, repeat in condition.repeats {
      any trial in measured { identical(trial, repeat) }
    }
  }

  claim succeeds or study.sweeps.size > 0
  claim if succeeds { experiments.have_just(result.1, result.0) }
  claim if succeeds {
    every at, sweep in study.sweeps { at < result.1.size and result.1[at].is_of(sweep, result.0) }
  }

  all = conditions.group(measured).values()
  arranged = experiments.group(all, study)
  (all, arranged)
}
