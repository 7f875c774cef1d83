// The whole job, from runs to experiments, with no input or output.
import ./chains { Chain }
import ./conditions
import ./experiments { Experiment }
import ./runs { Run }
import ./stretches { Leftovers }
import ./study { Study }
import ./trials { Trial }

pub data Outcome {
  experiments: List<Experiment>,
  leftovers: Leftovers,
  unmeasured: List<Chain>,  // Those that have no values, and so are no trials.
}

pub fn remodel(heap: [Frozen<Run>], study: Study) -> Outcome {
  proved require heap.all_distinct(run => run.id)

  all_chains = chains.find_all(heap)
  var measured = List<Trial>(), unmeasured = List<Chain>()
  for chain in all_chains {
    if Trial.of(chain, study) is some(trial) {
      measured.push(trial)
    } else {
      unmeasured.push(chain)
    }
  }

  Outcome {
    experiments: experiments.group(conditions.group(measured).values(), study.split_by),
    leftovers: stretches.leftovers(heap, all_chains),
    unmeasured,
  }
}
