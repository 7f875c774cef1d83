// Finds what a sweep's condition lacks of the finished repeats that the sweep asks for.
import ./conditions { Condition }
import ./sweeps { Sweep }
import ./trials { Trial }

pub fn is_finished(trial: Trial, sweep: Sweep) -> Bool {
  not (sweep.until is some(step) and trial.last_step < step)
}

// How many more repeats the condition needs. If several are wanted, one with an unknown seed
// doesn't count, since the next trial would displace it.
pub fn repeats_needed(condition: Condition, sweep: Sweep) -> Int {
  counted = condition.repeats.count(
    repeat => is_finished(repeat, sweep) and (sweep.repeats == 1 or repeat.seeds.size > 0)
  )
  max(sweep.repeats - counted, 0)
}
