// Follows resumed runs back to the runs that they continue, and stitches their measurements.
part proofs/chains

import ./measurements { Measurements, Point, Window }
import ./runs { Run }

pub data Resume { checkpoint: Int, run: Frozen<Run> }

// A fresh start and the runs that carried it on.
pub type Chain { pub readonly root: Frozen<Run>, pub readonly resumes: List<Resume> }
  claim @root.resumed_from is none
  // Each run's own record says that it resumes the one before, from that checkpoint.
  claim every at, resume in @resumes {
    resumes_from(resume, if at == 0 { @root } else { @resumes[at - 1].run })
  }

spec fn resumes_from(resume: Resume, parent: Frozen<Run>) -> Bool {
  resume.run.resumed_from is some(saved)
    and saved.run == parent.id
    and saved.step == resume.checkpoint
}

// The root is at 0, and the last run is at `@resumes.size`.
pub spec fn Chain.run_at(self, at: Int) -> Frozen<Run> {
  if 1 <= at <= @resumes.size { @resumes[at - 1].run } else { @root }
}

pub spec fn Chain.last(self) -> Frozen<Run> { @run_at(@resumes.size) }

pub spec fn Chain.has(self, id: Text) -> Bool {
  any at in 0..=@resumes.size { @run_at(at).id == id }
}

pub spec fn Chain.is_drawn_from(self, runs: [Frozen<Run>]) -> Bool {
  every at in 0..=@resumes.size {
    any run in runs { identical(run, @run_at(at)) }
  }
}

pub spec fn is_resumed(runs: [Frozen<Run>], id: Text) -> Bool {
  any run in runs { run.resumed_from is some(saved) and saved.run == id }
}

// Finds a chain for each run that nothing resumed, so a run that was resumed twice is in two. A run
// is in none if its ancestors are missing or go in a circle.
pub fn find_all(runs: [Frozen<Run>]) -> List<Chain> {
  proved require runs.all_distinct(run => run.id)
  claim every chain in result {
    chain.is_drawn_from(runs) and not is_resumed(runs, chain.last().id)
  }

  // A run whose history leads back to a fresh start is never left out.
  claim every history: Chain {
    if history.is_drawn_from(runs) {
      any chain in result { chain.has(history.last().id) }
    }
  }

  by_id = Map.of(runs, run => (run.id, run))
  parents = Set.of(runs.filter_map(run => run.resumed_from?.run))
  prove every run in runs { by_id.get(run.id) is some(listed) and identical(listed, run) }
  prove every run in runs { parents.has(run.id) == is_resumed(runs, run.id) }
  var found = List<Chain>()
  for at, last in runs {
    invariant every chain in found {
      chain.is_listed_in(by_id) and not is_resumed(runs, chain.last().id)
    }

    invariant every done in runs[..at], whole: Chain {
      if whole.is_listed_in(by_id) and whole.last().id == done.id and not parents.has(done.id) {
        any chain in found { chain.last().id == done.id }
      }
    }

    if not parents.has(last.id) and trace_back(by_id, last) is some(chain) { found.push(chain) }
  }

  prove every history: Chain {
    if history.is_drawn_from(runs) {
      any chain in found { chain.has(history.last().id) }
    }
  } by {
    leads_to_a_last_run(history, runs, by_id, found)
  }

  found
}

spec fn Chain.is_listed_in(self, by_id: Map<Text, Frozen<Run>>) -> Bool {
  every at in 0..=@resumes.size {
    by_id.get(@run_at(at).id) is some(run) and identical(run, @run_at(at))
  }
}

fn trace_back(by_id: Map<Text, Frozen<Run>>, last: Frozen<Run>) -> Chain? {
  proved require every id, run in by_id { run.id == id }
  proved require by_id.get(last.id) is some(run) and identical(run, last)
  claim if result is some(chain) { chain.is_listed_in(by_id) and identical(chain.last(), last) }
  claim every chain: Chain {
    if chain.is_listed_in(by_id) and chain.last().id == last.id { result is not none }
  }

  prove every chain: Chain {
    if chain.is_listed_in(by_id) { chain.resumes.size < by_id.size }
  } by {
    has_fewer_resumes_than_runs(chain, by_id)
  }

  var run = last, resumes = List<Resume>()
  while run.resumed_from is some(checkpoint) {
    invariant by_id.get(run.id) is some(listed) and identical(listed, run)

    invariant every at, resume in resumes {
      resumes_from(resume, if at + 1 == resumes.size { run } else { resumes[at + 1].run })
    }

    invariant every chain: Chain {
      if chain.is_listed_in(by_id) and chain.last().id == last.id {
        resumes.size <= chain.resumes.size
          and identical(run, chain.run_at(chain.resumes.size - resumes.size))
      }
    }

    if resumes.size == by_id.size { return none }  // Some run has come up twice.
    resumes.push(Resume { checkpoint: checkpoint.step, run })
    run = try by_id.get(checkpoint.run)
  }

  Chain { root: run, resumes: resumes.reversed() }
}

spec fn is_superseded(step: Int, later: [Resume]) -> Bool {
  any resume in later { step > resume.checkpoint }
}

// Whether the trial takes this step from the run at this position.
pub spec fn Chain.takes(self, at: Int, step: Int) -> Bool {
  0 <= at <= @resumes.size
    and (at == 0 or step > @resumes[at - 1].checkpoint)
    and every later in at..@resumes.size { step <= @resumes[later].checkpoint }
}

pub spec fn Chain.has_no_values(self) -> Bool {
  every at in 0..=@resumes.size, name: Text, point: Point {
    not (@takes(at, point.step) and @run_at(at).measurements.has(name, point))
  }
}

pub spec fn Chain.has_value_at(self, step: Int) -> Bool {
  any at in 0..=@resumes.size { @takes(at, step) and @run_at(at).measurements.has_step(step) }
}

// Whether the trial's last value is at this step.
pub spec fn Chain.ends_at(self, last_step: Int) -> Bool {
  @has_value_at(last_step) and every at in 0..=@resumes.size, name: Text, point: Point {
    if @takes(at, point.step) and @run_at(at).measurements.has(name, point) {
      point.step <= last_step
    }
  }
}

// Whether the run at this position is the fresh start, or has its checkpoint before the step.
pub spec fn Chain.begins_before(self, at: Int, step: Int) -> Bool {
  0 <= at <= @resumes.size and (at == 0 or step > @resumes[at - 1].checkpoint)
}

// A value counts if its run logged it after its own checkpoint, and no later run superseded it.
spec fn counts(root: Run, resumes: [Resume], name: Text, point: Point) -> Bool {
  (root.measurements.has(name, point) and not is_superseded(point.step, resumes))
    or any at, resume in resumes {
      resume.run.measurements.has(name, point)
        and point.step > resume.checkpoint
        and not is_superseded(point.step, resumes[at + 1..])
    }
}

pub fn Chain.stitch(self) -> Measurements {
  claim every name: Text, point: Point {
    result.has(name, point) == counts(@root.value, @resumes, name, point)
  }

  claim every at in 0..=@resumes.size, name: Text, point: Point {
    if @takes(at, point.step) {
      result.has(name, point) == @run_at(at).measurements.has(name, point)
    }
  }

  var stitched = copy @root.measurements
  for resume in @resumes { stitched.resume(resume.checkpoint, resume.run.measurements) }

  stitched
}

// A run, and the steps that its chain takes from it.
pub data Leg { run: Frozen<Run>, window: Window }

// Whether `step` is the lowest checkpoint of the resumes from `from` on, or none if there are none.
spec fn is_first_checkpoint(step: Int?, resumes: [Resume], from: Int) -> Bool {
  lowest = step else return from == resumes.size
  0 <= from
    and (every later in from..resumes.size { lowest <= resumes[later].checkpoint })
    and any later in from..resumes.size { lowest == resumes[later].checkpoint }
}

pub spec fn Chain.has_leg(self, at: Int, leg: Leg) -> Bool {
  identical(leg.run, @run_at(at))
    and leg.window.after == leg.run.resumed_from?.step
    and is_first_checkpoint(leg.window.through, @resumes, at)
}

// A leg's window is empty if a later run went back past its start.
pub fn Chain.legs(self) -> List<Leg> {
  claim result.size == @resumes.size + 1
  claim every at, leg in result { @has_leg(at, leg) }
  claim every at, leg in result, step: Int { leg.window.has(step) == @takes(at, step) }

  var legs = List<Leg>(), through: Int? = none
  for at, resume in reverse @resumes {
    invariant legs.size == @resumes.size - at and is_first_checkpoint(through, @resumes, at)
    invariant every done, leg in legs { @has_leg(@resumes.size - done, leg) }

    legs.push(Leg { run: resume.run, window: Window { after: resume.checkpoint, through } })
    through = min(resume.checkpoint, through else resume.checkpoint)
  }

  legs.push(Leg { run: @root, window: Window { through } })
  legs.reversed()
}
