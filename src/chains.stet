// Follows resumed runs back to the runs that they continue, and stitches their measurements.
import ./measurements { Measurements, Point, Window }
import ./runs { Run }

pub data Resume { checkpoint: Int, run: Frozen<Run> }

// A fresh start and the runs that carried it on, each resumed from the one before.
pub data Chain { root: Frozen<Run>, resumes: List<Resume> }

// Finds a chain for each run that nothing resumed, so a run that was resumed twice is in two. A run
// is in none if its ancestors are missing or go in a circle.
pub fn find_all(runs: [Frozen<Run>]) -> List<Chain> {
  by_id = Map.of(runs, run => (run.id, run))
  parents = Set.of(runs.filter_map(run => run.resumed_from?.run))
  runs.filter(run => not parents.has(run.id)).filter_map(last => trace_back(by_id, last))
}

fn trace_back(by_id: Map<Text, Frozen<Run>>, last: Frozen<Run>) -> Chain? {
  var run = last, resumes = List<Resume>()
  while run.resumed_from is some(checkpoint) {
    if resumes.size == by_id.size { return none }  // Some run has come up twice.
    resumes.push(Resume { checkpoint: checkpoint.step, run })
    run = try by_id.get(checkpoint.run)
  }

  Chain { root: run, resumes: resumes.reversed() }
}

spec fn is_superseded(step: Int, later: [Resume]) -> Bool {
  any resume in later { step > resume.checkpoint }
}

// A value counts if its run logged it after its own checkpoint, and no later run superseded it.
spec fn counts(root: Run, resumes: [Resume], name: Text, point: Point) -> Bool {
  (root.measurements.has(name, point) and not is_superseded(point.step, resumes))
    or any at, resume in resumes {
      resume.run.measurements.has(name, point)
        and point.step > resume.checkpoint
        and not is_superseded(point.step, resumes[at + 1..])
    }
}

pub fn Chain.stitch(self) -> Measurements {
  claim every name: Text, point: Point {
    result.has(name, point) == counts(@root.value, @resumes, name, point)
  }

  var stitched = copy @root.measurements
  for resume in @resumes { stitched.resume(resume.checkpoint, resume.run.measurements) }

  stitched
}

// A run, and the steps that its chain takes from it.
pub data Leg { run: Frozen<Run>, window: Window }

// A leg's window is empty if a later run went back past its start.
pub fn Chain.legs(self) -> List<Leg> {
  var legs = List<Leg>(), through: Int? = none
  for resume in reverse @resumes {
    legs.push(Leg { run: resume.run, window: Window { after: resume.checkpoint, through } })
    through = min(resume.checkpoint, through else resume.checkpoint)
  }

  legs.push(Leg { run: @root, window: Window { through } })
  legs.reversed()
}
