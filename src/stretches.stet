// Accounts for the parts of each run that stitching leaves out.
import ./chains { Chain }
import ./measurements { Extent, Window }
import ./runs { Run }

pub data Stretch { run: Text, extent: Extent }

pub fn Stretch.of(run: Run, window: Window) -> Stretch? {
  Stretch { run: run.id, extent: try run.measurements.extent(window) }
}

// Steps after the last checkpoint that anything carried on from.
pub data Abandoned { stretch: Stretch, checkpoint: Int }

// A resumed run whose history doesn't lead back to a fresh start.
pub data Orphan { run: Text, parent: Text, is_parent_missing: Bool }

pub data Leftovers {
  abandoned: List<Abandoned> = [],
  replayed: List<Stretch> = [],  // What resumed runs logged at or before their own checkpoints.
  orphans: List<Orphan> = [],
}

pub fn leftovers(runs: [Frozen<Run>], chains: [Chain]) -> Leftovers {
  ids = Set.of(runs.map(run => run.id))
  legs_by_run = chains.flat_map(chain => chain.legs()).group_by(leg => leg.run.id)
  var found = Leftovers {}
  for run in runs {
    if legs_by_run.get(run.id) is some(legs) {
      if abandoned(run.value, legs.map(leg => leg.window)) is some(tail) {
        found.abandoned.push(tail)
      }

      if replayed(run.value) is some(head) { found.replayed.push(head) }
    } else {
      parent = run.resumed_from?.run else panic("a fresh start is always in a chain")
      found.orphans.push(Orphan { run: run.id, parent, is_parent_missing: not ids.has(parent) })
    }
  }

  found
}

fn abandoned(run: Run, used: [Window]) -> Abandoned? {
  if used.any(window => window.through is none) { return none }
  checkpoint = try used.filter_map(window => window.through).max()
  after = max(checkpoint, run.resumed_from?.step else checkpoint)
  Abandoned { stretch: try Stretch.of(run, Window { after }), checkpoint }
}

fn replayed(run: Run) -> Stretch? {
  Stretch.of(run, Window { through: try run.resumed_from?.step })
}
