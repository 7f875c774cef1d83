// Accounts for the parts of each run that stitching leaves out.
import ./chains { Chain }
import ./measurements { Extent, Point, Window }
import ./runs { Run }

pub data Stretch { run: Text, extent: Extent }

pub spec fn Stretch.has(self, id: Text, step: Int) -> Bool { @run == id and @extent.has(step) }

pub fn Stretch.of(run: Run, window: Window) -> Stretch? {
  Stretch { run: run.id, extent: try run.measurements.extent(window) }
}

// Steps after the last checkpoint that anything carried on from.
pub data Abandoned { stretch: Stretch, checkpoint: Int }

// A resumed run whose history doesn't lead back to a fresh start.
pub data Orphan { run: Text, parent: Text, is_parent_missing: Bool }

pub data Leftovers {
  abandoned: List<Abandoned> = [],
  replayed: List<Stretch> = [],  // What resumed runs logged at or before their own checkpoints.
  orphans: List<Orphan> = [],
}

pub spec fn Leftovers.has_orphan(self, id: Text) -> Bool {
  any orphan in @orphans { orphan.run == id }
}

pub spec fn Leftovers.has_step(self, id: Text, step: Int) -> Bool {
  (any tail in @abandoned { tail.stretch.has(id, step) })
    or any head in @replayed { head.has(id, step) }
}

pub spec fn is_chained(chains: [Chain], id: Text) -> Bool {
  any chain in chains { chain.has(id) }
}

pub spec fn is_taken(chains: [Chain], id: Text, step: Int) -> Bool {
  any chain in chains {
    any at in 0..=chain.resumes.size { chain.run_at(at).id == id and chain.takes(at, step) }
  }
}

pub fn leftovers(runs: [Frozen<Run>], chains: [Chain]) -> Leftovers {
  proved require runs.all_distinct(run => run.id),
    every chain in chains { chain.is_drawn_from(runs) }

  // Each run is in a chain or is an orphan, and never both.
  claim every run in runs { result.has_orphan(run.id) != is_chained(chains, run.id) }

  // A chained run's value is in a leftover stretch exactly when no chain takes it.
  claim every run in runs, name: Text, point: Point {
    if is_chained(chains, run.id) and run.measurements.has(name, point) {
      result.has_step(run.id, point.step) != is_taken(chains, run.id, point.step)
    }
  }

  ids = Set.of(runs.map(run => run.id))
  windows = windows_by_run(chains)
  prove every run in runs {
    if windows.get(run.id) is some(used) { begin_with(used, run.value) }
  }

  var found = Leftovers {}
  for at, run in runs {
    invariant every done in runs[..at], name: Text, point: Point {
      if windows.get(done.id) is some(used) and done.measurements.has(name, point) {
        found.has_step(done.id, point.step) != is_in_any(used, point.step)
      }
    }

    invariant every later in at..runs.size, step: Int { not found.has_step(runs[later].id, step) }

    if windows.get(run.id) is some(used) {
      found.add_unused(run.value, used)
    } else {
      parent = run.resumed_from?.run else panic("a fresh start is always in a chain")
      found.orphans.push(Orphan { run: run.id, parent, is_parent_missing: not ids.has(parent) })
    }
  }

  found
}

spec fn is_in_any(windows: [Window], step: Int) -> Bool {
  any window in windows { window.has(step) }
}

spec fn begin_with(windows: [Window], run: Run) -> Bool {
  windows.size > 0 and every window in windows { window.after == run.resumed_from?.step }
}

spec fn begin_with_a_run(windows: [Window], chains: [Chain], id: Text) -> Bool {
  windows.size > 0 and every window in windows {
    any chain in chains, at in 0..=chain.resumes.size {
      chain.run_at(at).id == id and window.after == chain.run_at(at).resumed_from?.step
    }
  }
}

// The steps that each chain takes from each of its runs.
fn windows_by_run(chains: [Chain]) -> Map<Text, List<Window>> {
  claim every id: Text { result.has(id) == is_chained(chains, id) }
  claim every id, used in result, step: Int { is_in_any(used, step) == is_taken(chains, id, step) }
  claim every id, used in result { begin_with_a_run(used, chains, id) }

  var windows = Map<Text, List<Window>>()
  for done, chain in chains {
    invariant every id: Text { windows.has(id) == is_chained(chains[..done], id) }
    invariant every id: Text, step: Int {
      is_in_any(windows.get(id) else [], step) == is_taken(chains[..done], id, step)
    }

    invariant every id, used in windows { begin_with_a_run(used, chains, id) }

    for leg_at, leg in chain.legs() {
      invariant every id: Text {
        windows.has(id)
          == (is_chained(chains[..done], id) or any at in 0..leg_at { chain.run_at(at).id == id })
      }

      invariant every id: Text, step: Int {
        is_in_any(windows.get(id) else [], step)
          == (is_taken(chains[..done], id, step)
            or any at in 0..leg_at { chain.run_at(at).id == id and chain.takes(at, step) })
      }

      invariant every id, used in windows { begin_with_a_run(used, chains, id) }

      windows.get_or_insert(leg.run.id, []).push(leg.window)
    }
  }

  windows
}

fn Leftovers.add_unused(edit self, run: Run, used: [Window]) {
  proved require begin_with(used, run)
  claim identical(@orphans, old @orphans)
  claim every id: Text, step: Int {
    id == run.id or @has_step(id, step) == (old self).has_step(id, step)
  }

  claim every name: Text, point: Point {
    if run.measurements.has(name, point) {
      @has_step(run.id, point.step)
        == ((old self).has_step(run.id, point.step) or not is_in_any(used, point.step))
    }
  }

  if abandoned(run, used) is some(tail) { @abandoned.push(tail) }
  if replayed(run) is some(head) { @replayed.push(head) }
}

fn abandoned(run: Run, used: [Window]) -> Abandoned? {
  proved require begin_with(used, run)
  claim if result is some(tail) { tail.stretch.run == run.id }
  claim every name: Text, point: Point {
    if run.measurements.has(name, point) {
      (result is some(tail) and tail.stretch.extent.has(point.step))
        == (Window { after: run.resumed_from?.step }.has(point.step)
          and not is_in_any(used, point.step))
    }
  }

  if used.any(window => window.through is none) { return none }
  checkpoint = try used.filter_map(window => window.through).max()
  after = max(checkpoint, run.resumed_from?.step else checkpoint)
  Abandoned { stretch: try Stretch.of(run, Window { after }), checkpoint }
}

fn replayed(run: Run) -> Stretch? {
  Stretch.of(run, Window { through: try run.resumed_from?.step })
}
