import ./samples { run }

fn left_by(heap: [Frozen<Run>]) -> Leftovers { leftovers(heap, chains.find_all(heap)) }

fn stretch(id: Str, first_step: Int, last_step: Int, value_count: Int) -> Stretch {
  Stretch { run: id, extent: Extent { first_step, last_step, value_count } }
}

test "a parent's steps after the checkpoint are abandoned, and a child's before it are replayed" {
  expect left_by([run("a", steps: [1, 2, 3, 5]), run("b", steps: [2, 3], from: ("a", 2))])
    == Leftovers {
      abandoned: [Abandoned { stretch: stretch("a", 3, 5, 2), checkpoint: 2 }],
      replayed: [stretch("b", 2, 2, 1)],
    }
}

test "steps that some branch uses aren't abandoned" {
  expect left_by([
    run("a", steps: [1, 2, 3]),
    run("b", steps: [2], from: ("a", 1)),
    run("c", steps: [4], from: ("a", 3)),
  ]) == Leftovers {}
}

test "going back past a run abandons all of it" {
  found = left_by([
    run("a", steps: [1, 2, 3]),
    run("b", steps: [3, 4], from: ("a", 3)),
    run("c", steps: [2], from: ("b", 1)),
  ])
  expect found.abandoned.map(tail => tail.stretch) == [stretch("a", 2, 3, 2), stretch("b", 4, 4, 1)]
  expect found.replayed == [stretch("b", 3, 3, 1)]
}

test "the descendants of a missing run are orphans" {
  expect left_by([run("b", from: ("a", 0)), run("c", from: ("b", 0))]).orphans == [
    Orphan { run: "b", parent: "a", is_parent_missing: true },
    Orphan { run: "c", parent: "b", is_parent_missing: false },
  ]
}
