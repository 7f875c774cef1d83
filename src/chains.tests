import ./samples { run }

fn stitched(runs: [Frozen<Run>]) -> List<Text> {
  find_all(runs).map(chain => {
    chain.stitch().by_name["loss"].points.map(point => "{point.step}:{point.value()}").join(" ")
  })
}

test "each resume takes over after its checkpoint, in whatever order the runs come" {
  expect stitched([
    run("c", steps: [4, 5], from: ("b", 3), loss: 3.0),
    run("a", steps: [1, 2, 3, 9]),
    run("b", steps: [2, 3, 4], from: ("a", 2), loss: 2.0),
  ]) == ["1:1 2:1 3:2 4:3 5:3"]
}

test "a resume can go back past its parent's own checkpoint" {
  expect stitched([
    run("a", steps: [1, 2, 3]),
    run("b", steps: [4], from: ("a", 3), loss: 2.0),
    run("c", steps: [2], from: ("b", 1), loss: 3.0),
  ]) == ["1:1 2:3"]
}

test "two resumes of one run are never mixed" {
  expect stitched([
    run("a", steps: [1, 2]),
    run("b", steps: [3], from: ("a", 2), loss: 2.0),
    run("c", steps: [2, 4], from: ("a", 1), loss: 3.0),
  ]) == ["1:1 2:1 3:2", "1:1 2:3 4:3"]
}

test "a missing ancestor or a circle makes no chain" {
  expect stitched([run("b", from: ("a", 0)), run("c", from: ("b", 0))]) == []
  expect stitched([run("a", from: ("a", 0)), run("b", from: ("a", 0))]) == []
  expect stitched([run("a", from: ("b", 0)), run("b", from: ("a", 0))]) == []
}
