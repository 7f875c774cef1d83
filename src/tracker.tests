import ./results { import_of, outcome_of }
import ./samples { run }

test "the import has each seed of a trial once" {
  heap = [
    run("a", `{"seed": 2}`),
    run("b", `{"seed": "1"}`, steps: [2], from: ("a", 1)),
    run("c", `{"seed": 2}`, steps: [3], from: ("b", 2)),
  ]
  expect import_of(outcome_of(heap)).contains(`"seeds":[2,1]`)
}

test "a resume that logged nothing gives its trial an id, and no change or seed" {
  heap = [
    run("a", `{"dt": 1, "seed": 1}`, steps: [1, 2, 3]),
    run("b", `{"dt": 2, "seed": 2}`, steps: [], from: ("a", 3), day: 1),
    run("c", `{"dt": 1, "seed": 2}`, steps: [1, 2, 3]),
  ]
  expect import_of(outcome_of(heap))
    .contains(`"settings":{"dt":1},"changes":[],"trials":[{"id":"b","seeds":[1],`)
}

test "the import has the stitched repeats, and not the duplicates" {
  heap = [
    run("a", `{"seed": 1, "dt": 1e-3, "n": "x"}`, steps: [1, 2]),
    run("b", `{"dt": 2}`, steps: [2, 3], from: ("a", 1), loss: 0.25),
    run("c", `{"seed": 1, "dt": 2, "n": "x"}`),
    run("d", `{"seed": 1, "dt": 2, "n": "x"}`, loss: F64.infinity()),
  ]
  expect import_of(outcome_of(heap))
    == `{"experiments":[{"name":"all runs","factors":["dt"],"conditions":[`
      + `{"name":"dt=0.001 then 2 after step 1","settings":{"dt":0.001,"n":"x"},`
      + `"changes":[{"setting":"dt","after_step":1,"value":2}],"trials":[{"id":"b","seeds":[1],`
      + `"runs":[{"id":"a","first_step":1,"last_step":1},{"id":"b","first_step":2,"last_step":3}],`
      + `"measurements":{"loss":[[1,1],[2,0.25],[3,0.25]]}}]},`
      + `{"name":"dt=2","settings":{"dt":2,"n":"x"},"changes":[],"trials":[{"id":"d","seeds":[1],`
      + `"runs":[{"id":"d","first_step":1,"last_step":1}],`
      + `"measurements":{"loss":[[1,"Infinity"]]}}]}]}]}`
      + "\n"
}

test "a 128-bit seed is imported as the whole number that it is" {
  heap = [run("a", `{"seed": 243799254704924441050048792905230269161}`)]
  expect import_of(outcome_of(heap)).contains(`"seeds":[243799254704924441050048792905230269161]`)
}

// A reader takes a number with an exponent for a float, which has 17 digits at most.
test "a whole number that's too long for a float keeps its digits, wherever it is" (
  high: u64,
  low: u64,
) {
  number = "{each("", "-")}1{high}{"{low}".pad_start(20, '0')}7{each("", "000")}"
  nested = "[\"\\\"1e+30\",\{\"n\":{number}},2e+30,{number}]"
  heap = [
    run("a", "\{\"seed\": {each(number, "\"{number}\"")}, \"n\": {number}}"),
    run("b", "\{\"n\": {nested}}", steps: [2], from: ("a", 1)),
  ]
  imported = import_of(outcome_of(heap))
  expect imported.contains("\"seeds\":[{number}]")
  expect imported.contains("\"settings\":\{\"n\":{number}}")
  expect imported.contains("\"value\":{nested}}")
}

test "a condition that several sweeps take is imported whole in each, and only it has also_in" {
  heap = [run("a", `{"dt": 1, "seed": 1}`), run("b", `{"dt": 2, "seed": 1}`, loss: 2.0)]
  plan =
    `{"sweeps": [{"name": "step", "around": "a", "vary": ["dt"]}, {"name": "base", "around": "a"}]}`
  rest_of_a = `"settings":{"dt":1},"changes":[],"trials":[{"id":"a","seeds":[1],`
    + `"runs":[{"id":"a","first_step":1,"last_step":1}],"measurements":{"loss":[[1,1]]}}]}`
  expect import_of(outcome_of(heap, plan))
    == `{"experiments":[{"name":"step","factors":["dt"],"conditions":[`
      + `{"name":"dt=1","also_in":["base"],`
      + rest_of_a
      + `,{"name":"dt=2","settings":{"dt":2},"changes":[],"trials":[{"id":"b","seeds":[1],`
      + `"runs":[{"id":"b","first_step":1,"last_step":1}],"measurements":{"loss":[[1,2]]}}]}]},`
      + `{"name":"base","factors":[],"conditions":[`
      + `{"name":"the only condition","also_in":["step"],`
      + rest_of_a
      + "]}]}\n"
}
