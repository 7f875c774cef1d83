import ./results { outcome_of }
import ./samples { run }

fn found(all_settings: [Str], split_by: Str = `[]`) -> List<Experiment> {
  heap = List.filled_by(all_settings.size, at => run("r{at}", all_settings[at]))
  outcome_of(heap, `{"ignore": ["host"], "split_by": ` + split_by + `}`).experiments
}

fn Experiment.condition_names(self) -> List<Text> {
  @conditions.map(condition => @name_of(condition))
}

test "only meaningful settings that differ are factors" {
  experiment = found([
    `{"a": 10, "b": 1, "seed": 1, "host": 1}`,
    `{"a": 9, "b": 1.0, "seed": 2, "host": 2}`,
  ])[0]
  expect experiment.name == "all runs"
  expect experiment.factor_names() == ["a"]
  expect experiment.condition_names() == ["a=9", "a=10"]
}

test "leaving a setting out is a level of its own" {
  expect found([`{"a": null}`, `{}`])[0].condition_names() == ["a=(unset)", "a=null"]
}

test "each experiment has its own factors" {
  split = found(
    [`{"m": 1, "a": 1}`, `{"m": 1, "a": 2}`, `{"m": 2, "a": 1, "b": 1}`, `{"m": 2, "a": 1}`, `{}`],
    `["m"]`,
  )
  expect split.map(experiment => experiment.name) == ["m=1", "m=2", "other runs"]
  expect split.map(experiment => experiment.factor_names().join(" ")) == ["a", "b", ""]
}

test "no runs make no experiments" { expect found([]).is_empty() }
