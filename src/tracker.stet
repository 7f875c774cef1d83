// Writes the tracker's import.
import json { Encoder }
import ./conditions { Condition }
import ./experiments { Experiment }
import ./measurements { Measurements }
import ./settings { Value }
import ./setups { Setup }
import ./stretches { Stretch }
import ./trials { Trial }

// Every import begins this way, and no run or study can.
pub const opening = `{"experiments":`

// Passes the JSON to `add` a trial at a time, so that only one stitched trial is in memory.
pub fn write<E>(experiments: [Experiment], add: fn([u8]) fails E) {
  var out = Encoder.new()
  out.open_object()
  open_list(edit out, "experiments")
  for experiment in experiments {
    open_experiment(edit out, experiment)
    for condition in experiment.conditions {
      open_condition(edit out, experiment, condition)
      for trial in condition.repeats.sorted_by(trial => trial.id[..]) {
        add_trial(edit out, trial)
        add(out.take_written())
      }

      close(edit out)
    }

    close(edit out)
  }

  close(edit out)
  add(out.finish() + "\n")
}

fn open_list(edit out: Encoder, name: Str) {
  out.add_name(name)
  out.open_list()
}

// Closes a list, and the object whose last member it is.
fn close(edit out: Encoder) {
  out.close_list()
  out.close_object()
}

fn add_member<T: json.Json>(edit out: Encoder, name: Str, value: T) {
  out.add_name(name)
  out.add_value(value, json.encode_to<T>)
}

fn add_value(edit out: Encoder, value: Value) {
  out.add_value(value, (written, edit text) => text.add(written.json))
}

fn open_experiment(edit out: Encoder, experiment: Experiment) {
  out.open_object()
  add_member(edit out, "name", experiment.name)
  add_member(edit out, "factors", experiment.factor_names())
  open_list(edit out, "conditions")
}

fn open_condition(edit out: Encoder, experiment: Experiment, condition: Condition) {
  out.open_object()
  add_member(edit out, "name", experiment.name_of(condition))
  if experiment.also_in.get(condition.setup) is some(names) {
    add_member(edit out, "also_in", names)
  }

  add_settings(edit out, condition.setup)
  add_changes(edit out, condition.setup)
  open_list(edit out, "trials")
}

fn add_settings(edit out: Encoder, setup: Setup) {
  out.add_name("settings")
  out.open_object()
  for setting in setup.settings {
    value = setting.schedule.initial else continue
    out.add_name(setting.name)
    add_value(edit out, value)
  }

  out.close_object()
}

fn add_changes(edit out: Encoder, setup: Setup) {
  open_list(edit out, "changes")
  for setting in setup.settings {
    for change in setting.schedule.changes {
      out.open_object()
      add_member(edit out, "setting", setting.name)
      add_member(edit out, "after_step", change.after)
      if change.value is some(value) {
        out.add_name("value")
        add_value(edit out, value)
      }

      out.close_object()
    }
  }

  out.close_list()
}

fn add_trial(edit out: Encoder, trial: Trial) {
  out.open_object()
  add_member(edit out, "id", trial.id)
  open_list(edit out, "seeds")
  for seed in trial.seeds { add_value(edit out, seed) }
  out.close_list()

  open_list(edit out, "runs")
  for stretch in trial.stretches { add_stretch(edit out, stretch) }
  out.close_list()

  add_measurements(edit out, trial.chain.stitch())
  out.close_object()
}

fn add_stretch(edit out: Encoder, stretch: Stretch) {
  out.open_object()
  add_member(edit out, "id", stretch.run)
  add_member(edit out, "first_step", stretch.extent.first_step)
  add_member(edit out, "last_step", stretch.extent.last_step)
  out.close_object()
}

fn add_measurements(edit out: Encoder, stitched: Measurements) {
  out.add_name("measurements")
  out.open_object()
  for name in stitched.by_name.keys().sorted() {
    points = stitched.by_name[name].points
    if points.is_empty() { continue }
    open_list(edit out, name)
    for point in points {
      out.open_list()
      out.add_int(point.step)
      out.add_float(point.value())
      out.close_list()
    }

    out.close_list()
  }

  out.close_object()
}
