// A sweep is an experiment that the study asks for: a baseline, and the settings varied around it.
import json
import ./settings { is_within }
import ./setups { Setup }
import ./study { Study, read_names }

pub data Sweep {
  name: Text,
  around: Text,           // The id of the trial that's its baseline.
  vary: List<Text> = [],  // Settings and groups that may be anything.
}

// A sweep that reads well, but doesn't fit the heap.
pub data BadSweep { name: Text, reason: Text }

// The study says which settings are meaningful.
pub fn read(node: json.Node, study: Study) -> Sweep {
  name = node.at("name").text(min: 1)
  read_members(name, node, study) catch e {
    fail json.Error { ..e, path: "{title(name)}: {e.path}" }
  }
}

// How a refusal names a sweep.
pub fn title(name: Str) -> Text { "sweep {json.quote(name)}" }

fn read_members(name: Text, node: json.Node, study: Study) -> Sweep {
  node.deny_unknown_names(["name", "around", "vary"])
  vary = read_names(node.at("vary"))
  study.check_meaningful(vary, node.at("vary"))
  Sweep { name, around: node.at("around").text(min: 1), vary }
}

pub fn Sweep.takes(self, setup: Setup, baseline: Setup) -> Bool {
  setup.differs_only_in(baseline, name => @vary.any(group => is_within(name, group)))
}
