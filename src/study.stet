// Reads the study, in which the user says what the records don't. Each of its larger members has a
// module of its own, with that member's rules.
import json
import ./defaults { Defaults }
import ./inputs { BadInput }
import ./intake { Intake }
import ./renames { Renames }
import ./roles { Roles }
import ./settings { read_names }
import ./sweeps { Sweep }

pub data Study {
  roles: Roles = Roles {},
  split_by: List<Text> = [],      // Settings whose values separate one experiment from another.
  linked: List<List<Text>> = [],  // Sets of settings that were never meant to be crossed.
  defaults: Defaults = Defaults {},
  sweeps: List<Sweep> = [],
  intake: Intake = Intake(),  // It has taken in the defaults, and is ready for the runs.
}

pub fn load(path: Path) -> Study {
  match inputs.parse_file(path, parse) {
    :accepted(study) => study

    // Parsing a study checks its defaults, so it's the second problem that names a damaged one.
    :refused(refusal) => {
      var problems: List<Text> = [refusal.problem]
      if refusal.second_problem is some(problem) { problems.push(problem) }
      fail BadInput { problems }
    }
  }
}

pub fn parse(source: [u8]) -> Study {
  document = json.parse(json.make_strict(source, :text))
  document.deny_unknown_names([
    "seed", "ignore", "split_by", "linked", "defaults", "sweeps", "renamed",
  ])
  renamed = Renames.read(document.at("renamed"))
  roles = Roles {
    seed: document.at("seed").opt_text(min: 1) else Roles {}.seed,
    ignored: read_names(document.at("ignore")),
  }

  split_by = read_names(document.at("split_by"))
  linked = document.at("linked").opt_list(f: read_names) else []
  var intake = Intake(roles, renamed)
  defaults = Defaults.read(document.at("defaults"), edit intake)
  roles.check_meaningful(split_by, document.at("split_by"))
  listed = document.at("sweeps").opt_list(f: node => sweeps.read(node, roles)) else []
  Study { roles, split_by, linked, defaults, sweeps: listed, intake }
}
