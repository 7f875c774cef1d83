// remodel RUNS... --out FILE [--study FILE] [--list-missing N]
import cli
import io
import printf
import ./destination
import ./heap
import ./inputs { BadInput }
import ./remodel
import ./report
import ./study { Study }
import ./sweeps { BadSweep }
import ./tracker

// Remodels loose simulation runs as experiments, conditions and repeats.
data Options {
  inputs: Inputs,           // JSON files of runs, or folders of them
  out: cli.File,            // write the tracker's import to this file
  study: cli.File?,         // read dated defaults and ignored settings from this file
  list_missing: Size = 50,  // list up to N combinations that an experiment never ran
}

type Inputs = List<cli.File> where it.size > 0

Options is cli.Cli { inputs as "RUNS", out as "-o --out", study as "-s --study" }

table Exit     | code: u8 {
  done         | 0
  has_orphans  | 1
  bad_input    | 2
  write_failed | 3
}

fn run(options: Options) -> Exit {
  run_paths = options.inputs.map(input => input.path())
  study_file = options.study?.path()
  out = options.out.path()
  destination.check(out, run_paths, study_file)

  plan = if study_file is some(path) { study.load(path) } else { Study {} }
  found = heap.load(run_paths, study_file, plan.intake)
  outcome = remodel.remodel(found.runs, plan)
  io.save_with(out, add => tracker.write(outcome.experiments, add)) catch e {
    complain("couldn't write the import: {e.unquoted()}")
    return :write_failed
  }

  io.write_stdout(report.write(found, plan, outcome, options.list_missing)) catch e {
    complain("couldn't write the report: {e.unquoted()}")
    return :write_failed
  }

  if outcome.leftovers.orphans.is_empty() { :done } else { :has_orphans }
}

fn complain(message: Str) {
  io.print_error("remodel: {printf.replace_control_chars(message)}")
}

fn main() -> u8 {
  options = cli.read<Options>("remodel", reject_repeats: true) catch e { return cli.report(e) }
  exit = run(options) catch e {
    match e {
      BadInput(bad) => for problem in bad.problems { complain(problem) }
      BadSweep(bad) => complain("{sweeps.title(bad.name)}: {bad.reason}")
      io.Error(error) => complain("{error.unquoted()}")
    }

    Exit.bad_input
  }

  exit.code
}
