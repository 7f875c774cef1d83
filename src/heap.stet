// Gathers runs from the files and folders that the user named.
import io
import ./inputs { BadInput }
import ./intake { Intake }
import ./runs { Run }

pub data Heap {
  runs: List<Frozen<Run>>,  // Sorted by id, and each id is there once.
  exported_twice: List<Text> = [],
  skipped_files: List<Text> = [],
  unused_old_names: List<Text> = [],  // Those that the study renames, and no run or default has.
}

data Export { file: Text, run: Frozen<Run> }

type Loader {
  intake: Intake,
  by_id: Map<Text, Export> = Map(),
  exported_twice: Set<Text> = Set(),
  skipped_files: List<Text> = [],
  problems: List<Text> = [],
}
  claim every id, export in @by_id { export.run.id == id }

// The study's file is passed over, so it may be kept among the runs.
pub fn load(paths: [Path], study_file: Path?, intake: Intake) -> Heap {
  claim if succeeds { result.runs.all_distinct(run => run.id) }

  var loader = Loader { intake }
  for input in paths {
    loader.add_input(input, study_file) catch e { loader.problems.push("{e.unquoted()}") }
  }

  if not loader.problems.is_empty() { fail BadInput { problems: loader.problems } }
  if loader.by_id.is_empty() { fail BadInput { problems: ["no runs were found"] } }
  Heap {
    runs: loader.by_id.map((_, export) => export.run).sorted_by(run => run.id[..]),
    exported_twice: loader.exported_twice.keys().sorted(),
    skipped_files: loader.skipped_files.sorted(),
    unused_old_names: loader.intake.unused_old_names,
  }
}

fn Loader.add_input(edit self, input: Path, study_file: Path?) {
  if io.stat(input)?.kind != :folder { return @add_file(input, study_file) }
  for entry in io.walk(input, below => not is_hidden(below)) {
    if entry.stat.kind is :folder or is_hidden(entry.name) { continue }
    if entry.name.lower_ascii().ends_with(".json") {
      @add_file(entry.path, study_file) catch e { @problems.push("{e.unquoted()}") }
    } else {
      @skipped_files.push(entry.path.text())
    }
  }
}

fn is_hidden(below: Str) -> Bool { below.split('/').any(name => name.starts_with(".")) }

fn Loader.add_file(edit self, path: Path, study_file: Path?) {
  if study_file is some(file) and io.is_same_file(path, file) { return }
  found = match inputs.parse_file(path, runs.parse) {
    :accepted(all) => all

    // A run's damage is only found as it's added, so any salvaged runs are added too. None of them
    // is imported, since `load` fails if there's a problem.
    :refused(refusal) => {
      @problems.push(refusal.problem)
      (take refusal.salvaged) else []
    }
  }

  for run in take found { @add_run(path.text(), run) }
}

fn Loader.add_run(edit self, file: Text, take run: Run) {
  settings = @intake.accept(take run.settings, :run) catch e {
    return @problems.push("{file}: run {run.id}: {e.reason}")
  }

  @add_export(Export { file, run: Frozen.of(Run { ..run, settings }) })
}

fn Loader.add_export(edit self, export: Export) {
  id = export.run.id
  match @by_id.get(id) {
    none => @by_id[id] = export
    some(earlier) if earlier.run == export.run => _ = @exported_twice.add(id)
    some(earlier) => @problems.push("{export.file}: a different run {id} is in {earlier.file}")
  }
}
