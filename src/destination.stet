// Protects the user's files from `--out`.
import io
import ./inputs { BadInput }
import ./tracker

// Fails unless the import can be saved as `out` with no harm to the inputs or any other file.
pub fn check(out: Path, run_paths: [Path], study_file: Path?) {
  check_link(out)
  for input in run_paths { check_outside(out, input) }
  if study_file is some(input) { check_outside(out, input) }
  check_replaceable(out)
}

// Saving would follow a link to a file that isn't there yet, which check_outside can't see.
fn check_link(out: Path) {
  if io.stat_no_follow(out)?.kind != :link { return }
  target = io.stat(out) catch e {
    fail BadInput { problems: ["--out {out.text()} is a link that can't be followed: {e.reason}"] }
  }

  if target is none {
    fail BadInput { problems: ["--out {out.text()} is a link that leads to nothing"] }
  }
}

// An import among the runs could replace one, and would be read as a run next time.
fn check_outside(out: Path, input: Path) {
  if io.is_same_file(out, input) or io.is_within(out, input) {
    fail BadInput { problems: ["--out must be outside the input {input.text()}"] }
  }
}

// With `-o runs/*.json`, the shell would make a run the import's file.
fn check_replaceable(out: Path) {
  found = io.stat(out) else return
  if found.kind is not :file or found.size == 0 { return }
  if io.open(out).read_exact(0, tracker.opening.size) != tracker.opening.bytes {
    fail BadInput { problems: ["--out would replace {out.text()}, which isn't an earlier import"] }
  }
}
