// Reads the user's JSON files, and words the reasons for refusing one.
import io
import json
import ./damage

// It has every problem, so that hundreds of files needn't be mended one attempt at a time.
pub data BadInput { problems: List<Text> }

pub type Parsed<T> = accepted(T) | refused(Refusal<T>)

// Why a file was refused, and what came of a second parse, if there was one.
pub data Refusal<T> { problem: Text, second_problem: Text? = none, salvaged: T? = none }

// Two damaged names in one object may be read alike, and the parser then refuses the file for a
// duplicate key without saying where. Such a file is parsed again with each name once, only so that
// the check for damaged text can name the setting. The file stays refused whatever that finds.
pub fn parse_file<T: Owned>(path: Path, parse: fn([u8]) -> T fails json.Error) -> Parsed<T> {
  source = io.read(path)
  contents = parse(source) catch e {
    problem = problem_in(path, e)
    readable = damage.without_repeated_names(source, e) else return :refused(Refusal { problem })
    salvaged = parse(readable) catch second {
      return :refused(Refusal { problem, second_problem: problem_in(path, second) })
    }

    return :refused(Refusal { problem, salvaged })
  }

  :accepted(contents)
}

// The error's own text is meant for a log, and would hide a name such as val/loss.
fn problem_in(file: Path, error: json.Error) -> Text {
  place = if error.path.is_empty() { "" } else { "{error.path}: " }
  "{file.text()}: {place}{error.reason}"
}
