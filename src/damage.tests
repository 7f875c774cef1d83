// These tests run the real main on a simulated machine.
import server/scenarios
import ./commands { refusal, remodeled, success }
import ./exports { logged, only_run, record, with_defaults }

const has_damage = "has damaged text (half of a surrogate pair, or U+FFFD)"

test "runs on two datasets with damaged names are refused" with scenarios {
  heap = [
    record("a", "2026-02-01", `{"dataset": "caf\udce9", "seed": 1}`),
    record("b", "2026-02-01", `{"dataset": "caf\udce8", "seed": 2}`),
  ]
  expect remodeled(heap, `{}`) == refusal("""
    runs.json: run a: dataset {has_damage}
    remodel: runs.json: run b: dataset {has_damage}
    """)
}

test "an ignored setting may be damaged, and a whole pair isn't damage" with scenarios {
  heap = [
    record("a", "2026-02-01", `{"log": {"dir": "caf\udce9"}, "tag": "\ud83d\ude00", "seed": 1}`),
    record("b", "2026-02-01", `{"out_dir": "caf\udce8", "tag": "\ud83d\ude00", "seed": 2}`),
  ]
  plan = `{"ignore": ["log"], "renamed": {"out_dir": "log.dir"}}`
  expect remodeled(heap, plan).ended == success("""
    2 runs became 1 experiment, 1 condition and 2 trials.

    Experiment: all runs
      Conditions:
        the only condition: 2 repeats (a, b)
      Every combination was run.

    """)
}

type Half = Int where 0 <= it <= 0x3ff

// A piece of a JSON string. A high half and then a low one make a whole pair.
type Piece = high(Half) | low(Half) | pair(Half, Half) | escaped_mark | mark | accent | backslash
type Pieces = List<Piece> where it.size <= 3

fn Piece.json(self) -> Text {
  match self {
    :high(half) => "\\u{(0xd800 + half).hex(4)}"
    :low(half) => "\\u{(0xdc00 + half).hex(4).upper_ascii()}"
    :pair(high, low) => Piece.high(high).json() + Piece.low(low).json()
    :escaped_mark => `\ufffd`
    :mark => "\u{FFFD}"
    :accent => "é"
    :backslash => `\\udce9`  // This only looks like an escape.
  }
}

fn is_whole(pieces: [Piece]) -> Bool {
  match pieces {
    [] => true
    [:high(_), :low(_), ..] => is_whole(pieces[2..])
    [:pair(_, _) | :accent | :backslash, ..] => is_whole(pieces[1..])
    else => false
  }
}

// Where the text goes, in place of the question mark.
table Place         | settings: Str             | matters: Bool {
  value             | `{"data": "a?"}`          | true
  name              | `{"a?": 1}`               | true
  group             | `{"a?": {"b": 1}}`        | true
  empty_group       | `{"a?": {}}`              | true
  item              | `{"data": [1, ["a?"]]}`   | true
  name_in_list      | `{"data": [{"a?": 1}]}`   | true
  seed              | `{"log": {"seed": "a?"}}` | true
  renamed_seed      | `{"log": {"rand": "a?"}}` | true
  renamed_value     | `{"log": {"data": "a?"}}` | true
  old_name          | `{"old?": 1}`             | true
  new_name          | `{"former": 1}`           | true
  ignored_value     | `{"log": {"dir": "a?"}}`  | false
  ignored_name      | `{"log": {"a?": 1}}`      | false
  ignored_by_rename | `{"folder?": "a?"}`       | false
  group_of_ignored  | `{"host?": {}}`           | false
}

const every_place = `{"seed": "log.seed", "ignore": ["log", "host?.rack"], "renamed": {`
  + `"log.rand": "log.seed", "log.data": "data", "old?": "data", "former": "new?",`
  + ` "folder?": "log.dir"}}`

test "a run or a default is refused just if text that tells trials apart is damaged" (
  pieces: Pieces,
) with scenarios {
  text = pieces.map(piece => piece.json()).join("")
  for place in Place.all {
    for (recorded, defaults, owner) in [
      (place.settings, `{}`, "runs.json: run a"),
      (`{}`, place.settings, "study.json: defaults[0]"),
    ] {
      run = record("a?", "2026-02-01", recorded, logged([1, 2], "loss?"))
      plan = with_defaults([("2026-01-01", defaults)], every_place)
      output = remodeled([run.replace("?", text)], plan.replace("?", text))
      if place.matters and not is_whole(pieces) {
        expect output.ended.exit_code == 2 and output.imported is none
        expect output.ended.stderr.starts_with("remodel: {owner}")
        expect output.ended.stderr.ends_with("{has_damage}\n")
      } else {
        expect output.ended.exit_code == 0
      }
    }
  }
}

test "`renamed` can't mend a damaged name" with scenarios {
  expect remodeled(only_run(`{"caf\udce9": 1, "seed": 1}`), `{"renamed": {"caf\udce9": "cafe"}}`)
    == refusal("runs.json: run a: caf\u{FFFD} {has_damage}")
}

test "two names that damage has made the same are refused by their setting" with scenarios {
  given = `{"weights": {"caf\udce9": 1, "caf\udce8": 2}}`
  repeat = "has a duplicate key in an object"
  problem = "weights.caf\u{FFFD} {has_damage}"
  expect remodeled(only_run(given), `{}`)
    == refusal("runs.json: {repeat}\nremodel: runs.json: run a: {problem}")
  expect remodeled(only_run(`{}`), with_defaults([("2026-01-01", given)]))
    == refusal("study.json: {repeat}\nremodel: study.json: defaults[0].settings: {problem}")
  expect remodeled(only_run(given), `{"ignore": ["weights"]}`) == refusal("runs.json: {repeat}")
}

test "a second look at a refused file reports a study's other mistake, but not a run's"
    with scenarios {
  twice = `{"caf\udce9": "a", "caf\udce8": "b"}`
  repeat = "has a duplicate key in an object"
  expect remodeled([record(started: "March", given: twice)], `{}`) == refusal("runs.json: {repeat}")
  expect remodeled(only_run(`{}`), `{"renamed": ` + twice + `}`) == refusal("study.json: {repeat}")
  expect remodeled(only_run(`{}`), `{"typo": ` + twice + `}`)
    == refusal("study.json: {repeat}\nremodel: study.json: typo: isn't allowed here")
}
