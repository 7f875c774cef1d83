// These tests run the real main on a simulated machine.
import file_details
import server/scenarios {
  check_all_or_nothing, main_host, read_file, read_file_bytes, run_command, write_file,
}
import system
import ./commands { output_of, refusal, success }
import ./exports { record, with_defaults }

const first = `{"id": "a", "started": "2026-03-01", "settings": {"seed": 1, "grid": {"n": 4}},`
  + ` "measurements": [{"step": 1, "loss": 0.5}, {"step": 2, "loss": NaN}]}`

const second = `{"id": "b", "started": "2026-03-02", "resumed_from": {"run": "a", "step": 1},`
  + ` "settings": {}, "measurements": [{"step": 2, "loss": 0.25}]}`

fn with_tool(scene: fn()) {
  scenarios.run(
    main,
    autostart: false,
    files: [("runs/a.json", first), ("runs/more/b.json", second)],
    scene,
  )
}

fn imported() -> Text { read_file("out") else panic("there's no import") }

test "runs are read from a folder, which may hold the study and other files" with scenarios {
  with_tool(() => {
    write_file("runs/study.json", with_defaults([("2026-01-01", `{"dt": 1}`)]))
    write_file("runs/._a.json", "junk")
    write_file("runs/notes.txt", "junk")
    expect run_command("runs -s runs/study.json -o out").exit_code == 0
    expect imported().contains(`"settings":{"dt":1,"grid.n":4}`)
    expect imported().contains(`"loss":[[1,0.5],[2,0.25]]`)
  })
}

test "a run that was exported twice is used once, and the report says so" with scenarios {
  with_tool(() => {
    write_file("runs/copy.JSON", first.replace(`"grid": {"n": 4}`, `"grid.n": 4.0`))
    write_file("runs/notes.txt", "junk")
    printed = run_command("runs -o out").stdout
    expect printed.starts_with("2 runs became 1 experiment, 1 condition and 1 trial.")
    expect printed.ends_with("""
      Warnings:
        a was exported more than once, and is used once
        runs/notes.txt was skipped, as it isn't a .json file

      """)
  })
}

test "two exports of a run may differ in a setting's name and the seed's spelling" with scenarios {
  files = [
    ("runs/a.json", record("a", given: `{"rate": 0.1, "seed": "7"}`)),
    ("runs/more/copy.JSON", record("a", given: `{"lr": 0.1, "seed": 7}`)),
    ("runs/more/b.json", record("b", given: `{"lr": 0.1, "seed": 8}`)),
    ("runs/.draft.json", "junk"),
    ("runs/notes.txt", "junk"),
    ("runs/study.json", `{"renamed": {"rate": "lr"}}`),
  ]
  with_tool(() => {
    for (name, contents) in files { write_file(name, contents) }
    expect run_command("runs --study runs/study.json --out out") == success("""
      2 runs became 1 experiment, 1 condition and 2 trials.

      Experiment: all runs
        Conditions:
          the only condition: 2 repeats (a, b)
        Every combination was run.

      Warnings:
        a was exported more than once, and is used once
        runs/notes.txt was skipped, as it isn't a .json file

      """)
  })
}

test "--list-missing limits the list, and not the count" with scenarios {
  with_tool(() => {
    write_file("runs/c.json", first.replace(`"a"`, `"c"`).replace(`"n": 4`, `"n": 8, "m": 1`))
    title = "Never run (2 of 4 combinations):\n"
    expect run_command("runs -o out").stdout
      .contains(title + "    grid.m=1, grid.n=4\n    grid.m=(unset), grid.n=8\n\n")
    expect run_command("runs -o out --list-missing 0").stdout.contains(title + "    (raise")
  })
}

test "an orphan is left out, with exit code 1" with scenarios {
  with_tool(() => {
    expect run_command("runs/more -o out").exit_code == 1
    expect imported() == `{"experiments":[]}` + "\n"
  })
}

test "every bad file is named, and nothing is written" with scenarios {
  with_tool(() => {
    write_file("runs/c.json", first.replace("0.5", "0.6"))
    write_file("runs/d.json", first.replace("2026-03-01", "March"))
    write_file("runs/e.json", first.replace(`"loss": 0.5`, `"val/loss": []`))
    expect output_of("runs gone -o out") == refusal("""
      runs/c.json: a different run a is in runs/a.json
      remodel: runs/d.json: started: must be like 2026-03-01 or 2026-03-01T09:30:00Z
      remodel: runs/e.json: measurements[0].val/loss: must be a number
      remodel: gone: no such file or folder
      """)
  })
}

test "a missing study or an empty heap is refused" with scenarios {
  with_tool(() => {
    write_file("empty", "[]")
    expect output_of("empty -o out") == refusal("no runs were found")
    expect output_of("runs -s gone -o out") == refusal("gone: no such file or folder")
  })
}

test "a bad study or command line is refused, and nothing is written" with scenarios {
  with_tool(() => {
    write_file("study", `{"ignore": ["host"], "ignore": []}`)
    expect output_of("runs -s study -o out") == refusal("study: has a duplicate key in an object")
    expect run_command(each("-o out", "runs", "runs -o out --list-missing -1")).exit_code == 2
    expect read_file("out") is none
  })
}

fn check_sweeps_refused(listed: Str, message: Str) {
  write_file("study", `{"ignore": ["log"], "sweeps": [` + listed + `]}`)
  expect output_of("runs -s study -o out") == refusal(message)
}

test "a sweep isn't around a resumed run, an orphan or a run with no measurements" with scenarios {
  with_tool(() => {
    write_file("runs/c.json", second.replace(`"b"`, `"c"`).replace(`"a"`, `"gone"`))
    write_file(
      "runs/d.json",
      `{"id": "d", "started": "2026-03-01", "settings": {}, "measurements": []}`,
    )
    for id in ["a", "c", "d", "gone"] {
      check_sweeps_refused(
        `{"name": "quench", "around": "` + id + `", "vary": ["dt"]}`,
        `sweep "quench": no trial has the id ` + id,
      )
    }
  })
}

test "a sweep can't have another experiment's name, or none" with scenarios {
  with_tool(() => {
    write_file("runs/c.json", first.replace(`"a"`, `"c"`).replace(`"n": 4`, `"n": 8`))
    check_sweeps_refused(
      `{"name": "other runs", "around": "b"}`,
      `sweep "other runs": another experiment has that name`,
    )
    check_sweeps_refused(
      `{"name": "s", "around": "b"}, {"name": "s", "around": "c"}`,
      `sweep "s": another experiment has that name`,
    )
    check_sweeps_refused(
      `{"name": "", "around": "b"}`,
      "study: sweeps[0].name: must be 1 or more characters",
    )
  })
}

test "an unclear sweep is refused by name" with scenarios {
  with_tool(() => {
    for (member, problem) in [
      (`"varied": []`, "varied: isn't allowed here"),
      (`"values": {"seed": [1]}`, "values.seed: can't name the seed or an ignored setting"),
      (`"values": {"log.dir": [1]}`, "values.log.dir: can't name the seed or an ignored setting"),
      (`"values": {"dt": []}`, "values.dt: must have 1 or more items"),
      (`"values": {"grid": {"n": [1]}}`, "values.grid: must be a list"),
      (
        `"values": {"grid": [1, {"n": 1}]}`,
        "values.grid[1]: can't be a group, so list each member's values by its dotted name",
      ),
      (`"repeats": 0`, "repeats: must be a whole number, 1 or more"),
      (`"repeats": 2.5`, "repeats: must be a whole number, 1 or more"),
      (`"repeats": "3"`, "repeats: must be a number"),
      (`"until": 99.5`, "until: must be a whole number"),
      (`"until": true`, "until: must be a number"),
      (`"vary": ["seed"]`, "vary: can't name the seed or an ignored setting"),
      (`"vary": ["dt", "log.dir"]`, "vary: can't name the seed or an ignored setting"),
    ] {
      check_sweeps_refused(
        `{"name": "step", "around": "b", ` + member + `}`,
        `study: sweep "step": sweeps[0].` + problem,
      )
    }
  })
}

test "an unfinished repeat is still imported, with exit code 0" with scenarios {
  with_tool(() => {
    write_file("study", `{"sweeps": [{"name": "s", "around": "b", "repeats": 2.0, "until": 1e2}]}`)
    ended = run_command("runs -s study -o out")
    expect ended.exit_code == 0
    expect ended.stdout.contains("the only condition: needs 2 more (b stopped at step 2)\n")
    expect imported().contains(`"loss":[[1,0.5],[2,0.25]]`)
  })
}

test "the import never replaces an input" with scenarios {
  with_tool(() => {
    write_file("study", `{}`)
    expect output_of("runs -o runs/a.json") == refusal("--out must be outside the input runs")
    expect output_of("runs -s study -o ./study") == refusal("--out must be outside the input study")
    expect read_file("runs/a.json") == first
  })
}

test "a run isn't replaced when the import's name is left out" with scenarios {
  with_tool(() => {
    // This is what a shell makes of `-o runs/*.json`.
    write_file("runs/c.json", first.replace(`"a"`, `"c"`))
    output = output_of("-o runs/a.json runs/c.json")
    expect read_file("runs/a.json") == first
    expect output == refusal("--out would replace runs/a.json, which isn't an earlier import")
  })
}

test "no file of the user's is changed, whichever is named as the import" (noise: List<u8>)
    with scenarios {
  with_tool(() => {
    files = [
      ("runs/a.json", copy first.bytes),
      ("runs/more/b.json", copy second.bytes),
      ("cut.json", copy first.bytes[..9]),
      ("study", copy `{}`.bytes),
      ("notes", concat(["#", noise])),
    ]
    for (name, contents) in files { write_file(name, contents) }
    for (out, _) in files {
      for inputs in ["runs", "runs/a.json", "runs/more -s study"] {
        exit_code = run_command("{inputs} -o {out}").exit_code
        expect files.all(((name, contents)) => read_file_bytes(name) == contents)
        expect exit_code == 2
      }
    }
  })
}

test "a file of the user's that begins much like an import isn't replaced" with scenarios {
  with_tool(() => {
    plan = `{"experiment": "dt sweep"}` + "\n"
    write_file("plan.json", plan)
    expect output_of("runs/a.json --out plan.json")
      == refusal("--out would replace plan.json, which isn't an earlier import")
    expect read_file("plan.json") == plan
  })
}

// The opening is written out here, so that shortening tracker.opening is caught too.
test "a file isn't replaced if any byte of the import's opening differs or is missing"
    with scenarios {
  with_tool(() => {
    empty_import = `{"experiments":[]}`
    for at in 0..`{"experiments":`.size {
      (before, after) = (empty_import[..at], empty_import[at + 1..])

      // The first is never empty, as an empty file may be replaced.
      for contents in [
        "{empty_import[..max(at, 1)]}",
        "{before}?{after}",
        "{before} {empty_import[at..]}",
      ] {
        write_file("out", contents)
        expect run_command("runs -o out").exit_code == 2
        expect read_file("out") == contents
      }
    }
  })
}

test "an earlier import or an empty file is replaced" with scenarios {
  with_tool(() => {
    write_file("out", "")
    expect run_command("runs/more -o out").exit_code == 1
    expect run_command("runs/a.json -o out").exit_code == 0
    expect run_command("runs -o out").exit_code == 0
    expect imported().contains(`"loss":[[1,0.5],[2,0.25]]`)
  })
}

test "an import that can't be written gives exit code 3" with scenarios {
  with_tool(() => {
    ended = run_command("runs -o nowhere/out")
    expect ended.exit_code == 3 and ended.stdout == ""
    expect ended.stderr.starts_with("remodel: couldn't write the import: ")
  })
}

test "whatever fails, the import is the old one or the new one" with scenarios {
  with_tool(() => {
    expect run_command("runs/a.json -o out").exit_code == 0
    check_all_or_nothing("runs -o out")
  })
}

test "a damaged file is refused or remodeled, without a crash" (position: u16, new_byte: u8?)
    with scenarios {
  var input = copy "[{first}, {second}]".bytes
  index = Int(position) % input.size
  if new_byte is some(byte) { input[index] = byte } else { input.truncate(index) }
  with_tool(() => {
    write_file("damaged", input)
    exit_code = run_command("damaged -o out").exit_code
    expect exit_code <= 2
    expect (read_file("out") is none) == (exit_code == 2)
  })
}

test "two runs with one id in one file are refused" with scenarios {
  with_tool(() => {
    write_file("both", "[{first}, {second.replace(`"b"`, `"a"`)}]")
    expect output_of("both -o out") == refusal("both: a different run a is in both")
  })
}

test "a second study is refused" with scenarios {
  heap = [
    record("a", "2026-02-01", `{"host": "x", "seed": 1}`),
    record("b", "2026-02-01", `{"host": "y", "seed": 1}`),
  ]
  with_tool(() => {
    write_file("runs.json", "[{heap.join(", ")}]")
    write_file("study.json", `{"ignore": ["host"]}`)
    write_file("sweeps.json", `{"sweeps": [{"name": "base", "around": "a"}]}`)
    ended = run_command("runs.json --study study.json --study sweeps.json --out import.json")
    expect ended.exit_code == 2
      and ended.stdout == ""
      and ended.stderr.contains("--study was given twice")
    expect read_file("import.json") is none
  })
}

test "no option may be given twice, in any spelling" with scenarios {
  with_tool(() => {
    write_file("study", `{}`)
    for (name, others, spellings) in [
      ("--study", "-o out", "--study study|--study=study|-s study|-sstudy"),
      ("--out", "", "--out out|--out=other|-o out|-oother"),
      ("--list-missing", "-o out", "--list-missing 1|--list-missing=50"),
    ] {
      for earlier in spellings.split('|') {
        for later in spellings.split('|') {
          ended = run_command("{earlier} runs {others} {later}")
          expect ended.exit_code == 2 and ended.stdout == ""
          expect ended.stderr.contains("{name} was given twice")
          expect read_file("out") is none and read_file("other") is none
        }
      }
    }

    expect run_command("runs/a.json -o out runs/more runs").exit_code == 0
  })
}

fn make_link(target: Str, at: Str) {
  main_host().edit_disk(disk => {
    with Fs, Disk, FileInfo, FileControl = edit disk {
      file_details.make_symlink(system.any_path(target), system.any_path(at)) catch e {
        panic("{e}")
      }
    }
  })
}

test "a link to a new file doesn't get the import in among the runs" with scenarios {
  with_tool(() => {
    make_link("runs/new.json", "latest")
    output = output_of("runs --out latest")
    expect read_file("runs/new.json") is none
    expect output == refusal("--out latest is a link that leads to nothing")
  })
}

table Target       | path: Str            | exit_code: Int {
  new_run          | "runs/more/new.json" | 2
  new_file         | "new.json"           | 2
  in_new_folder    | "new/new.json"       | 2
  below_a_file     | "empty/new.json"     | 2
  circle           | "links/0"            | 2
  run              | "runs/a.json"        | 2
  empty_among_runs | "runs/empty"         | 2
  empty            | "empty"              | 0
  earlier_import   | "earlier"            | 0
}

fn all_files() -> Map<Text, List<u8>> { main_host().edit_disk(disk => disk.files) }

test "links only lead the import to an empty file or an import that's outside the inputs"
    with scenarios {
  (target, link_count, top) = (each(Target.all), each(1..=3), each("..", "/here"))
  with_tool(() => {
    for name in ["empty", "runs/empty", "links/notes"] { write_file(name, "") }
    write_file("earlier", `{"experiments":[]}`)
    for at in 1..link_count { make_link("{at}", "links/{at - 1}") }
    make_link("{top}/{target.path}", "links/{link_count - 1}")

    before = all_files()
    ended = run_command("runs --out links/0")
    expect ended.exit_code == target.exit_code
    if target.exit_code == 0 {
      expect (read_file(target.path) else "").contains(`"loss":[[1,0.5],[2,0.25]]`)
    } else {
      expect ended.stderr.contains("--out") and all_files() == before
    }
  })
}
