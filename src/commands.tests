// Short ways for tests to run the real main on a simulated machine.
import json
import server/scenarios { CommandResult, read_file, run_command, write_file }
import ./main

pub fn record(
  id: Str,
  started: Str,
  given: Str,
  steps: [Int] = [1, 2],
  metric: Str = "loss",
) -> Text {
  rows = steps.map(step => json.object().put("step", step).put(metric, 1).finish())
  json.object()
    .put("id", id)
    .put("started", started)
    .raw("settings", given)
    .raw_list("measurements", rows)
    .finish()
}

pub fn only_run(given: Str) -> List<Text> { [record("a", "2026-02-01", given)] }

pub data Output { ended: CommandResult, imported: Text? }

pub fn remodeled(heap: [Text], plan: Str) -> Output {
  var output: Output? = none
  scenarios.run(main.main, autostart: false, () => {
    write_file("runs.json", "[{heap.join(", ")}]")
    write_file("study.json", plan)
    ended = run_command("runs.json --study study.json --out import.json")
    output = Output { ended, imported: read_file("import.json") }
  })

  output else panic("the scene ran")
}

pub fn success(report: Str) -> CommandResult { CommandResult { exit_code: 0, stdout: report } }

pub fn refusal(message: Str) -> Output {
  Output { ended: CommandResult { exit_code: 2, stderr: "remodel: {message}\n" }, imported: none }
}
