// Short ways for tests to run the real main on a simulated machine.
import server/scenarios { CommandResult, read_file, run_command, write_file }
import ./main

pub data Output { ended: CommandResult, imported: Text? }

// Runs a command on the current machine. The import is expected in the file "out".
pub fn output_of(arguments: Str) -> Output {
  ended = run_command(arguments)
  Output { ended, imported: read_file("out") }
}

// Runs the command on a new machine that has just these records and this study.
pub fn remodeled(heap: [Text], plan: Str) -> Output {
  var output: Output? = none
  scenarios.run(main.main, autostart: false, () => {
    write_file("runs.json", "[{heap.join(", ")}]")
    write_file("study.json", plan)
    output = output_of("runs.json --study study.json --out out")
  })

  output else panic("the scene ran")
}

pub fn success(report: Str) -> CommandResult { CommandResult { exit_code: 0, stdout: report } }

// The command gave this message and exit code 2, and wrote no import.
pub fn refusal(message: Str) -> Output {
  Output { ended: CommandResult { exit_code: 2, stderr: "remodel: {message}\n" }, imported: none }
}
