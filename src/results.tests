// Short ways for tests to get the report and the import, without running the command.
import ./heap { Heap }
import ./remodel { Outcome }
import ./report
import ./runs { Run }
import ./study
import ./tracker

// Here and below, `plan` is the study's JSON.
pub fn outcome_of(found: [Frozen<Run>], plan: Str = `{}`) -> Outcome {
  remodel.remodel(found, study.parse(plan))
}

pub fn reported(found: [Frozen<Run>], plan: Str = `{}`, max_listed: Size = 50) -> Text {
  report.write(Heap { runs: found }, study.parse(plan), outcome_of(found, plan), max_listed)
}

pub fn import_of(outcome: Outcome) -> Text {
  var bytes = List<u8>()
  tracker.write(outcome.experiments, piece => bytes.extend(piece))
  bytes.into_text() else panic("JSON is UTF-8")
}
