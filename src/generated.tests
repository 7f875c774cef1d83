// Passes a generated heap and study to the program, and reads back the import that it writes.
import json { Json, RawJson }
import system { FakeDisk }
import ./heap { Heap }
import ./model { Model, Values }
import ./remodel { Outcome }
import ./results { import_of }
import ./sketches { heap_json }
import ./study { Study }

// Reads them as main does, except that the heap may be empty.
pub fn inputs_of(plain: Model) -> (Heap, Study) {
  plan = study.parse(plain.plan.json(plain.sweeps))
  if plain.sketches.is_empty() {
    return (Heap { runs: [], unused_old_names: plan.intake.unused_old_names }, plan)
  }

  var disk = FakeDisk.new()
  disk.files["runs"] = heap_json(plain.sketches, plain.plan).into_bytes()
  with Fs, Disk, FileInfo, FileControl = take disk {
    (heap.load(["runs"], none, plan.intake), plan)
  }
}

data Import is Json { experiments: List<ImportedExperiment> }
pub data ImportedExperiment { name: Text, factors: List<Text>, conditions: List<ImportedCondition> }

pub data ImportedCondition {
  name: Text,
  also_in: List<Text>?,
  settings: Map<Text, RawJson>,
  changes: List<ImportedChange>,
  trials: List<ImportedTrial>,
}

pub data ImportedChange { setting: Text, after_step: Int, value: RawJson? }
pub data ImportedTrial { id: Text, seeds: List<Int>, runs: List<ImportedRun>, measurements: Values }
pub data ImportedRun { id: Text, first_step: Int, last_step: Int }

pub fn imported_experiments(outcome: Outcome) -> List<ImportedExperiment> {
  json.decode_strict<Import>(import_of(outcome)).experiments
}
