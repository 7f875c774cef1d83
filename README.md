# Loose Runs Into Experiments

`remodel` turns a heap of exported simulation runs into experiments, conditions and repeats. It fills in dated defaults, stitches resumed runs into trials and discovers which settings were varied. It writes the tracker's import, and reports abandoned stretches, duplicate trials and combinations that were never run.

    stet build
    tmp/main example/runs --study example/study.json --out tmp/import.json

That prints:

    6 runs became 1 experiment, 3 conditions and 4 trials.

    Experiment: all runs
      Varied settings:
        dt: 0.005 | 0.01
        grid.size: 32 | 64
      Conditions:
        dt=0.005, grid.size=32: 1 repeat (r4)
        dt=0.005, grid.size=64: 1 repeat (r6)
        dt=0.01, grid.size=32: 2 repeats (r2, r3)
      Duplicate trials:
        r5 shares seed 1 with r6: r5 steps 0 to 100 (2 values)
      Never run (1 of 4 combinations):
        dt=0.01, grid.size=64

    Abandoned stretches:
      r1 step 200 (1 value): superseded by a resume from step 100

Name any number of files and folders. A folder is searched to any depth for .json files. `--study` is optional, and a first try without it shows which settings vary, and so which to ignore. Combinations that were never run are all counted, and the first 50 of each experiment are listed, or as many as `--list-missing N` says.

| Exit code | Meaning |
|-|-|
| 0 | The import was written. |
| 1 | It was written, without some resumed runs whose history is missing or circular. |
| 2 | The arguments or the input are wrong, and nothing was written. |
| 3 | The import or the report couldn't be written. |

## A run
A file has one of these, or a list of them.

```json
{
  "id": "r2",
  "started": "2026-02-04T09:30:00Z",
  "resumed_from": {"run": "r1", "step": 100},
  "settings": {"seed": 1, "grid": {"size": 32}},
  "measurements": [{"step": 200, "energy": 3.9}, {"step": 300, "energy": NaN}]
}
```

- Leave out `resumed_from` for a fresh start. This trial has r1's values up to and including step 100, and r2's after it.
- Nested settings get dotted names, such as `grid.size`.
- A step is a whole number. A value is a 64-bit float, which may be NaN or Infinity, or null if it wasn't measured.

## The study
Each member is optional, and [example/study.json](example/study.json) shows two. In the lists of names, `grid` also covers `grid.size`.

| Member | Example | Meaning |
|-|-|-|
| `defaults` | `[{"since": "2026-03-01", "settings": {"dt": 0.005}}]` | Values for settings that a run doesn't record. Each holds for runs started from its date on, until a later entry changes it. |
| `ignore` | `["out_dir", "host"]` | Settings that mean nothing. All others but the seed are meaningful. |
| `seed` | `"rng.seed"` | The setting that holds the random seed, if it isn't `seed`. |
| `split_by` | `["model"]` | Settings whose values separate experiments. Without it, there's one experiment. |
| `linked` | `[["optimizer", "momentum"]]` | Settings that weren't meant to be crossed, so that their untried mixes aren't reported as never run. |

## The import
It's one line of JSON, with this structure:

    experiments: list of
      name
      factors: the names of the varied settings
      conditions: list of
        name
        settings: every meaningful setting at the start, by its dotted name
        changes: list of {setting, after_step, value}, made by resumes; no value means unset
        trials: list of
          id: the id of its last run
          seeds: every seed that it used, or [] if it isn't known
          runs: list of {id, first_step, last_step}, where its values came from
          measurements: for each name, a list of [step, value]

NaN and the infinities are written as the strings "NaN", "Infinity" and "-Infinity". Duplicate trials aren't imported. [NOTES.md](NOTES.md) has the finer rules.

## What's proved, and what's tested
- A stitched trial has at most one value per measurement per step. This is proved.
- Stitching a chain of runs keeps exactly the values that come after their own run's checkpoint, and that no later run superseded. This is proved, and finding the chains is only tested.
- All repeats of a condition have the same meaningful settings, no two of them share a seed, and a trial with no known seed only counts alone. Every trial becomes a repeat or a duplicate, and a duplicate only if it may share a seed with a repeat. This is proved of the settings and seeds that were worked out for each trial. Working them out is only tested.
- Filling gaps never replaces a setting that's there, and the defaults for a date have nothing from a later date. This is proved. That the newest default wins, and that each run is filled from the right ones, is only tested.
- No condition of an experiment matches a combination that's listed as never run. This is proved. The count, and that none is overlooked, are only tested.

Reading the files, splitting experiments, discovering varied settings, finding abandoned stretches, and writing the import and the report are only tested. The tests compare generated heaps with a slow model, save the import through simulated crashes, and run the built program on 720 runs.
