# Loose Runs Into Experiments

`remodel` turns a heap of exported simulation runs into experiments, conditions and repeats. It fills in dated defaults, stitches resumed runs into trials and discovers which settings were varied. It writes the tracker's import, and reports abandoned stretches, duplicate trials and combinations that were never run.

    stet build
    tmp/main example/runs --study example/study.json --out tmp/import.json

That prints:

    6 runs became 1 experiment, 3 conditions and 4 trials.

    Experiment: all runs
      Varied settings:
        dt: 0.005 | 0.01
        grid.size: 32 | 64
      Conditions:
        dt=0.005, grid.size=32: 1 repeat (r4)
        dt=0.005, grid.size=64: 1 repeat (r6)
        dt=0.01, grid.size=32: 2 repeats (r2, r3)
      Duplicate trials:
        r5 shares seed 1 with r6: r5 steps 0 to 100 (2 values)
      Never run (1 of 4 combinations):
        dt=0.01, grid.size=64

    Abandoned stretches:
      r1 step 200 (1 value): superseded by a resume from step 100

`--out` only replaces an earlier import or an empty file. Any file that begins with `{"experiments":` is taken for an import. `--out` may be a link to one of those, outside the inputs, but a link that leads to nothing is refused. Name any number of files and folders, but no option twice. A folder is searched to any depth for .json files. `--study` is optional, and a first try without it shows which settings vary, and so which to ignore. Combinations that were never run are all counted, and the first 50 of each experiment are listed, or as many as `--list-missing N` says.

A combination counts as run only if a trial ran it throughout, with the experiment's other settings. That trial may be in a sweep. If repeats started with it and then changed a setting, its line names them, as in `dt=1, g=1 (begun by b, e)`. An orphan is a resume whose history is missing or circular. Its settings can't be known, so a combination that it ran may still be listed. Whenever there's an orphan, every such list ends with `(an orphaned resume may have run some of these)`.

| Exit code | Meaning |
|-|-|
| 0 | The import was written. |
| 1 | It was written, without some resumed runs whose history is missing or circular. |
| 2 | The arguments or the input are wrong, and nothing was written. |
| 3 | The import or the report couldn't be written. |

## A run
A file has one of these, or a list of them.

```json
{
  "id": "r2",
  "started": "2026-02-04T09:30:00Z",
  "resumed_from": {"run": "r1", "step": 100},
  "settings": {"seed": 1, "grid": {"size": 32}},
  "measurements": [{"step": 200, "energy": 3.9}, {"step": 300, "energy": NaN}]
}
```

- Leave out `resumed_from` for a fresh start. This trial has r1's values up to and including step 100, and r2's after it. If it has no value after step 100, r2's settings and seed don't count.
- Nested settings get dotted names, such as `grid.size`.
- Only `null` and `false` stand in for a group. Either one and a group of its name replace each other, so `"schedule": null` takes no default or inherited `schedule.decay`. Any other plain value is a separate setting, as `n` is from `n.iter`. So `"schedule": "none"` or `0` doesn't turn the group off, and still takes `schedule.decay`, with a warning. And `"n": false` hides `n.iter`, even if you meant two settings.
- In a setting, a number that isn't whole and has at most 17 significant digits stands for its nearest 64-bit float, so `0.10000000000000001` is `0.1`. The report and the import write it with the fewest digits that give that float. This goes for runs, defaults and a sweep's `values`, also inside lists, and for a seed in quotes. Whole numbers, longer numbers and those that a float would turn into 0 compare exactly. Different floats stay apart, however close.
- A run or a set of defaults is refused if a meaningful setting or the seed has damaged text anywhere in its name or value. That's half of a surrogate pair, as in `"caf\udce9"`, or U+FFFD, which stands for lost text. Whole pairs are fine, and so is damage anywhere else, as in an ignored setting.
- A step is a whole number. A value is a 64-bit float, which may be NaN or Infinity, or null if it wasn't measured.

## The study
Each member is optional, and [example/study.json](example/study.json) shows two. In the lists of names, `grid` also covers `grid.size`.

| Member | Example | Meaning |
|-|-|-|
| `defaults` | `[{"since": "2026-03-01", "settings": {"dt": 0.005}}]` | Values for settings that a run doesn't record. Each holds for runs started from its date on, until a later entry changes it. |
| `ignore` | `["out_dir", "host"]` | Settings that mean nothing. All others but the seed are meaningful. |
| `seed` | `"rng.seed"` | The setting that holds the random seed, if it isn't `seed`. |
| `split_by` | `["model"]` | Settings whose values separate experiments. Without it, the conditions that no sweep takes are one experiment. |
| `linked` | `[["optimizer", "momentum"]]` | Settings that weren't meant to be crossed, so that their untried mixes aren't reported as never run. |
| `sweeps` | `[{"name": "size", "around": "r4", "vary": ["grid"]}]` | Experiments around a baseline, as described below. |
| `renamed` | `{"learning_rate": "lr", "opt.eps": "epsilon"}` | The new name for each old name of a setting. A run that records the old name has that value under the new one. |

If the seed is a group, such as `"seed": {"numpy": 1, "torch": 1}`, the study must name one member as the seed and ignore the group. Otherwise its members count as varied settings, and no trial has a seed.

```json
{"seed": "seed.numpy", "ignore": ["seed"]}
```

With `renamed`, runs and `defaults` may use either name. The rest of the study uses the new names, and so do the report and the import.

- Each name is one setting, by its dotted name, whether a run nests it or not. It doesn't cover a group's members. The seed and ignored settings can be renamed too.
- Values and the names of measurements stay as they are.
- For a setting that was renamed twice, give both old names the latest one, as in `{"alpha": "lr", "learning_rate": "lr"}`. A new name that's also an old one is refused, and so is a name that's empty or isn't text.
- An old name that no run or default has gets a warning.
- A run or a set of defaults that has two names of one setting is refused if their values differ. Two names of the study's seed agree if they give the same known seed, however it's spelled, as `"7"` and `7` do.

## Sweeps
`split_by` can't separate sweeps that share a baseline, so list them in the study. [example/sweeps.json](example/sweeps.json) has two:

```json
"sweeps": [
  {"name": "step", "around": "r4", "values": {"dt": [0.0025, 0.01]}, "repeats": 2},
  {"name": "size", "around": "r4", "vary": ["grid"], "until": 400}
]
```

With `--study example/sweeps.json`, the example prints:

    6 runs became 2 experiments, 3 conditions and 4 trials.

    Experiment: step
      Varied settings:
        dt: 0.0025 | 0.005 | 0.01
      Conditions:
        dt=0.005: 1 repeat (r4), also in size
        dt=0.01: 2 repeats (r2, r3)
      Short of repeats:
        dt=0.005: needs 1 more
      Never run (1 of 3 combinations):
        dt=0.0025

    Experiment: size
      Varied settings:
        grid.size: 32 | 64
      Conditions:
        grid.size=32: 1 repeat (r4), also in step
        grid.size=64: 1 repeat (r6)
      Duplicate trials:
        r5 shares seed 1 with r6: r5 steps 0 to 100 (2 values)
      Short of repeats:
        grid.size=32: needs 1 more (r4 stopped at step 300)
        grid.size=64: needs 1 more (r6 stopped at step 300)
      Every combination was run.

    Abandoned stretches:
      r1 step 200 (1 value): superseded by a resume from step 100

A sweep takes every condition whose meaningful settings, with their changes, are the baseline's, apart from those in `vary` and `values`. Only `name` and `around` are required.

| Member | Meaning |
|-|-|
| `name` | The experiment's name, which no other experiment may have. |
| `around` | The baseline: the id of a trial, whether repeat or duplicate. A trial has the id of its last run. |
| `vary` | Settings that may be anything. A name covers its group. |
| `values` | Settings, by their dotted names, that must have a listed value throughout or be as the baseline has them, even if `vary` covers them. Each listed value is a level, even if nothing ran it, and the setting isn't linked in this sweep. |
| `repeats` | How many finished repeats each condition should have, if it isn't 1. Where it's more than 1, a repeat with an unknown seed doesn't count. |
| `until` | A repeat is unfinished if its last value is before this step. It's still imported, and doesn't change the exit code. |

- Sweeps come first, in the study's order. The conditions that none takes follow, split by `split_by` or else as "other runs".
- A condition that several sweeps take is reported and imported whole in each. The report's first line counts it once.
- In a sweep, "begun by" names every repeat in the heap that started with the combination and the sweep's other starting values.
- A sweep is refused if it names the seed or an ignored setting, or lists no values for a setting, or a group with members as a value.

## The import
It's one line of JSON, with this structure:

    experiments: list of
      name
      factors: the names of the varied settings
      conditions: list of
        name
        also_in: the other sweeps that take it, only if there are any
        settings: every meaningful setting at the start, by its dotted name
        changes: list of {setting, after_step, value}, made by resumes; no value means unset
        trials: list of
          id: the id of its last run
          seeds: every seed that it used up to its last value, or [] if it isn't known
          runs: list of {id, first_step, last_step}, where its values came from
          measurements: for each name, a list of [step, value]

NaN and the infinities are written as the strings "NaN", "Infinity" and "-Infinity". Duplicate trials aren't imported. [NOTES.md](NOTES.md) has the finer rules.

## What's proved, and what's tested
The proofs cover the work between reading the input and writing the results. They don't rule out a panic. These jobs are only tested, so the rules below depend on their being right:

- Reading the runs and the study, flattening nested settings, and telling whether two JSON values are the same, which includes rounding to floats.
- Splitting experiments, and discovering which settings were varied.
- Writing the import, the report and its warnings, and protecting your files from `--out`.

For each rule, this is the part that's proved, and the part that's only tested.

- **Damaged text.**
  - Proved: settings that pass the check have no U+FFFD in the name or value of a meaningful setting or the seed.
  - Only tested: that every run and every set of defaults is checked, that half a pair is read as U+FFFD, and that no other text is refused.
- **Renaming.**
  - Proved: a renamed record has exactly its values under their new names, whichever names it used. Renaming fails only if two names of one setting have different values, and changes nothing if the study renames nothing.
  - Only tested: that every run and every set of defaults is renamed, so that the import is the same with either name. Also that two names of one known seed get one spelling first, and so agree.
- **Chains.**
  - Proved: each trial follows its runs' own `resumed_from`, from a fresh start to a run that nothing resumed. A run is only called an orphan if it doesn't lead back to a fresh start.
- **Stitching.**
  - Proved: a trial has at most one value per measurement per step. It has exactly the values that come after their own run's checkpoint, and that no later run superseded.
- **Defaults.**
  - Proved: a run keeps the settings that it recorded, and fills its gaps from its parent and then from the newest defaults of its day. Every value comes from its record, its parent or a default dated no later than its start. Neither its parent nor a default adds a member to a group that the run set to null or false. An empty group, `{}`, that it recorded or inherited stays unless the group has a member.
  - Only tested: that an older default stops applying once a newer one turns its group off, or turns it back on. Also that a run takes a default's `{}`, and what takes the place of a `{}` whose group has a member.
- **Conditions.**
  - Proved: at every step, two repeats of a condition agree on every meaningful setting, including after a resume. A trial that ended sooner is compared by the settings that it had at its last value.
  - Only tested: that trials with the same settings end up in one condition. If they didn't, a seed that they share would count twice.
- **Seeds.**
  - Proved: two repeats of a condition never have a known seed in common, whether at the start or after a resume. A resume adds no seed if its trial has no value after its checkpoint. A trial that started with an unknown seed only counts if it's its condition's only repeat. A trial is only called a duplicate if it may share a seed with a repeat.
  - Only tested: telling which seeds are the same, as "7" and 7 are, and which are unknown. Also which of two duplicates counts, and that a resume that was wholly superseded adds no seed, unless a later run inherits it.
- **Nothing is lost.**
  - Proved: every run is in a repeat, a duplicate or a chain that has no values, or is an orphan. Every value belongs to a repeat, a duplicate, an abandoned or replayed stretch, or an orphan. No value that a trial takes is also called abandoned or replayed.
  - Only tested: that the import and the report then show all of these, with the right counts.
- **Sweeps.**
  - Proved: each sweep is an experiment, in the study's order, with exactly the conditions that its baseline, `vary` and `values` admit. So two of them differ only in settings that it names. Every condition is in some experiment, and sweeps don't change its repeats or duplicates.
  - Only tested: which sweeps are refused, `also_in`, "Short of repeats", and that "other runs" has nothing that a sweep took.
- **Never run.**
  - Proved: a combination that's listed as never run wasn't run by any of the experiment's conditions. Nor was it run, with the experiment's other settings, by any outside condition that was checked.
  - Only tested: that every outside condition that could have run it is checked. Also that no missing combination is overlooked, so "Every combination was run" isn't proved. Nor are the counts, "begun by" and the line about orphans.

The tests generate heaps and studies, with nested, null, respelled and renamed settings, quoted seeds, missing and circular parents, `split_by`, `linked` and sweeps. They compare every member of the import with a slow model, and look for every logged value in the import or the printed report. They also write floats of every size with up to 17 digits, give `--out` chains of links, save the import through simulated crashes, and run the built program on 720 runs, with and without sweeps and old names.
