# Loose Runs Into Experiments

After months of simulations you have a heap of exported runs, and your lab's tracker expects experiments made of conditions and repeats. The command `remodel` turns the one into the other. It fills in the settings that runs didn't record, stitches resumed runs together and discovers which settings were varied. Then it writes a file for the tracker to import, and prints a report of what it found and what it left out.

The report and this page use these words:

- A **run** is one exported record, with its settings and its measurements by step. It's either a fresh start, or a **resume** that carries on from a checkpoint of another run, its parent.
- A **trial** is a fresh start and the resumes that carried it on, stitched into one history. It has the id of its last run.
- A **condition** is all the trials that have the same **meaningful** settings, with any changes at the same steps. Every setting is meaningful except the random seed and those that you say to ignore.
- A **repeat** is a trial that counts as an independent try of its condition, and so is imported.
- A **duplicate** is a trial that doesn't count, because it shares a seed with a repeat of its condition, or may do so. It's reported, and isn't imported.
- An **experiment** is a set of conditions that are compared with each other.
- An **orphan** is a resume whose history is missing or circular. It's reported, and isn't imported.

## Running it
Build the program, and run it on the six runs in [example/runs](example/runs):

    stet build
    tmp/main example/runs --study example/study.json --out tmp/import.json

That prints:

    6 runs became 1 experiment, 3 conditions and 4 trials.

    Experiment: all runs
      Varied settings:
        dt: 0.005 | 0.01
        grid.size: 32 | 64
      Conditions:
        dt=0.005, grid.size=32: 1 repeat (r4)
        dt=0.005, grid.size=64: 1 repeat (r6)
        dt=0.01, grid.size=32: 2 repeats (r2, r3)
      Duplicate trials:
        r5 shares seed 1 with r6: r5 steps 0 to 100 (2 values)
      Never run (1 of 4 combinations):
        dt=0.01, grid.size=64

    Abandoned stretches:
      r1 step 200 (1 value): superseded by a resume from step 100

Here r2 resumed r1 from step 100, so the two are one trial, and what r1 logged after that step is abandoned. r5 used the same settings and seed as r6, so only one of them counts. No trial tried `dt=0.01` with `grid.size=64`. The four repeats are now in tmp/import.json.

For your own runs, name any number of files and folders. A folder is searched to any depth for .json files. `--study` is optional, and names a file that says what the records don't, such as the defaults and the settings to ignore. A first try without it shows which settings vary, and so which to ignore.

| Exit code | Meaning |
|-|-|
| 0 | The import was written. |
| 1 | It was written, without some resumed runs whose history is missing or circular. |
| 2 | The arguments or the input are wrong, and nothing was written. |
| 3 | The import or the report couldn't be written. |

## A run
A file has one of these, or a list of them.

```json
{
  "id": "r2",
  "started": "2026-02-04T09:30:00Z",
  "resumed_from": {"run": "r1", "step": 100},
  "settings": {"seed": 1, "grid": {"size": 32}},
  "measurements": [{"step": 200, "energy": 3.9}, {"step": 300, "energy": NaN}]
}
```

- Leave out `resumed_from` for a fresh start. This trial has r1's values up to and including step 100, and r2's after it. If it has no value after step 100, r2's settings and seed don't count.
- Nested settings get dotted names, such as `grid.size`. [Details and limits](#details-and-limits) says how groups and numbers are compared.
- A step is a whole number. A value is a 64-bit float, which may be NaN or Infinity, or null if it wasn't measured.

## The study
Each member is optional, and [example/study.json](example/study.json) shows two. In the lists of names, `grid` also covers `grid.size`.

| Member | Example | Meaning |
|-|-|-|
| `defaults` | `[{"since": "2026-03-01", "settings": {"dt": 0.005}}]` | Values for settings that a run doesn't record. Each holds for runs started from its date on, until a later entry changes it. |
| `ignore` | `["out_dir", "host"]` | Settings that mean nothing. All others but the seed are meaningful. |
| `seed` | `"rng.seed"` | The setting that holds the random seed, if it isn't `seed`. |
| `split_by` | `["model"]` | Settings whose values separate experiments. Without it, the conditions that no sweep takes are one experiment. |
| `linked` | `[["optimizer", "momentum"]]` | Settings that weren't meant to be crossed, so that their untried mixes aren't reported as never run. |
| `sweeps` | `[{"name": "size", "around": "r4", "vary": ["grid"]}]` | Experiments around a baseline, as described below. |
| `renamed` | `{"learning_rate": "lr", "opt.eps": "epsilon"}` | The new name for each old name of a setting. A run that records the old name has that value under the new one. |

## Sweeps
`split_by` can't separate sweeps that share a baseline, so list them in the study. [example/sweeps.json](example/sweeps.json) has two:

```json
"sweeps": [
  {"name": "step", "around": "r4", "values": {"dt": [0.0025, 0.01]}, "repeats": 2},
  {"name": "size", "around": "r4", "vary": ["grid"], "until": 400}
]
```

With `--study example/sweeps.json`, the example prints:

    6 runs became 2 experiments, 3 conditions and 4 trials.

    Experiment: step
      Varied settings:
        dt: 0.0025 | 0.005 | 0.01
      Conditions:
        dt=0.005: 1 repeat (r4), also in size
        dt=0.01: 2 repeats (r2, r3)
      Short of repeats:
        dt=0.005: needs 1 more
      Never run (1 of 3 combinations):
        dt=0.0025

    Experiment: size
      Varied settings:
        grid.size: 32 | 64
      Conditions:
        grid.size=32: 1 repeat (r4), also in step
        grid.size=64: 1 repeat (r6)
      Duplicate trials:
        r5 shares seed 1 with r6: r5 steps 0 to 100 (2 values)
      Short of repeats:
        grid.size=32: needs 1 more (r4 stopped at step 300)
        grid.size=64: needs 1 more (r6 stopped at step 300)
      Every combination was run.

    Abandoned stretches:
      r1 step 200 (1 value): superseded by a resume from step 100

A sweep takes every condition whose meaningful settings, with their changes, are the baseline's, apart from those in `vary` and `values`. Only `name` and `around` are required.

| Member | Meaning |
|-|-|
| `name` | The experiment's name, which no other experiment may have. |
| `around` | The baseline, which is the id of a trial, whether repeat or duplicate. |
| `vary` | Settings that may be anything. A name covers its group. |
| `values` | Settings, by their dotted names, that must have a listed value throughout or be as the baseline has them, even if `vary` covers them. Each listed value is a level, even if nothing ran it, and the setting isn't linked in this sweep. |
| `repeats` | How many finished repeats each condition should have, if it isn't 1. Where it's more than 1, a repeat with an unknown seed doesn't count. |
| `until` | A repeat is unfinished if its last value is before this step. It's still imported, and doesn't change the exit code. |

- Sweeps come first, in the study's order. The conditions that none takes follow, split by `split_by` or else as "other runs".
- A condition that several sweeps take is reported and imported whole in each. The report's first line counts it once.
- A sweep is refused if it names the seed or an ignored setting, or lists no values for a setting, or a group with members as a value.

## The import
It's one line of JSON, with this structure:

    experiments: list of
      name
      factors: the names of the varied settings
      conditions: list of
        name
        also_in: the other sweeps that take it, only if there are any
        settings: every meaningful setting at the start, by its dotted name
        changes: list of {setting, after_step, value}, made by resumes; no value means unset
        trials: list of
          id: the id of its last run
          seeds: every seed that it used up to its last value, or [] if it isn't known
          runs: list of {id, first_step, last_step}, where its values came from
          measurements: for each name, a list of [step, value]

NaN and the infinities are written as the strings "NaN", "Infinity" and "-Infinity".

## What's proved, and what's tested
A proved rule holds for every input, while a tested one has been tried on many. The proofs cover the work between reading the input and writing the results, and they don't rule out a panic. These jobs are only tested, so the rules below depend on their being right:

- The program reads the runs and the study, flattens nested settings, and tells whether two JSON values are the same, which includes rounding to floats.
- It splits experiments, and discovers which settings were varied.
- It writes the import, the report and its warnings, and protects your files from `--out`.

**Stitching.** It's proved that each trial follows its runs' own `resumed_from`, from a fresh start to a run that nothing resumed, and that a run is only called an orphan if it doesn't lead back to a fresh start. It's also proved that a trial has at most one value per measurement per step, and has exactly the values that come after their own run's checkpoint and that no later run superseded.

**Conditions.** It's proved that two repeats of a condition agree on every meaningful setting at every step, including after a resume. A trial that ended sooner is compared by the settings that it had at its last value. It's only tested that trials with the same settings end up in one condition. If they didn't, a seed that they share would count twice.

**Seeds.** These rules are proved:

- Two repeats of a condition never have a known seed in common, whether at the start or after a resume.
- A resume adds no seed if its trial has no value after its checkpoint.
- A trial that started with an unknown seed only counts if it's its condition's only repeat.
- A trial is only called a duplicate if it may share a seed with a repeat.

It's only tested which seeds are the same, as "7" and 7 are, which are unknown, and which of two duplicates counts. So is the rule that a wholly superseded resume adds no seed, unless a later run inherits it.

**Nothing is lost.** It's proved that every run is in a repeat, a duplicate or a history that has no values, or else is an orphan. It's also proved that every value belongs to a repeat, a duplicate, an abandoned or replayed stretch, or an orphan, and that no value that a trial takes is also called abandoned or replayed. It's only tested that the import and the report then show all of these, with the right counts.

**Defaults.** These rules are proved:

- A run keeps the settings that it recorded, and fills its gaps from its parent and then from the newest defaults of its day.
- Each of a run's settings comes from its record, its parent or a default dated no later than its start.
- Neither a parent nor a default adds a member to a group that the run set to null or false.
- An empty group, `{}`, that a run recorded or inherited stays unless the group has a member.

It's only tested that an older default stops applying once a newer one turns its group off, or turns it back on. It's also only tested that a run takes a default's `{}`, and what takes the place of a `{}` whose group has a member.

**Never run.** It's proved that a combination that's listed as never run wasn't run by any of the experiment's conditions. If the study has sweeps, it's also proved that no other condition ran it with the experiment's other settings. Without sweeps, that part is only tested. It's only tested that no missing combination is overlooked, so "Every combination was run" isn't proved. Nor are the counts, "begun by" and the line about orphans.

**Sweeps.** It's proved that each sweep is an experiment, in the study's order, with exactly the conditions that its baseline, `vary` and `values` admit, so two of them differ only in settings that it names. It's also proved that every condition is in some experiment, and that sweeps don't change its repeats or duplicates. It's only tested which sweeps are refused, that `also_in` and "Short of repeats" are right, and that "other runs" has nothing that a sweep took.

**Renaming.** It's proved that a renamed record has exactly its values under their new names, whichever names it used. It's also proved that renaming fails only if two names of one setting have different values, and changes nothing if the study renames nothing. It's only tested that every run and every set of defaults is renamed, so that the import is the same with either name, and that two names of one known seed get one spelling first, and so agree.

**Damaged text.** It's proved that settings that pass the check have no U+FFFD in the name or value of a meaningful setting or the seed. It's only tested that every run and every set of defaults is checked, that half a pair is read as U+FFFD, and that no other text is refused.

The tests generate heaps and studies, with nested, null, respelled and renamed settings, quoted seeds, missing and circular parents, `split_by`, `linked` and sweeps. They compare every member of the import with a slow model, and look for every logged value in the import or the printed report. They also write floats of every size with up to 17 digits, give `--out` chains of links, save the import through simulated crashes, and run the built program on 720 runs, with and without sweeps and old names.

To check all of this yourself, run `stet prove --thorough`, and then `stet test --thorough --scripts`.

## Details and limits
[NOTES.md](NOTES.md) has the rules that are finer still.

### Formats
The runs and the import are JSON of our own design. Neither has been tried against the lab's tools.

### Options and `--out`
- No option may be given twice.
- `--out` must be outside the inputs, and only replaces an earlier import or an empty file. Any file that begins with `{"experiments":` is taken for an import.
- `--out` may be a link to one of those, but a link that leads to nothing is refused.

### Combinations that were never run
- They're all counted, and the first 50 of each experiment are listed, or as many as `--list-missing N` says.
- A combination counts as run only if a trial ran it throughout, with the experiment's other settings. That trial may be in a sweep.
- If repeats started with a combination and then changed a setting, its line names them, as in `dt=1, g=1 (begun by b, e)`. A sweep names every repeat in the heap that started with the combination and the sweep's other starting values. Any other experiment names only its own repeats.
- An orphan's settings can't be known, so a combination that it ran may still be listed. Whenever there's an orphan, every such list ends with `(an orphaned resume may have run some of these)`.

### Groups of settings
Only `null` and `false` stand in for a group. Either one and a group of its name replace each other, so `"schedule": null` takes no default or inherited `schedule.decay`. Any other plain value is a separate setting, as `n` is from `n.iter`. So `"schedule": "none"` or `0` doesn't turn the group off, and still takes `schedule.decay`, with a warning. And `"n": false` hides `n.iter`, even if you meant two settings.

If the seed is a group, such as `"seed": {"numpy": 1, "torch": 1}`, the study must name one member as the seed and ignore the group. Otherwise its members count as varied settings, and no trial has a seed.

```json
{"seed": "seed.numpy", "ignore": ["seed"]}
```

### Numbers
In a setting, a number that isn't whole and has at most 17 significant digits stands for its nearest 64-bit float, so `0.10000000000000001` is `0.1`. The report and the import write it with the fewest digits that give that float. This goes for runs, defaults and a sweep's `values`, also inside lists, and for a seed in quotes. Whole numbers, longer numbers and those that a float would turn into 0 compare exactly. Different floats stay apart, however close.

### Renamed settings
With `renamed`, runs and `defaults` may use either name. The rest of the study uses the new names, and so do the report and the import.

- Each name is one setting, by its dotted name, whether a run nests it or not. It doesn't cover a group's members. The seed and ignored settings can be renamed too.
- Values and the names of measurements stay as they are.
- For a setting that was renamed twice, give both old names the latest one, as in `{"alpha": "lr", "learning_rate": "lr"}`. A new name that's also an old one is refused, and so is a name that's empty or isn't text.
- An old name that no run or default has gets a warning.
- A run or a set of defaults that has two names of one setting is refused if their values differ. Two names of the study's seed agree if they give the same known seed, however it's spelled, as `"7"` and `7` do.

### Damaged text
A run or a set of defaults is refused if a meaningful setting or the seed has damaged text anywhere in its name or value. That's half of a surrogate pair, as in `"caf\udce9"`, or U+FFFD, which stands for lost text. Whole pairs are fine, and so is damage anywhere else, as in an ignored setting.
