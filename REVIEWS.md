# Reviews

Nothing from the two reviews of 2027-01-08 is still open. The ticket at b4fb0df had the first one's bugs fixed, and changed the rules for damaged text, long floats and a second `--study`. It says that the second one's missing warning is right, and that the behavior stands on every other question.

## 2027-01-08, at b5f5469
There are two small bugs. Neither loses data or gives a wrong import.

### What I tried
- 6,000 generated heaps with defaults, groups, resumes, orphans, `split_by`, `linked` and sweeps, of which about 600 were refused. Each was run again in another order and with old names, and gave the same import. Separate checks of stitching, shared seeds and "Never run" found nothing, and nothing panicked.
- By hand: each refusal of `renamed`; renames into and out of groups, across a resume and of the seed; spellings of seeds, steps, dates and floats; and text that looks like a comment or NaN.
- Files that were cut short, empty, given twice, linked or piped, the import as an input, and a full standard output.
- Size: 8,192 conditions, a chain of 5,000 resumes, 300 sweeps and a run of 2 million steps each took about 2 s or less. The slowest was a chain of 450 runs of 200 settings, with a branch off each: 11 s, or 41 s with twelve full sets of defaults.

### Bugs
1. **A run is refused if it has the same seed under two names, once in quotes.**
   - Input: the study `{"renamed":{"random_seed":"seed"}}`, and the run `{"id":"a","started":"2026-02-01","settings":{"random_seed":"7","seed":7},"measurements":[{"step":0,"loss":1}]}`.
   - Right answer: one trial with seed 7, and exit code 0. NOTES.md says that for a seed, a number in quotes is the same as the number, and that a run may have several names of one setting if their values are the same. With `"random_seed":"7"` in one run and `"seed":7` in another, the program does say that they share seed 7.
   - It gave exit code 2 and no import, with `run a: random_seed and seed have different values, but renamed makes them one setting`. A set of defaults with those two is refused in the same way.
2. **The import is written inside an input folder, if `--out` is a link to a file that isn't there yet.**
   - Input: a copy of example/runs as `runs`, then `ln -s runs/new.json latest` and `tmp/main runs --out latest`.
   - Right answer: exit code 2, and nothing written. NOTES.md says that the import can't be inside an input folder.
   - It gave exit code 0, and wrote runs/new.json. The next `tmp/main runs --out import.json` then failed with `runs/new.json: experiments: isn't allowed here`.

### For the owner to decide
Each of these follows README.md or NOTES.md, but could hurt. I saw each one happen.

New with `renamed`:
- **Should "off" still hide a setting that was renamed out of its group?** With `{"opt.eps": "epsilon"}`, a run that records `"opt": null` gets the default for `opt.eps`, as `epsilon`, and a resume that records it inherits its parent's. Likewise, with `{"sched": "schedule"}`, `"sched": null` gets the default for `sched.decay`. The import then has a value that the run turned off, with no warning.
- **Should a group that a rename emptied count as unset?** With `{"opt.eps": "epsilon"}`, `"opt": {"eps": 1}` and `"opt": {}, "epsilon": 1` are two conditions. If both runs have seed 1, it counts twice, with no warning.
- **Should the seed follow its rename?** With `{"seed": "rng"}` and no `"seed": "rng"` in the study, each seed becomes a condition. The warning, `started with no value for seed`, doesn't mention the rename.
- **Should a harmless conflict stop the whole import?** One run with `"learning_rate": null, "lr": 0.1`, or with different values under two names of an ignored setting, gives exit code 2. The only ways on are to edit or leave out that export, or to drop the rename. This is the open question in NOTES.md.

Older:
- **Should two spellings of one float be one value?** `0.1` and `0.10000000000000001`, as C's `%.17g` writes it, are two conditions, so a seed that both use counts twice.
- **Should these seeds get a warning?** `[1, 2]` and `"[1, 2]"` count as two repeats. So does -1 beside another seed, though it may mean "pick one at random".
- **Should text that isn't valid Unicode be refused?** `"caf\udce9"` and `"caf\udce8"`, as Python writes two Latin-1 file names, are one value. Runs that differ only there become repeats, with no warning.
- **Should a resume that died at launch still supersede its parent?** A finished run loses every step after that checkpoint from the import. The report does say so.
- **Should a doubtful resume get a warning?** One that started a year before its parent, from step 9000 of a parent that ends at step 100, is stitched without a word.
- **Should a hidden file of runs get a warning?** runs/.r3.json is in neither the import nor the report.

## 2027-01-08, at 8450fcf
This second review looked where the first didn't. There's one more small bug, a missing warning. The code hasn't changed, so the two above still stand.

### What I tried
- 20,000 generated heaps against a model of my own. It compared the import's settings, changes, seeds and values, and the report's counts, duplicates, "also in", "Short of repeats", "Never run" and "begun by". Nothing differed. It had no `{}` and no `renamed`, and didn't check the warnings.
- 40,000 copies of the example with odd values put in, and each kind of member with a wrong type. Nothing panicked, every import was valid JSON, and no refusal wrote one.
- Links among the runs, file names that aren't UTF-8, 3,000 folders with only 256 open files allowed, and odd or repeated options.
- 80 commands writing one import at once, a write that fails, and a kill in the middle of a 1 GB save. The import was always whole.
- Size: 400 files with 40 million values took 6 s and 1 GB of memory. 10,000 runs that were each a condition took 3 s. 900 runs under 200 full sets of 500 defaults took 14 s.

### Bugs
1. **A resume gets no warning of a changed default, if its parent recorded the setting.**
   - Input: the study `{"defaults":[{"since":"2026-01-01","settings":{"dt":1}},{"since":"2026-03-01","settings":{"dt":2}}]}`, and these runs:

         [{"id":"a","started":"2026-02-01","settings":{"seed":1,"dt":1},"measurements":[{"step":100,"loss":1}]},
          {"id":"b","started":"2026-04-01","resumed_from":{"run":"a","step":100},"settings":{},"measurements":[{"step":200,"loss":1}]}]

   - Right answer: the warning `b inherits dt=1, but the default had become 2`. NOTES.md says that a resume takes a setting that it doesn't record from its parent, and "There's a warning if a default had changed in between", with no exception. If b really ran with dt=2, that warning is the only sign that it's filed under the wrong condition.
   - It gave dt=1 throughout, exit code 0 and no warning. The warning does come if `"dt":1` is taken out of a.
   - A test in src/trials.tests expects this silence, so it may be NOTES.md that should change.

### For the owner to decide
I saw each of these happen. None is ruled out by README.md or NOTES.md, but each could hurt.

- **Should branches with fresh seeds count as repeats?** One warm-up run with seed 0, resumed three times with seeds 1, 2 and 3, gives one repeat. The other two are reported as sharing seed 0, and aren't imported. Equilibrating once and then branching is a common design, and the study has no way to allow it.
- **Should the report say when a new default changes a resumed trial?** Add a default `"clip": 1` in March, and in April resume a February run, recording nothing. The trial becomes "clip=(unset) then 1" and drops out of its sweep, which then "needs 1 more". If it's alone in "other runs", the report calls it "the only condition" and never mentions `clip`.
- **Should an ignored setting turn its group on?** With the default `"log": false` and `"ignore": ["log.dir"]`, the runs `{"seed":1}` and `{"seed":1,"log":{"dir":"x"}}` differ only in an ignored setting. They become two conditions, `log=false` and `log=(unset)`, so seed 1 counts twice, with no warning.
- **Should a parent that gave no values set a trial's condition?** A run with dt=1 only saves step 0, and its resume measures everything with dt=2. That's filed as "dt=1 then 2 after step 0", apart from a fresh run with dt=2, and a seed that both use counts twice.
- **Should a second `--study` be refused?** With `-s defaults.json -s sweeps.json`, the first is dropped without a word, so the import lacks its defaults and its ignored settings. The exit code is 0.
- **Should "Short of repeats" mention orphans, as "Never run" does?** It says "needs 1 more" when that repeat was run, and only its parent's export is missing.
- **Should `around` follow a resume?** Once the baseline a is resumed by b, the same study is refused with `no trial has the id a`, and no hint that the trial is now b.
- **Should these inputs be read?** Each is refused with exit code 2, and README.md mentions neither. One is a single file of 1 GiB or more, though the same 400 runs work as separate files. The other is `--study <(cat study.json)`, or runs given that way, which gets `access is denied`, though a pipe to /dev/stdin works.

The owner has already answered four of the first review's questions, in the ticket at 0ad8fea: the seeds -1 and `"[1, 2]"`, a resume that died at launch, a doubtful resume, and hidden files. Each stays as it is.
