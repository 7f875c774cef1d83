# Reviews

## 2027-01-08, at b5f5469
There are two small bugs. Neither loses data or gives a wrong import.

### What I tried
- 6,000 generated heaps with defaults, groups, resumes, orphans, `split_by`, `linked` and sweeps, of which about 600 were refused. Each was run again in another order and with old names, and gave the same import. Separate checks of stitching, shared seeds and "Never run" found nothing, and nothing panicked.
- By hand: each refusal of `renamed`; renames into and out of groups, across a resume and of the seed; spellings of seeds, steps, dates and floats; and text that looks like a comment or NaN.
- Files that were cut short, empty, given twice, linked or piped, the import as an input, and a full standard output.
- Size: 8,192 conditions, a chain of 5,000 resumes, 300 sweeps and a run of 2 million steps each took about 2 s or less. The slowest was a chain of 450 runs of 200 settings, with a branch off each: 11 s, or 41 s with twelve full sets of defaults.

### Bugs
1. **A run is refused if it has the same seed under two names, once in quotes.**
   - Input: the study `{"renamed":{"random_seed":"seed"}}`, and the run `{"id":"a","started":"2026-02-01","settings":{"random_seed":"7","seed":7},"measurements":[{"step":0,"loss":1}]}`.
   - Right answer: one trial with seed 7, and exit code 0. NOTES.md says that for a seed, a number in quotes is the same as the number, and that a run may have several names of one setting if their values are the same. With `"random_seed":"7"` in one run and `"seed":7` in another, the program does say that they share seed 7.
   - It gave exit code 2 and no import, with `run a: random_seed and seed have different values, but renamed makes them one setting`. A set of defaults with those two is refused in the same way.
2. **The import is written inside an input folder, if `--out` is a link to a file that isn't there yet.**
   - Input: a copy of example/runs as `runs`, then `ln -s runs/new.json latest` and `tmp/main runs --out latest`.
   - Right answer: exit code 2, and nothing written. NOTES.md says that the import can't be inside an input folder.
   - It gave exit code 0, and wrote runs/new.json. The next `tmp/main runs --out import.json` then failed with `runs/new.json: experiments: isn't allowed here`.

### For the owner to decide
Each of these follows README.md or NOTES.md, but could hurt. I saw each one happen.

New with `renamed`:
- **Should "off" still hide a setting that was renamed out of its group?** With `{"opt.eps": "epsilon"}`, a run that records `"opt": null` gets the default for `opt.eps`, as `epsilon`, and a resume that records it inherits its parent's. Likewise, with `{"sched": "schedule"}`, `"sched": null` gets the default for `sched.decay`. The import then has a value that the run turned off, with no warning.
- **Should a group that a rename emptied count as unset?** With `{"opt.eps": "epsilon"}`, `"opt": {"eps": 1}` and `"opt": {}, "epsilon": 1` are two conditions. If both runs have seed 1, it counts twice, with no warning.
- **Should the seed follow its rename?** With `{"seed": "rng"}` and no `"seed": "rng"` in the study, each seed becomes a condition. The warning, `started with no value for seed`, doesn't mention the rename.
- **Should a harmless conflict stop the whole import?** One run with `"learning_rate": null, "lr": 0.1`, or with different values under two names of an ignored setting, gives exit code 2. The only ways on are to edit or leave out that export, or to drop the rename. This is the open question in NOTES.md.

Older:
- **Should two spellings of one float be one value?** `0.1` and `0.10000000000000001`, as C's `%.17g` writes it, are two conditions, so a seed that both use counts twice.
- **Should these seeds get a warning?** `[1, 2]` and `"[1, 2]"` count as two repeats. So does -1 beside another seed, though it may mean "pick one at random".
- **Should text that isn't valid Unicode be refused?** `"caf\udce9"` and `"caf\udce8"`, as Python writes two Latin-1 file names, are one value. Runs that differ only there become repeats, with no warning.
- **Should a resume that died at launch still supersede its parent?** A finished run loses every step after that checkpoint from the import. The report does say so.
- **Should a doubtful resume get a warning?** One that started a year before its parent, from step 9000 of a parent that ends at step 100, is stitched without a word.
- **Should a hidden file of runs get a warning?** runs/.r3.json is in neither the import nor the report.
