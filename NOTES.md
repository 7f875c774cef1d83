# Notes

## Open questions
SPEC.md leaves these open. Each has the answer that the program gives today.

- **What do the exports and the tracker's import look like?** Both are JSON of our own design, which README.md describes. Neither has been tried against the lab's tools.
- **Where does one experiment end and the next begin?** The user names the settings that separate experiments. Without any, the whole heap is one experiment.
- **Does a resumed run take a setting that it doesn't record from its parent, or from the defaults of its own day?** From its parent, as a checkpoint usually carries its settings. The report says when a default had changed in between.
- **Does a resume that changes a setting still supersede its parent?** Yes, as SPEC.md makes no exception. So branching off a finished run abandons that run's later steps, even if the branch died at launch, and the report says so. The finished run's combination may then be listed as never run. The alternative is to keep that run as a trial too.
- **Is a seed "reused" when two different conditions have it?** No. Sweeps commonly run seeds 1, 2 and 3 under every condition, so seeds are only compared within one condition.
- **Are `n` and `n.iter` two settings?** No, they replace each other, as `"schedule": null` and `schedule.decay` do. So a run that records `n` gets no default for `n.iter`, and runs that ran under different defaults can become repeats. There's a warning only if one run or one set of defaults has both. The alternative is that only null replaces a group.
- **Can a seed be a group, such as `{"numpy": 1, "torch": 1}`?** No. Its members count as varied settings, and each trial is warned of as having no seed. A study with `"seed": "seed.numpy"` and `"ignore": ["seed"]` uses one of them. The alternative is to take the whole group as the seed.
- **Does a seed of -1, 0 or false mean "pick one at random"?** No, each is a seed like any other. A list in quotes, `"[1, 2]"`, is also a different seed from `[1, 2]`. Either can add a repeat that may not be independent, with no warning.
- **Is a trial still independent if a resume records an unknown seed?** Yes, it's judged by its known seeds, with no warning. The alternative is to count it only when it's alone.
- **Did an orphan run its combination?** No, as it's no trial. So that combination may be listed as never run, when exporting the missing parent is all that it needs.
- **Should "never run" leave out mixes that can't exist,** such as `schedule=null, schedule.decay=0.5`? It lists and counts them, unless the study links `schedule`.
- **Should a doubtful resume get a warning?** There's none if it started before its parent, or if its checkpoint is far past the parent's last step. Either could mean a wrong parent or an export that was cut short.
- **Should a hidden file of runs, such as .r1.json, get a warning?** It gets none, since editors and macOS leave many such files. That's an exception to rule 6.

## Rules that must always hold
1. A trial never has two values for one measurement at one step.
2. After a checkpoint, a trial has the resumed run's values and none of its parent's. Up to the checkpoint, it has the parent's.
3. Runs that differ in a meaningful setting are never repeats of one condition.
4. A reused seed never counts as another repeat.
5. A default never replaces a setting that a run recorded, and never applies to a run from before its date.
6. Nothing vanishes silently: what isn't in the import is in the report.
7. A combination is reported as never run only if no trial ran it.

## Other rules
- Settings compare by exact value: 0.001 and 1e-3 are the same, while 1 and "1" differ, and so do null and unset. A bare NaN or Infinity is read as that word in quotes, and any half of a surrogate pair, such as `\udc80`, as U+FFFD.
- A number in a setting is written in one way, so 1.0 becomes 1. A whole number that's too long for a float, such as a 128-bit seed, keeps its digits.
- Only for a seed is a number in quotes the same as the number, so "007" and "7.0" are 7, and "1e+05" is 100000. An exponent needs its sign, as "12e34" may be a hash.
- A plain value and a group of the same name replace each other, so `"schedule": null` takes no default for `schedule.decay`. If one run or one set of defaults has both, as with `n` and `n.iter`, there's a warning.
- An empty group, `{}`, differs from an unset one, unless the seed or an ignored setting belongs in it.
- A resume that replaces a plain value with a group takes that group's other defaults from its own day.
- A date alone means its start, and a date or a time with no offset is in UTC.
- A resume that changes a meaningful setting makes a condition of its own, such as "dt=1 then 2 after step 100". So does one that gets a default for a setting that its parent didn't have. To treat an extended run as a repeat, ignore the setting that holds its length.
- What a resumed run logs at or before its checkpoint isn't used, and is reported as replayed.
- A resume supersedes its parent even if it logged nothing, or stopped sooner than the parent did.
- A run that was resumed twice makes two trials. They share its seed, so under one condition only one counts. Its steps are abandoned only after the later checkpoint.
- A trial has every seed that its runs used. Two trials of a condition that share any seed are duplicates.
- A resume that a later one wholly superseded adds no seed or change to the trial, except what the later one inherits from it.
- A seed is unknown if it's missing, blank, null, NaN, `[]` or `{}`, even in quotes, or is "None", "nil", "nothing", "NA", "N/A" or "<NA>", in any case. A trial that started with an unknown seed counts only if it's its condition's only repeat. An unknown seed at a resume adds none.
- Of duplicates, the one that counts has a known seed, then got furthest, then had its last run started latest, then has the id that sorts last.
- A trial with no measurements is no repeat, and its combination doesn't count as run.
- A run with no measurements still passes its settings on to its resumes, and gets a warning.
- If one run logs a measurement twice at a step, the later row wins, with a warning.
- A run that was exported twice is used once, with a warning. Two different runs with one id are refused.
- An unknown member in a run or in the study is refused, as it may be a typo. So are two sets of defaults with one date.
- A setting that's in several of the study's `linked` lists belongs to the first.
- In a folder, names that begin with a dot are passed over without a warning. Links to folders aren't followed, and a link to a .json file outside the folder is refused.
- The import can't be an input, or be inside an input folder. It only replaces an empty file or an older import that still begins as it was written, and does so completely or not at all.
