# Notes

## Rules that must always hold
1. A trial never has two values for one measurement at one step.
2. After a checkpoint, a trial has the resumed run's values and none of its parent's. Up to the checkpoint, it has the parent's.
3. Runs that supply values under different meaningful settings are never repeats of one condition.
4. A reused seed never counts as another repeat.
5. A default never replaces a setting that a run recorded, and never applies to a run from before its date.
6. Nothing vanishes silently: what isn't in the import is in the report. Hidden files are the one exception.
7. A combination is listed as never run only if no trial in the whole heap ran it throughout, with the experiment's other settings.
8. A resume that leads to no value after its checkpoint gives its trial no change and no seed.
9. Two conditions of a sweep differ only in settings that it names.
10. Sweeps never change which trials are repeats or duplicates, and every condition is in some experiment.
11. It makes no difference to the import whether a run used a setting's old name or its new one.
12. A float that isn't whole is the same setting, whether it's written briefly or with 17 digits.
13. The import is never written inside an input folder.

## Other rules
- The runs and the import are JSON of our own design, which README.md describes. Neither has been tried against the lab's tools.
- Settings compare by value: 0.001 and 1e-3 are the same, while 1 and "1" differ, and so do null and unset. A bare NaN or Infinity is read as that word in quotes.
- Where damaged text isn't refused, half of a surrogate pair is read as U+FFFD. So ids, names of measurements or names in `ignore` that differ only there are the same.
- A meaningful setting or the seed is refused if the name that it's recorded under is damaged, or the name that `renamed` gives it. So `renamed` can't mend a damaged name, since two different ones are read alike.
- A number in a setting is written in one way, so 1.0 becomes 1. A whole number that's too long for a float, such as a 128-bit seed, keeps its digits.
- Zeros at either end of a number aren't significant digits. A fraction whose nearest float is whole is that whole number, so 0.99999999999999999 is 1.
- Only for a seed is a number in quotes the same as the number, so "007" and "7.0" are 7, and "1e+05" is 100000. An exponent needs its sign, as "12e34" may be a hash.
- A name that's both a setting and a group, as with `n` and `n.iter`, gets a warning if one record or one set of defaults has both, or if a run of a trial has both once its gaps are filled.
- An empty group, `{}`, differs from an unset one, unless the seed or an ignored setting belongs in it. `"n": {}` overrides a default or inherited `"n": 50`, unless the group already has a member, or gets one along with the 50.
- A resume takes a setting that it doesn't record from its parent, and not from the defaults of its own day. There's a warning if a default had changed in between, unless an earlier run of its trial recorded that setting. Another spelling of the same known seed is no change.
- A resume that replaces null or false with a group takes that group's other defaults from its own day.
- A date alone means its start, and a date or a time with no offset is in UTC.
- A resume that changes a meaningful setting, and leads to a value, makes a condition of its own, such as "dt=1 then 2 after step 100". So does one that gets a default for a setting that its parent didn't have. To treat an extended run as a repeat, ignore the setting that holds its length.
- What a resumed run logs at or before its checkpoint isn't used, and is reported as replayed.
- A resume supersedes its parent even if it changed a setting, logged nothing, or stopped sooner than the parent did. So branching off a finished run abandons that run's later steps, and its combination may then be listed as never run, with the repeats that began it. Duplicates aren't named there.
- A resume that leads to no value still gives its trial its id, and gets the same warnings. One that logged nothing does add its changes and its seed if a later run of the trial has a value after its checkpoint.
- A resume gets no warning for starting before its parent, or for a checkpoint that's far past the parent's last step.
- A run that was resumed twice makes two trials. They share its seed, so under one condition only one counts. Its steps are abandoned only after the later checkpoint.
- Seeds are only compared within one condition, so every condition may use seeds 1, 2 and 3.
- A seed can't be a group. Its members count as settings, and each trial is warned of as having no seed, unless the study names one member as the seed.
- A seed of -1, 0 or false is a seed like any other. A list in quotes, `"[1, 2]"`, is a different seed from `[1, 2]`. Neither gets a warning.
- A trial has every seed that its runs used up to its last value. Two trials of a condition that share any seed are duplicates.
- A resume that a later one wholly superseded adds no seed or change to the trial, except what the later one inherits from it.
- A seed is unknown if it's missing, blank, null, NaN, `[]` or `{}`, even in quotes, or is "None", "nil", "nothing", "NA", "N/A" or "<NA>", in any case. A trial that started with an unknown seed counts only if it's its condition's only repeat. An unknown seed at a resume adds none, and gets no warning: the trial is judged by its known seeds.
- Of duplicates, the one that counts has a known seed, then got furthest, then had its last run started latest, then has the id that sorts last.
- A trial with no measurements is no repeat, and its combination doesn't count as run.
- "Never run" lists and counts mixes that can't exist, such as `schedule=null, schedule.decay=0.5`, unless the study links `schedule`.
- A run with no measurements still passes its settings on to its resumes, and gets a warning.
- If one run logs a measurement twice at a step, the later row wins, with a warning.
- A run that was exported twice is used once, with a warning, even if one copy has a setting's old name and the other its new one, or they spell one known seed differently. Two different runs with one id are refused.
- An unknown member in a run or in the study is refused, as it may be a typo. So are two sets of defaults with one date.
- A setting that's in several of the study's `linked` lists belongs to the first.
- A sweep's baseline is a trial, so `around` can't name a run that was resumed, an orphan or a run with no measurements.
- A name in a sweep's `values` is one setting, and doesn't cover its group. So it gets the warning if runs only have members of it, and `"schedule": [null]` only takes a condition that lacks the baseline's `schedule.decay` if `vary` covers that.
- A sweep that varies `grid.size` doesn't name `grid`, so `"grid": {}` or `"grid": null` is a difference that keeps a condition out.
- `{}` may be listed in `values`. It stands for unset if the seed or an ignored setting belongs in that group, as it does in a run.
- A sweep may be called "other runs", or have a name that `split_by` could give, so long as no such experiment is left over.
- A sweep's `repeats` and `until` may be written as 3.0, and `until` may be 0 or negative, like any step. An optional member that's null is left out.
- "Begun by" looks through the whole heap only in a sweep. In any experiment, a combination that has a change was begun by nobody.
- A run or a set of defaults may have several names of one renamed setting if their values are the same, or give the same known seed. Any other pair is refused, even if one is null or the setting is ignored. So are two spellings of an unknown seed, such as null and "None".
- Settings are renamed before anything else, so groups go by the new names. Once `opt.eps` is `epsilon`, `"opt": null` doesn't hide its default, `"ignore": ["opt"]` doesn't cover it, and no `"opt": {}` is left in its place.
- A null, false or `{}` under an old name is renamed like any other value.
- An old name in `seed`, `ignore`, `split_by`, `linked` or a sweep matches no renamed setting, and is warned of as any name that no run has. A new name in `renamed` never gets a warning.
- In a folder, names that begin with a dot are passed over without a warning. Links to folders aren't followed, and a link to a .json file outside the folder is refused.
- The import can't be an input. It only replaces an empty file or an older import that still begins as it was written, and does so completely or not at all.
