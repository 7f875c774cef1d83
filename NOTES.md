# Notes

## Rules that must always hold
1. A trial never has two values for one measurement at one step.
2. After a checkpoint, a trial has the resumed run's values and none of its parent's. Up to the checkpoint, it has the parent's.
3. Runs that supply values under different meaningful settings are never repeats of one condition.
4. A reused seed never counts as another repeat.
5. A default never replaces a setting that a run recorded, and never applies to a run from before its date.
6. Nothing vanishes silently: what isn't in the import is in the report. Hidden files are the one exception.
7. A combination is listed as never run only if no trial in the whole heap ran it throughout, with the experiment's other settings.
8. A resume that leads to no value after its checkpoint gives its trial no change and no seed.
9. Two conditions of a sweep differ only in settings that it names.
10. Sweeps never change which trials are repeats or duplicates, and every condition is in some experiment.
11. It makes no difference to the import whether a run used a setting's old name or its new one.
12. A float that isn't whole is the same setting, whether it's written briefly or with 17 digits.
13. The import is never written inside an input folder.

## Other rules
These are the rules that neither SPEC.md nor README.md gives.

### Reading the input
- In a folder, names that begin with a dot are passed over without a warning. Links to folders aren't followed, and a link to a .json file outside the folder is refused.
- An unknown member in a run or in the study is refused, as it may be a typo. So are two sets of defaults with one date.
- A date alone means its start, and a date or a time with no offset is in UTC.
- If one run logs a measurement twice at a step, the later row wins, with a warning.
- A run that was exported twice is used once, with a warning, even if the copies differ in a renamed setting's name or a known seed's spelling. Two different runs with one id are refused.
- Damage is looked for in the name that a setting is recorded under, and in the name that `renamed` gives it. So `renamed` can't mend a damaged name, since two different ones are read alike, and such a run is refused. Where damage is allowed, half of a surrogate pair is read as U+FFFD, so ids, names of measurements or names in `ignore` that differ only there are the same.

### Settings
- Settings compare by value: 0.001 and 1e-3 are the same, while 1 and "1" differ, and so do null and unset. A bare NaN or Infinity is read as that word in quotes.
- A number is written in one way, so 1.0 becomes 1, and a whole number that's too long for a float, such as a 128-bit seed, keeps its digits. Zeros at either end aren't significant digits. A fraction whose nearest float is whole is that whole number, so 0.99999999999999999 is 1.
- A name that's both a setting and a group, as with `n` and `n.iter`, gets a warning if one record or one set of defaults has both, or if a run of a trial has both once its gaps are filled.
- An empty group, `{}`, is a value that differs from unset, in a run and in a sweep's `values`, unless the seed or an ignored setting belongs in that group. `"n": {}` overrides a default or inherited `"n": 50`, unless the group already has a member, or gets one along with the 50.
- Renaming comes before anything else, and treats null, false and `{}` like any other value. So groups go by the new names: once `opt.eps` is `epsilon`, `"opt": null` doesn't hide its default, `"ignore": ["opt"]` doesn't cover it, and no `"opt": {}` is left in its place. Two names with different values are refused even if one is null, the setting is ignored, or both are unknown seeds, such as null and "None". An old name elsewhere in the study matches no renamed setting, and is warned of like any name that no run has. A new name in `renamed` never gets a warning.

### Resumes
- A resume takes a setting that it doesn't record from its parent, and not from the defaults of its own day. There's a warning if a default had changed in between, unless an earlier run of its trial recorded that setting. Another spelling of the same known seed is no change. A resume that replaces null or false with a group does take that group's other defaults from its own day.
- A resume that changes a meaningful setting, and leads to a value, makes a condition of its own, such as "dt=1 then 2 after step 100". So does one that gets a default for a setting that its parent didn't have. To treat an extended run as a repeat, ignore the setting that holds its length.
- What a resumed run logs at or before its checkpoint isn't used, and is reported as replayed.
- A resume supersedes its parent even if it changed a setting, logged nothing, or stopped sooner than the parent did. So branching off a finished run abandons that run's later steps, and its combination may then be listed as never run. There's no warning if it started before its parent, or if its checkpoint is far past the parent's last step.
- A resume that leads to no value still gives its trial its id, and gets the same warnings as any other. A run that logged nothing gets a warning for that, and still passes its settings on to its resumes. If it's a resume itself, its changes and its seed do count once a later run of the trial has a value after its checkpoint. But a resume that a later one wholly superseded adds only what the later one inherits from it. A trial with no measurements at all is no repeat, and its combination doesn't count as run.
- A run that was resumed twice makes two trials. They share its seed, so under one condition only one counts. Its steps are abandoned only after the later checkpoint.

### Seeds
- A seed is one value, so the members of a group count as settings, and each trial is warned of as having no seed. Only for a seed is a number in quotes the same as the number, so "007" and "7.0" are 7, and "1e+05" is 100000. An exponent needs its sign, as "12e34" may be a hash. A seed is unknown if it's missing, blank, null, NaN, `[]` or `{}`, even in quotes, or is "None", "nil", "nothing", "NA", "N/A" or "<NA>", in any case. Anything else is a seed as it's written, with no warning, even -1, 0, false or `"[1, 2]"`, which differs from `[1, 2]`.
- Seeds are only compared within one condition, so every condition may use seeds 1, 2 and 3. A trial has every seed that its runs used up to its last value, and two that share any are duplicates. An unknown seed at a resume adds none, and gets no warning. Of duplicates, the one that counts has a known seed, then got furthest, then had its last run started latest, then has the id that sorts last.

### Experiments and the import
- "Never run" lists and counts mixes that can't exist, such as `schedule=null, schedule.decay=0.5`, unless the study links `schedule`. A setting that's in several `linked` lists belongs to the first.
- "Begun by" names no duplicates, and nobody began a combination that has a change.
- A sweep's baseline is a trial, so `around` can't name a run that was resumed, an orphan or a run with no measurements.
- A name in a sweep's `values` is one setting, and doesn't cover its group. So it gets the warning if runs only have members of it, and `"schedule": [null]` only takes a condition that lacks the baseline's `schedule.decay` if `vary` covers that. Nor does a member name its group: a sweep that varies `grid.size` keeps out a condition that differs by `"grid": {}` or `"grid": null`.
- A sweep may be called "other runs", or have a name that `split_by` could give, so long as no such experiment is left over.
- A sweep's `repeats` and `until` may be written as 3.0, and `until` may be 0 or negative, like any step. An optional member that's null is left out.
- The import is saved completely or not at all.
