# Notes

## Open questions
SPEC.md leaves these open. Each has the answer that the program gives today.

- **What do the exports and the tracker's import look like?** Both are JSON of our own design, which README.md describes. Neither has been tried against the lab's tools.
- **Where does one experiment end and the next begin?** The user names the settings that separate experiments. Without any, the whole heap is one experiment.
- **Does a resumed run take a setting that it doesn't record from its parent, or from the defaults of its own day?** From its parent, as a checkpoint usually carries its settings. The report says when a default had changed in between.
- **Does a resume that changes a setting still supersede its parent?** Yes, as SPEC.md makes no exception. So branching off a finished run abandons that run's later steps, and the report says so.
- **Is a seed "reused" when two different conditions have it?** No. Sweeps commonly run seeds 1, 2 and 3 under every condition, so seeds are only compared within one condition.

## Rules that must always hold
1. A trial never has two values for one measurement at one step.
2. After a checkpoint, a trial has the resumed run's values and none of its parent's. Up to the checkpoint, it has the parent's.
3. Runs that differ in a meaningful setting are never repeats of one condition.
4. A reused seed never counts as another repeat.
5. A default never replaces a setting that a run recorded, and never applies to a run from before its date.
6. Nothing vanishes silently: what isn't in the import is in the report.
7. A combination is reported as never run only if no trial ran it.
