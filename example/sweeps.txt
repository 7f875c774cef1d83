6 runs became 2 experiments, 3 conditions and 4 trials.

Experiment: step
  Varied settings:
    dt: 0.0025 | 0.005 | 0.01
  Conditions:
    dt=0.005: 1 repeat (r4), also in size
    dt=0.01: 2 repeats (r2, r3)
  Short of repeats:
    dt=0.005: needs 1 more
  Never run (1 of 3 combinations):
    dt=0.0025

Experiment: size
  Varied settings:
    grid.size: 32 | 64
  Conditions:
    grid.size=32: 1 repeat (r4), also in step
    grid.size=64: 1 repeat (r6)
  Duplicate trials:
    r5 shares seed 1 with r6: r5 steps 0 to 100 (2 values)
  Short of repeats:
    grid.size=32: needs 1 more (r4 stopped at step 300)
    grid.size=64: needs 1 more (r6 stopped at step 300)
  Every combination was run.

Abandoned stretches:
  r1 step 200 (1 value): superseded by a resume from step 100
