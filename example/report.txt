6 runs became 1 experiment, 3 conditions and 4 trials.

Experiment: all runs
  Varied settings:
    dt: 0.005 | 0.01
    grid.size: 32 | 64
  Conditions:
    dt=0.005, grid.size=32: 1 repeat (r4)
    dt=0.005, grid.size=64: 1 repeat (r6)
    dt=0.01, grid.size=32: 2 repeats (r2, r3)
  Duplicate trials:
    r5 shares seed 1 with r6: r5 steps 0 to 100 (2 values)
  Never run (1 of 4 combinations):
    dt=0.01, grid.size=64

Abandoned stretches:
  r1 step 200 (1 value): superseded by a resume from step 100
