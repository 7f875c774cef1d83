{
  "ignore": ["out_dir"],
  "defaults": [
    {"since": "2026-01-01", "settings": {"dt": 0.01, "solver": "rk4"}},
    {"since": "2026-03-01", "settings": {"dt": 0.005}}
  ],
  "sweeps": [
    {"name": "step", "around": "r4", "values": {"dt": [0.0025, 0.01]}, "repeats": 2},
    {"name": "size", "around": "r4", "vary": ["grid"], "until": 400}
  ]
}
