{
  "ignore": ["out_dir"],
  "defaults": [
    {"since": "2026-01-01", "settings": {"dt": 0.01, "solver": "rk4"}},
    {"since": "2026-03-01", "settings": {"dt": 0.005}}
  ]
}
