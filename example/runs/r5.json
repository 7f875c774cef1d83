{
  "id": "r5",
  "started": "2026-03-12",
  "settings": {"seed": 1, "grid": {"size": 64}, "out_dir": "results/r5"},
  "measurements": [
    {"step": 0, "energy": 9.4},
    {"step": 100, "energy": 7.2}
  ]
}
