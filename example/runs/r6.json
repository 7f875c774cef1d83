{
  "id": "r6",
  "started": "2026-03-13",
  "settings": {"seed": 1, "grid": {"size": 64}, "out_dir": "results/r6"},
  "measurements": [
    {"step": 0, "energy": 9.4},
    {"step": 100, "energy": 7.2},
    {"step": 200, "energy": 5.9},
    {"step": 300, "energy": 4.8}
  ]
}
