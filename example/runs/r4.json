{
  "id": "r4",
  "started": "2026-03-11",
  "settings": {"seed": 1, "grid": {"size": 32}, "out_dir": "results/r4"},
  "measurements": [
    {"step": 0, "energy": 9.1},
    {"step": 100, "energy": 6.8},
    {"step": 200, "energy": 5.1},
    {"step": 300, "energy": 4.2}
  ]
}
