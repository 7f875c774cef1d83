{
  "id": "r1",
  "started": "2026-02-03",
  "settings": {"seed": 1, "grid": {"size": 32}, "out_dir": "results/r1"},
  "measurements": [
    {"step": 0, "energy": 9.1},
    {"step": 100, "energy": 5.2},
    {"step": 200, "energy": 4.4}
  ]
}
