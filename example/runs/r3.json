{
  "id": "r3",
  "started": "2026-03-10",
  "settings": {"seed": 2, "dt": 0.01, "grid": {"size": 32}, "out_dir": "results/r3"},
  "measurements": [
    {"step": 0, "energy": 9.3},
    {"step": 100, "energy": 5.5},
    {"step": 200, "energy": 4.1},
    {"step": 300, "energy": 3.3}
  ]
}
