{
  "id": "r2",
  "started": "2026-02-04T09:30:00Z",
  "resumed_from": {"run": "r1", "step": 100},
  "settings": {"out_dir": "results/r2"},
  "measurements": [
    {"step": 200, "energy": 3.9},
    {"step": 300, "energy": 3.1}
  ]
}
