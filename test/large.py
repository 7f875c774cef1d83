#!/usr/bin/env python3
"""Runs the built program, $PROGRAM, on months of runs. An argument sets the steps in a trial."""
import filecmp
import itertools
import json
import os
import subprocess
import sys

STEPS = int(sys.argv[1]) if len(sys.argv) > 1 else 1000
CHECKPOINT = STEPS // 2


def loss(step, is_resumed):
    return (2 if is_resumed else 1) / (step + 3)


def save(name, settings, steps, parent=None):
    record = {
        "id": name,
        "started": "2026-03-01",
        "resumed_from": parent and {"run": parent, "step": CHECKPOINT},
        "settings": settings,
        "measurements": [
            {"step": step, "loss": loss(step, parent), "energy": step * 1e-300, "count": step}
            for step in steps
        ],
    }
    with open(f"runs/{name}.json", "w") as file:
        file.write(json.dumps(record))


os.mkdir("runs")
constants = {f"option{n}": n for n in range(200)}
for size, rate, (attempt, seed) in itertools.product(range(10), range(10), enumerate([1, 2, 3, 3])):
    if size != rate:
        name = f"{size}-{rate}-{attempt}"
        save(name, {**constants, "size": size, "rate": rate, "seed": seed}, range(CHECKPOINT + 10))
        save(f"{name}-resumed", {}, range(CHECKPOINT + 1, STEPS), parent=name)

command = [os.environ["PROGRAM"], "runs", "--out", "import.json"]
report = subprocess.check_output(command, text=True)
assert report.startswith("720 runs became 1 experiment, 90 conditions and 270 trials.")
assert "Never run (10 of 100 combinations)" in report
assert report.count("shares seed 3") == 90
assert report.count("(27 values): superseded") == 360

with open("import.json") as file:
    [experiment] = json.load(file)["experiments"]
assert experiment["factors"] == ["rate", "size"]
expected = {
    "loss": [[step, loss(step, step > CHECKPOINT)] for step in range(STEPS)],
    "energy": [[step, step * 1e-300] for step in range(STEPS)],
    "count": [[step, step] for step in range(STEPS)],
}
for condition in experiment["conditions"]:
    assert [trial["seeds"] for trial in condition["trials"]] == [[1], [2], [3]]
    assert all(trial["measurements"] == expected for trial in condition["trials"])

# Each row and each column of the grid is a sweep, so every condition is in two.
sweeps = [
    {"name": f"{varied} {n}", "around": around, "values": {varied: list(range(10))},
     "repeats": 4, "until": STEPS - 1}
    for n in range(10)
    for varied, around in [("rate", f"{n}-{9 - n}-0-resumed"), ("size", f"{9 - n}-{n}-2-resumed")]
]
with open("study.json", "w") as file:
    json.dump({"sweeps": sweeps}, file)

report = subprocess.check_output(command + ["--study", "study.json"], text=True)
assert report.startswith("720 runs became 20 experiments, 90 conditions and 270 trials.")
assert report.count("Never run (1 of 10 combinations)") == 20
assert report.count(", also in ") == report.count(": needs 1 more\n") == 180

with open("import.json") as file:
    experiments = json.load(file)["experiments"]
assert [experiment["name"] for experiment in experiments] == [sweep["name"] for sweep in sweeps]
for experiment in experiments:
    assert len(experiment["conditions"]) == 9
    for condition in experiment["conditions"]:
        settings = condition["settings"]
        takers = {f"rate {settings['size']}", f"size {settings['rate']}"}
        assert condition["also_in"] == list(takers - {experiment["name"]})
        assert [trial["measurements"] for trial in condition["trials"]] == [expected] * 3

# Half of the fresh starts now use old names for all of their settings, which changes nothing.
renamed = {f"old.{name}": name for name in [*constants, "size", "rate", "seed"]}
for name in os.listdir("runs"):
    if name.endswith(("-0.json", "-2.json")):
        with open(f"runs/{name}") as file:
            record = json.load(file)
        with open(f"runs/{name}", "w") as file:
            file.write(json.dumps({**record, "settings": {"old": record["settings"]}}))
with open("study.json", "w") as file:
    json.dump({"sweeps": sweeps, "renamed": renamed}, file)

os.rename("import.json", "before.json")
assert subprocess.check_output(command + ["--study", "study.json"], text=True) == report
assert filecmp.cmp("before.json", "import.json", shallow=False)
