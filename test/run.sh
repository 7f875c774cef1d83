#!/bin/sh
# Runs the built program, $PROGRAM, on real files. It starts in an empty folder.
set -e

mkdir runs
echo '{"id": "a", "started": "2026-03-01", "settings": {}, "measurements": [{"step": 1, "x": 2}]}' > runs/a.json
"$PROGRAM" runs --out import.json > report.txt
grep -qF '"x":[[1,2]]' import.json

# A link doesn't get the import in among the runs.
ln -s runs alias
cp runs/a.json original
code=0
"$PROGRAM" runs --out alias/a.json 2> errors || code=$?
test "$code" = 2
grep -q 'must be outside' errors
cmp original runs/a.json
