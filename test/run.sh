#!/bin/sh
# Runs the built program, $PROGRAM, on real files. It starts in an empty folder.
set -e

example=$(dirname "$0")/../example
cp -R "$example/runs" runs
"$PROGRAM" runs --study "$example/study.json" --out import.json > report.txt
diff "$example/report.txt" report.txt
grep -qF '"energy":[[0,9.1],[100,5.2],[200,3.9],[300,3.1]]' import.json
"$PROGRAM" runs --study "$example/sweeps.json" --out import.json > report.txt
diff "$example/sweeps.txt" report.txt

# A link doesn't get the import in among the runs.
ln -s runs alias
cp runs/r1.json original
code=0
"$PROGRAM" runs --out alias/r1.json 2> errors || code=$?
test "$code" = 2
grep -q 'must be outside' errors
cmp original runs/r1.json

# Nor can it replace a run that's only reached by a link.
mv runs/r1.json outside.json
ln -s ../outside.json runs/r1.json
code=0
"$PROGRAM" runs --out outside.json 2> errors || code=$?
test "$code" = 2
cmp original outside.json

# A link that leads to nothing is refused, wherever it points.
for target in runs/new.json "$PWD/new.json" new/new.json original/new.json latest; do
  ln -sfn "$target" next
  ln -sfn next latest
  code=0
  "$PROGRAM" "$example/runs" --out latest 2> errors || code=$?
  test "$code" = 2
  grep -q -e '--out latest is a link' errors
  test ! -e latest
done
