#!/bin/sh
# The most impressions that an upright wall can take. This needs 1.5 GB of memory and 500 MB of
# disk, so it's run by hand, with the built program's full path in PROGRAM.
set -eu

folder=$(mktemp -d)
trap 'rm -r "$folder"' EXIT
cd "$folder"

printf 'symmetry 1\ngap 0\nmargin 0\npoint 0 2000\npoint 2000 2000\nstamp pin dot 1x1\n' > dense.pot
"$PROGRAM" dense.pot out > plan.txt
grep -q '^Pot: 1,999 rings' plan.txt
test "$(grep -c '<g id="ring' out/pot.svg)" = 1999
