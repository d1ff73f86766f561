#!/bin/sh
# README.md's first pot has to be the example's file, and its plan what the program prints.
set -eu

top=$(dirname "$0")/..

# Prints README.md's indented lines, from one that starts with $1 to one that starts with $2.
shown() { sed -n "/^    $1/,/^    $2/p" "$top/README.md" | sed 's/^    //'; }

shown 'name Little cup' 'stamp seed' | diff - "$top/examples/cup.pot"
"$PROGRAM" "$top/examples/cup.pot" tmp/cup > plan.txt
shown 'Little cup:' '  seed:' | diff - plan.txt
"$PROGRAM" "$top/examples/cup.pot" tmp/cup --symmetry 8 > plan.txt
grep -q 'symmetry 8' plan.txt
