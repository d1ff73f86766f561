#!/bin/sh
# Runs the built program, $PROGRAM, on each example. It starts in an empty folder.
set -eu

for pot in "$(dirname "$0")"/../examples/*.pot; do
  "$PROGRAM" "$pot" out > plan.txt
  grep -q 'every count a multiple of' plan.txt
  test -s out/pot.svg
  test -s out/wheel.svg
done
