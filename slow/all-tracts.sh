#!/bin/sh
# Runs the tests of the screen and the arithmetic on every arrangement of all 300 practice tracts,
# where the gate takes the six in sampled_numbers. In a copy of the project, it redefines that as one
# batch after another, and runs each file that uses it.
set -e
project=$(cd "$(dirname "$0")/.." && pwd)
copy=$(mktemp -d)
trap 'rm -rf "$copy"' EXIT
cp -R "$project/src" "$project/package.stet" "$copy"
cd "$copy"
tests=$(grep -l sampled_numbers src/*.tests | grep -v helpers.tests)

for first in $(seq 10 20 290); do
  batch="all_numbers[$first..$((first + 20))]"
  sed "/const sampled_numbers/s/= .*/= $batch/" "$project/src/helpers.tests" > src/helpers.tests
  grep -F "$batch" src/helpers.tests
  stet test --optimized $tests
done
