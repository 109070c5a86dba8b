#!/bin/sh
# Runs the built program, $PROGRAM, on each script in examples/, and compares what it prints.
set -eu
examples=$(dirname "$0")/../examples

for script in "$examples"/*.txt; do
  "$PROGRAM" "$script" > out
  diff "${script%.txt}.out" out
done

code=0
echo 'Ann draws' | "$PROGRAM" > out 2> err || code=$?
test "$code" = 2
test ! -s out
grep -q '^dealer: line 1: ' err
