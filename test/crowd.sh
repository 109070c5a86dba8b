#!/bin/sh
# Runs the built program with 2,000 onlookers who know that Ann has won, and a Bo who doesn't. Each
# night takes about a second. If every onlooker told every other, it would take minutes.
set -eu

for trouble in 'mend' 'lose to Bo' 'hold to Bo' 'lose play'; do
  {
    echo "people Ann Bo Dee $(seq -s ' ' -f 'P%g' 1 2000)"
    printf '%s\n' 'seed 30' 'Dee deals to Ann Bo' 'Ann draws' 'Dee leaves' 'Bo leaves' \
      'Ann discards' 'Ann leaves' "$trouble" 'Bo returns' 'wait 5000' 'mend' 'wait 30'
  } > night

  timeout 30 "$PROGRAM" night --as Bo > out
  grep -q '\[Bo\] Ann wins' out
done

# On a slow network, someone is behind for a long time after every discard.
{
  echo "people Ann Bo Dee $(seq -s ' ' -f 'P%g' 1 10000)"
  printf '%s\n' 'Dee deals to Ann Bo' 'delay by 30' 'autoplay 2000'
} > night

timeout 30 "$PROGRAM" night --as Bo > out
grep -q '\[Bo\] .* wins' out
