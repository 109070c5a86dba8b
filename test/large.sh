#!/bin/sh
# Runs a long winter through the built program: 60 people, and 200 rounds at a full table on a bad
# network, in each of which the dealer walks away.
set -eu

players=$(seq -s ' ' -f 'P%g' 1 12)
{
  echo "people $(seq -s ' ' -f 'P%g' 1 60)"
  echo 'noise 40'
  for _ in $(seq 200); do
    printf 'P13 deals to %s\nP13 leaves\nautoplay 5000\nP13 returns\n' "$players"
  done
  echo 'wait 100000'
} > winter

"$PROGRAM" winter > out
test "$(grep -c '^Round ' out)" = 200

# P1's view in each round's summary shows that the round was finished.
test "$(grep -A1 '^  P1 plays' out | grep -c 'wins')" = 200

# The same again, but in each round all except P1 and P2 fold and go, as the dealer does.
folders=$(seq -f 'P%g' 3 12)
{
  echo "people $(seq -s ' ' -f 'P%g' 1 60)"
  for _ in $(seq 200); do
    printf 'mend\nP13 deals to %s\nP13 leaves\n' "$players"
    printf '%s folds\n' $folders
    printf '%s leaves\n' $folders
    printf 'noise 40\nautoplay 5000\n'
    printf '%s returns\n' P13 $folders
  done
  echo 'wait 100000'
} > winter

"$PROGRAM" winter > out
test "$(grep -A1 '^  P1 plays' out | grep -c 'wins')" = 200
test "$(grep -c '^  52 cards: .*, 40 folded$' out)" = 200

# The same as knockouts, in which P2 folds too. That fold has to reach P1 through the noise.
{
  echo "people $(seq -s ' ' -f 'P%g' 1 60)"
  for _ in $(seq 200); do
    printf 'mend\nP13 deals a knockout to %s\nP13 leaves\n' "$players"
    printf '%s folds\n' $folders
    printf '%s leaves\n' $folders
    printf 'noise 40\nP2 folds\nwait 100\n'
    printf '%s returns\n' P13 $folders
  done
  echo 'wait 100000'
} > winter

# The winner, the last to fold and someone who sat out each announce every win once.
"$PROGRAM" winter > out
test "$(grep -A1 '^  P1 plays' out | grep -c 'P1 wins, as everyone else has folded')" = 200
for person in P1 P2 P60; do
  test "$(grep -cE "\[(.*, )?$person(, .*)?\] P1 wins, as" out)" = 200
done
