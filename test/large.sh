#!/bin/sh
# Four sessions of ten steps have far too many orders, so a sample is tried, in several batches.
set -eu
. "$(dirname "$0")/helpers.sh"

{
  echo '[setup]'
  echo 'create table t as select id, 0 as n from generate_series(10, 49) as id;'
  for session in 1 2 3 4; do
    echo "[session s$session]"
    echo 'begin;'
    for step in 1 2 3 4; do
      echo "select n from t where id = $step$session;"
      echo "update t set n = n + 1 where id = $session$step;"
    done
    echo 'commit;'
  done
} > script

expect_exit 3 script --isolation serializable --budget 300
expect_counts '300 passed/4,705,360,871,073,570,227,220 never tried'

# A sign-in that's refused stops the search at once, whatever the budget.
stranger=$(echo "$DATABASE_URL" | sed 's|//[^@]*@|//stranger:guess@|')
code=0
DATABASE_URL=$stranger "$PROGRAM" script --budget 1000000000 > out 2> err || code=$?
[ "$code" = 2 ] && grep -q 'the engine refused a connection' err || fail 'expected a refusal'
expect_counts '4,705,360,871,073,570,227,520 never tried'
