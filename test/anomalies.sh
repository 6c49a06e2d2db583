#!/bin/sh
# Each verdict here is what PostgreSQL's manual says of that isolation level.
set -eu
. "$(dirname "$0")/helpers.sh"

# In 10 of the 70 orders, one session commits before the other's first read.
expect_exit 1 "$examples/write-skew.sql" --isolation repeatable-read
expect_counts '10 passed/60 flagged'
expect_exit 0 "$examples/write-skew.sql" --isolation serializable
expect_counts '70 passed'
expect_text 'ERROR 40001'

expect_exit 0 "$examples/lost-update.sql" --isolation repeatable-read
expect_counts '50 passed/20 impossible'
expect_exit 1 "$examples/lost-update.sql"
expect_counts '10 passed/40 flagged/20 impossible'
expect_text "ann update seats set buyer = 'ann' waits for bo"

# The report doesn't depend on the number of jobs.
mv out report
expect_exit 1 "$examples/lost-update.sql" --jobs 1
diff report out

# Each printed order replays to the same steps, results and verdict.
without_counts() {
  sed '/distinct outcome/,$d; s/ in [0-9]* orders*:/:/'
}
for order in $(sed -n 's/^  --replay //p' report); do
  "$PROGRAM" "$examples/lost-update.sql" --replay "$order" | without_counts
done > replayed
without_counts < report | diff - replayed

expect_exit 3 "$examples/write-skew.sql" --isolation serializable --budget 9
expect_counts '9 passed/61 never tried'

# The seed chooses the sample.
mv out sample
expect_exit 3 "$examples/write-skew.sql" --isolation serializable --budget 9 --seed 1
! cmp -s sample out || fail 'expected another sample'

# This takes three sessions. The deposit and then the audit have to fall between the withdrawal's
# update and its commit, as they do in 1 of the 20 orders. Three transactions have 6 orderings.
three=$examples/read-only-anomaly.sql
expect_exit 1 "$three" --isolation repeatable-read --serial-budget 6
expect_counts '19 passed/1 flagged'
expect_text 'gives this (6 tried)'
expect_text '--replay withdraw,withdraw,deposit,audit,withdraw'
expect_exit 3 "$three" --isolation repeatable-read --serial-budget 5 \
  --replay withdraw,withdraw,deposit,audit,withdraw
expect_counts '1 undecided'
expect_exit 0 "$three" --isolation serializable --serial-budget 6 --budget 20
expect_counts '20 passed'
