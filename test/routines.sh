#!/bin/sh
# A `do` or a `call` may be several transactions. Running those one at a time is never an anomaly.
set -eu
. "$(dirname "$0")/helpers.sh"

# a runs the body $2 in the way that $1 names. b adds 10 to n, and holds the lock that $wait needs.
write_script() {
  procedure='create procedure p() language plpgsql as'
  case $1 in
    block) setup= step="DO \$\$ $2 \$\$" ;;
    call) setup="$procedure \$body\$ $2 \$body\$" step='CALL p()' ;;
    quoted) setup="$procedure '$2'" step='call p()' ;;
    nested) setup="$procedure '$2'" step='do $$ begin call p(); end $$' ;;
  esac
  cat > script <<END
[setup]
create table t as select 1 as n;
create table gate ();
$setup;
[session a]
$step;
[session b]
begin; lock gate; update t set n = n + 10; commit;
END
}

wait='lock gate'
for way in block call quoted nested; do
  # b's transaction falls between a's two, or after the only one of them that commits.
  for body in "update t set n = n * 2; COMMIT; $wait; update t set n = n * 3" \
    "update t set n = n * 2; commit and chain; $wait; perform 1 / 0" \
    "select n into old from t; rollback; $wait; update t set n = old"; do
    write_script "$way" "declare old int; begin $body; end"
    expect_exit 3 script --replay b,b,a,b,b
    expect_counts '1 undecided'
    expect_text 'a step may commit or roll back inside'
  done

  # One that ran before b began still passes.
  write_script "$way" 'begin update t set n = 2; commit; update t set n = 3; end'
  expect_exit 0 script --replay a,b,b,b,b

  # As one transaction, this loses b's update.
  write_script "$way" "declare old int; begin select n into old from t; $wait; update t set n = old; end"
  expect_exit 1 script --replay b,b,a,b,b
done
