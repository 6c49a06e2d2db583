#!/bin/sh
# A table outside a trial's schema can't be reset or compared, so no session may get to change it.
set -eu
. "$(dirname "$0")/helpers.sh"

query 'create schema app; create table app.t as select 0 as n; create view app.v as table app.t;
  create schema "My App"; create table "My App"."T 2" as select 0 as n' > /dev/null

write_script() {
  printf '[setup]\n%s\n[session a]\n%s\n[session b]\nselect 1\n' "$1" "$2" > script
}

expect_refused() {
  write_script "$1" "$2"
  expect_exit 2 script
  grep -q "outside the trial's own schema" err || fail "expected a refusal of $1; $2"
  rows=$(query 'select app.t.n, other.n from app.t, "My App"."T 2" as other')
  [ "$rows" = '0|0' ] || fail "a table was changed by $1; $2"
}

for table in app.t APP.T '"app" . "t"' app.v '"My App"."T 2"'; do
  change="update $table set n = 1"
  expect_refused '' "$change"
  expect_refused '' "do \$\$ begin execute '$change'; end \$\$"
  expect_refused "create function f() returns void language sql as '$change'" 'select f()'
  expect_refused "create procedure p() begin atomic $change; end" 'call p()'
  expect_refused "create view w as table $table" 'update w set n = 1'
  expect_refused "create table u (); create rule r as on insert to u do $change" 'insert into u select'
done

for path in 'set search_path = app' "set schema 'app'" "select set_config('search_path', 'app', false)"; do
  expect_refused '' "$path; update t set n = 1"
done

# The setup may copy such a table, and a script may have the same names for other things.
write_script "create table t as select n, 'x' as app from app.t" "update t set n = 1 where app = 'x'"
expect_exit 0 script
expect_text '(final) t (1, x)'
