#!/bin/sh
# Trials share a database. Whatever a script does there, --jobs mustn't change its report.
set -eu
. "$(dirname "$0")/helpers.sh"

# $1 ends the setup, and $2 is a step. The sleeps make sure that trials would overlap.
expect_same_report() {
  cat > script <<END
[setup]
create table t as select 0 as n;
$1;
select pg_sleep(0.05);
[session a]
begin; lock t; select pg_sleep(0.05); rollback;
[session b]
$2;
END
  expect_exit 0 script --jobs 1 --timeout 30s
  mv out alone
  expect_exit 0 script --jobs 5 --timeout 30s
  diff alone out || fail "the jobs changed the report for $1; $2"
}

# Reading what's in the whole database.
expect_same_report '' "select count(*) from information_schema.columns where table_name = 't'"
expect_same_report '' "select count(*) from \"pg_class\" where relname = 't'"
expect_same_report '' "select count(*) from PG_CATALOG.PG_NAMESPACE where nspname like 'interleave%'"
expect_same_report "create function f() returns bigint language sql
  as 'select count(*) from pg_tables where tablename = ''t'''" 'select f()'

# Locking what's in the whole database.
expect_same_report '' 'select pg_try_advisory_lock(1)'
expect_same_report '' 'analyze'
expect_same_report '' 'vacuum (analyze)'
expect_same_report '' 'create index concurrently on t (n)'

# Creating what a database has only one of.
expect_same_report 'create extension btree_gist' 'select 1 <-> 3'
expect_same_report 'create publication p; select pg_sleep(0.05); drop publication p' 'select 1'
expect_same_report 'create schema s; select pg_sleep(0.05); drop schema s' 'select 1'
expect_same_report 'create type public.e as enum (); select pg_sleep(0.05); drop type public.e' 'select 1'
