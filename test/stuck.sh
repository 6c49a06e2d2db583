#!/bin/sh
# Trials that deadlock, hang, break or are interrupted. None may leave anything behind.
set -eu
. "$(dirname "$0")/helpers.sh"

write_script() {
  printf '[setup]\ncreate table t as select 0 as n;\n[session a]\n%s\n[session b]\n%s\n' "$1" "$2" > script
}

expect_exit 0 "$examples/deadlock.sql" --replay ann,ann,bo,bo,ann,bo,ann,bo
expect_text 'ERROR 40P01: deadlock detected'
expect_exit 3 "$examples/deadlock.sql" --replay ann,ann,ann,bo,bo,bo,bo,ann
expect_counts '1 impossible'

# A slow step isn't a blocked one.
write_script 'select pg_sleep(0.2); update t set n = 1' 'select n from t'
expect_exit 0 script
expect_counts '3 passed'

# This one hangs while it holds a lock that's in the way of dropping the schema.
write_script 'begin; lock t; select pg_sleep(600); commit' 'select 1'
expect_exit 3 script --timeout 1s
expect_counts '5 stuck'

# This one catches every cancel, for a minute.
write_script "do \$\$ begin lock t; while clock_timestamp() < now() + '60s' loop
  begin perform pg_sleep(1); exception when query_canceled then null; end;
end loop; end \$\$" 'select 1'
expect_exit 3 script --timeout 1s
expect_counts '2 stuck'

# Whichever session gets the lock first keeps it.
write_script 'select pg_advisory_lock(1)' 'select pg_advisory_lock(1)'
expect_exit 3 script --timeout 1s
expect_counts '2 stuck'
expect_text 'waits for a'

# Trials that ran side by side would see each other's advisory locks.
write_script 'select pg_try_advisory_xact_lock(1), pg_sleep(0.1)' 'select 1; select 2'
expect_exit 0 script
expect_text '3 orders, 1 distinct outcome'

# They would also see each other's tables in the catalog.
write_script "select count(*) from pg_tables where tablename = 't'" 'begin; select pg_sleep(0.1); rollback'
expect_exit 0 script
expect_text '4 orders, 1 distinct outcome'

# A deferrable transaction waits for a snapshot, and not for a lock.
write_script 'begin; update t set n = 1; commit' 'begin read only deferrable; table t; commit'
expect_exit 0 script --isolation serializable --replay a,a,b,b,a,b
expect_text 'b table t waits for a'

# A step can wait for two sessions at once.
write_script 'begin; table t; commit' 'begin; table t; commit'
printf '[session c]\ntruncate t\n' >> script
expect_exit 0 script --replay b,b,a,a,c,a,b
expect_text 'c truncate t waits for a, b'

# This error names the trial's own schema, which mustn't make each order's outcome a new one.
write_script "begin; select current_schema::text::int; rollback" 'select 1'
expect_exit 0 script
expect_text '4 orders, 1 distinct outcome'

write_script 'begin; copy t from stdin; rollback' 'copy t to stdout'
expect_exit 0 script
expect_text 'COPY 1 (0)'

# With many jobs, some requests for input arrive just as a poll for replies runs out of time.
copies='begin; copy t from stdin; rollback; begin; copy t from stdin; rollback'
write_script "$copies" "$copies"
expect_exit 3 script --jobs 10 --budget 150
expect_counts '150 passed/774 never tried'

# The engine drops one session, and then all of a trial's connections, as it would in a crash.
write_script 'select pg_terminate_backend(pg_backend_pid())' 'select 1'
expect_exit 2 script --jobs 1
expect_counts '1 broken/1 never tried'
write_script "select pg_terminate_backend(pid, 5000) from $our_sessions order by pid = pg_backend_pid()" 'select 1'
expect_exit 2 script --jobs 1
expect_counts '1 broken/1 never tried'

write_script 'begin; lock t; select pg_sleep(600); commit' 'select 1'
expect_interrupted 3 "wait_event = 'PgSleep'" script --timeout 60s --jobs 3
expect_counts '5 never tried'
