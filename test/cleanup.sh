#!/bin/sh
# However a statement hangs, and wherever it does, its session and its schema are removed.
set -eu
. "$(dirname "$0")/helpers.sh"

# Committing an insert locks the table, repeats $1 for a minute, and does $2 about any cancel.
# $3 ends the setup, and $4 is the session.
write_script() {
  cat > script <<END
[setup]
create table t (n int);
create function hang() returns trigger language plpgsql as \$\$ begin
  lock t;
  while clock_timestamp() < now() + '60s' loop
    begin $1; exception when query_canceled then $2; end;
  end loop;
  return null;
end \$\$;
create constraint trigger hang after insert on t initially deferred
  for each row execute function hang();
$3;
[session a]
$4;
END
}

for work in 'perform pg_sleep(1)' 'perform md5(repeat(now()::text, 99999))' \
  "raise notice 'still here'; perform pg_sleep(0.001)"; do
  for on_cancel in raise null; do
    for steps in 'insert into t values (1)' 'begin; insert into t values (1); commit'; do
      write_script "$work" "$on_cancel" 'select 1' "$steps"
      expect_exit 3 script --timeout 500ms
      expect_counts '1 stuck'
    done

    write_script "$work" "$on_cancel" 'insert into t values (1)' 'select 1'
    expect_interrupted 1 "query like 'insert%'" script
    expect_counts '1 never tried'
  done
done
