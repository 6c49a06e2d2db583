# Shared by the scripts here, which run the built $PROGRAM against the engine in $DATABASE_URL.
examples=$(dirname "$0")/../examples

fail() {
  echo "$1"
  cat out err
  exit 1
}

# Runs the program, saves what it prints in the files out and err, and checks its exit code.
expect_exit() {
  expected=$1
  shift
  code=0
  "$PROGRAM" "$@" > out 2> err || code=$?
  [ "$code" = "$expected" ] || fail "$*: expected exit code $expected, but got $code"
  expect_clean
}

expect_text() {
  tr -s ' ' < out | grep -qF -- "$1" || fail "expected '$1'"
}

# Checks all of the summary's counts that aren't 0.
expect_counts() {
  counts=$(sed -n '/distinct outcome/,$s/^  *\([1-9][0-9,]*\)  /\1 /p' out | paste -sd /)
  [ "$counts" = "$1" ] || fail "expected $1, but got $counts"
}

query() {
  psql -XAt -c "$1" "$DATABASE_URL"
}

our_sessions="pg_stat_activity where application_name = 'interleave' and datname = current_database()"

expect_clean() {
  left=$(query "select nspname from pg_namespace where nspname like 'interleave%'
    union all select tablename from pg_tables where schemaname = 'public'
    union all select query from $our_sessions")
  [ -z "$left" ] || fail "left behind: $left"
}

# Runs the program until $1 of its sessions meet the condition $2, and then sends it SIGTERM.
expect_interrupted() {
  sessions=$1 condition=$2
  shift 2
  "$PROGRAM" "$@" > out 2> err &
  running=$!
  for _ in $(seq 200); do
    found=$(query "select count(*) from $our_sessions and $condition")
    [ "$found" -lt "$sessions" ] || break
    sleep 0.1
  done
  kill -TERM "$running"
  code=0
  wait "$running" || code=$?
  [ "$code" = 143 ] || fail "expected the signal to end it, but got $code"
  [ "$found" = "$sessions" ] || fail "expected $sessions with $condition, but got $found"
  expect_clean
}
