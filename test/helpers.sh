# Shared by the scripts here, which run the built $PROGRAM against the engine in $DATABASE_URL.
examples=$(dirname "$0")/../examples

fail() {
  echo "$1"
  cat out err
  exit 1
}

# Runs the program, saves what it prints in the files out and err, and checks its exit code.
expect_exit() {
  expected=$1
  shift
  code=0
  "$PROGRAM" "$@" > out 2> err || code=$?
  [ "$code" = "$expected" ] || fail "$*: expected exit code $expected, but got $code"
  expect_clean
}

expect_text() {
  tr -s ' ' < out | grep -qF -- "$1" || fail "expected '$1'"
}

# Checks all of the summary's counts that aren't 0.
expect_counts() {
  counts=$(sed -n '/distinct outcome/,$s/^  *\([1-9][0-9,]*\)  /\1 /p' out | paste -sd /)
  [ "$counts" = "$1" ] || fail "expected $1, but got $counts"
}

query() {
  psql -XAt -c "$1" "$DATABASE_URL"
}

our_sessions="pg_stat_activity where application_name = 'interleave' and datname = current_database()"

expect_clean() {
  left=$(query "select nspname from pg_namespace where nspname like 'interleave%'
    union all select tablename from pg_tables where schemaname = 'public'
    union all select query from $our_sessions")
  [ -z "$left" ] || fail "left behind: $left"
}
