// These run against a real PostgreSQL. Its lock waits take real time, so test/ has those.
import shlex
import server/db
import server/scenarios { run_command }
import server/test_db
import ./script { parse }

with scenarios, db.Pool = db.new_pool()

// Tries the one-step session in the second argument, after the setup in the first.
fn try_once() -> u8 {
  some(address) = (settings.postgres("DATABASE_URL") catch _ { none }) else return 2
  [setup, step] = Env.args() else return 2
  script = parse("[setup]\n{setup}\n[session a]\n{step}") catch _ { return 2 }

  attempt = Postgres { address, isolation: :serializable, timeout: 5s }.attempt(script, [0])
  for error in attempt.errors { Console.print(error.message) }
  if attempt.trial?.ending is some(:finished(outcome)) {
    for table in outcome.tables {
      Console.print("{table.name}: {table.rows.map(row => row[0] else "null").join(" ")}")
    }
  }

  0
}

fn printed(setup: Str, step: Str) -> Text {
  var stdout = ""
  test_db.run(try_once, [], autostart: false, () => {
    stdout = run_command(shlex.join([setup, step])).stdout
    expect test_db.rows("select 1 from pg_namespace where nspname like 'interleave%'").is_empty()
  })

  stdout
}

test "a trial gives every table's final rows, and drops its schema" {
  setup = `create table t as select 'z'; create table "B" (n int)`
  step = "insert into t select current_setting('transaction_isolation')"
  expect printed(setup, step) == "\"B\": \nt: serializable z\n"
}

test "a setup that fails is reported, and its schema is dropped too" {
  expect printed("begin; select 1/0; commit", "select 1")
    == "the setup's statement on line 2 failed: division by zero\n"
}

test "final rows include a materialized view's, and have each partition's and child's once" {
  setup = """
    create table z (n int) partition by list (n);
    create table y partition of z default;
    create table parent (n int);
    create table child () inherits (parent);
    insert into child values (2);
    create materialized view filled as select 3;
    create materialized view unfilled as select 4 with no data
    """
  expect printed(setup, "insert into z values (1)") == "child: 2\nfilled: 3\nparent: \ny: 1\n"
}

// The catalog's index has these the other way round.
test "tables are sorted by the names that are shown, however the engine lists them" {
  expect printed(`create table a (n int); create table "b c" (n int)`, "select 1")
    == "\"b c\": \na: \n"
}

test "final rows include those that row security hides" {
  setup = """
    create table t as select 1 as n;
    alter table t enable row level security, force row level security;
    create policy own on t using (current_setting('app.user', true) = 'ann')
    """
  expect printed(setup, "select 1") == "t: 1\n"
}

test "final rows are what's stored, whatever rules and settings the setup leaves" {
  security = "alter table t enable row level security, force row level security"
  rules = each(
    "",
    "alter table t enable row level security",
    security,
    "{security}; create policy few on t using (n > 2)",
    "{security}; create policy few on t as restrictive using (n > 2); create policy p on t using (true)",
  )
  setting = each(
    "",
    "set extra_float_digits = -15",
    "set row_security = off",
    "set search_path = ''",
    "set quote_all_identifiers = on",
    "set default_transaction_read_only = on",
  )
  setup = "create table t (n float8); insert into t values (1.25), (2.5); {rules}; {setting}"
  expect printed(setup, "select 1") == "t: 1.25 2.5\n"
}
