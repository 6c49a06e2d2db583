import server/db
import server/scenarios { CommandResult, run_command }
import server/test_db

with scenarios, db.Pool = db.new_pool()

const counter = """
  [setup]
  create table t as select 0 as n;
  [session a]
  begin; select n from t; select n from t; commit;
  [session b]
  update t set n = 1;
  """

fn refusal(message: Str) -> CommandResult {
  CommandResult { exit_code: 2, stderr: "interleave: {message}\n" }
}

test "a run that can't start says why" {
  files: [(Str, [u8])] = [("good", counter), ("bad", "[session a]\ncommit")]
  scenarios.run(main, autostart: false, files: files, () => {
    expect run_command("gone") == refusal("\"gone\": no such file or folder")
    expect run_command("bad") == refusal("bad:2: there's no transaction to end")
    expect run_command("good --replay a,c") == refusal("--replay: there's no session named \"c\"")
    expect run_command("good") == refusal("set DATABASE_URL to the test engine's address")
    expect run_command("DATABASE_URL=postgres://u@127.0.0.1/d?sslmode=require good")
      == refusal("DATABASE_URL: this sslmode option isn't supported")
    expect run_command("good --budget 0").stderr.contains("--budget")
    expect run_command("good --timeout 0s").stderr.contains("--timeout must be more than 0s")
  })
}

test "with no engine, no order counts as tried" {
  scenarios.run(main, autostart: false, files: [("good", counter)], () => {
    result = run_command("DATABASE_URL={test_db.url} good")
    expect result.exit_code == 2 and result.stdout.ends_with("5  never tried\nresult: failed\n")
    expect result.stderr.lines() is [line] and line.starts_with("interleave: can't connect to")
  })
}

test "a changing read is flagged under read committed, and not under repeatable read" {
  test_db.run(main, [], autostart: false, files: [("good", counter)], () => {
    expect run_command("good -j 1 --replay a,a,b,a,a --isolation read-committed").exit_code == 1
    expect run_command("good -j 1 --replay a,a,b,a,a --isolation repeatable-read").exit_code == 0
  })
}

test "a step that commits inside and then fails isn't flagged" {
  text = """
    [setup]
    create table t as select 0 as n;
    [session a]
    do $$ begin update t set n = 1; commit; raise 'no'; end $$;
    """
  test_db.run(main, [], autostart: false, files: [("inner", text)], () => {
    expect run_command("inner").exit_code == 3
  })
}

test "a lost update doesn't pass because its table is in another schema" {
  text = """
    [setup]
    drop table if exists public.t;
    create table public.t as select 0 as n;
    [session a]
    begin; create temp table seen as table public.t;
    update public.t set n = (select n + 1 from seen); commit;
    [session b]
    update public.t set n = n + 10;
    """
  test_db.run(main, [], autostart: false, files: [("outside", text)], () => {
    expect run_command("outside --replay a,a,b,a,a").exit_code == 2
  })
}
