// These run against a real PostgreSQL.
import server/db
import server/scenarios { run_command }
import server/test_db

with scenarios, db.Pool = db.new_pool()

// Runs each argument as a statement, and prints its reply.
fn client() -> u8 {
  run_arguments() catch e {
    Console.print("{e}")
    return 1
  }

  0
}

fn run_arguments() {
  address = settings.postgres("DATABASE_URL") else panic("the scene sets it")
  var connection = Connection.open(address, [("application_name", "probe")])
  for statement in Env.args() {
    match connection.query(statement) {
      :done(tag, rows) =>
        Console.print("{tag}: {rows.flat_map(row => row.map(cell => cell else "null")).join(" ")}")
      :error(code, _) => Console.print(code)
    }
  }

  connection.close(address)
}

test "a connection answers one statement after another, even after errors" {
  test_db.run(client, [], autostart: false, () => {
    result = run_command("'select 1, null' 'select 1/0' 'show application_name'")
    expect result.stdout == "SELECT 1: 1 null\n22012\nSHOW: probe\n"
  })
}

test "an engine that isn't there is reported" {
  scenarios.run(client, autostart: false, settings: ["DATABASE_URL={test_db.url}"], () => {
    expect run_command("").stdout.contains("can't connect to 127.0.0.1:5432")
  })
}
