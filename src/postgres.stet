// Runs each trial on an engine like PostgreSQL, with new connections and a schema of its own.
import codec
import settings
import tasks
import ./connection { Connection }
import ./engine { Attempt, Engine }
import ./orders { Order }
import ./outcome { EngineError, Reply, Row, Table }
import ./reach { TableName }
import ./script { Script }
import ./trial { Sessions }
import ./wire

// The least time that's allowed for setting up, for cleaning up, and for each query of our own.
const housekeeping_time = 30s

const schema_prefix = "interleave_"

pub table Isolation | setting: Str {
  read_committed    | "read committed"
  repeatable_read   | "repeatable read"
  serializable      | "serializable"
}

pub data Postgres { address: settings.Postgres, isolation: Isolation?, timeout: Duration }

pub fn Postgres.time_limit(self) -> Duration { max(@timeout, housekeeping_time) }

pub Postgres is Engine {
  fn attempt(self, script: Script, order: Order) -> Attempt {
    // However a trial ends, its cleanup runs.
    claim Sandbox.clean_up called

    // The trial is of this script and order, and only starts once this script's setup has
    // succeeded.
    claim before trial.run(_, asked, tried, _) {
      asked == script and tried == order and Sandbox.set_up(script: script) returned _
    }

    schema = "{schema_prefix}{codec.hex(Random.bytes(8))}"
    limit = @time_limit()
    var sandbox = Sandbox { schema, limit }
    var attempt = {
      tasks.limit_waits(limit, () => sandbox.set_up(self, script))
      Attempt.of(trial.run(edit sandbox, script, order, @timeout))
    } catch e {
      if tasks.is_canceled() { Attempt {} } else { Attempt { errors: [e] } }
    }

    tasks.uncanceled(limit, () => sandbox.clean_up(self)) catch e {
      message = "the schema {schema} may be left behind: {e.message}"
      attempt.errors.push(EngineError { message })
    }

    attempt
  }
}

// The schema is all of the search path, so a script's `drop table t` can't reach anyone else's t.
fn Postgres.connect(self, schema: Str, isolation: Isolation? = none) -> Connection {
  var parameters: List<(Text, Text)> = [("application_name", "interleave"), ("search_path", schema)]
  if isolation is some(level) {
    parameters.push(("default_transaction_isolation", level.setting))
  }

  // A proxy may silently drop startup parameters, so they're also set by statements.
  var connection = Connection.open(@address, parameters)
  statements = parameters.map(((name, value)) => "set {name} = '{value}'").join("; ")
  if connection.query(statements) is :error(_, message) {
    fail EngineError { message: "configuring a session failed: {message}" }
  }

  connection
}

type Sandbox {
  schema: Text,
  limit: Duration,
  observer: Connection? = none,  // Runs the setup, watches for locks and reads the final rows.
  sessions: List<Connection> = [],
}

fn Sandbox.set_up(edit self, engine: Postgres, script: Script) {
  @observer = engine.connect(@schema)
  _ = @ask("create schema {@schema}", "creating a schema")
  for step in script.setup {
    _ = @ask(step.sql, "the setup's statement on line {step.line}")
  }

  // The setup's settings would otherwise change how the final rows are read.
  _ = @ask("reset all", "ending the setup")
  if reach.first_used(script, @outside_tables()) is some(table) {
    problem = "is outside the trial's own schema, so it can't be reset or compared"
    fail EngineError { message: "{table.schema}.{table.name} {problem}: leave out the schema" }
  }

  for _ in script.sessions { @sessions.push(engine.connect(@schema, engine.isolation)) }
}

// The tables and views that are neither the engine's own nor a trial's.
fn Sandbox.outside_tables(edit self) -> List<TableName> {
  listing = """
    select nspname, relname from pg_class join pg_namespace on pg_namespace.oid = relnamespace
    where relkind in ('r', 'p', 'f', 'm', 'v')
      and nspname !~ '^(pg_|information_schema$|{schema_prefix})'
    """

  @ask(listing, "listing the other schemas' tables").map(row => {
    [some(schema), some(name)] = row else fail wire.malformed
    TableName { schema, name }
  })
}

fn Sandbox.clean_up(edit self, engine: Postgres) {
  if @observer is none { return }
  tasks.each(edit @sessions, (_, session) => session.close(engine.address))

  // The observer may have been interrupted, or have lost its connection without our noticing.
  if @observer?.is_busy == true { @replace_observer(engine) }
  @drop_schema() catch _ {
    @replace_observer(engine)
    @drop_schema()
  }

  @close_observer(engine)
}

fn Sandbox.drop_schema(edit self) {
  // A setup that stopped partway may have left a transaction open.
  if @sessions.is_empty() { _ = @ask("rollback", "ending the setup") }
  _ = @ask("drop schema if exists {@schema} cascade", "dropping it")
}

fn Sandbox.close_observer(self, engine: Postgres) {
  if @observer is some(observer) { observer.close(engine.address) }
}

fn Sandbox.replace_observer(edit self, engine: Postgres) {
  @close_observer(engine)
  @observer = engine.connect(@schema)
}

fn Sandbox.ask(edit self, sql: Str, purpose: Str) -> List<Row> {
  edit observer = @observer else panic("the observer connects first")
  match tasks.limit_waits(@limit, () => observer.query(sql)) {
    :done(_, rows) => rows
    :error(_, message) => fail EngineError { message: "{purpose} failed: {message}" }
  }
}

fn Sandbox.session_with(self, process_id: Str) -> Size? {
  @sessions.find_where(session => "{session.process_id}" == process_id)
}

Sandbox is Sessions {
  fn send(edit self, session: Size, sql: Str) { @sessions[session].send(sql) }

  fn receive(edit self, patience: Duration) -> List<(Size, Reply)> {
    var replies = List<(Size, Reply)>()
    for session, edit connection in @sessions {
      if connection.is_busy and connection.receive(patience) is some(reply) {
        replies.push((session, without_schema(reply, @schema)))
      }
    }

    replies
  }

  fn blockers(edit self) -> List<List<Size>> {
    busy =
      @sessions.filter_map(session => if session.is_busy { "{session.process_id}" } else { none })
    query = """
      select pid, unnest(pg_blocking_pids(pid) || pg_safe_snapshot_blocking_pids(pid))
      from unnest(array[{busy.join(",")}]::int[]) as pid
      """

    var blockers = List.filled(@sessions.size, List<Size>())
    for row in @ask(query, "asking who waits for a lock") {
      [some(waiter), some(holder)] = row else fail wire.malformed
      session = @session_with(waiter) else fail wire.malformed

      // No step can end a wait for an outsider, such as a vacuum, so that counts as running.
      if @session_with(holder) is some(blocker) { blockers[session].push_unique(blocker) }
    }

    blockers.map(found => found.sorted())
  }

  fn tables(edit self) -> List<Table> {
    listing = """
      select quote_ident(relname), relrowsecurity from pg_class
      where relnamespace = '{@schema}'::regnamespace and relkind in ('r', 'm') and relispopulated
      """

    var tables = List<Table>()
    for row in @ask(listing, "listing the tables") {
      [some(name), some(has_row_security)] = row else fail wire.malformed
      path = "{@schema}.{name}"

      // Policies can hide rows even from their owner. The sessions are done with them by now.
      if has_row_security == "t" {
        _ = @ask("alter table {path} disable row level security", "reading {name}")
      }

      tables.push(Table { name, rows: @ask("table only {path}", "reading {name}") })
    }

    tables.sorted_by(table => table.name)
  }
}

// An error that names the trial's schema would otherwise make each outcome a distinct one.
fn without_schema(take reply: Reply, schema: Str) -> Reply {
  if reply is :error(code, message) {
    :error(code, message.replace(schema, "interleave"))
  } else {
    reply
  }
}
