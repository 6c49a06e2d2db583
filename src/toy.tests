// A tiny engine for tests, in simulated time. It has counters that start at 0, reads that see
// what's committed, and write locks. Besides begin, commit and rollback, it knows:
//
//   get KEY, add KEY     read a counter, or lock it and add 1
//   leak KEY             lock a counter, and never release it
//   sleep SECONDS, now   take a while, or read the clock
//   crash                break the connection
//
// Anything else is an error, which aborts its transaction.
import tasks
import ./engine { Attempt, Engine }
import ./orders { Order }
import ./outcome { EngineError, Reply, Row, Table }
import ./script { Script }
import ./trial { Sessions }

const deadlock_timeout = 1s

type Statement { sql: Text, sent: MonotonicTime }
type State = outside | inside | aborted
type Client { pending: Statement? = none, state: State = :outside, writes: Map<Text, Int> = Map() }
type Lock { owner: Size, is_leaked: Bool }

pub type Toy {
  clients: List<Client>,
  counters: Map<Text, Int> = Map(),
  locks: Map<Text, Lock> = Map(),
  pub readonly received: List<(Size, Text)> = [],
}

pub fn Toy.new(sessions: Size) -> Toy { Toy { clients: List.filled(sessions, Client {}) } }

pub data ToyEngine {}

pub ToyEngine is Engine {
  fn attempt(self, script: Script, order: Order) -> Attempt {
    var sessions = Toy.new(script.sessions.size)
    Attempt.of(trial.run(edit sessions, script, order, 5s))
  }
}

pub fn done(tag: Str) -> Reply { :done(tag, []) }
pub fn value(text: Str) -> Reply { :done("SELECT 1", [[Text(text)]]) }

pub Toy is Sessions {
  fn send(edit self, session: Size, sql: Str) {
    expect @clients[session].pending is none
    if sql == "crash" { fail EngineError { message: "it crashed" } }
    @received.push((session, sql))
    @clients[session].pending = Statement { sql, sent: Clock.monotonic() }
  }

  fn receive(edit self, patience: Duration) -> List<(Size, Reply)> {
    if tasks.sleep(patience) is not :woke { fail EngineError { message: "canceled" } }

    var replies = List<(Size, Reply)>()
    for session in 0..@clients.size {
      statement = @clients[session].pending else continue
      reply = @execute(session, statement) else continue
      @clients[session].pending = none
      replies.push((session, reply))
    }

    replies
  }

  fn blockers(edit self) -> List<List<Size>> {
    var all = List<List<Size>>()
    for session in 0..@clients.size {
      all.push(if @blocker(session) is some(owner) { [owner] } else { [] })
    }

    all
  }

  fn tables(edit self) -> List<Table> {
    var rows = List<Row>()
    for key in @counters.keys().sorted() { rows.push([key, "{@counters[key]}"]) }
    [Table { name: "counters", rows }]
  }
}

fn Toy.blocker(self, session: Size) -> Size? {
  ["add" | "leak", key] = (try @clients[session].pending).sql.words().list() else return none
  owner = (try @locks.get(key)).owner
  if owner != session and @clients[session].state is not :aborted { owner } else { none }
}

// Returns none if the statement has to wait.
fn Toy.execute(edit self, session: Size, statement: Statement) -> Reply? {
  waited = Clock.monotonic() - statement.sent
  if @blocker(session) is some(owner) {
    is_victim = @blocker(owner) == session and waited >= deadlock_timeout
    return if is_victim { @abort(session, "40P01") } else { none }
  }

  state = @clients[session].state
  reply = match statement.sql.words().list() {
    ["commit"] => return @end(session, commits: state is not :aborted)
    ["rollback"] => return @end(session, commits: false)
    [..] if state is :aborted => return @abort(session, "25P02")
    ["begin"] => {
      @clients[session].state = :inside
      return done("BEGIN")
    }
    ["get", key] => value("{@read(session, key)}")
    ["add", key] => {
      @locks[key] = Lock { owner: session, is_leaked: false }
      @clients[session].writes[key] = @read(session, key) + 1
      done("UPDATE 1")
    }
    ["leak", key] => {
      @locks[key] = Lock { owner: session, is_leaked: true }
      done("LOCK")
    }
    ["sleep", seconds] if waited.seconds() < (try seconds.to_int()) => return none
    ["sleep", _] => done("SLEEP")
    ["now"] => value("{Clock.now().ms()}")
    else => return @abort(session, "42601")
  }

  if state is :outside { _ = @end(session, commits: true) }
  reply
}

fn Toy.read(self, session: Size, key: Str) -> Int {
  @clients[session].writes.get(key) else @counters.get(key) else 0
}

fn Toy.end(edit self, session: Size, commits: Bool) -> Reply {
  for key, count in replace(edit @clients[session].writes, Map()) {
    if commits { @counters[key] = count }
  }

  @locks.retain((_, lock) => lock.owner != session or lock.is_leaked)
  @clients[session].state = :outside
  done(if commits { "COMMIT" } else { "ROLLBACK" })
}

fn Toy.abort(edit self, session: Size, code: Str) -> Reply {
  was_inside = @clients[session].state is not :outside
  _ = @end(session, commits: false)
  if was_inside { @clients[session].state = :aborted }
  :error(code, "refused")
}
