import ./findings { Category }
import ./outcome { EngineError, Outcome, Reply, Row }
import ./script { parse }
import ./toy { ToyEngine, done, value }

const usual = Options { budget: 1000, serial_budget: 1000, jobs: 4, seed: 0 }
const mixed = "[session a]\nbegin; get x; add y; get x; commit\n[session b]\nadd y; add x"

fn counts(findings: Findings) -> Text {
  found = Category.all.filter(category => findings.count(category) > 0)
  found.map(category => "{findings.count(category)} {category.name}").join(", ")
}

// Of the 21 orders, b has both turns while a holds y in 3. In 6 others it adds y before
// a does, and adds x between a's reads.
test "each order is counted once, however the jobs take turns" {
  jobs = each(1, 3)
  findings =
    simulate(only: [], () => explore(ToyEngine {}, parse(mixed), Options { ..usual, jobs }))
  expect counts(findings) == "12 passed, 6 flagged, 3 impossible"
  expect findings.untried().is_zero() and findings.conclusion() is :flagged
}

test "replaying a finding's order gives the same trial and verdict" {
  for _, finding in explore(ToyEngine {}, parse(mixed), usual).by_ending {
    again = replay(ToyEngine {}, parse(mixed), usual, finding.first.order).by_ending.values()
    expect again == [findings.Finding { ..finding, orders: 1 }]
  }
}

test "orders beyond the budget are left untried" {
  findings = explore(ToyEngine {}, parse(mixed), Options { ..usual, budget: 5 })
  expect findings.tried == 5 and findings.untried().decimal() == "16"
}

test "the search goes on after a stuck trial, and stops at a crash" {
  stuck = explore(ToyEngine {}, parse("[session a]\nleak x\n[session b]\nadd x"), usual)
  expect counts(stuck) == "1 passed, 1 stuck"

  crashed = explore(ToyEngine {}, parse("[session a]\ncrash\n[session b]\nadd x"), Options {
    ..usual,
    jobs: 1,
  })

  expect counts(crashed) == "1 broken" and crashed.conclusion() is :failed
}

test "a canceled search calls nothing stuck, and doesn't pass" {
  sample = parse("[session a]\nsleep 1; get x\n[session b]\nadd x")
  findings = tasks.limit_waits(each(10ms, 1.5s, 3.5s), () => explore(ToyEngine {}, sample, Options {
    ..usual,
    jobs: 1,
  }))

  expect findings.count(:stuck) == 0 and findings.conclusion() is :inconclusive
}

test "a typo doesn't make a script pass" {
  findings =
    explore(ToyEngine {}, parse("[session a]\nbegin; gte x; commit\n[session b]\nadd x"), usual)
  expect findings.never_committed == ["a"] and findings.conclusion() is :inconclusive
}

test "a search that stopped early doesn't say that a transaction never commits" {
  sample = parse("[session a]\nsleep 1; oops\n[session b]\nadd x")
  findings =
    tasks.limit_waits(1.5s, () => explore(ToyEngine {}, sample, Options { ..usual, jobs: 1 }))
  expect findings.tried == 1 and findings.never_committed.is_empty()
}

// It can't clean up after a trial that has this many steps.
data UntidyEngine { steps: Int }

UntidyEngine is Engine {
  fn attempt(self, script: Script, order: Order) -> Attempt {
    var attempt = ToyEngine {}.attempt(script, order)
    if order.size == @steps {
      attempt.errors.push(EngineError { message: "a schema is left" })
    }

    attempt
  }
}

test "a cleanup that fails is reported and stops the search, even after a one-at-a-time run" {
  sample = parse("[session a]\nbegin; rollback\n[session b]\nadd x")
  steps = each(3, 1)
  findings = explore(UntidyEngine { steps }, sample, usual)
  context = if steps == 1 { "running b one at a time: " } else { "" }
  expect findings.errors == [EngineError { message: "{context}a schema is left" }]
  expect findings.count(:undecided) == findings.tried and findings.conclusion() is :failed
}

// There are four orders, and each takes a second. Nothing commits, so judging them takes no time.
fn seconds_to_explore(setup: Str, step: Str) -> Int {
  sample = parse("[setup]\n{setup}\n[session a]\nbegin; sleep 1; rollback\n[session b]\n{step}")
  started = Clock.monotonic()
  _ = explore(ToyEngine {}, sample, usual)
  (Clock.monotonic() - started).seconds()
}

test seconds_to_explore {
  "", "oops"                                    => 1
  "", "select PG_ADVISORY_LOCK(1)"              => 4
  "", "set default_transaction_deferrable = on" => 4
  "create function f() returns void return pg_advisory_lock(1)", "select f()" => 4
}

type Key = x | y
type Keys = List<Key> where 1 <= it.size <= 3

// The model needs no engine. A reader has a place in a serial ordering unless it reads keys of the
// writer's both before and after the writer commits.
test "a reader beside a writer is flagged just when a model says so" (reads: Keys, writes: Keys) {
  set_time_limit(120s)
  gets = reads.map(key => "get {key.name}").join("; ")
  adds = writes.map(key => "add {key.name}").join("; ")
  sample = parse("[session r]\nbegin; {gets}; commit\n[session w]\nbegin; {adds}; commit")

  var expected = 0
  for order in orders.up_to(1000, sample.step_counts()).next_batch(1000) {
    commit_at = order.find_last_where(session => session == 1) else panic("w has steps")
    reads_before = order[..commit_at].count(session => session == 0) - 1
    var sides = Set<Bool>()
    for at, key in reads {
      if writes.has(key) { sides.add(at < reads_before) }
    }

    if sides.size == 2 { expected += 1 }
  }

  findings = explore(ToyEngine {}, sample, usual)
  expect findings.count(:flagged) == expected
    and findings.count(:passed) == findings.tried - expected
}

// A slow model of the spec's rule, which shares no code with the judge. It uses up `left`, which
// has each session's steps with their replies, by trying every session's next transaction in turn.
fn can_explain(left: [List<(Text, Reply)>], counters: Map<Text, Int>, rows: [Row]) -> Bool {
  if left.all(steps => steps.is_empty()) {
    return rows.size == counters.size and counters.all((key, count) => rows.has([key, "{count}"]))
  }

  for session, steps in left {
    if steps.is_empty() { continue }
    end = steps.find_where(((sql, _)) => sql is "commit" | "rollback")
    size = if steps[0].0 == "begin" and end is some(last) { last + 1 } else { 1 }

    var rest = copy left, after = copy counters, reads_agree = true
    rest[session] = steps[size..]
    if steps[size - 1].1 != done("ROLLBACK") {
      for (sql, reply) in steps[..size] {
        match sql.words().list() {
          ["add", key] => after.increment(key)
          ["get", key] if reply != value("{after.get(key) else 0}") => reads_agree = false
          else => {}
        }
      }
    }

    if reads_agree and can_explain(rest, after, rows) { return true }
  }

  false
}

fn is_serializable(sample: Script, observed: Outcome) -> Bool {
  left = List.filled_by(sample.sessions.size, session => {
    steps = sample.sessions[session].steps()
    List.filled_by(steps.size, at => (steps[at].sql, observed.replies[session][at]))
  })

  can_explain(left, Map(), observed.tables[0].rows)
}

// Searches a script, and expects each outcome to have the model's verdict.
fn explore_beside_model(text: Str, options: Options) -> Findings {
  sample = parse(text)
  findings = explore(ToyEngine {}, sample, options)
  for ending, finding in findings.by_ending {
    :finished(observed) = ending else continue
    expect finding.category()
      == if is_serializable(sample, observed) { Category.passed } else { :flagged }
  }

  findings
}

// It takes a's read, b's add, both of c's reads and a's commit in that order. That leaves a's add
// with 4 places to go.
test "an anomaly that takes three sessions is found, with a serial budget of just its orderings" {
  text = """
    [session a]
    begin; get x; add y; commit
    [session b]
    add x
    [session c]
    get x; get y
    """
  expect counts(explore_beside_model(text, Options { ..usual, serial_budget: 12 }))
    == "101 passed, 4 flagged"

  short = explore(ToyEngine {}, parse(text), Options { ..usual, serial_budget: 11 })
  expect counts(short) == "101 passed, 4 undecided" and short.conclusion() is :inconclusive
}

test "a deadlock's victim depends on the order, and each outcome is judged by what it committed" {
  findings = explore_beside_model(
    """
      [session a]
      begin; add x; sleep 1; add y; commit
      [session b]
      begin; add y; add x; commit
      """,
    usual,
  )
  verdicts = findings.by_ending.values().map(finding => finding.verdict)
  expect verdicts.has(:passed(["a"])) and verdicts.has(:passed(["b"]))
  expect findings.conclusion() is :passed
}

test "a budget of exactly the number of orders passes, in several batches, and one less doesn't" {
  sample = parse(
    "[session a]\nget x; get x; get x\n[session b]\nget x; get x; get x\n[session c]\nadd x; get x"
  )
  whole = explore(ToyEngine {}, sample, Options { ..usual, budget: 560 })
  expect counts(whole) == "560 passed" and whole.conclusion() is :passed

  short = explore(ToyEngine {}, sample, Options { ..usual, budget: 559 })
  expect counts(short) == "559 passed" and short.untried().decimal() == "1"
  expect short.conclusion() is :inconclusive
}

type Access { adds: Bool, key: Key }
type Work = alone(Access) | commits(Access, Access) | rolls_back(Access)

fn Access.sql(self) -> Text { "{if @adds { "add" } else { "get" }} {@key.name}" }

fn Work.sql(self) -> Text {
  match self {
    :alone(access) => access.sql()
    :commits(first, second) => "begin; {first.sql()}; {second.sql()}; commit"
    :rolls_back(access) => "begin; {access.sql()}; rollback"
  }
}

test "three sessions get the model's verdicts" (work: [Work; 4], seed: Int) {
  set_time_limit(120s)
  text = """
    [session a]
    {work[0].sql()}; {work[1].sql()}
    [session b]
    {work[2].sql()}
    [session c]
    {work[3].sql()}
    """
  findings = explore_beside_model(text, Options { ..usual, budget: 40, serial_budget: 12, seed })
  expect findings.count(:passed) > 0
  expect findings.count(:passed) + findings.count(:flagged) + findings.count(:impossible)
    == findings.tried
}
