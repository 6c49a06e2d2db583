import ./orders
import ./script { parse }
import ./toy { Toy, done, value }

const two_writers = "[session a]\nbegin; add x; commit\n[session b]\nbegin; add x; get x; commit"

fn run_toy(text: Str, order: Order, timeout: Duration = 5s) -> Trial {
  script = parse(text)
  var engine = Toy.new(script.sessions.size)
  run(edit engine, script, order, timeout) else panic("nothing cancels it")
}

fn id(session: Size, step: Size) -> StepId { StepId { session, step } }

test "the other sessions go on while a step waits for a lock" {
  trial = run_toy(two_writers, [0, 1, 0, 1, 0, 1, 1])
  expect trial.events[3..6] == [
    Event.blocked(id(1, 1), [0]),
    :answered(id(0, 2), done("COMMIT")),
    :answered(id(1, 1), done("UPDATE 1")),
  ]
  expect trial.ending is :finished(outcome) and outcome.replies[1][2] == value("2")
}

test "an order that gives a blocked session a turn is impossible" {
  expect run_toy(two_writers, [0, 1, 0, 1, 1, 0, 1]).ending == :impossible(id(1, 1))
}

test "a slow step is waited for, until the timeout" {
  text = "[session a]\nsleep 3; get x\n[session b]\nadd x"
  expect run_toy(text, [0, 0, 1]).ending is :finished(_)
  expect run_toy(text, [0, 1, 0]).events[0] == :answered(id(0, 0), done("SLEEP"))
  expect run_toy(text, [0, 0, 1], 2s).ending == :stuck([id(0, 0)])
}

test "a deadlock is left for the engine to break" {
  text = "[session a]\nbegin; add x; add y; commit\n[session b]\nbegin; add y; add x; commit"
  order: Order = [0, 1, 0, 1, 0, 1, 0, 1]
  expect run_toy(text, order).ending is :finished(outcome)
    and outcome.replies[0][2..] == [Reply.error("40P01", "refused"), done("ROLLBACK")]
    and outcome.replies[1][3] == done("COMMIT")
  expect run_toy(text, order, 500ms).ending == :stuck([id(0, 2), id(1, 2)])
}

test "a lock that's never released makes a trial stuck, and not impossible" {
  text = "[session a]\nleak x\n[session b]\nadd x{each("", "; get x")}"
  order = orders.up_to(1, parse(text).step_counts()).next_batch(1)[0]
  expect run_toy(text, order).ending == :stuck([id(1, 0)])
  expect run_toy(text, order).events.last() == Event.blocked(id(1, 0), [0])
}

test "a crash keeps the steps that led to it" {
  trial = run_toy("[session a]\nget x; crash", [0, 0])
  expect trial.events == [Event.answered(id(0, 0), value("0"))]
  expect trial.ending == :broken([id(0, 1)], EngineError { message: "it crashed" })
}

test "a canceled trial has no result" {
  var engine = Toy.new(1)
  script = parse("[session a]\nsleep 3")
  expect tasks.limit_waits(1s, () => run(edit engine, script, [0], 5s)) is none
}

test "in any order, the engine gets each session's steps as they were written" {
  script = parse("{two_writers}\n[session c]\nadd x")
  for order in orders.up_to(280, script.step_counts()).next_batch(280) {
    var engine = Toy.new(3)
    trial = run(edit engine, script, order, 5s) else panic("nothing cancels it")
    expect engine.received.map(sent => sent.0) == order[..engine.received.size]
    expect (trial.ending is :finished(_)) == (engine.received.size == order.size)
    for at, session in script.sessions {
      own = engine.received.filter(sent => sent.0 == at).map(sent => sent.1)
      expect own == session.steps()[..own.size].map(step => step.sql)
    }
  }
}

test "a step is shown ahead of an earlier session's that it releases" {
  expect run_toy(two_writers, [1, 1, 1, 0, 0, 1, 0]).events[5..7]
    == [Event.answered(id(1, 3), done("COMMIT")), :answered(id(0, 1), done("UPDATE 1"))]
}

// The first time that it's asked, it says that the first session waits for the second.
type Flickering { toy: Toy, was_asked: Bool = false }

Flickering is Sessions {
  fn send(edit self, session: Size, sql: Str) { @toy.send(session, sql) }
  fn receive(edit self, patience: Duration) -> List<(Size, Reply)> { @toy.receive(patience) }
  fn tables(edit self) -> List<Table> { @toy.tables() }

  fn blockers(edit self) -> List<List<Size>> {
    var blockers = @toy.blockers()
    if not replace(edit @was_asked, true) { blockers[0].push(1) }
    blockers
  }
}

test "a wait that's only seen once doesn't make an order impossible" {
  var engine = Flickering { toy: Toy.new(2) }
  script = parse("[session a]\nsleep 1; get x\n[session b]\nadd x")
  expect run(edit engine, script, [0, 0, 1], 5s)?.ending is some(:finished(_))
}
