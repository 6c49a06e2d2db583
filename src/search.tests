import ./findings { Category }
import ./script { parse }
import ./toy { ToyEngine }

const usual = Options { budget: 1000, serial_budget: 1000, jobs: 4, seed: 0 }
const mixed = "[session a]\nbegin; get x; add y; get x; commit\n[session b]\nadd y; add x"

fn counts(findings: Findings) -> Text {
  found = Category.all.filter(category => findings.count(category) > 0)
  found.map(category => "{findings.count(category)} {category.name}").join(", ")
}

// Of the 21 orders, b has both turns while a holds y in 3. In 6 others it adds y before
// a does, and adds x between a's reads.
test "each order is counted once, however the jobs take turns" {
  jobs = each(1, 3)
  findings =
    simulate(only: [], () => explore(ToyEngine {}, parse(mixed), Options { ..usual, jobs }))
  expect counts(findings) == "12 passed, 6 flagged, 3 impossible"
  expect findings.untried().is_zero() and findings.conclusion() is :flagged
}

test "replaying a finding's order gives the same trial and verdict" {
  for _, finding in explore(ToyEngine {}, parse(mixed), usual).by_ending {
    again = replay(ToyEngine {}, parse(mixed), usual, finding.first.order).by_ending.values()
    expect again == [findings.Finding { ..finding, orders: 1 }]
  }
}

test "orders beyond the budget are left untried" {
  findings = explore(ToyEngine {}, parse(mixed), Options { ..usual, budget: 5 })
  expect findings.tried == 5 and findings.untried().decimal() == "16"
}

test "the search goes on after a stuck trial, and stops at a crash" {
  stuck = explore(ToyEngine {}, parse("[session a]\nleak x\n[session b]\nadd x"), usual)
  expect counts(stuck) == "1 passed, 1 stuck"

  crashed = explore(ToyEngine {}, parse("[session a]\ncrash\n[session b]\nadd x"), Options {
    ..usual,
    jobs: 1,
  })

  expect counts(crashed) == "1 broken" and crashed.conclusion() is :failed
}

test "a canceled search calls nothing stuck, and doesn't pass" {
  sample = parse("[session a]\nsleep 1; get x\n[session b]\nadd x")
  findings = tasks.limit_waits(each(10ms, 1.5s, 3.5s), () => explore(ToyEngine {}, sample, Options {
    ..usual,
    jobs: 1,
  }))

  expect findings.count(:stuck) == 0 and findings.conclusion() is :inconclusive
}

test "a typo doesn't make a script pass" {
  findings =
    explore(ToyEngine {}, parse("[session a]\nbegin; gte x; commit\n[session b]\nadd x"), usual)
  expect findings.never_committed == ["a"] and findings.conclusion() is :inconclusive
}

type Key = x | y
type Keys = List<Key> where 1 <= it.size <= 3

// The model needs no engine. A reader has a place in a serial ordering unless it reads keys of the
// writer's both before and after the writer commits.
test "a reader beside a writer is flagged just when a model says so" (reads: Keys, writes: Keys) {
  set_time_limit(120s)
  gets = reads.map(key => "get {key.name}").join("; ")
  adds = writes.map(key => "add {key.name}").join("; ")
  sample = parse("[session r]\nbegin; {gets}; commit\n[session w]\nbegin; {adds}; commit")

  var expected = 0
  for order in orders.up_to(1000, sample.step_counts()).next_batch(1000) {
    commit_at = order.find_last_where(session => session == 1) else panic("w has steps")
    reads_before = order[..commit_at].count(session => session == 0) - 1
    var sides = Set<Bool>()
    for at, key in reads {
      if writes.has(key) { sides.add(at < reads_before) }
    }

    if sides.size == 2 { expected += 1 }
  }

  findings = explore(ToyEngine {}, sample, usual)
  expect findings.count(:flagged) == expected
    and findings.count(:passed) == findings.tried - expected
}
