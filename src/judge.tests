import tasks
import ./replay
import ./toy { ToyEngine }

// The sessions are named a, b, c and d.
fn verdict_on(edit judge: Judge, sessions: [Str], order: Str, time: Duration = forever) -> Verdict {
  var text = ""
  for at, steps in sessions { text.add("[session {"abcd"[at..at + 1]}]\n{steps}\n") }
  sample = script.parse(text)
  tried = ToyEngine {}.attempt(sample, replay.parse(sample, order)).trial else panic("it runs")
  :finished(whole) = tried.ending else panic("it finishes")
  committed = Committed.of(sample, whole)
  likeliest = committed.in_commit_order(tried.events)
  tasks.limit_waits(time, () => judge.verdict(ToyEngine {}, committed, likeliest))
}

fn judged(a: Str, b: Str, order: Str, budget: Int = 100, time: Duration = forever) -> Verdict {
  var judge = Judge.new(budget, jobs: 2)
  verdict_on(edit judge, [a, b], order, time)
}

const reads_twice = "begin; get x; get x; commit"

test "a read that changes within a transaction is flagged" {
  expect judged(reads_twice, "add x", "a,a,b,a,a") == :flagged(2)
}

test "the ordering that matches needn't be the order of the commits" {
  expect judged(reads_twice, "add x", "a,a,a,b,a") == :passed(["a", "b"])
  expect judged(reads_twice, "add x", "a,b,a,a,a") == :passed(["b", "a"])
}

test "the reads of a transaction that didn't commit don't count" {
  expect judged("begin; get x; get x; rollback", "add x", "a,a,b,a,a") == :passed(["b"])
  expect judged("begin; get x; get x; oops; commit", "add x", "a,a,b,a,a,a") == :passed(["b"])
  expect judged("oops", "oops", "a,b") == :passed([])
}

test "a session's transactions may have others between them" {
  expect judged("get x; get x", "add x", "a,b,a") == :passed(["a#1", "b", "a#2"])
}

test "an outcome is undecided unless every ordering ran, and ran the same way twice" {
  expect judged(reads_twice, "add x", "a,a,b,a,a", budget: 1) == :undecided(:too_many)
  expect judged("now", "add x", "a,b") == :undecided(:unrepeatable)
  expect judged("begin; get x; get x; leak x; commit", "add x", "a,a,b,a,a,a")
    == :undecided(:unfinished)
}

test "a cancel gives no verdict" {
  expect judged(reads_twice, "add x", "a,a,b,a,a", time: each(1ms, 15ms, 25ms)) fails Stopped { .. }
}

// Each reads a counter that another adds to. If all of them read 0, each has to precede the next.
const ring: [Str] = [
  "begin; get x; add y; commit",
  "begin; get y; add z; commit",
  "begin; get z; add x; commit",
]

const in_rounds = "a,b,c,a,b,c,a,b,c,a,b,c"

test "an anomaly that takes three transactions is flagged, and no two of them are" {
  var judge = Judge.new(100, jobs: each(1, 4, 6, 7))
  expect verdict_on(edit judge, ring, in_rounds) == :flagged(6)

  left_out = each(0..3)
  rolled_back = ring[left_out].replace("commit", "rollback")
  var sessions = copy ring, fresh = Judge.new(100, jobs: 2)
  sessions[left_out] = rolled_back
  explanations: [List<Text>] = [["c", "b"], ["a", "c"], ["b", "a"]]
  expect verdict_on(edit fresh, sessions, in_rounds) == :passed(explanations[left_out])
}

test "a budget of exactly the number of orderings is enough to flag, and one less isn't" {
  budget = each(5, 6, 7)
  var judge = Judge.new(budget, jobs: each(1, 4, 6))
  expect verdict_on(edit judge, ring, in_rounds)
    == if budget < 6 { Verdict.undecided(:too_many) } else { :flagged(6) }
}

// They commit as a, b, c, d. But each misses what the one before it added, so it has to precede it.
test "an outcome passes if only the last of 24 orderings explains it" {
  chain: [Str] = [
    "begin; get v; add w; commit",
    "begin; get w; add x; commit",
    "begin; get x; add y; commit",
    "begin; get y; add z; commit",
  ]

  var judge = Judge.new(each(24, 100), jobs: each(1, 5, 23, 24))
  expect verdict_on(edit judge, chain, "a,b,c,d,a,b,c,d,a,b,c,d,a,b,c,d")
    == :passed(["d", "c", "b", "a"])
}

test "runs that are remembered give the verdicts that new ones would, and take no time" {
  var judge = Judge.new(6, jobs: 2)
  expect verdict_on(edit judge, ring, in_rounds) == :flagged(6)

  // No trial can finish in 1ms.
  expect verdict_on(edit judge, ring, "b,b,b,b,a,a,a,a,c,c,c,c", 1ms) == :passed(["b", "a", "c"])
  expect verdict_on(edit judge, ring, "a,a,a,a,b,c,b,c,b,c,b,c", 1ms) == :passed(["a", "c", "b"])
  expect verdict_on(edit judge, ring, in_rounds, 1ms) == :flagged(6)
}

test "a run isn't used for other transactions that have the same names" {
  var judge = Judge.new(100, jobs: 2)
  expect verdict_on(edit judge, ["get x", "add x"], "a,b") == :passed(["a", "b"])
  expect verdict_on(edit judge, ["add y", "get y"], "a,b") == :passed(["a", "b"])
}

test "a run that's shared is shown with the names of the outcome's own transactions" {
  var judge = Judge.new(100, jobs: 2)
  expect verdict_on(edit judge, ["get x; oops"], "a,a") == :passed(["a#1"])
  expect verdict_on(edit judge, ["oops; get x"], "a,a", 1ms) == :passed(["a#2"])
}

test "the order of the commits is tried first, however many orderings the budget leaves out" {
  counter = "add x; get x;".repeat(4)
  expect judged(counter, counter, "b,b,a,a,".repeat(4).trim_suffix(","), budget: 1) is :passed(_)
}

test "no more orderings are run once one has explained the outcome" {
  var judge = Judge.new(100, jobs: 1)
  sessions: [Str] = [reads_twice, "add x", "get y"]
  expect verdict_on(edit judge, sessions, "a,a,a,b,c,a") == :passed(["a", "b", "c"])
  expect judge.known.values().sum(runs => runs.size) == 2
}
