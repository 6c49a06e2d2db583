import tasks
import ./replay
import ./toy { ToyEngine }
import ./script

fn judged(a: Str, b: Str, order: Str, budget: Int = 100, time: Duration = forever) -> Verdict {
  sample = script.parse("[session a]\n{a}\n[session b]\n{b}")
  tried = ToyEngine {}.attempt(sample, replay.parse(sample, order)).trial else panic("it runs")
  :finished(whole) = tried.ending else panic("it finishes")
  committed = Committed.of(sample, whole)
  likeliest = committed.in_commit_order(tried.events)
  var judge = Judge.new(budget, jobs: 2)
  tasks.limit_waits(time, () => judge.verdict(ToyEngine {}, committed, likeliest))
}

const reads_twice = "begin; get x; get x; commit"

test "a read that changes within a transaction is flagged" {
  expect judged(reads_twice, "add x", "a,a,b,a,a") == :flagged(2)
}

test "the ordering that matches needn't be the order of the commits" {
  expect judged(reads_twice, "add x", "a,a,a,b,a") == :passed(["a", "b"])
  expect judged(reads_twice, "add x", "a,b,a,a,a") == :passed(["b", "a"])
}

test "the reads of a transaction that didn't commit don't count" {
  expect judged("begin; get x; get x; rollback", "add x", "a,a,b,a,a") == :passed(["b"])
  expect judged("begin; get x; get x; oops; commit", "add x", "a,a,b,a,a,a") == :passed(["b"])
  expect judged("oops", "oops", "a,b") == :passed([])
}

test "a session's transactions may have others between them" {
  expect judged("get x; get x", "add x", "a,b,a") == :passed(["a#1", "b", "a#2"])
}

test "an outcome is undecided unless every ordering ran, and ran the same way twice" {
  expect judged(reads_twice, "add x", "a,a,b,a,a", budget: 1) == :undecided(:too_many)
  expect judged("now", "add x", "a,b") == :undecided(:unrepeatable)
  expect judged("begin; get x; get x; leak x; commit", "add x", "a,a,b,a,a,a")
    == :undecided(:unfinished)
}

test "a cancel gives no verdict" {
  expect judged(reads_twice, "add x", "a,a,b,a,a", time: each(1ms, 15ms, 25ms)) fails Stopped { .. }
}
