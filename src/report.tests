import ./search
import ./toy { ToyEngine }

const options = search.Options { budget: 50, serial_budget: 50, jobs: 2, seed: 0 }

fn report_on(a: Str, b: Str) -> Text {
  sample = script.parse("[session a]\n{a}\n[session b]\n{b}")
  format(sample, search.explore(ToyEngine {}, sample, options))
}

test "a report has each outcome's verdict, steps and order, and then the counts" {
  text = report_on("begin; get x; get x; commit", "add x")
  expect text.starts_with("PASSED in 2 orders: the same as running a, then b\n")
  expect text.ends_with("""
    FLAGGED in 1 order: no one-at-a-time ordering of what committed gives this (2 tried)
      a        begin     BEGIN
      a        get x     (0)
      b        add x     UPDATE 1
      a        get x     (1)
      a        commit    COMMIT
      (final)  counters  (x, 1)
      --replay a,a,b,a,a

    5 orders, 3 distinct outcomes
      4  passed
      1  flagged
      0  undecided
      0  impossible
      0  stuck
      0  broken
      0  never tried
    result: flagged

    """)
}

test "impossible orders are only counted, unless one is replayed" {
  sample = script.parse("[session a]\nbegin; add x; commit\n[session b]\nadd x; get x")
  whole = format(sample, search.explore(ToyEngine {}, sample, options))
  expect whole.contains("1  impossible") and not whole.contains("IMPOSSIBLE")
  expect format(sample, search.replay(ToyEngine {}, sample, options, [0, 0, 1, 1, 0]))
    .starts_with("IMPOSSIBLE in 1 order")
}

test "a report says why a run proves less than it seems to" {
  expect report_on("oops", "add x")
    .ends_with("a didn't commit in any order, so it wasn't tested\nresult: inconclusive\n")
  expect report_on("get x;".repeat(8), "get x;".repeat(8)).contains("12,820  never tried")
  expect report_on("now", "add x").contains("UNDECIDED in 1 order: a one-at-a-time run gave other")
  expect report_on("leak x", "add x").contains("STUCK in 1 order")
  expect report_on("crash", "add x").starts_with("BROKEN in 1 order: it crashed")
}
