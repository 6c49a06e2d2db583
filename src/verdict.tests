import ./toy { value }

fn seen(reply: Reply, final: Str) -> Outcome {
  Outcome { replies: [[reply]], tables: [outcome.Table { name: "t", rows: [[Text(final)]] }] }
}

fn twice(name: Str, read: Str, final: Str) -> SerialRun {
  SerialRun { names: [name], outcome: seen(value(read), final), repeat: seen(value(read), final) }
}

test "the reads and the final rows have to come from the same ordering" {
  runs = [twice("p", "1", "10"), twice("q", "2", "20")]
  expect decide(seen(value("2"), "20"), runs, true) == :passed(["q"])
  expect decide(seen(value("1"), "20"), runs, true) == :flagged(2)
}

test "a step that failed has read nothing" {
  expect decide(seen(:error("55P03", "locked"), "10"), [twice("p", "1", "10")], true)
    == :passed(["p"])
}

test "nothing is flagged on partial evidence" {
  observed = seen(value("3"), "30")
  run = twice("p", "1", "10")
  expect decide(observed, [run], false) == :undecided(:too_many)
  expect decide(observed, [SerialRun { ..run, outcome: none }], true) == :undecided(:unfinished)
  expect decide(observed, [SerialRun { ..run, repeat: observed }], true)
    == :undecided(:unrepeatable)
}
