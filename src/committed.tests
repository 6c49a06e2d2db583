import ./toy { Toy, done, value }

test "what was rolled back, aborted or refused is left out, along with its reads" {
  sample = script.parse("""
    [session a]
    begin; get x; rollback;
    begin; add x; commit;
    oops;
    get x
    [session b]
    begin; oops; commit
    [session c]
    get x
    """)
  var engine = Toy.new(3)
  tried = trial.run(edit engine, sample, [1, 1, 1, 0, 0, 0, 0, 0, 2, 0, 0, 0], 5s)
    else panic("nothing cancels it")
  :finished(whole) = tried.ending else panic("nothing blocks")

  committed = Committed.of(sample, whole)
  expect committed.counts() == [2, 0, 1] and committed.script.step_counts() == [4, 0, 1]
  expect committed.has("a#2") and not committed.has("b") and not committed.has_failed_begin
  expect committed.outcome.replies[0]
    == [done("BEGIN"), done("UPDATE 1"), done("COMMIT"), value("1")]
  expect committed.outcome.tables == whole.tables
  expect committed.in_commit_order(tried.events) == [2, 0, 0]
  expect committed.serial([0, 2, 0])
    == Serial { names: ["a#2", "c", "a#4"], order: [0, 0, 0, 2, 0] }
}

test "a begin that failed is noticed" {
  whole = Outcome { replies: [[:error("42601", "typo"), done("COMMIT")]], tables: [] }
  expect Committed.of(script.parse("[session a]\nbegin now; commit"), whole).has_failed_begin
}
