import ./toy { done }
import ./trial { StepId }

const first_step = StepId { session: 0, step: 0 }

fn ended(take ending: Ending, order: List<Size> = [0]) -> Trial {
  Trial { order, events: [], ending }
}

fn finished(tag: Str) -> Ending {
  :finished(outcome.Outcome { replies: [[done("BEGIN"), done(tag)]], tables: [] })
}

// Of two orders, the first has passed.
fn half_passed() -> Findings {
  var findings = Findings.new(Nat.from_u64(2))
  findings.record(ended(finished("ROLLBACK")))
  findings.set_verdict(finished("ROLLBACK"), :passed([]))
  findings
}

fn conclusion_with(ending: Ending, verdict: Verdict?) -> Conclusion {
  var findings = half_passed()
  findings.record(ended(ending))
  if verdict is some(given) { findings.set_verdict(ending, given) }
  findings.conclusion()
}

test conclusion_with {
  finished("COMMIT"), :passed([])                => :passed
  finished("COMMIT"), :flagged(1)                => :flagged
  finished("COMMIT"), none                       => :inconclusive
  :impossible(first_step), none                  => :passed
  :stuck([first_step]), none                     => :inconclusive
  :broken([], EngineError { message: "" }), none => :failed
}

test "an order that wasn't tried, or was impossible, isn't a pass" {
  var findings = half_passed()
  expect findings.untried().decimal() == "1" and findings.conclusion() is :inconclusive

  findings.record(ended(:impossible(first_step)))
  expect findings.untried().is_zero()
  expect findings.count(:passed) == 1 and findings.count(:impossible) == 1
}

test "orders with the same outcome share the first one's trial and verdict" {
  var findings = half_passed()
  findings.record(ended(finished("ROLLBACK"), [1]))
  expect findings.count(:passed) == 2 and findings.unjudged().is_empty()
  expect findings.by_ending.values() is [finding] and finding.first.order == [0]
}

test "a transaction that never commits is noted, unless it asks to roll back" {
  end = each("commit", "rollback")
  var findings = half_passed()
  findings.check_commits(script.parse("[session a]\nbegin; {end}"))
  expect findings.never_committed.has("a") == (end == "commit")
}
