// What a search has found: the distinct ways that trials ended, and how many orders led to each.
import big { Nat }
import ./committed { Committed }
import ./outcome { EngineError }
import ./script { Script }
import ./trial { Ending, Trial }
import ./verdict { Verdict }

pub type Findings {
  pub readonly total: Nat,
  pub readonly tried: Int = 0,
  pub readonly by_ending: Map<Ending, Finding> = Map(),
  pub readonly trials: ProofOnly<List<Trial>> = proof_only([]),
  pub errors: List<EngineError> = [],

  // A typo that aborts a transaction in every order would otherwise look like a clean pass.
  pub never_committed: List<Text> = [],
}
  // Each order that was tried is counted once.
  claim @tried == @by_ending.values().sum(finding => finding.orders)
  claim @tried == @trials.size and every trial in @trials { @by_ending.has(trial.ending) }
  claim every ending: Ending {
    (@by_ending.get(ending)?.orders else 0) == @trials.count(trial => trial.ending == ending)
  }

  // The trial that's shown for an ending is one that ended that way.
  claim every ending, finding in @by_ending {
    finding.first.ending == ending and @trials.has(finding.first)
  }

// The verdict only matters if the trial finished.
pub data Finding { first: Trial, orders: Size = 0, verdict: Verdict = :undecided(:stopped) }

pub type Category = passed | flagged | undecided | impossible | stuck | broken

pub table Conclusion | exit_code: u8 {
  passed             | 0
  flagged            | 1
  failed             | 2
  inconclusive       | 3
}

pub fn Finding.category(self) -> Category {
  claim (result is :passed) == (@first.ending is :finished(_) and @verdict is :passed(_))
  claim (result is :flagged) == (@first.ending is :finished(_) and @verdict is :flagged(_))
  claim (result is :impossible) == (@first.ending is :impossible(_))
  claim (result is :stuck) == (@first.ending is :stuck(_))
  claim (result is :broken) == (@first.ending is :broken(_, _))

  match (@first.ending, @verdict) {
    (:finished(_), :passed(_)) => :passed
    (:finished(_), :flagged(_)) => :flagged
    (:finished(_), :undecided(_)) => :undecided
    (:impossible(_), _) => :impossible
    (:stuck(_), _) => :stuck
    (:broken(_, _), _) => :broken
  }
}

pub fn Findings.new(take total: Nat) -> Findings { Findings { total } }

pub fn Findings.record(edit self, trial: Trial) {
  claim @tried == old @tried + 1 and @trials == old @trials + [trial]
  claim @by_ending.get(trial.ending)?.orders
    == ((old @by_ending).get(trial.ending)?.orders else 0) + 1

  // Recording a trial gives no verdict.
  claim every ending, finding in @by_ending {
    finding.verdict == ((old @by_ending).get(ending)?.verdict else :undecided(:stopped))
  }

  @by_ending.get_or_insert(trial.ending, Finding { first: trial }).orders += 1
  @tried += 1
  @trials = proof_only(@trials + [trial])
}

pub fn Findings.set_verdict(edit self, ending: Ending, take verdict: Verdict) {
  claim every other, finding in @by_ending {
    (old @by_ending).get(other) is some(was)
      and finding.verdict == if other == ending { verdict } else { was.verdict }
  }

  @by_ending[ending].verdict = verdict
}

// The trials that finished, and whose outcomes have no verdict yet.
pub fn Findings.unjudged(self) -> List<Trial> {
  @by_ending.filter_map((ending, finding) => {
    if ending is :finished(_) and finding.verdict is :undecided(:stopped) {
      finding.first
    } else {
      none
    }
  })
}

spec fn orders_in(found: [Finding], category: Category) -> Int {
  found.sum(finding => if finding.category() == category { finding.orders } else { 0 })
}

pub fn Findings.count(self, category: Category) -> Int {
  claim result == orders_in(@by_ending.values(), category)

  @by_ending.values()
    .sum(finding => if finding.category() == category { finding.orders } else { 0 })
}

pub fn Findings.untried(self) -> Nat {
  claim result.value() == @total.value() - @tried

  @total.checked_sub(Nat.from_u64(u64(@tried))) else panic("no order is tried twice")
}

// The summary accounts for every order: what `count` gives adds up to all that `untried` leaves.
pub proof fn counts_add_up(findings: Findings) {
  claim Category.all.sum(category => orders_in(findings.by_ending.values(), category))
    == findings.tried
}

// Notes the transactions that should commit, but didn't in any outcome.
pub fn Findings.check_commits(edit self, script: Script) {
  claim @total == old @total and @trials == old @trials and identical(@by_ending, old @by_ending)

  outcomes = @by_ending.filter_map((ending, _) => {
    if ending is :finished(outcome) { Committed.of(script, outcome) } else { none }
  })

  if outcomes.is_empty() { return }

  for session in script.sessions {
    for index, transaction in session.transactions {
      name = session.transaction_name(index)
      if transaction.is_meant_to_commit() and not outcomes.any(committed => committed.has(name)) {
        @never_committed.push(name)
      }
    }
  }
}

pub fn Findings.conclusion(self) -> Conclusion {
  claim (result is :flagged) == any _, finding in @by_ending { finding.category() is :flagged }

  // A green run has hidden nothing: every order was tried, and each that was possible passed.
  claim if result is :passed {
    @total.to_u64() is some(total)
      and total == @tried
      and @errors.is_empty()
      and every ending, finding in @by_ending {
        ending is :impossible(_) or (ending is :finished(_) and finding.verdict is :passed(_))
      }
  }

  // And such a run is green, unless nothing passed or a transaction never committed.
  claim (result is :passed)
    == (@total.value() == @tried
      and @errors.is_empty()
      and @never_committed.is_empty()
      and any _, finding in @by_ending { finding.category() is :passed }
      and every _, finding in @by_ending { finding.category() is :passed | :impossible })

  if @has(:flagged) { return :flagged }
  if @has(:broken) or not @errors.is_empty() { return :failed }

  has_gaps = @total.to_u64() != u64(@tried) or @has(:undecided) or @has(:stuck)
  if has_gaps or not @has(:passed) or not @never_committed.is_empty() {
    :inconclusive
  } else {
    :passed
  }
}

fn Findings.has(self, category: Category) -> Bool {
  @by_ending.any((_, finding) => finding.category() == category)
}
