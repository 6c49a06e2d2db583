// What a search has found: the distinct ways that trials ended, and how many orders led to each.
import big { Nat }
import ./committed { Committed }
import ./outcome { EngineError }
import ./script { Script }
import ./trial { Ending, Trial }
import ./verdict { Verdict }

pub type Findings {
  pub readonly total: Nat,
  pub readonly tried: Int = 0,
  pub readonly by_ending: Map<Ending, Finding> = Map(),
  pub errors: List<EngineError> = [],

  // A typo that aborts a transaction in every order would otherwise look like a clean pass.
  pub never_committed: List<Text> = [],
}
  // Each order that was tried is counted once.
  claim @tried == @by_ending.values().sum(finding => finding.orders)

  // The trial that's shown for an ending is one that ended that way.
  claim every ending, finding in @by_ending { finding.first.ending == ending }

// The verdict only matters if the trial finished.
pub data Finding { first: Trial, orders: Size = 0, verdict: Verdict = :undecided(:stopped) }

pub type Category = passed | flagged | undecided | impossible | stuck | broken

pub table Conclusion | exit_code: u8 {
  passed             | 0
  flagged            | 1
  failed             | 2
  inconclusive       | 3
}

pub fn Finding.category(self) -> Category {
  claim (result is :passed) == (@first.ending is :finished(_) and @verdict is :passed(_))
  claim (result is :flagged) == (@first.ending is :finished(_) and @verdict is :flagged(_))

  match (@first.ending, @verdict) {
    (:finished(_), :passed(_)) => :passed
    (:finished(_), :flagged(_)) => :flagged
    (:finished(_), :undecided(_)) => :undecided
    (:impossible(_), _) => :impossible
    (:stuck(_), _) => :stuck
    (:broken(_, _), _) => :broken
  }
}

pub fn Findings.new(take total: Nat) -> Findings { Findings { total } }

pub fn Findings.record(edit self, trial: Trial) {
  claim @tried == old @tried + 1
  claim @by_ending.get(trial.ending)?.orders
    == ((old @by_ending).get(trial.ending)?.orders else 0) + 1

  @by_ending.get_or_insert(trial.ending, Finding { first: trial }).orders += 1
  @tried += 1
}

pub fn Findings.set_verdict(edit self, ending: Ending, take verdict: Verdict) {
  @by_ending[ending].verdict = verdict
}

// The trials that finished, and whose outcomes have no verdict yet.
pub fn Findings.unjudged(self) -> List<Trial> {
  @by_ending.filter_map((ending, finding) => {
    if ending is :finished(_) and finding.verdict is :undecided(:stopped) {
      finding.first
    } else {
      none
    }
  })
}

pub fn Findings.count(self, category: Category) -> Int {
  @by_ending.values()
    .sum(finding => if finding.category() == category { finding.orders } else { 0 })
}

pub fn Findings.untried(self) -> Nat {
  @total.checked_sub(Nat.from_u64(u64(@tried))) else panic("no order is tried twice")
}

// Notes the transactions that should commit, but didn't in any outcome.
pub fn Findings.check_commits(edit self, script: Script) {
  outcomes = @by_ending.filter_map((ending, _) => {
    if ending is :finished(outcome) { Committed.of(script, outcome) } else { none }
  })

  if outcomes.is_empty() { return }

  for session in script.sessions {
    for index, transaction in session.transactions {
      name = session.transaction_name(index)
      if transaction.is_meant_to_commit() and not outcomes.any(committed => committed.has(name)) {
        @never_committed.push(name)
      }
    }
  }
}

pub fn Findings.conclusion(self) -> Conclusion {
  claim (result is :flagged) == any _, finding in @by_ending { finding.category() is :flagged }

  // A green run has hidden nothing: every order was tried, and each that was possible passed.
  claim if result is :passed {
    @total.to_u64() is some(total)
      and total == @tried
      and @errors.is_empty()
      and every ending, finding in @by_ending {
        ending is :impossible(_) or (ending is :finished(_) and finding.verdict is :passed(_))
      }
  }

  if @has(:flagged) { return :flagged }
  if @has(:broken) or not @errors.is_empty() { return :failed }

  has_gaps = @total.to_u64() != u64(@tried) or @has(:undecided) or @has(:stuck)
  if has_gaps or not @has(:passed) or not @never_committed.is_empty() {
    :inconclusive
  } else {
    :passed
  }
}

fn Findings.has(self, category: Category) -> Bool {
  @by_ending.any((_, finding) => finding.category() == category)
}
