// Tries a script's orders, several at a time, and has each new outcome judged.
import big { Nat }
import tasks
import ./committed { Committed, serial_order }
import ./engine { Attempt, Engine, attempt_all, engine_ran }
import ./findings { Finding, Findings }
import ./judge { Judge }
import ./orders { Order, are_distinct_orders, is_order, order_count }
import ./reach
import ./script { Script }
import ./trial { Ending, Trial }
import ./verdict { Verdict, same_reads_and_rows }

part proofs/trials

// Results are recorded a batch at a time and in order, so a report doesn't depend on which job was
// quicker. Jobs only stand idle at the end of a batch.
const batch_size = 256

pub data Options { budget: Int, serial_budget: Int, jobs: Int, seed: Int }

spec fn orders_of(trials: [Trial]) -> [Order] { trials.map(trial => trial.order) }

// The engine ran this ordering of what committed, and `matches` says whether that gave the same
// reads and final rows.
spec fn was_compared(committed: Committed, ordering: Order, matches: Bool) -> Bool {
  any engine.attempt_one(_, asked, tried) returned answer {
    asked == committed.script
      and tried == serial_order(committed.script.sessions, ordering)
      and answer.trial?.ending is some(:finished(serial))
      and same_reads_and_rows(serial, committed.outcome) == matches
  }
}

// The spec's rule, in terms of what the engine really did.
spec fn is_right(committed: Committed, given: Verdict) -> Bool {
  counts = committed.script.sessions.map(session => session.transactions.size)
  (given is not :flagged(_) or every ordering: Order {
    if is_order(ordering, counts) { was_compared(committed, ordering, false) }
  })
    and (given is not :flagged(_) or not committed.may_end_inside_step)
    and (given is not :passed(_) or any ordering: Order {
      is_order(ordering, counts) and was_compared(committed, ordering, true)
    })
}

pub fn explore<E: Engine>(engine: E, script: Script, options: Options) -> Findings {
  spec steps = script.step_counts()
  claim result.total.value() == order_count(steps)
  claim result.tried <= max(options.budget, 0) and result.tried <= result.total.value()

  // What's counted as tried was really run, and no order is counted twice.
  claim every trial in result.trials { engine_ran(script, trial) }
  claim are_distinct_orders(orders_of(result.trials), steps)

  claim every ending, finding in result.by_ending {
    if ending is :finished(outcome) and Committed.of(script, outcome) returns committed {
      is_right(committed, finding.verdict)
    }
  }

  // After a green run, there's no order left that could show a bug.
  claim if result.conclusion() is :passed {
    every order: Order {
      if is_order(order, steps) {
        any trial in result.trials {
          trial.order == order
            and result.by_ending.get(trial.ending) is some(finding)
            and finding.category() is :passed | :impossible
        }
      }
    }
  }

  counts = script.step_counts()
  var search = Search.new(script, options, orders.total(counts))
  var source = orders.up_to(options.budget, counts, options.seed)
  while source.has_more() and search.can_go_on() {
    // The trials so far are of distinct orders, and the judge has nothing that it made up.
    invariant are_among(search.findings.trials, source.drawn)
    invariant search.judge.has_only_real_runs()

    spec earlier = source.drawn
    batch = source.next_batch(batch_size)
    attempts = attempt_all(engine, script, batch, search.jobs)
    proof with_batch(search.findings.trials, earlier, attempts, batch)
    search.record(attempts)
    search.judge_outcomes(engine)
  }

  prove every committed: Committed {
    every given: Verdict {
      if search.judge.supports(committed, given) { is_right(committed, given) }
    }
  }

  proof tried_of_all(search.findings.trials, source.drawn, counts)
  if search.can_go_on() { search.findings.check_commits(script) }
  search.findings
}

pub fn replay<E: Engine>(engine: E, script: Script, options: Options, order: Order) -> Findings {
  claim result.total.value() == 1 and result.tried <= 1
  claim every trial in result.trials { trial.order == order and engine_ran(script, trial) }
  claim every ending, finding in result.by_ending {
    if ending is :finished(outcome) and Committed.of(script, outcome) returns committed {
      is_right(committed, finding.verdict)
    }
  }

  var search = Search.new(script, options, Nat.from_u64(1))
  search.record(attempt_all(engine, script, [order], search.jobs))
  search.judge_outcomes(engine)
  prove search.judge.has_only_real_runs()
  prove every committed: Committed {
    every given: Verdict {
      if search.judge.supports(committed, given) { is_right(committed, given) }
    }
  }

  search.findings
}

type Search { script: Script, findings: Findings, judge: Judge, jobs: Int }
  // Each verdict is about the transactions that committed in its own outcome.
  claim are_supported(@judge, @script, @findings.by_ending)

spec fn are_supported(judge: Judge, script: Script, by_ending: Map<Ending, Finding>) -> Bool {
  opaque
  every ending, finding in by_ending {
    if ending is :finished(outcome) and Committed.of(script, outcome) returns committed {
      judge.supports(committed, finding.verdict)
    }
  }
}

fn Search.new(script: Script, options: Options, take total: Nat) -> Search {
  jobs = if reach.shares_the_database(script) { 1 } else { options.jobs }
  Search {
    script,
    findings: Findings.new(total),
    judge: Judge.new(options.serial_budget, jobs),
    jobs,
  }
}

fn Search.can_go_on(self) -> Bool { @findings.errors.is_empty() and not tasks.is_canceled() }

fn Search.record(edit self, attempts: [Attempt]) {
  claim @findings.total == old @findings.total
  claim @findings.trials == old @findings.trials + trials_of(attempts)

  for at, attempt in attempts {
    invariant @findings.trials == old @findings.trials + trials_of(attempts[..at])

    if attempt.trial is some(trial) { @findings.record(trial) }
    for error in attempt.errors { @findings.errors.push_unique(error) }
  }
}

fn Search.judge_outcomes<E: Engine>(edit self, engine: E) {
  claim @findings.total == old @findings.total and @findings.trials == old @findings.trials
  claim @script == old @script
  claim @judge.follows_from(old @judge)

  for trial in @findings.unjudged() {
    if not @can_go_on() { return }
    @judge_outcome(engine, trial)
  }
}

fn Search.judge_outcome<E: Engine>(edit self, engine: E, trial: Trial) {
  claim @findings.total == old @findings.total and @findings.trials == old @findings.trials
  claim @script == old @script
  claim @judge.follows_from(old @judge)

  :finished(outcome) = trial.ending else panic("only finished trials are judged")
  committed = Committed.of(@script, outcome)
  verdict = @judge.verdict(engine, committed, committed.in_commit_order(trial.events)) catch e {
    @findings.errors.extend(e.errors)
    return
  }

  proof all_support_lasts(old @judge, @judge, @script, @findings.by_ending)
  @findings.set_verdict(trial.ending, verdict)
}
