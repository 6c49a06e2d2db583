// Tries a script's orders, several at a time, and has each new outcome judged.
import big { Nat }
import tasks
import ./committed { Committed }
import ./engine { Attempt, Engine, attempt_all, engine_ran }
import ./findings { Findings }
import ./judge { Judge }
import ./orders { Order, are_distinct_orders, is_order, order_count }
import ./script { Script }
import ./trial { Trial }

part proofs/trials

// Results are recorded a batch at a time and in order, so a report doesn't depend on which job was
// quicker. Jobs only stand idle at the end of a batch.
const batch_size = 256

pub data Options { budget: Int, serial_budget: Int, jobs: Int, seed: Int }

spec fn orders_of(trials: [Trial]) -> [Order] { trials.map(trial => trial.order) }

pub fn explore<E: Engine>(engine: E, script: Script, options: Options) -> Findings {
  spec steps = script.step_counts()
  claim result.total.value() == order_count(steps)
  claim result.tried <= max(options.budget, 0) and result.tried <= result.total.value()

  // What's counted as tried was really run, and no order is counted twice.
  claim every trial in result.trials { engine_ran(script, trial) }
  claim are_distinct_orders(orders_of(result.trials), steps)

  // After a green run, there's no order left that could show a bug.
  claim if result.conclusion() is :passed {
    every order: Order {
      if is_order(order, steps) {
        any trial in result.trials {
          trial.order == order
            and result.by_ending.get(trial.ending) is some(finding)
            and finding.category() is :passed | :impossible
        }
      }
    }
  }

  counts = script.step_counts()
  var search = Search.new(script, options, orders.total(counts))
  var source = orders.up_to(options.budget, counts, options.seed)
  while source.has_more() and search.can_go_on() {
    spec trials = search.findings.trials

    invariant source.counts == counts and search.findings.total.value() == order_count(counts)
    invariant source.drawn.size + max(source.remaining, 0) <= max(options.budget, 0)
    invariant every trial in trials { engine_ran(script, trial) }
    invariant are_among(trials, source.drawn)

    spec earlier = source.drawn
    batch = source.next_batch(batch_size)
    attempts = attempt_all(engine, script, batch, search.jobs)
    proof with_batch(search.findings.trials, earlier, attempts, batch)
    search.record(attempts)
    search.judge_outcomes(engine, script)
  }

  proof tried_of_all(search.findings.trials, source.drawn, counts)
  if search.can_go_on() { search.findings.check_commits(script) }
  search.findings
}

pub fn replay<E: Engine>(engine: E, script: Script, options: Options, order: Order) -> Findings {
  claim result.total.value() == 1 and result.tried <= 1
  claim every trial in result.trials { trial.order == order and engine_ran(script, trial) }

  var search = Search.new(script, options, Nat.from_u64(1))
  search.record(attempt_all(engine, script, [order], search.jobs))
  search.judge_outcomes(engine, script)
  search.findings
}

type Search { findings: Findings, judge: Judge, jobs: Int }

fn Search.new(script: Script, options: Options, take total: Nat) -> Search {
  jobs = if waits_across_schemas(script) { 1 } else { options.jobs }
  Search { findings: Findings.new(total), judge: Judge.new(options.serial_budget, jobs), jobs }
}

// Advisory locks and deferrable transactions would make trials wait for each other.
fn waits_across_schemas(script: Script) -> Bool {
  steps = script.setup + script.sessions.flat_map(session => session.steps())
  steps.any(step => ["advisory", "deferrable"].any(word => step.sql.lower_ascii().contains(word)))
}

fn Search.can_go_on(self) -> Bool { @findings.errors.is_empty() and not tasks.is_canceled() }

fn Search.record(edit self, attempts: [Attempt]) {
  claim @findings.total == old @findings.total
  claim @findings.trials == old @findings.trials + trials_of(attempts)

  for at, attempt in attempts {
    invariant @findings.trials == old @findings.trials + trials_of(attempts[..at])

    if attempt.trial is some(trial) { @findings.record(trial) }
    for error in attempt.errors { @findings.errors.push_unique(error) }
  }
}

fn Search.judge_outcomes<E: Engine>(edit self, engine: E, script: Script) {
  claim @findings.total == old @findings.total and @findings.trials == old @findings.trials

  for trial in @findings.unjudged() {
    if not @can_go_on() { return }

    :finished(outcome) = trial.ending else panic("only finished trials are judged")
    committed = Committed.of(script, outcome)
    verdict = @judge.verdict(engine, committed, committed.in_commit_order(trial.events)) catch e {
      @findings.errors.extend(e.errors)
      return
    }

    @findings.set_verdict(trial.ending, verdict)
  }
}
