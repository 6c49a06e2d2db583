// Tries a script's orders, several at a time, and has each new outcome judged.
import big { Nat }
import tasks
import ./committed { Committed }
import ./engine { Engine, attempt_all }
import ./findings { Findings }
import ./judge { Judge }
import ./orders { Order }
import ./script { Script }

// Results are recorded a batch at a time and in order, so a report doesn't depend on which job was
// quicker. Jobs only stand idle at the end of a batch.
const batch_size = 256

pub data Options { budget: Int, serial_budget: Int, jobs: Int, seed: Int }

pub fn explore<E: Engine>(engine: E, script: Script, options: Options) -> Findings {
  counts = script.step_counts()
  var search = Search.new(script, options, orders.total(counts))
  var source = orders.up_to(options.budget, counts, options.seed)
  while source.has_more() and search.can_go_on() {
    search.try_batch(engine, script, source.next_batch(batch_size))
  }

  if search.can_go_on() { search.findings.check_commits(script) }
  search.findings
}

pub fn replay<E: Engine>(engine: E, script: Script, options: Options, order: Order) -> Findings {
  var search = Search.new(script, options, Nat.from_u64(1))
  search.try_batch(engine, script, [order])
  search.findings
}

type Search { findings: Findings, judge: Judge, jobs: Int }

fn Search.new(script: Script, options: Options, take total: Nat) -> Search {
  jobs = if waits_across_schemas(script) { 1 } else { options.jobs }
  Search { findings: Findings.new(total), judge: Judge.new(options.serial_budget, jobs), jobs }
}

// Advisory locks and deferrable transactions would make trials wait for each other.
fn waits_across_schemas(script: Script) -> Bool {
  steps = script.setup + script.sessions.flat_map(session => session.steps())
  steps.any(step => ["advisory", "deferrable"].any(word => step.sql.lower_ascii().contains(word)))
}

fn Search.can_go_on(self) -> Bool { @findings.errors.is_empty() and not tasks.is_canceled() }

fn Search.try_batch<E: Engine>(edit self, engine: E, script: Script, batch: [Order]) {
  for attempt in attempt_all(engine, script, batch, @jobs) {
    if attempt.trial is some(trial) { @findings.record(trial) }
    for error in attempt.errors { @findings.errors.push_unique(error) }
  }

  for trial in @findings.unjudged() {
    if not @can_go_on() { return }

    :finished(outcome) = trial.ending else panic("only finished trials are judged")
    committed = Committed.of(script, outcome)
    verdict = @judge.verdict(engine, committed, committed.in_commit_order(trial.events)) catch e {
      @findings.errors.extend(e.errors)
      return
    }

    @findings.set_verdict(trial.ending, verdict)
  }
}
