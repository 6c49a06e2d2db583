// Runs the one-at-a-time orderings that a verdict needs, on the same engine, and remembers them.
import ./committed { Committed, Serial }
import ./engine { Engine, attempt_all }
import ./orders { Order }
import ./outcome { EngineError, Outcome }
import ./verdict { SerialRun, Verdict }

pub type Judge { budget: Int, jobs: Int, known: Map<List<Text>, SerialRun> = Map() }

// There are no errors if the task was canceled.
pub data Stopped { errors: List<EngineError> }

// `budget` is the most orderings to go through for one outcome.
pub fn Judge.new(budget: Int, jobs: Int) -> Judge { Judge { budget, jobs } }

// `likeliest` is tried first. It usually settles the matter, however many orderings there are.
pub fn Judge.verdict<E: Engine>(
  edit self,
  engine: E,
  committed: Committed,
  likeliest: Order,
) -> Verdict {
  if committed.has_failed_begin { return :undecided(:failed_begin) }

  observed = committed.outcome
  quick = verdict.decide(observed, @runs(engine, committed, [likeliest]), is_complete: false)
  if quick is :passed(_) { return quick }

  var source = orders.up_to(@budget, committed.counts()), orderings = List<Order>()
  while source.has_more() {
    batch = source.next_batch(@jobs)
    partial = verdict.decide(observed, @runs(engine, committed, batch), is_complete: false)
    if partial is :passed(_) { return partial }
    orderings.append(batch)
  }

  // Repeating the runs catches a script that matches nothing only because it reads the clock.
  is_complete = orders.total(committed.counts()).to_u64() == u64(orderings.size)
  if is_complete { @repeat(engine, committed, orderings) }
  verdict.decide(observed, @runs(engine, committed, orderings), is_complete)
}

fn Judge.runs<E: Engine>(
  edit self,
  engine: E,
  committed: Committed,
  orderings: [Order],
) -> List<SerialRun> {
  serials = orderings.map(ordering => committed.serial(ordering))
  missing = serials.filter(serial => not @known.has(serial.names))
  for at, outcome in run_all(engine, committed, missing, @jobs) {
    @known[missing[at].names] = SerialRun { names: missing[at].names, outcome }
  }

  serials.map(serial => @known[serial.names])
}

fn Judge.repeat<E: Engine>(edit self, engine: E, committed: Committed, orderings: [Order]) {
  serials = orderings.map(ordering => committed.serial(ordering))
  missing = serials.filter(
    serial => @known[serial.names] is SerialRun { outcome: some(_), repeat: none, .. }
  )
  for at, outcome in run_all(engine, committed, missing, @jobs) {
    @known[missing[at].names].repeat = outcome
  }
}

fn run_all<E: Engine>(
  engine: E,
  committed: Committed,
  serials: [Serial],
  jobs: Int,
) -> List<Outcome?> {
  attempts = attempt_all(engine, committed.script, serials.map(serial => serial.order), jobs)
  var errors = List<EngineError>(), outcomes = List<Outcome?>()
  for at, attempt in attempts {
    for error in attempt.errors {
      message = "running {serials[at].names.join(", ")} one at a time: {error.message}"
      errors.push(EngineError { message })
    }

    trial = attempt.trial else continue
    outcomes.push(if trial.ending is :finished(outcome) { outcome } else { none })
  }

  if not errors.is_empty() or outcomes.size < serials.size { fail Stopped { errors } }
  outcomes
}
