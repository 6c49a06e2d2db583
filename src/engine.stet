// What the search needs of an engine: a trial that starts fresh and leaves nothing behind.
import tasks
import ./orders { Order }
import ./outcome { EngineError, Outcome }
import ./script { Script }
import ./trial { Trial }

pub trait Engine {
  // Several tasks may call this at once.
  attempt(self, script: Script, order: Order) -> Attempt
    claim if result.trial is some(trial) { trial.order == order }
}

// There's no trial if it couldn't be set up, or was canceled. `errors` has whatever went wrong in
// setting it up, running it or cleaning up after it.
pub data Attempt { trial: Trial? = none, errors: List<EngineError> = [] }

pub fn Attempt.of(take trial: Trial?) -> Attempt {
  errors: List<EngineError> = if trial?.ending is some(:broken(_, error)) { [error] } else { [] }
  Attempt { trial, errors }
}

// Tries up to `jobs` of the orders at a time. The first error cancels the rest.
pub fn attempt_all<E: Engine>(
  engine: E,
  script: Script,
  batch: [Order],
  jobs: Int,
) -> List<Attempt> {
  // Each result is the engine's answer for the order in the same place, whichever job was quicker.
  claim result.size == batch.size
  claim every at, attempt in result {
    if attempt.trial is some(trial) { trial.order == batch[at] }
  }

  claim every attempt in result {
    if attempt.trial is some(trial) { engine_ran(script, trial) }
  }

  tasks.map(batch, max_tasks: jobs, order => attempt_one(engine, script, order))
}

// Every trial is started through here, so that claims can say what the engine was asked.
fn attempt_one<E: Engine>(engine: E, script: Script, order: Order) -> Attempt {
  attempt = engine.attempt(script, order)
  if not attempt.errors.is_empty() { tasks.cancel_siblings() }
  attempt
}

// This trial is what the engine returned for its order of this script.
pub spec fn engine_ran(script: Script, trial: Trial) -> Bool {
  any attempt_one(_, asked, tried) returned answer {
    asked == script and tried == trial.order and answer.trial == trial
  }
}

// The engine ran this order of this script to its end, with this outcome.
pub spec fn engine_gave(script: Script, order: [Size], outcome: Outcome) -> Bool {
  any attempt_one(_, asked, tried) returned answer {
    asked == script
      and tried == order
      and answer.trial?.ending is some(:finished(given))
      and given == outcome
  }
}
