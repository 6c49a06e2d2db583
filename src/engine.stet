// What the search needs of an engine: a trial that starts fresh and leaves nothing behind.
import tasks
import ./orders { Order }
import ./outcome { EngineError }
import ./script { Script }
import ./trial { Trial }

pub trait Engine {
  // Several tasks may call this at once.
  attempt(self, script: Script, order: Order) -> Attempt
}

// There's no trial if it couldn't be set up, or was canceled. `errors` has whatever went wrong in
// setting it up, running it or cleaning up after it.
pub data Attempt { trial: Trial? = none, errors: List<EngineError> = [] }

pub fn Attempt.of(take trial: Trial?) -> Attempt {
  errors: List<EngineError> = if trial?.ending is some(:broken(_, error)) { [error] } else { [] }
  Attempt { trial, errors }
}

// Tries up to `jobs` of the orders at a time. The first error cancels the rest.
pub fn attempt_all<E: Engine>(
  engine: E,
  script: Script,
  batch: [Order],
  jobs: Int,
) -> List<Attempt> {
  tasks.map(batch, max_tasks: jobs, order => {
    attempt = engine.attempt(script, order)
    if not attempt.errors.is_empty() { tasks.cancel_siblings() }
    attempt
  })
}
