// Decides, from who waits for whom, whether a trial may go on to its next step.

pub type Activity =
  | ready                // It's between steps.
  | finished             // All of its steps were answered.
  | running              // Its step has no answer yet, and no other session is holding it up.
  | waiting(List<Size>)  // Its step waits for a lock of these sessions.

// Whether nothing will change until another step is sent. Going on any sooner would make the
// outcome depend on timing. Only the engine can end a deadlock, or a wait for sessions that have no
// steps left, so it's given time for those too.
pub fn is_settled(sessions: [Activity]) -> Bool {
  // A step that's merely slow is never taken for one that's blocked.
  claim if result {
    every activity in sessions { activity is not :running }
  }

  if sessions.has(:running) { return false }
  if not sessions.has(:ready) { return sessions.all(activity => activity is :finished) }
  not has_deadlock(sessions)
}

// Frees each session that waits only for free ones, until no more can be. Any others wait on a
// cycle.
fn has_deadlock(sessions: [Activity]) -> Bool {
  var is_free = List.filled(sessions.size, false)
  for _ in sessions {
    for session, activity in sessions {
      is_free[session] = if activity is :waiting(blockers) {
        blockers.all(blocker => is_free[blocker])
      } else {
        true
      }
    }
  }

  is_free.has(false)
}

test is_settled {
  [:finished, :finished]                                => true
  [:ready, :running]                                    => false
  [:waiting([1]), :waiting([2]), :ready]                => true
  [:waiting([1]), :finished]                            => false
  [:waiting([1]), :waiting([2, 0]), :ready]             => false
  [:ready, :waiting([2]), :waiting([3]), :waiting([1])] => false
}
