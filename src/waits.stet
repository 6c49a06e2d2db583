// Decides, from who waits for whom, whether a trial may go on to its next step.

pub type Activity =
  | ready                // It's between steps.
  | finished             // All of its steps were answered.
  | running              // Its step has no answer yet, and no other session is holding it up.
  | waiting(List<Size>)  // Its step waits for a lock of these sessions.

spec fn has_no_chain(sessions: [Activity]) -> Bool {
  every activity in sessions {
    if activity is :waiting(blockers) {
      every blocker in blockers { sessions.get(blocker) is not some(:waiting(_)) }
    }
  }
}

// Whether nothing will change until another step is sent. Going on any sooner would make the
// outcome depend on timing. Only the engine can end a deadlock, or a wait for sessions that have no
// steps left, so it's given time for those too.
pub fn is_settled(sessions: [Activity]) -> Bool {
  // A step that's merely slow is never taken for one that's blocked.
  claim if result {
    every activity in sessions { activity is not :running }
  }

  // With no turn left to take, nothing is settled until every step has its answer.
  claim if not sessions.has(:ready) {
    result == every activity in sessions { activity is :finished }
  }

  // A step that waits only for sessions that aren't waiting never holds up the others.
  claim if sessions.has(:ready) and not sessions.has(:running) and has_no_chain(sessions) { result }

  if sessions.has(:running) { return false }
  if not sessions.has(:ready) { return sessions.all(activity => activity is :finished) }
  not has_deadlock(sessions)
}

// Frees each session that waits only for free ones, until no more can be. Any others wait on a
// cycle.
fn has_deadlock(sessions: [Activity]) -> Bool {
  claim if sessions.has(:ready) and has_no_chain(sessions) { not result }

  var is_free = List.filled(sessions.size, false)
  for round in 0..sessions.size {
    invariant if has_no_chain(sessions) {
      every at, own in sessions { is_free[at] or round < rounds_to_free(own) }
    }

    for session, activity in sessions {
      is_free[session] = if activity is :waiting(blockers) {
        blockers.all(blocker => is_free[blocker])
      } else {
        true
      }
    }
  }

  is_free.has(false)
}

spec fn rounds_to_free(activity: Activity) -> Int {
  if activity is :waiting(_) { 2 } else { 1 }
}

test is_settled {
  [:finished, :finished]                                => true
  [:ready, :running]                                    => false
  [:waiting([1]), :waiting([2]), :ready]                => true
  [:waiting([1]), :finished]                            => false
  [:waiting([1]), :waiting([2, 0]), :ready]             => false
  [:ready, :waiting([2]), :waiting([3]), :waiting([1])] => false
}
