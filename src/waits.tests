// A slow model: a chain of waits that's as long as there are sessions must have gone in a circle.
fn has_chain_from(sessions: [Activity], session: Size, length: Int) -> Bool {
  if length == 0 { return true }
  sessions[session] is :waiting(blockers)
    and blockers.any(blocker => has_chain_from(sessions, blocker, length - 1))
}

test "of all the ways that four sessions can wait beside a fifth, just the deadlocks are unsettled" {
  for graph in 0..1 << 16 {
    var sessions = List<Activity>()
    for session in 0..4 {
      var blockers = List<Size>()
      for other in 0..4 {
        // No session waits for itself, so that bit stands for the fifth.
        if ((graph >> (session * 4 + other)) & 1) == 1 {
          blockers.push(if other == session { 4 } else { other })
        }
      }

      sessions.push(if blockers.is_empty() { :finished } else { :waiting(blockers) })
    }

    sessions.push(:ready)
    expect is_settled(sessions)
      == every session in 0..4 { not has_chain_from(sessions, session, 5) }
  }
}
