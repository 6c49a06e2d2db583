// Cuts a trial down to the transactions that committed, which are all that a verdict is about.
import ./orders { Order }
import ./outcome { Outcome, Reply }
import ./script { Script, Session }
import ./trial { Event, StepId }

// In an *ordering* of these, a session's turn is a whole transaction and not a step.
pub type Committed {
  pub readonly script: Script,
  pub readonly outcome: Outcome,

  // The steps after a failed `begin` ran as transactions of their own, unlike what was written.
  pub readonly has_failed_begin: Bool,
  commits: List<List<Commit>>,
}

type Commit { name: Text, last_step: StepId }

pub fn Committed.of(script: Script, outcome: Outcome) -> Committed {
  var sessions = List<Session>(), replies = List<List<Reply>>(), commits = List<List<Commit>>()
  var has_failed_begin = false
  for at, session in script.sessions {
    sessions.push(Session { name: session.name, transactions: [] })
    replies.push([])
    commits.push([])

    var end = 0
    for index, transaction in session.transactions {
      own = outcome.replies[at][end..end + transaction.steps.size]
      end += own.size
      if own is [:error(_, _), _, ..] { has_failed_begin = true }
      if not did_commit(own) { continue }

      sessions[at].transactions.push(transaction)
      replies[at].extend(own)
      last_step = StepId { session: at, step: end - 1 }
      commits[at].push(Commit { name: session.transaction_name(index), last_step })
    }
  }

  Committed {
    script: Script { setup: script.setup, sessions },
    outcome: Outcome { replies, tables: outcome.tables },
    has_failed_begin,
    commits,
  }
}

// After an error in a transaction, its `commit` succeeds, but with the tag ROLLBACK.
fn did_commit(replies: [Reply]) -> Bool { replies is [.., :done(tag, _)] and tag != "ROLLBACK" }

pub fn Committed.counts(self) -> List<Size> { @commits.map(own => own.size) }

pub fn Committed.has(self, name: Str) -> Bool {
  @commits.any(own => own.any(commit => commit.name == name))
}

pub fn Committed.in_commit_order(self, events: [Event]) -> Order {
  var ordering = Order()
  for event in events {
    if event is :answered(id, _) and @commits[id.session].any(commit => commit.last_step == id) {
      ordering.push(id.session)
    }
  }

  ordering
}

// The transactions of an ordering by name, and the order of steps that runs them one at a time.
pub data Serial { names: List<Text>, order: Order }

pub fn Committed.serial(self, ordering: Order) -> Serial {
  var serial = Serial { names: [], order: [] }, taken = List.filled(@commits.size, 0)
  for session in ordering {
    index = taken[session]
    taken[session] += 1
    serial.names.push(@commits[session][index].name)
    serial.order.grow_by(@script.sessions[session].transactions[index].steps.size, session)
  }

  serial
}
