// Cuts a trial down to the transactions that committed, which are all that a verdict is about.
import ./orders { Order, is_order, turns_in }
import ./outcome { Outcome, Reply }
import ./script { Script, Session, Transaction }
import ./trial { Event }

part proofs/transactions

// In an *ordering* of these, a session's turn is a whole transaction and not a step.
pub type Committed {
  pub readonly script: Script,
  pub readonly outcome: Outcome,

  // The steps after a failed `begin` ran as transactions of their own, unlike what was written.
  pub readonly has_failed_begin: Bool,

  // More may have committed, in smaller transactions than the ones that were written.
  pub readonly may_end_inside_step: Bool,
  commits: List<List<Commit>>,
}
  claim @commits.size == @script.sessions.size
    and every at, session in @script.sessions { @commits[at].size == session.transactions.size }

type Commit { name: Text, last_step: Size }

// The number of steps that come before a session's transaction.
pub spec fn start_of(transactions: [Transaction], index: Int) -> Int {
  transactions[..min(max(index, 0), transactions.size)].sum(transaction => transaction.steps.size)
}

// The part of a session's replies that one of its transactions got.
pub spec fn replies_to(transactions: [Transaction], replies: [Reply], index: Int) -> [Reply] {
  (start, end) = (start_of(transactions, index), start_of(transactions, index + 1))
  if 0 <= start <= end <= replies.size { replies[start..end] } else { [] }
}

// Which of the first `count` committed: their last step succeeded, and not by rolling back.
pub spec fn committed_among(transactions: [Transaction], replies: [Reply], count: Int) -> [Int] {
  range_list(0, count).filter(index => {
    replies_to(transactions, replies, index).last() is some(:done(tag, _)) and tag != "ROLLBACK"
  })
}

// `kept` is just the transactions that committed, in their order, and `reads` just their replies.
pub spec fn is_committed_part(
  kept: [Transaction],
  reads: [Reply],
  transactions: [Transaction],
  replies: [Reply],
) -> Bool {
  indexes = committed_among(transactions, replies, transactions.size)
  kept.size == indexes.size
    and reads.size == start_of(kept, kept.size)
    and every at, index in indexes {
      transactions.get(index) == kept[at]
        and replies_to(kept, reads, at) == replies_to(transactions, replies, index)
    }
}

pub spec fn any_begin_failed(transactions: [Transaction], replies: [Reply], count: Int) -> Bool {
  any index in 0..count {
    replies_to(transactions, replies, index) is [:error(_, _), _, ..]
  }
}

pub fn Committed.of(script: Script, outcome: Outcome) -> Committed {
  claim result.script.setup == script.setup and result.outcome.tables == outcome.tables

  // Each session keeps just the transactions that committed, each with its own reads.
  claim result.script.sessions.size == script.sessions.size
    and result.outcome.replies.size == script.sessions.size
    and every at, session in script.sessions {
      is_committed_part(
        result.script.sessions[at].transactions,
        result.outcome.replies[at],
        session.transactions,
        outcome.replies[at],
      )
    }

  claim result.has_failed_begin == any at, session in script.sessions {
    any_begin_failed(session.transactions, outcome.replies[at], session.transactions.size)
  }

  claim result.may_end_inside_step == script.may_end_inside_step()

  parts =
    List.filled_by(script.sessions.size, at => Part.of(script.sessions[at], outcome.replies[at]))
  Committed {
    script: Script { setup: script.setup, sessions: parts.map(part => part.session) },
    outcome: Outcome { replies: parts.map(part => part.replies), tables: outcome.tables },
    has_failed_begin: parts.any(part => part.has_failed_begin),
    may_end_inside_step: script.may_end_inside_step(),
    commits: parts.map(part => part.commits),
  }
}

// What committed in one session.
type Part {
  session: Session,
  replies: List<Reply> = [],
  commits: List<Commit> = [],
  has_failed_begin: Bool = false,
}

fn Part.of(session: Session, replies: [Reply]) -> Part {
  spec all = session.transactions
  claim is_committed_part(result.session.transactions, result.replies, all, replies)
  claim result.has_failed_begin == any_begin_failed(all, replies, all.size)
  claim result.commits.size == result.session.transactions.size

  var part = Part { session: Session { name: session.name, transactions: [] } }, end = 0
  for index, transaction in session.transactions {
    spec kept = part.session.transactions
    spec indexes = committed_among(all, replies, index)

    invariant kept.size == indexes.size and part.commits.size == kept.size

    // Each transaction that's been kept has the replies that it had in the whole session.
    invariant every at, from in indexes {
      all.get(from) == kept[at]
        and replies_to(kept, part.replies, at) == replies_to(all, replies, from)
    }

    own = replies[end..end + transaction.steps.size]
    end += own.size
    prove end == start_of(all, index + 1) and own == replies_to(all, replies, index)
    if own is [:error(_, _), _, ..] { part.has_failed_begin = true }
    if not did_commit(own) { continue }

    proof with_transaction(part.session.transactions, part.replies, transaction, own)
    part.session.transactions.push(transaction)
    part.replies.extend(own)
    part.commits.push(Commit { name: session.transaction_name(index), last_step: end - 1 })
  }

  part
}

// After an error in a transaction, its `commit` succeeds, but with the tag ROLLBACK.
fn did_commit(replies: [Reply]) -> Bool { replies is [.., :done(tag, _)] and tag != "ROLLBACK" }

pub fn Committed.counts(self) -> List<Size> {
  @script.sessions.map(session => session.transactions.size)
}

pub fn Committed.has(self, name: Str) -> Bool {
  @commits.any(own => own.any(commit => commit.name == name))
}

pub fn Committed.in_commit_order(self, events: [Event]) -> Order {
  var ordering = Order()
  for event in events {
    if event is :answered(id, _)
        and @commits[id.session].any(commit => commit.last_step == id.step) {
      ordering.push(id.session)
    }
  }

  ordering
}

// The transactions of an ordering by name, and the order of steps that runs them one at a time.
pub data Serial { names: List<Text>, order: Order }

// Each turn of the ordering becomes a turn for every step of that session's next transaction.
pub spec fn serial_order(sessions: [Session], ordering: [Size]) -> [Size] {
  session = ordering.last() else return []
  earlier = ordering[..ordering.size - 1]
  steps = sessions.get(session)?.transactions.get(turns_in(earlier, session))?.steps else []
  serial_order(sessions, earlier) + steps.map(_ => session)
}

// No step is sent while another session is partway through a transaction.
pub spec fn is_one_at_a_time(sessions: [Session], order: [Size]) -> Bool {
  every at, turn in order {
    every other, session in sessions {
      other == turn or is_between(session.transactions, turns_in(order[..at], other))
    }
  }
}

pub spec fn is_between(transactions: [Transaction], steps_done: Int) -> Bool {
  any index in 0..=transactions.size { steps_done == start_of(transactions, index) }
}

pub fn Committed.serial(self, ordering: Order) -> Serial {
  spec sessions = @script.sessions
  claim result.order == serial_order(sessions, ordering)

  // The transactions never overlap, and no step of theirs is left out or sent twice.
  claim is_one_at_a_time(sessions, result.order)
  claim if is_order(ordering, @counts()) { is_order(result.order, @script.step_counts()) }

  var serial = Serial { names: [], order: [] }, taken = List.filled(@commits.size, 0)
  for turn, session in ordering {
    invariant taken.size == sessions.size
      and every at, count in taken { count == turns_in(ordering[..turn], at) }

    index = taken[session]
    taken[session] += 1
    serial.names.push(@commits[session][index].name)
    serial.order.grow_by(@script.sessions[session].transactions[index].steps.size, session)
  }

  proof runs_whole_transactions(sessions, ordering)

  serial
}
