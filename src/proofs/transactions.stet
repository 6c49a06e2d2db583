// Facts about where a session's transactions start and end among its steps.
part of committed

proof fn with_transaction(kept: [Transaction], reads: [Reply], added: Transaction, own: [Reply]) {
  require reads.size == start_of(kept, kept.size), own.size == added.steps.size
  claim start_of(kept + [added], kept.size + 1) == reads.size + own.size
  claim replies_to(kept + [added], reads + own, kept.size) == own
  claim every at in 0..kept.size {
    replies_to(kept + [added], reads + own, at) == replies_to(kept, reads, at)
  }

  prove every at in 0..=kept.size {
    start_of(kept + [added], at) == start_of(kept, at) and start_of(kept, at) <= reads.size
  }
}

proof fn runs_whole_transactions(sessions: [Session], ordering: [Size]) {
  spec order = serial_order(sessions, ordering)
  claim every turn in order { turn < sessions.size }
  claim every at, session in sessions {
    turns_in(order, at) == start_of(session.transactions, turns_in(ordering, at))
  }

  claim is_one_at_a_time(sessions, order)

  if ordering.size == 0 { return }
  earlier = ordering[..ordering.size - 1]
  last = ordering[ordering.size - 1]
  before = serial_order(sessions, earlier)
  whole = serial_order(sessions, ordering)
  runs_whole_transactions(sessions, earlier)
  prove before.is_prefix_of(whole) and every at in before.size..whole.size { whole[at] == last }
  prove every at, session in sessions {
    turns_in(whole, at) == start_of(session.transactions, turns_in(ordering, at))
  } by {
    orders.turns_after_run(before, whole, last, at)
    prove turns_in(ordering, at) == turns_in(earlier, at) + Int(at == last)
  }

  prove every at, session in sessions {
    is_between(session.transactions, turns_in(before, at))
  } by {
    starts_between(session.transactions, turns_in(earlier, at))
  }

  with_run(sessions, before, whole, last)
}

proof fn starts_between(transactions: [Transaction], index: Int) {
  claim is_between(transactions, start_of(transactions, index))

  prove start_of(transactions, index)
    == start_of(transactions, min(max(index, 0), transactions.size))
}

proof fn with_run(sessions: [Session], order: [Size], longer: [Size], last: Size) {
  require is_one_at_a_time(sessions, order)
  require every at, session in sessions { is_between(session.transactions, turns_in(order, at)) }
  require order.is_prefix_of(longer), every at in order.size..longer.size { longer[at] == last }
  claim is_one_at_a_time(sessions, longer)

  prove every at, turn in longer {
    every other, session in sessions {
      other == turn or is_between(session.transactions, turns_in(longer[..at], other))
    }
  } by {
    if at < order.size {
      prove longer[..at] == order[..at] and turn == order[at]
    } else {
      orders.turns_after_run(order, longer[..at], last, other)
    }
  }
}
