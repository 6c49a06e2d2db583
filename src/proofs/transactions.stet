// Facts about where a session's transactions start and end among its steps.
part of committed

proof fn with_transaction(kept: [Transaction], reads: [Reply], added: Transaction, own: [Reply]) {
  require reads.size == start_of(kept, kept.size), own.size == added.steps.size
  claim start_of(kept + [added], kept.size + 1) == reads.size + own.size
  claim replies_to(kept + [added], reads + own, kept.size) == own
  claim every at in 0..kept.size {
    replies_to(kept + [added], reads + own, at) == replies_to(kept, reads, at)
  }
}

proof fn runs_whole_transactions(sessions: [Session], ordering: [Size]) {
  spec order = serial_order(sessions, ordering)
  claim every turn in order { turn < sessions.size }
  claim every at, session in sessions {
    turns_in(order, at) == start_of(session.transactions, turns_in(ordering, at))
  }

  claim is_one_at_a_time(sessions, order)

  if ordering.size == 0 { return }
  earlier = ordering[..ordering.size - 1]
  last = ordering[ordering.size - 1]
  before = serial_order(sessions, earlier)
  whole = serial_order(sessions, ordering)
  runs_whole_transactions(sessions, earlier)

  prove every at, session in sessions {
    is_between(session.transactions, turns_in(before, at))
  } by {
    starts_between(session.transactions, turns_in(earlier, at))
  }

  with_run(sessions, before, whole, last)
}

proof fn starts_between(transactions: [Transaction], index: Int) {
  claim is_between(transactions, start_of(transactions, index))
}

proof fn with_run(sessions: [Session], order: [Size], longer: [Size], last: Size) {
  require is_one_at_a_time(sessions, order)
  require every at, session in sessions { is_between(session.transactions, turns_in(order, at)) }
  require order.is_prefix_of(longer), every at in order.size..longer.size { longer[at] == last }
  claim is_one_at_a_time(sessions, longer)
}
