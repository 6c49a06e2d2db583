// Why a search tries no order twice, though an error or a cancel can leave gaps in a batch.
part of search

spec fn trials_of(attempts: [Attempt]) -> [Trial] {
  claim result.size <= attempts.size
  claim every trial in result {
    any attempt in attempts { attempt.trial == trial }
  }

  last = attempts.last() else return []
  trials_of(attempts[..attempts.size - 1]) + if last.trial is some(trial) { [trial] } else { [] }
}

// Each trial is of a different one of the orders.
spec fn are_among(trials: [Trial], drawn: [Order]) -> Bool {
  trials.size <= drawn.size
    and trials.all_distinct(trial => trial.order)
    and every trial in trials { drawn.has(trial.order) }
}

proof fn with_batch(trials: [Trial], drawn: [Order], attempts: [Attempt], batch: [Order]) {
  require are_among(trials, drawn), (drawn + batch).all_distinct(order => order)
  require attempts.size == batch.size
  require every at, attempt in attempts {
    if attempt.trial is some(trial) { trial.order == batch[at] }
  }

  claim are_among(trials + trials_of(attempts), drawn + batch)

  if batch.size == 0 { return }
  last = batch.size - 1
  with_batch(trials, drawn, attempts[..last], batch[..last])
}

proof fn tried_of_all(trials: [Trial], drawn: [Order], counts: [Size]) {
  require are_distinct_orders(drawn, counts), are_among(trials, drawn)
  claim are_distinct_orders(orders_of(trials), counts) and trials.size <= order_count(counts)
  claim if trials.size == order_count(counts) {
    every order: Order {
      if is_order(order, counts) {
        any trial in trials { trial.order == order }
      }
    }
  }

  orders.counting_is_enough(orders_of(trials), counts)
}

proof fn all_support_lasts(
  earlier: Judge,
  later: Judge,
  script: Script,
  by_ending: Map<Ending, Finding>,
) {
  require later.extends(earlier), are_supported(earlier, script, by_ending)
  claim are_supported(later, script, by_ending)

  prove every _, finding in by_ending {
    every committed: Committed {
      if earlier.supports(committed, finding.verdict) { later.supports(committed, finding.verdict) }
    }
  }
}
