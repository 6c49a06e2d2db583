// Why the multinomial coefficient is the number of orders.
part of orders

// The orders whose last turn is one of the first `sessions` sessions', or else just the empty one.
spec fn listing(counts: [Int], sessions: Int) -> [List<Int>] {
  decreases (max(counts.sum(), 0), max(sessions, 0))

  if counts.sum() <= 0 { return [[]] }
  if not 0 < sessions <= counts.size { return [] }

  last = sessions - 1
  if counts[last] <= 0 { return listing(counts, last) }
  listing(counts, last)
    + listing(without_turn(counts, last), counts.size).map(start => start + [last])
}

spec fn without_turn(counts: [Int], session: Int) -> [Int] {
  require 0 <= session < counts.size

  counts.with_item_at(session, counts[session] - 1)
}

proof fn lists_only_orders(counts: [Int], sessions: Int) {
  require every count in counts { count >= 0 }
  decreases (max(counts.sum(), 0), max(sessions, 0))
  claim every order in listing(counts, sessions) {
    is_order(order, counts)
      and order.size == counts.sum()
      and (order.size == 0 or order[order.size - 1] < sessions)
  }

  claim listing(counts, sessions).all_distinct(order => order)

  if counts.sum() <= 0 or not 0 < sessions <= counts.size { return }
  last = sessions - 1
  lists_only_orders(counts, last)
  if counts[last] <= 0 { return }

  rest = without_turn(counts, last)
  starts = listing(rest, counts.size)
  lists_only_orders(rest, counts.size)
  prove every start in starts { is_order(start + [last], counts) }

  ends = starts.map(start => start + [last])

  prove ends.all_distinct(order => order)
}

proof fn lists_every_order(order: [Int], counts: [Int], sessions: Int) {
  require is_order(order, counts), 0 <= sessions <= counts.size
  require order.size == 0 or order[order.size - 1] < sessions
  decreases (order.size, sessions)
  claim order.size == counts.sum()
  claim listing(counts, sessions).has(order)

  if order.size == 0 { return }

  start = order[..order.size - 1]
  last = order[order.size - 1]
  if last < sessions - 1 {
    lists_every_order(order, counts, sessions - 1)
  } else {
    lists_every_order(start, without_turn(counts, last), counts.size)
  }
}

// To tell that no order is missing, it's enough to count them.
pub proof fn counting_is_enough(orders: [Order], counts: [Size]) {
  require are_distinct_orders(orders, counts)
  claim orders.size <= order_count(counts)
  claim if orders.size == order_count(counts) { has_every_order(orders, counts) }

  all = listing(counts, counts.size)
  prove every order in orders { all.has(order) } by {
    lists_every_order(order, counts, counts.size)
  }

  prove every order: Order {
    if is_order(order, counts) { all.has(order) }
  } by {
    lists_every_order(order, counts, counts.size)
  }

  pigeonhole(orders, order => order, all)
}

// It takes one order to show that they're short enough for a program to hold.
pub proof fn none_is_counted_in_vain(orders: [Order], counts: [Size]) {
  require are_distinct_orders(orders, counts)
  claim if has_every_order(orders, counts) and orders.size > 0 {
    order_count(counts) <= orders.size
  }

  lists_only_orders(counts, counts.size)
  if has_every_order(orders, counts) and orders.size > 0 {
    lists_every_order(orders[0], counts, counts.size)
    pigeonhole(listing(counts, counts.size), order => order, orders)
  }
}

spec fn factorial(n: Int) -> Int {
  claim result >= 1

  if n <= 0 { 1 } else { n * factorial(n - 1) }
}

// The product of their factorials.
spec fn factorials(counts: [Int]) -> Int {
  claim result >= 1

  last = counts.last() else return 1
  factorials(counts[..counts.size - 1]) * factorial(last)
}

proof fn factorials_without_turn(counts: [Int], session: Int) {
  require 0 <= session < counts.size, counts[session] > 0
  claim factorials(counts) == factorials(without_turn(counts, session)) * counts[session]

  last = counts.size - 1
  if session < last { factorials_without_turn(counts[..last], session) }
}

proof fn factorials_of_zeros(counts: [Int]) {
  require every count in counts { count == 0 }
  claim factorials(counts) == 1
}

proof fn listing_size(counts: [Int], sessions: Int) {
  require every count in counts { count >= 0 }, 0 <= sessions <= counts.size
  decreases (max(counts.sum(), 0), sessions)

  spec scaled = listing(counts, sessions).size * factorials(counts)
  claim if counts.sum() > 0 {
    scaled == factorial(counts.sum() - 1) * counts[..sessions].sum()
  }

  claim if sessions == counts.size { scaled == factorial(counts.sum()) }

  if counts.sum() <= 0 {
    factorials_of_zeros(counts)
  } else if sessions > 0 {
    last = sessions - 1
    listing_size(counts, last)
    if counts[last] > 0 {
      rest = without_turn(counts, last)
      listing_size(rest, counts.size)
      factorials_without_turn(counts, last)
    }
  }
}

proof fn with_idle_session(counts: [Int]) {
  require every count in counts { count >= 0 }
  claim order_count(counts + [0]) == order_count(counts)

  listing_size(counts, counts.size)
  listing_size(counts + [0], counts.size + 1)
  prove factorials(counts + [0]) == factorials(counts)
}

// This is the step that `total` takes.
proof fn with_one_more_turn(counts: [Int], turn: Int) {
  require every count in counts { count >= 0 }, turn >= 1
  claim order_count(counts + [turn])
    == order_count(counts + [turn - 1]) * (counts.sum() + turn) / turn

  listing_size(counts + [turn - 1], counts.size + 1)
  listing_size(counts + [turn], counts.size + 1)
  divisor = factorials(counts + [turn - 1])
  prove factorials(counts + [turn]) == divisor * turn
  prove factorial(counts.sum() + turn) == factorial(counts.sum() + turn - 1) * (counts.sum() + turn)
  prove order_count(counts + [turn]) * turn * divisor
    == order_count(counts + [turn - 1]) * (counts.sum() + turn) * divisor
  prove order_count(counts + [turn]) * turn
    == order_count(counts + [turn - 1]) * (counts.sum() + turn)
}
