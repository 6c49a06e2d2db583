// The ways to interleave sessions. Throughout, `counts` has each session's number of turns.
import big { Nat }
import random

part proofs/counting, proofs/sequence

// Whose turn it is at each point. An order names sessions and not steps, so it has no way to put a
// session's own steps out of sequence.
pub type Order = List<Size>

pub spec fn turns_in(order: [Int], session: Int) -> Int { order.count(turn => turn == session) }

// Each session has all of its turns, and there are no others.
pub spec fn is_order(order: [Int], counts: [Int]) -> Bool {
  every session in order { 0 <= session < counts.size }
    and every session, count in counts { turns_in(order, session) == count }
}

pub fn is_valid(order: Order, counts: [Size]) -> Bool {
  claim result == is_order(order, counts)

  order.all(session => session < counts.size)
    and every session, count in counts { order.count(turn => turn == session) == count }
}

// They're all orders, and no two are the same.
pub spec fn are_distinct_orders(orders: [Order], counts: [Size]) -> Bool {
  orders.all_distinct(order => order) and every order in orders { is_order(order, counts) }
}

pub spec fn has_every_order(orders: [Order], counts: [Size]) -> Bool {
  every order: Order {
    if is_order(order, counts) { orders.has(order) }
  }
}

// How many orders there are, as `counting_is_enough` and `none_is_counted_in_vain` show.
pub spec fn order_count(counts: [Int]) -> Int { listing(counts, counts.size).size }

// Four sessions of ten steps already have more orders than an Int can count.
pub fn total(counts: [Size]) -> Nat {
  claim result.value() == order_count(counts)

  var product = Nat.from_u64(1), placed = u64(0)
  for session, count in counts {
    spec earlier = counts[..session]

    invariant placed == earlier.sum() and product.value() == order_count(earlier)

    proof with_idle_session(earlier)
    for turn in 1..count + 1 {
      invariant placed == earlier.sum() + turn - 1
      invariant product.value() == order_count(earlier + [turn - 1])

      proof with_one_more_turn(earlier, turn)
      placed += 1
      division = product.mul(Nat.from_u64(placed)).div_rem(Nat.from_u64(u64(turn)))
        else panic("turns count from 1")
      product = division.quotient
      prove product.value() == order_count(earlier + [turn])
    }
  }

  product
}

// Gives orders one at a time, and never the same one twice.
pub type Orders {
  pub readonly remaining: Int,
  upcoming: Order?,
  method: Method,
  pub readonly counts: ProofOnly<List<Size>>,
  pub readonly drawn: ProofOnly<List<Order>> = proof_only([]),
}
  // Each order that's drawn gives every session all of its turns, and none is drawn twice.
  claim are_distinct_orders(@drawn, @counts)

  // They don't run out until every one has been drawn.
  claim if @upcoming is none { has_every_order(@drawn, @counts) }

  claim if @upcoming is some(next) {
    is_order(next, @counts) and @method.has_reached(next, @drawn, @counts)
  }

type Method = in_sequence | at_random(rng: random.Rng, given: Set<Order>)

spec fn Method.has_reached(self, next: Order, drawn: [Order], counts: [Size]) -> Bool {
  not drawn.has(next) and match self {
    :in_sequence => every order in drawn { precedes(order, next) } and every order: Order {
      if is_order(order, counts) and precedes(order, next) { drawn.has(order) }
    }
    :at_random(_, given) => every order in drawn { given.has(order) }
  }
}

// Gives every order if the budget allows. Otherwise it gives a random sample, because the first
// orders in sequence all begin by running whole sessions with nothing beside them.
pub fn up_to(budget: Int, counts: [Size], seed: Int = 0) -> Orders {
  claim result.remaining == budget and result.counts == counts and result.drawn.is_empty()

  first = first_order(counts)
  fits = total(counts).compare(Nat.from_u64(u64(budget))) <= 0
  method: Method = if fits { :in_sequence } else { :at_random(random.new(seed), Set()) }
  Orders { remaining: budget, upcoming: first, method, counts: proof_only(counts) }
}

fn first_order(counts: [Size]) -> Order {
  claim is_order(result, counts)
  claim every other: Order {
    if is_order(other, counts) { not precedes(other, result) }
  }

  var first = Order()
  for session, count in counts { first.grow_by(count, session) }

  prove every other: Order {
    if is_order(other, counts) { not precedes(other, first) }
  } by {
    orders_are_permutations(first, other, counts)
    rising_is_first(first, other)
  }

  first
}

pub fn Orders.has_more(self) -> Bool { @remaining > 0 and @upcoming is not none }

// Returns the next `size` orders, or as many as are left.
pub fn Orders.next_batch(edit self, size: Int) -> List<Order> {
  // The budget is never overspent, and only the last batch is short.
  claim result.size + @remaining == old @remaining and (result.is_empty() or @remaining >= 0)
  claim result.size >= size or not @has_more()
  claim @drawn == old @drawn + result and @counts == old @counts

  var batch = List<Order>()
  while batch.size < size and @remaining > 0 {
    var order = @upcoming.take() else break
    batch.push(order)
    @remaining -= 1
    if @method.advance(edit order, @drawn, @counts) { @upcoming = order }
    @drawn = proof_only(@drawn + [batch[batch.size - 1]])
  }

  batch
}

// Returns false if there are no more orders.
fn Method.advance(
  edit self,
  edit order: Order,
  drawn: ProofOnly<List<Order>>,
  counts: ProofOnly<List<Size>>,
) -> Bool {
  proved require is_order(order, counts) and @has_reached(order, drawn, counts)
  claim if result {
    is_order(order, counts) and @has_reached(order, drawn + [old order], counts)
  }

  claim if not result {
    every other: Order {
      if is_order(other, counts) { (drawn + [old order]).has(other) }
    }
  }

  spec last = order
  match edit self {
    :in_sequence => {
      has_next = next_permutation(edit order)
      prove every other: Order {
        if is_order(other, counts) {
          is_permutation(other, last)
            and (precedes(other, last) or other == last or precedes(last, other))
        }
      } by {
        orders_are_permutations(last, other, counts)
        one_precedes(other, last)
      }

      prove every other in drawn + [last] {
        if has_next { precedes(other, order) and other != order }
      } by {
        precedes_is_transitive(other, last, order)
      }

      has_next
    }
    :at_random(rng, given) => {
      given.add(order)

      // This ends, since there are more orders than the budget.
      while given.has(order) {
        invariant is_permutation(order, last)

        rng.shuffle(edit order)
      }

      true
    }
  }
}

// Moves to the next order in dictionary order, or returns false at the last.
fn next_permutation(edit order: Order) -> Bool {
  claim is_permutation(order, old order)
  claim if result { precedes(old order, order) }

  // None is skipped.
  claim every other: Order {
    if is_permutation(other, old order) and precedes(old order, other) {
      result and not precedes(other, order)
    }
  }

  spec before = order
  for tail in reverse 1..order.size {
    // The tail is already as late as it can be, so the turn before it has to change.
    invariant falls_from(order, tail - 1)

    if order[tail - 1] < order[tail] {
      var larger = order.size - 1
      while order[larger] <= order[tail - 1] { larger -= 1 }

      order.swap(tail - 1, larger)
      spec swapped = order
      order[tail..].reverse()
      proof reversed_tail(swapped, order, tail)
      prove is_permutation(order, before)
      proof step_precedes(before, order, tail - 1)
      prove every other: Order {
        if is_permutation(other, before) and precedes(before, other) { not precedes(other, order) }
      } by {
        none_between(before, order, other, tail - 1)
      }

      return true
    }
  }

  prove every other: Order {
    if is_permutation(other, before) { not precedes(before, other) }
  } by {
    falling_is_last(before, other)
  }

  false
}
