// The ways to interleave sessions. Throughout, `counts` has each session's number of turns.
import big { Nat }
import random

// Whose turn it is at each point. An order names sessions and not steps, so it has no way to put a
// session's own steps out of sequence.
pub type Order = List<Size>

// Four sessions of ten steps already have more orders than an Int can count.
pub fn total(counts: [Size]) -> Nat {
  var product = Nat.from_u64(1), placed = u64(0)
  for count in counts {
    for turn in 1..=count {
      placed += 1
      division = product.mul(Nat.from_u64(placed)).div_rem(Nat.from_u64(u64(turn)))
        else panic("turns count from 1")
      product = division.quotient
    }
  }

  product
}

// Gives orders one at a time, and never the same one twice.
pub type Orders { remaining: Int, upcoming: Order?, method: Method }

type Method = in_sequence | at_random(rng: random.Rng, given: Set<Order>)

// Gives every order if the budget allows. Otherwise it gives a random sample, because the first
// orders in sequence all begin by running whole sessions with nothing beside them.
pub fn up_to(budget: Int, counts: [Size], seed: Int = 0) -> Orders {
  var first = Order()
  for session, count in counts { first.grow_by(count, session) }

  fits = total(counts).compare(Nat.from_u64(u64(budget))) <= 0
  method: Method = if fits { :in_sequence } else { :at_random(random.new(seed), Set()) }
  Orders { remaining: budget, upcoming: first, method }
}

pub fn Orders.has_more(self) -> Bool { @remaining > 0 and @upcoming is not none }

// Returns the next `size` orders, or as many as are left.
pub fn Orders.next_batch(edit self, size: Int) -> List<Order> {
  // The budget is never overspent, and only the last batch is short.
  claim result.size + @remaining == old @remaining and (result.is_empty() or @remaining >= 0)
  claim result.size >= size or not @has_more()

  var batch = List<Order>()
  while batch.size < size and @remaining > 0 {
    var order = @upcoming.take() else break
    batch.push(order)
    @remaining -= 1
    if @method.advance(edit order) { @upcoming = order }
  }

  batch
}

// Returns false if there are no more orders.
fn Method.advance(edit self, edit order: Order) -> Bool {
  match edit self {
    :in_sequence => next_permutation(edit order)
    :at_random(rng, given) => {
      given.add(order)

      // This ends, since there are more orders than the budget.
      while given.has(order) { rng.shuffle(edit order) }
      true
    }
  }
}

// Moves to the next order in dictionary order, or returns false at the last.
fn next_permutation(edit order: Order) -> Bool {
  for tail in reverse 1..order.size {
    if order[tail - 1] < order[tail] {
      var larger = order.size - 1
      while order[larger] <= order[tail - 1] { larger -= 1 }
      order.swap(tail - 1, larger)
      order[tail..].reverse()
      return true
    }
  }

  false
}
