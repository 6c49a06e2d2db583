// Why going through the orders in dictionary order meets each of them once.
part of orders

spec fn precedes(a: [Size], b: [Size]) -> Bool {
  claim if result { a != b }

  if a.size == 0 or b.size == 0 { return false }
  a[0] < b[0] or (a[0] == b[0] and precedes(a[1..], b[1..]))
}

spec fn rises_from(order: [Size], start: Int) -> Bool {
  every j in 0..order.size {
    every i in 0..j { i < start or order[i] <= order[j] }
  }
}

spec fn falls_from(order: [Size], start: Int) -> Bool {
  every j in 0..order.size {
    every i in 0..j { i < start or order[i] >= order[j] }
  }
}

// They agree up to `at`, where `b` has the next larger of the turns that are left. After that, `a`
// is as late as it can be and `b` as early.
spec fn is_least_step(a: [Size], b: [Size], at: Int) -> Bool {
  0 <= at < a.size
    and a.size == b.size
    and every i in 0..at { a[i] == b[i] }
    and a[at] < b[at]
    and every i in at..a.size { a[i] <= a[at] or a[i] >= b[at] }
    and falls_from(a, at + 1)
    and rises_from(b, at + 1)
}

proof fn precedes_is_transitive(a: [Size], b: [Size], c: [Size]) {
  claim if precedes(a, b) and precedes(b, c) { precedes(a, c) }

  if a.size > 0 and b.size > 0 and c.size > 0 { precedes_is_transitive(a[1..], b[1..], c[1..]) }
}

proof fn one_precedes(a: [Size], b: [Size]) {
  require a.size == b.size
  claim precedes(a, b) or a == b or precedes(b, a)

  if a.size > 0 { one_precedes(a[1..], b[1..]) }
}

proof fn orders_are_permutations(order: [Size], other: [Size], counts: [Size]) {
  require is_order(order, counts)
  claim is_order(other, counts) == is_permutation(other, order)

  // `+ []` selects the `count_of` for proofs, which has no limit on sizes.
  prove every turn in other + order {
    (other + []).count_of(turn) == turns_in(other, turn)
      and (order + []).count_of(turn) == turns_in(order, turn)
  }
}

proof fn rising_is_first(order: [Size], other: [Size]) {
  require rises_from(order, 0), is_permutation(other, order)
  claim not precedes(other, order)

  if order.size > 0 and other.size > 0 {
    if order[0] == other[0] { rising_is_first(order[1..], other[1..]) }
  }
}

proof fn falling_is_last(order: [Size], other: [Size]) {
  require falls_from(order, 0), is_permutation(other, order)
  claim not precedes(order, other)

  if order.size > 0 and other.size > 0 {
    if order[0] == other[0] { falling_is_last(order[1..], other[1..]) }
  }
}

proof fn reversed_tail(a: [Size], b: [Size], tail: Int) {
  require 0 <= tail <= a.size, b == a[..tail] + a[tail..].reversed(), falls_from(a, tail)
  claim is_permutation(b, a) and rises_from(b, tail)
}

proof fn step_precedes(a: [Size], b: [Size], at: Int) {
  require 0 <= at < min(a.size, b.size), every i in 0..at { a[i] == b[i] }, a[at] < b[at]
  claim precedes(a, b)

  if at > 0 { step_precedes(a[1..], b[1..], at - 1) }
}

proof fn none_between(a: [Size], b: [Size], other: [Size], at: Int) {
  require is_least_step(a, b, at), is_permutation(b, a), is_permutation(other, a)
  claim not (precedes(a, other) and precedes(other, b))

  if not (precedes(a, other) and precedes(other, b)) { return }
  if at > 0 {
    none_between(a[1..], b[1..], other[1..], at - 1)
  } else {
    if other[0] == a[0] {
      falling_is_last(a[1..], other[1..])
    } else {
      rising_is_first(b[1..], other[1..])
    }
  }
}
