// A slow model: any session with a turn left may go first, followed by any order of the rest.
fn every_order(counts: [Size]) -> List<Order> {
  if counts.all(count => count == 0) { return [Order()] }

  var found = List<Order>()
  for session, count in counts {
    if count == 0 { continue }
    var rest = copy counts
    rest[session] -= 1
    head: Order = [session]
    for tail in every_order(rest) { found.push(head + tail) }
  }

  found
}

fn drain(take orders: Orders) -> List<Order> {
  var found = List<Order>()
  loop {
    batch = orders.next_batch(7)
    if batch.is_empty() { return found }
    found.append(batch)
  }
}

test "a budget that's large enough gives every order once" {
  counts: List<Size> = [each(0..4), each(0..4), each(0..3)]
  expected = every_order(counts)
  expect total(counts).to_u64() == u64(expected.size)
  expect drain(up_to(expected.size + each(0, 1), counts)) == expected
}

test "a smaller budget is spent on distinct orders" (seed: Int) {
  budget = each(1, 12, 29)
  sample = drain(up_to(budget, [2, 1, 2], seed))
  expect sample.size == budget and Set.of(sample).size == budget
  expect Set.of(every_order([2, 1, 2])).has_all(Set.of(sample))
}

test "a sample depends on its seed alone, and starts with each session" {
  sample = drain(up_to(20, [9, 9, 9], 1))
  expect sample == drain(up_to(20, [9, 9, 9], 1))
  expect sample != drain(up_to(20, [9, 9, 9], 2))
  expect Set.of(sample.map(order => order[0])).size == 3
}

test "a huge number of orders is counted exactly" {
  expect total([10, 10, 10, 10]).decimal() == "4705360871073570227520"
}
