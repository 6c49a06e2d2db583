fn sample() -> Script {
  script.parse("[session a]\nget x; get y\n[session ab]\nget x; get y")
}

test "every order reads back as it was printed" {
  for order in orders.up_to(6, [2, 2]).next_batch(6) {
    expect parse(sample(), format(sample(), order)) == order
  }
}

test "an order has to give each session a turn for each of its steps" {
  expect parse(sample(), "ab, a, a, ab") == [1, 0, 0, 1]
  expect parse(sample(), "a,a,ab") fails :wrong_count("ab", 2, 1)
  expect parse(sample(), "a,a,a,ab,ab") fails :wrong_count("a", 2, 3)
  expect parse(sample(), "a,b") fails :unknown_session("b")
  expect parse(sample(), "") fails :unknown_session("")
}
