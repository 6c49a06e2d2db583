import ./toy { Toy }

fn shown(order: List<Size>) -> Text {
  sample = script.parse("[session a]\nbegin; add x; commit\n[session b]\nadd\n  x; get x")
  var engine = Toy.new(2)
  format(sample, trial.run(edit engine, sample, order, 5s) else panic("nothing cancels it"))
}

test "a step that waits is shown again when it's answered" {
  expect shown([0, 0, 1, 0, 1]) == """
      a        begin     BEGIN
      a        add x     UPDATE 1
      b        add x     waits for a
      a        commit    COMMIT
      b        add x     UPDATE 1
      b        get x     (2)
      (final)  counters  (x, 2)
      --replay a,a,b,a,b

    """
}

test "an impossible order shows the step that's in the way" {
  expect shown([0, 0, 1, 1, 0]).contains("b  add x  still waits at the session's next turn\n")
}

expect format_rows([[none, "NULL", "", "it's", "a, b"], ["a b"]])
  == "(NULL, 'NULL', '', 'it''s', 'a, b') (a b)"

expect format_reply(:done("DELETE 1", [["7"]])) == "DELETE 1 (7)"
expect on_one_line("select 1 -- one\n  + 2") == "select 1 + 2"
