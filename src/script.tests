fn transaction_sizes(body: Str) -> List<Int> {
  parse("[session a]\n{body}").sessions[0].transactions.map(transaction => transaction.steps.size)
}

test "a script has a setup and sessions, whose steps know their lines" {
  script = parse("""
    -- A comment may come first.
    [setup]
    create table t (n int);

    [session ann]  -- and after a heading
    begin; select n
      from t;
    commit
      [session bo_2]
    delete from t;
    """)

  expect script.setup == [Step { sql: "create table t (n int)", line: 3 }]
  expect script.sessions.map(session => session.name) == ["ann", "bo_2"]
  expect script.step_counts() == [3, 1]
  expect script.sessions[0].steps() == [
    Step { sql: "begin", line: 6 },
    Step { sql: "select n\n  from t", line: 6 },
    Step { sql: "commit", line: 8 },
  ]
}

test "a byte-order mark and CR LF are accepted" {
  expect parse("\u{feff}[session a]\r\nselect 1;\r\n[session b]\r\nselect 2").step_counts()
    == [1, 1]
}

test transaction_sizes {
  "select 1; select 2"                                       => [1, 1]
  "BEGIN; select 1; END; select 2; start transaction; abort" => [3, 1, 2]
  "begin; savepoint s; rollback to s; release s; commit and no chain" => [5]
  "prepare q as select 1; execute q"                         => [1, 1]
  "select 'a;\n[session b]\n', (array[1])[1]"                => [1]
  "do $$ begin perform 1; end $$; /* ;\n[setup] */ select 1; -- last" => [1, 1]
}

test "each mistake is reported with its line" {
  expect parse("") fails Mistake { line: 1, problem: :no_sessions }
  expect parse("\nselect 1") fails Mistake { line: 2, problem: :no_heading }
  expect parse(
    each("[sesion a]", "[session a,b]", "[session\na]", "[session a", "[]")
  ) fails Mistake { line: 1, problem: :bad_heading }
  expect parse("[session a]\n-- none") fails Mistake { line: 1, problem: :empty_session }
  expect parse("[setup]\n[setup]") fails Mistake { line: 2, problem: :repeated_heading }
  expect parse("[setup]\nbegin") fails Mistake { line: 2, problem: :unended }
  expect transaction_sizes("select 1;\n[session a]") fails Mistake {
    line: 3,
    problem: :repeated_heading,
  }

  expect transaction_sizes("select 'a") fails Mistake { line: 2, problem: :unclosed_quote }
  expect transaction_sizes("begin;\nbegin") fails Mistake { line: 3, problem: :nested_begin }
  expect transaction_sizes("commit") fails Mistake { line: 2, problem: :stray_end }
  expect transaction_sizes("begin;\nselect 1") fails Mistake { line: 2, problem: :unended }
  expect transaction_sizes(
    each("begin; commit and chain", "begin; prepare transaction 'x'")
  ) fails Mistake { line: 2, problem: :unsupported_end }
}

test "a rollback without its semicolon doesn't swallow the next statement" {
  expect transaction_sizes("begin; select 1; rollback\nupdate t set n = 5;") fails Mistake {
    line: 2,
    problem: :run_on_end,
  }
}

type Word = work | transaction | no | chain | prepared | select | begin | commit | t

// PostgreSQL's grammar is VERB [WORK | TRANSACTION] [AND [NO] CHAIN].
test "a step only ends a transaction if that's the whole of it" (rest: List<Word>) {
  verb = each("commit", "END", "rollback", "abort")
  noun = each("", " work", " transaction")
  ending = "{verb}{noun}{each("", " and no chain")}"
  expect transaction_sizes("begin; {ending} -- done") == [2]

  step = "{ending}\n{rest.map(word => word.name).join(" ")}"
  is_whole = rest.is_empty() or (ending == verb and rest is [:work | :transaction])
  expect (transaction_sizes("begin; {step}") catch _ { [] }) == if is_whole { [2] } else { [] }
}
