// Reads a script: SQL statements under the headings `[setup]` and `[session NAME]`.
import sql

pub data Script { setup: List<Step>, sessions: List<Session> }
pub data Session { name: Text, transactions: List<Transaction> }

// The steps from a `begin` to its `commit` or `rollback`, or one statement outside any such block.
pub data Transaction { steps: List<Step> } where steps.size > 0

// One statement, and the line of the script on which it starts.
pub data Step { sql: Text, line: Int }

pub data Mistake { line: Int, problem: Problem }

pub table Problem  | message: Str {
  bad_heading      | "expected [setup] or [session NAME], with a name of letters, digits and _"
  repeated_heading | "this heading was already used"
  no_heading       | "a statement has to come under [setup] or [session NAME]"
  no_sessions      | "the script has no [session NAME]"
  empty_session    | "this session has no steps"
  unclosed_quote   | "this quote or comment is never closed"
  nested_begin     | "a transaction is already open"
  stray_end        | "there's no transaction to end"
  unended          | "this transaction has no commit or rollback"
  run_on_end       | "this commit or rollback has more after it: is a semicolon missing?"
  unsupported_end  | "chained and prepared transactions aren't supported"
}

pub fn parse(text: Str) -> Script {
  var script = Script { setup: [], sessions: [] }, headings = List<Heading>()
  for section in split_sections(text.trim_prefix("\u{feff}")) {
    line = section.line
    if headings.has(section.heading) { fail Mistake { line, problem: :repeated_heading } }
    headings.push(section.heading)

    transactions = group_transactions(section.steps())
    match section.heading {
      :setup => script.setup = transactions.flat_map(transaction => transaction.steps)
      :session(_) if transactions.is_empty() => fail Mistake { line, problem: :empty_session }
      :session(name) => script.sessions.push(Session { name, transactions })
    }
  }

  if script.sessions.is_empty() { fail Mistake { line: 1, problem: :no_sessions } }
  script
}

pub fn Session.steps(self) -> List<Step> {
  claim result == @transactions.flat_map(transaction => transaction.steps)
  claim result.size == @transactions.sum(transaction => transaction.steps.size)

  @transactions.flat_map(transaction => transaction.steps)
}

pub fn Script.step_counts(self) -> List<Size> {
  claim result.size == @sessions.size and every at, session in @sessions {
    result[at] == session.transactions.sum(transaction => transaction.steps.size)
  }

  @sessions.map(session => session.steps().size)
}

// The setup's statements, and then each session's.
pub fn Script.statements(self) -> List<Step> {
  @setup + @sessions.flat_map(session => session.steps())
}

// Whether a step that looks like one transaction may be several. Outside `begin` … `commit`, a `do`
// or a procedure can commit or roll back, and go on.
pub fn Script.may_end_inside_step(self) -> Bool {
  transactions = @sessions.flat_map(session => session.transactions)
  transactions.any(transaction => sql.words(transaction.steps[0].sql) is ["call" | "do", ..])
    and @statements().any(step => step.is_routine_that_ends())
}

// A body is a string, so this looks inside those.
fn Step.is_routine_that_ends(self) -> Bool {
  words = sql.words(@sql)
  (words is ["do", ..] or words.has("procedure"))
    and sql.raw_words(@sql).any(word => word is "commit" | "rollback")
}

// A session's only transaction goes by the session's name. Others are numbered, as in "ann#2".
pub fn Session.transaction_name(self, index: Size) -> Text {
  if @transactions.size == 1 { @name } else { "{@name}#{index + 1}" }
}

pub fn Transaction.is_meant_to_commit(self) -> Bool {
  @steps[@steps.size - 1].role() is not :rolls_back
}

type Heading = setup | session(Text)

// The body starts on the heading's own line, just after the bracket.
type Section { heading: Heading, line: Int, body: Text = "" }

// This goes by SQL's tokens, so that a bracket in a string or a comment never starts a section.
fn split_sections(text: Str) -> List<Section> {
  var sections = List<Section>(), line = 1, at = 0
  while sql.tokens(text[at..]).first() is some(token) {
    if not token.is_closed and token.kind is not :line_comment {
      fail Mistake { line, problem: :unclosed_quote }
    }

    if token.text == "[" and ends_in_indentation(text[..at]) {
      (words, some(_)) = text[at + 1..].cut(']') else fail Mistake { line, problem: :bad_heading }
      heading = parse_heading(words) else fail Mistake { line, problem: :bad_heading }
      sections.push(Section { heading, line })
      at += words.size + 2
      continue
    }

    if edit sections.last() is some(section) {
      section.body.add(token.text)
    } else if not token.is_blank() {
      fail Mistake { line, problem: :no_heading }
    }

    line += token.text.count("\n")
    at += token.text.size
  }

  sections
}

fn ends_in_indentation(text: Str) -> Bool {
  text.bytes.last_where(byte => byte is not ' ' | '\t') is none | some('\n')
}

fn parse_heading(words: Str) -> Heading? {
  match words.split(' ').filter(word => not word.is_empty()) {
    ["setup"] => :setup
    ["session", name] if is_name(name) => :session(name)
    else => none
  }
}

fn is_name(word: Str) -> Bool {
  word.bytes.all(byte => byte.is_letter() or byte.is_digit() or byte == '_')
}

fn Section.steps(self) -> List<Step> {
  var steps = List<Step>(), splitter = sql.Splitter.new(:postgres), line = @line, counted_to = 0
  while splitter.next(@body) is some(part) {
    line += @body[counted_to..part.start].count("\n")
    counted_to = part.start
    steps.push(Step { sql: @body[part.start..part.end], line })
  }

  steps
}

type Role = begins | commits | rolls_back | runs_on | unsupported | other

fn Step.role(self) -> Role {
  words = sql.words(@sql)
  match sql.transaction_control(@sql) else return :other {
    :begin => :begins
    :commit | :rollback if words is [.., "and", "chain"] => :unsupported
    :commit | :rollback if not is_whole_ending(words) => :runs_on
    :commit => :commits
    :rollback => :rolls_back
    :prepare if words is [_, "transaction", "'"] => :unsupported
    :prepare | :savepoint | :rollback_to_savepoint => :other
  }
}

// The engine would refuse anything longer, and leave the transaction open.
fn is_whole_ending(words: [Text]) -> Bool {
  rest = if words is [_, "work" | "transaction", ..] { words[2..] } else { words[1..] }
  rest is [] | ["and", "no", "chain"]
}

fn group_transactions(steps: [Step]) -> List<Transaction> {
  // Grouping doesn't lose, repeat or reorder a step.
  claim if succeeds { result.flat_map(transaction => transaction.steps) == steps }

  var transactions = List<Transaction>(), open = List<Step>()
  for at, step in steps {
    invariant transactions.flat_map(transaction => transaction.steps) + open == steps[..at]

    line = step.line
    is_last = match step.role() {
      :unsupported => fail Mistake { line, problem: :unsupported_end }
      :runs_on => fail Mistake { line, problem: :run_on_end }
      :begins if not open.is_empty() => fail Mistake { line, problem: :nested_begin }
      :commits | :rolls_back if open.is_empty() => fail Mistake { line, problem: :stray_end }
      :begins => false
      :commits | :rolls_back => true
      :other => open.is_empty()
    }

    open.push(step)
    if is_last {
      transactions.push(Transaction { steps: replace(edit open, []) })
    }
  }

  if open.first() is some(begin) { fail Mistake { line: begin.line, problem: :unended } }
  transactions
}
