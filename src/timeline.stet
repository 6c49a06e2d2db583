// Shows one trial: its steps as they were answered, how it ended, and how to run it again.
import sql
import unicode
import ./outcome { Reply, Row }
import ./replay
import ./script { Script }
import ./trial { Ending, Event, StepId, Trial }

const punctuation = ascii_set(",()'")

pub fn format(script: Script, trial: Trial) -> Text {
  rows = trial.events.map(event => event_row(script, event)) + ending_rows(script, trial.ending)
  var text = ""
  for line in unicode.format_table(rows, []).lines() { text.add("  {line}\n") }
  text + "  --replay {replay.format(script, trial.order)}\n"
}

fn event_row(script: Script, event: Event) -> List<Text> {
  match event {
    :answered(id, reply) => step_row(script, id, format_reply(reply))
    :blocked(id, blockers) => {
      names = blockers.map(session => script.sessions[session].name)
      step_row(script, id, "waits for {names.join(", ")}")
    }
  }
}

fn ending_rows(script: Script, ending: Ending) -> List<List<Text>> {
  match ending {
    :finished(outcome) =>
      outcome.tables.map(table => ["(final)", table.name, format_rows(table.rows)])
    :impossible(id) => [step_row(script, id, "still waits at the session's next turn")]
    :stuck(ids) => ids.map(id => step_row(script, id, "no answer in time"))
    :broken(ids, _) => ids.map(id => step_row(script, id, "in progress at the failure"))
  }
}

fn step_row(script: Script, id: StepId, result: Str) -> List<Text> {
  session = script.sessions[id.session]
  [session.name, on_one_line(session.steps()[id.step].sql), result]
}

fn on_one_line(statement: Str) -> Text {
  pieces = sql.tokens(statement).map(token => if token.is_blank() { " " } else { token.text })
  pieces.join("").words().list().join(" ")
}

fn format_reply(reply: Reply) -> Text {
  match reply {
    :done(tag, rows) if tag.starts_with("SELECT") and not rows.is_empty() => format_rows(rows)
    :done(tag, []) => tag
    :done(tag, rows) => "{tag} {format_rows(rows)}"
    :error(code, message) => "ERROR {code}: {message}"
  }
}

fn format_rows(rows: [Row]) -> Text {
  if rows.is_empty() { return "no rows" }
  rows.map(row => "({row.map(format_cell).join(", ")})").join(" ")
}

// A value is quoted only if it could be misread.
fn format_cell(cell: Text?) -> Text {
  text = cell else return "NULL"
  is_plain = text is not "" | "NULL" and text == text.trim() and text.find_in(punctuation) is none
  if is_plain { text } else { "'{text.replace("'", "''")}'" }
}
