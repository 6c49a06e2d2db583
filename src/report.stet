// Writes a search's findings for a person. The worst come last, beside the summary.
import printf
import unicode
import ./findings { Category, Finding, Findings }
import ./script { Script }
import ./timeline
import ./verdict { Verdict }

const display_order: [Category] = [:impossible, :passed, :undecided, :stuck, :broken, :flagged]

pub fn format(script: Script, findings: Findings) -> Text {
  // Impossible orders are routine, so they're only explained when there's nothing else to show.
  shows_impossible = findings.count(:impossible) == findings.tried

  var text = ""
  for category in display_order {
    if category is :impossible and not shows_impossible { continue }
    for _, finding in findings.by_ending {
      if finding.category() != category { continue }
      text.add("{category.name.upper_ascii()} in {finding.orders.with_noun("order")}: ")
      text.add("{explain(finding)}\n{timeline.format(script, finding.first)}\n")
    }
  }

  text + summary(findings)
}

fn explain(finding: Finding) -> Text {
  match finding.first.ending {
    :finished(_) => explain_verdict(finding.verdict)
    :impossible(_) => "a session can't take a turn while it waits for a lock"
    :stuck(_) => "the trial couldn't go on within --timeout"
    :broken(_, error) => printf.replace_control_chars(error.message)
  }
}

fn explain_verdict(verdict: Verdict) -> Text {
  match verdict {
    :passed([]) => "nothing committed, and no rows changed"
    :passed([only]) => "the same as running only {only}"
    :passed(names) => "the same as running {names.join(", then ")}"
    :flagged(orderings) =>
      "no one-at-a-time ordering of what committed gives this ({orderings} tried)"
    :undecided(doubt) => doubt.message
  }
}

fn summary(findings: Findings) -> Text {
  var rows = List<List<Text>>()
  for category in Category.all {
    rows.push(["", findings.count(category).with_commas(), category.name])
  }

  rows.push(["", findings.untried().decimal().with_commas(), "never tried"])

  outcomes = findings.by_ending.count((ending, _) => ending is :finished(_))
  noun = if findings.total.to_u64() == 1 { "order" } else { "orders" }
  var text =
    "{findings.total.decimal().with_commas()} {noun}, {outcomes.with_noun("distinct outcome")}\n"
  text.add(unicode.format_table(rows, [:left, :right]))
  for name in findings.never_committed {
    text.add("{name} didn't commit in any order, so it wasn't tested\n")
  }

  text + "result: {findings.conclusion().name}\n"
}
