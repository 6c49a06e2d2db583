// Decides whether an outcome is one that a one-at-a-time run gives.
import ./outcome { Outcome, Reply }

pub type Verdict =
  | passed(ordering: List<Text>)  // These transactions give it, one after another.
  | flagged(orderings: Size)      // None of this many orderings gives it.
  | undecided(Doubt)

pub table Doubt | message: Str {
  failed_begin  | "a begin failed, so the transactions weren't the ones in the script"
  inner_end     | "a step may commit or roll back inside, so its transactions can't be run apart"
  too_many      | "there are more one-at-a-time orderings than --serial-budget"
  unfinished    | "a one-at-a-time run didn't finish"
  unrepeatable  | "a one-at-a-time run gave other results when it was repeated"
  stopped       | "the search stopped before it was judged"
}

// What an ordering gave, and what it gave when repeated. Each is none if there's no finished run.
pub data SerialRun { names: List<Text>, outcome: Outcome?, repeat: Outcome? = none }

// The final rows are the same, and each step that read something reads the same.
pub spec fn same_reads_and_rows(serial: Outcome, observed: Outcome) -> Bool {
  serial.tables == observed.tables and every session, replies in observed.replies {
    every step, reply in replies {
      if reply is :done(_, _) { serial.replies.get(session)?.get(step) == reply }
    }
  }
}

pub spec fn gave(run: SerialRun, observed: Outcome) -> Bool {
  run.outcome is some(serial) and same_reads_and_rows(serial, observed)
}

pub spec fn twice_gave_another(run: SerialRun, observed: Outcome) -> Bool {
  run.outcome is some(serial) and run.repeat == serial and not same_reads_and_rows(serial, observed)
}

// A step that failed isn't compared. Its transaction committed, so a savepoint undid it.
pub fn SerialRun.explains(self, observed: Outcome) -> Bool {
  claim result == gave(self, observed)

  serial = @outcome else return false
  for session, replies in observed.replies {
    for step, reply in replies {
      if reply is :error(_, _) { continue }
      if serial.replies.get(session)?.get(step) != reply { return false }
    }
  }

  serial.tables == observed.tables
}

// `observed` has only the committed transactions, and `is_complete` says whether `runs` has every
// ordering of them.
pub fn decide(observed: Outcome, runs: [SerialRun], is_complete: Bool) -> Verdict {
  claim (result is :passed(_)) == any run in runs { gave(run, observed) }
  claim if result is :passed(names) {
    any run in runs { run.names == names and gave(run, observed) }
  }

  claim (result is :flagged(_))
    == (is_complete and every run in runs { twice_gave_another(run, observed) })

  claim if result is :flagged(count) { count == runs.size }
  claim if result is :undecided(:too_many) { not is_complete }

  // Nobody is sent after a bug for a result that the engine also gave with no concurrency.
  claim if any run in runs { run.outcome == observed or run.repeat == observed } {
    result is not :flagged(_)
  }

  // Rows that no one-at-a-time run left behind are never called safe.
  claim if every run in runs { run.outcome?.tables != observed.tables } { result is not :passed(_) }

  if runs.first_where(run => run.explains(observed)) is some(run) { return :passed(run.names) }
  if not is_complete { return :undecided(:too_many) }
  if runs.any(run => run.outcome is none or run.repeat is none) { return :undecided(:unfinished) }
  if runs.any(run => run.repeat != run.outcome) { return :undecided(:unrepeatable) }
  :flagged(runs.size)
}
