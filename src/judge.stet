// Runs the one-at-a-time orderings that a verdict needs, on the same engine, and remembers them.
import ./committed { Committed, Serial, serial_order }
import ./engine { Engine, attempt_all, engine_gave }
import ./orders { Order, is_order, order_count }
import ./outcome { EngineError, Outcome }
import ./script { Script }
import ./trial { Ending }
import ./verdict { SerialRun, Verdict, gave, twice_gave_another }

// A run is remembered by just what the engine was given: a script, and an order of its steps.
pub type Judge { budget: Int, jobs: Int, known: Map<Script, Map<Order, SerialRun>> = Map() }
  // A result is only ever remembered for the script and the order that the engine gave it for, and
  // is never changed.
  claim every method { @follows_from(old self) }

pub spec fn Judge.follows_from(self, earlier: Judge) -> Bool {
  every script: Script {
    every order: Order {
      (was, now) = (earlier.run_of(script, order), @run_of(script, order))
      is_kept_or_given(was?.outcome, now?.outcome, script, order)
        and is_kept_or_given(was?.repeat, now?.repeat, script, order)
    }
  }
}

pub spec fn Judge.run_of(self, script: Script, order: [Size]) -> SerialRun? {
  @known.get(script)?.get(order)
}

spec fn is_kept_or_given(was: Outcome?, now: Outcome?, script: Script, order: Order) -> Bool {
  now == was or (was is none and now is some(outcome) and engine_gave(script, order, outcome))
}

// Nothing that was remembered has changed.
pub spec fn Judge.extends(self, earlier: Judge) -> Bool {
  every script: Script {
    every order: Order {
      (was, now) = (earlier.run_of(script, order), @run_of(script, order))
      (was?.outcome is none or now?.outcome == was?.outcome)
        and (was?.repeat is none or now?.repeat == was?.repeat)
    }
  }
}

// The engine gave all that's remembered, during the call that this is said of.
pub spec fn Judge.has_only_real_runs(self) -> Bool {
  every script: Script {
    every order: Order {
      if @run_of(script, order)?.outcome is some(outcome) { engine_gave(script, order, outcome) }
    }
  }
}

// There are no errors if the task was canceled.
pub data Stopped { errors: List<EngineError> }

// `budget` is the most orderings to go through for one outcome.
pub fn Judge.new(budget: Int, jobs: Int) -> Judge {
  claim result.budget == budget and result.known.is_empty()

  Judge { budget, jobs }
}

pub spec fn Judge.serial_run(self, committed: Committed, ordering: [Size]) -> SerialRun? {
  @run_of(committed.script, serial_order(committed.script.sessions, ordering))
}

pub spec fn Judge.has_explained(self, committed: Committed, ordering: [Size]) -> Bool {
  @serial_run(committed, ordering) is some(run) and gave(run, committed.outcome)
}

pub spec fn Judge.has_ruled_out(self, committed: Committed, ordering: [Size]) -> Bool {
  @serial_run(committed, ordering) is some(run) and twice_gave_another(run, committed.outcome)
}

// The remembered runs bear the verdict out.
pub spec fn Judge.supports(self, committed: Committed, given: Verdict) -> Bool {
  opaque
  counts = committed.script.sessions.map(session => session.transactions.size)
  match given {
    // A step that's several transactions has more orderings than can be run.
    :flagged(_) if committed.may_end_inside_step => false

    // Every ordering there is has twice given another result.
    :flagged(count) => count == order_count(counts) and every ordering: Order {
      if is_order(ordering, counts) { @has_ruled_out(committed, ordering) }
    }

    // An ordering of all that committed gave its reads and final rows.
    :passed(_) => any ordering: Order {
      is_order(ordering, counts) and @has_explained(committed, ordering)
    }
    :undecided(_) => true
  }
}

// `likeliest` is tried first. It usually settles the matter, however many orderings there are.
pub fn Judge.verdict<E: Engine>(
  edit self,
  engine: E,
  committed: Committed,
  likeliest: Order,
) -> Verdict {
  require orders.is_valid(likeliest, committed.counts())
  spec counts = committed.counts()

  claim if succeeds { @supports(committed, result) }

  // If the budget covers the orderings, no explanation is overlooked and no anomaly is let off.
  claim if succeeds and not committed.has_failed_begin and order_count(counts) <= @budget {
    result is :passed(_) or every ordering: Order {
      if is_order(ordering, counts) {
        @serial_run(committed, ordering) is not none and not @has_explained(committed, ordering)
      }
    }
  }

  claim if succeeds and not committed.has_failed_begin and order_count(counts) <= @budget {
    result is :flagged(_) or committed.may_end_inside_step or any ordering: Order {
      is_order(ordering, counts) and not @has_ruled_out(committed, ordering)
    }
  }

  claim if committed.has_failed_begin { succeeds and result is :undecided(_) }

  if committed.has_failed_begin { return :undecided(:failed_begin) }

  observed = committed.outcome
  quick = verdict.decide(observed, @runs(engine, committed, [likeliest]), is_complete: false)
  if quick is :passed(_) { return quick }

  var source = orders.up_to(@budget, committed.counts()), orderings = List<Order>()
  while source.has_more() {
    invariant source.drawn == orderings and source.counts == counts
    invariant orderings.size + source.remaining == @budget

    batch = source.next_batch(@jobs)
    partial = verdict.decide(observed, @runs(engine, committed, batch), is_complete: false)
    prove every ordering in batch { is_order(ordering, counts) }
    if partial is :passed(_) { return partial }
    orderings.append(batch)
  }

  // Repeating the runs catches a script that matches nothing only because it reads the clock.
  is_complete = orders.total(committed.counts()).to_u64() == u64(orderings.size)
  proof orders.counting_is_enough(orderings, counts)
  prove if order_count(counts) <= @budget { is_complete } by {
    orders.none_is_counted_in_vain(orderings, counts)
  }

  if is_complete { @repeat(engine, committed, orderings) }
  full = verdict.decide(observed, @runs(engine, committed, orderings), is_complete)
  if full is :flagged(_) and committed.may_end_inside_step { :undecided(:inner_end) } else { full }
}

fn Judge.runs<E: Engine>(
  edit self,
  engine: E,
  committed: Committed,
  orderings: [Order],
) -> List<SerialRun> {
  claim @budget == old @budget
  claim if succeeds {
    result.size == orderings.size and every at, run in result {
      @serial_run(committed, orderings[at]) is some(own)
        and own.outcome == run.outcome
        and own.repeat == run.repeat
    }
  }

  // Only `repeat` fills in a repeat, so one trial never counts as two.
  claim every script: Script {
    every order: Order {
      @run_of(script, order)?.repeat == (old self).run_of(script, order)?.repeat
    }
  }

  edit known = @known.get_or_insert(committed.script, Map())
  serials = orderings.map(ordering => committed.serial(ordering))
  missing = serials.filter(serial => not known.has(serial.order))
  for at, outcome in run_all(engine, committed, missing, @jobs) {
    known[missing[at].order] = SerialRun { names: [], outcome }
  }

  // Transactions that are written alike share their runs, but not their names.
  serials.map(serial => SerialRun { ..known[serial.order], names: serial.names })
}

fn Judge.repeat<E: Engine>(edit self, engine: E, committed: Committed, orderings: [Order]) {
  claim @budget == old @budget
  claim every script: Script {
    every order: Order {
      @run_of(script, order)?.outcome == (old self).run_of(script, order)?.outcome
    }
  }

  edit known = @known[committed.script]
  serials = orderings.map(ordering => committed.serial(ordering))
  missing = serials.filter(
    serial => known[serial.order] is SerialRun { outcome: some(_), repeat: none, .. }
  )
  for at, outcome in run_all(engine, committed, missing, @jobs) {
    known[missing[at].order].repeat = outcome
  }
}

fn run_all<E: Engine>(
  engine: E,
  committed: Committed,
  serials: [Serial],
  jobs: Int,
) -> List<Outcome?> {
  claim if succeeds {
    result.size == serials.size and every at, found in result {
      if found is some(outcome) { engine_gave(committed.script, serials[at].order, outcome) }
    }
  }

  attempts = attempt_all(engine, committed.script, serials.map(serial => serial.order), jobs)
  var errors = List<EngineError>(), outcomes = List<Outcome?>()
  for at, attempt in attempts {
    invariant if outcomes.size == at {
      every index, found in outcomes {
        if found is some(outcome) { attempts[index].trial?.ending == Ending.finished(outcome) }
      }
    }

    for error in attempt.errors {
      message = "running {serials[at].names.join(", ")} one at a time: {error.message}"
      errors.push(EngineError { message })
    }

    trial = attempt.trial else continue
    outcomes.push(if trial.ending is :finished(outcome) { outcome } else { none })
  }

  if not errors.is_empty() or outcomes.size < serials.size { fail Stopped { errors } }
  outcomes
}
