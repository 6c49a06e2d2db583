// Drives a script's sessions through one order.
import tasks
import ./orders { Order, is_order, turns_in }
import ./outcome { EngineError, Outcome, Reply, Table }
import ./script { Script, Step }
import ./waits { Activity }

// How long to wait for replies before asking the engine who's blocked. This only affects speed.
const first_patience = 2ms
const longest_patience = 32ms

// A connection for each session of a script, to a database that has just been set up.
pub trait Sessions {
  // Starts a statement, and doesn't wait for it.
  send(edit self, session: Size, sql: Str) fails EngineError

  // Waits up to `patience` for each statement in progress, and returns the replies that came.
  receive(edit self, patience: Duration) -> List<(Size, Reply)> fails EngineError

  // For each session, the others whose locks it's waiting for.
  blockers(edit self) -> List<List<Size>> fails EngineError

  tables(edit self) -> List<Table> fails EngineError
}

pub data Trial { order: Order, events: List<Event>, ending: Ending }

pub data StepId { session: Size, step: Size }

pub type Event = answered(StepId, Reply) | blocked(StepId, blockers: List<Size>)

pub type Ending =
  | finished(Outcome)
  | impossible(StepId)                 // This step was still blocked at its session's next turn.
  | stuck(List<StepId>)                // These steps had no answer in time.
  | broken(List<StepId>, EngineError)  // The engine failed during these steps.

// Returns none if the task was canceled. Unless the trial finished, steps may still be in progress.
pub fn run<S: Sessions>(
  edit sessions: S,
  script: Script,
  order: Order,
  timeout: Duration,
) -> Trial? {
  claim if result is some(trial) { trial.order == order }

  // What's sent in a session's nth turn is the nth step that the script has for it.
  claim before send_step(_, target, sent) {
    order.get(send_step.calls.size) == target
      and script.sessions[target].steps().get(turns_in(order[..send_step.calls.size], target))
        == sent
  }

  // An outcome has a reply to every step, so no read can go uncompared.
  claim if is_order(order, script.step_counts()) and result?.ending is some(:finished(outcome)) {
    outcome.replies.map(own => own.size) == script.step_counts()
  }

  var events = List<Event>()
  var progress = script.sessions.map(session => Progress { steps: session.steps() })
  ending = drive(edit sessions, edit progress, order, timeout, edit events) catch e {
    if tasks.is_canceled() { return none }
    Ending.broken(pending_steps(progress), e)
  }

  Trial { order, events, ending }
}

// One session's way through its steps. It has at most one of them in progress.
type Progress { steps: List<Step>, sent: Size = 0, replies: List<Reply> = [] }
  claim @replies.size <= @sent <= @replies.size + 1 and @sent <= @steps.size

fn Progress.is_busy(self) -> Bool { @replies.size < @sent }

// Returns the step to send, or none if the one before it has no answer yet.
fn Progress.start_next(edit self) -> Step? {
  require @sent < @steps.size

  // Steps start in their written order, each once, and only when all before it were answered.
  claim @steps == old @steps and @replies == old @replies
  claim (result is none) == (@replies.size < old @sent)
  claim if result is some(step) { step == @steps[@replies.size] }
  claim @sent == @replies.size + 1

  if @is_busy() { return none }
  @sent += 1
  @steps[@sent - 1]
}

fn Progress.finish(edit self, take reply: Reply) {
  require @is_busy()

  @replies.push(reply)
}

fn Progress.activity(self, blockers: [Size]) -> Activity {
  if @is_busy() {
    if blockers.is_empty() { :running } else { :waiting(blockers) }
  } else {
    if @sent < @steps.size { :ready } else { :finished }
  }
}

// A step is only left waiting while some session has another to send.
spec fn is_ready_or_answered(progress: [Progress]) -> Bool {
  any own in progress { own.sent < own.steps.size }
    or every own in progress { own.replies.size == own.sent }
}

fn drive<S: Sessions>(
  edit sessions: S,
  edit progress: [Progress],
  order: Order,
  timeout: Duration,
  edit events: List<Event>,
) -> Ending {
  proved require every own in progress { own.sent == 0 }

  // Sessions take turns as the order says, and a session's nth turn sends its nth step.
  claim before send_step(_, target, sent) {
    order.get(send_step.calls.size) == target
      and (old progress)[target].steps.get(turns_in(order[..send_step.calls.size], target)) == sent
  }

  claim if succeeds and result is :finished(_) { send_step.calls.size == order.size }
  claim if succeeds
      and result is :finished(outcome)
      and every at, own in old progress { own.steps.size == turns_in(order, at) } {
    outcome.replies.size == progress.size
      and every at, own in outcome.replies { own.size == turns_in(order, at) }
  }

  for turn, session in order {
    invariant every at, own in progress {
      own.steps == (old progress)[at].steps and own.sent == turns_in(order[..turn], at)
    }

    invariant is_ready_or_answered(progress)

    step = progress[session].start_next() else return :impossible(latest_step(progress, session))
    send_step(edit sessions, session, step)

    // This step is recorded ahead of any that it releases, whichever reply arrives first.
    pending = pending_steps(progress).sorted_by(id => id.session != session)
    (activities, is_settled) = settle(edit sessions, edit progress, timeout)
    for id in pending {
      if progress[id.session].replies.get(id.step) is some(reply) {
        events.push(:answered(id, reply))
      } else if id.session == session and activities[session] is :waiting(blockers) {
        events.push(:blocked(id, blockers))
      }
    }

    if not is_settled { return :stuck(pending_steps(progress)) }
  }

  :finished(Outcome { replies: progress.map(own => own.replies), tables: sessions.tables() })
}

// Every step is sent through here, so that `drive` can make its claim about them.
fn send_step<S: Sessions>(edit sessions: S, session: Size, step: Step) {
  sessions.send(session, step.sql)
}

fn latest_step(progress: [Progress], session: Size) -> StepId {
  StepId { session, step: progress[session].sent - 1 }
}

fn pending_steps(progress: [Progress]) -> List<StepId> {
  var pending = List<StepId>()
  for session, own in progress {
    if own.is_busy() { pending.push(latest_step(progress, session)) }
  }

  pending
}

// Collects replies, and returns what each session is then doing, and whether they settled in time.
fn settle<S: Sessions>(
  edit sessions: S,
  edit progress: [Progress],
  timeout: Duration,
) -> (List<Activity>, Bool) {
  claim every at, own in progress {
    own.steps == (old progress)[at].steps and own.sent == (old progress)[at].sent
  }

  claim if succeeds and result.1 { is_ready_or_answered(progress) }

  deadline = Clock.monotonic() + timeout
  var patience = first_patience, previous = List<Activity>()
  loop {
    for (session, reply) in sessions.receive(patience) { progress[session].finish(reply) }
    if not progress.any(own => own.is_busy()) {
      return (progress.map(own => own.activity([])), true)
    }

    // The engine looks at one session after another, so a single answer may mix two moments.
    blockers = sessions.blockers()
    activities = List.filled_by(progress.size, at => progress[at].activity(blockers[at]))
    if activities == previous and waits.is_settled(activities) { return (activities, true) }
    if Clock.monotonic() >= deadline { return (activities, false) }

    if activities == previous { patience = min(patience * 2, longest_patience) }
    previous = activities
  }
}
