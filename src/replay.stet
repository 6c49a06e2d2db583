// An order as people write it: the session whose turn it is at each point, with commas between.
import ./orders { Order, is_order }
import ./script { Script }

pub type BadOrder = unknown_session(Text) | wrong_count(session: Text, steps: Int, turns: Int)

pub fn BadOrder.message(self) -> Text {
  match self {
    :unknown_session(name) => "there's no session named \"{name}\""
    :wrong_count(name, steps, turns) =>
      "{name} has {steps.with_noun("step")}, but is given {turns.with_noun("turn")}"
  }
}

pub fn format(script: Script, order: Order) -> Text {
  order.map(session => script.sessions[session].name).join(",")
}

pub fn parse(script: Script, text: Str) -> Order {
  // A replay can't leave out a step, or ask for one too many.
  claim if succeeds { is_order(result, script.step_counts()) }

  var order = Order()
  for name in text.split(',') {
    invariant every turn in order { turn < script.sessions.size }

    session = script.sessions.find_where(session => session.name == name.trim())
      else fail BadOrder.unknown_session(name)
    order.push(session)
  }

  for session, steps in script.step_counts() {
    turns = order.count(turn => turn == session)
    if turns != steps {
      fail BadOrder.wrong_count(script.sessions[session].name, steps, turns)
    }
  }

  order
}
