// One connection to the engine, on which a statement can be started now and answered later.
import net
import settings
import tasks
import ./outcome { EngineError, Reply }
import ./scram
import ./wire { Message }

const cancel_interval = 100ms
const cancels_before_terminating = 5
const no_answer = EngineError { message: "the engine didn't answer in time" }

pub type Connection {
  socket: net.Conn,
  input: List<u8> = [],
  messages: Deque<Message> = Deque(),
  reader: wire.ReplyReader = wire.ReplyReader.new(),
  cancel_key: List<u8> = [],
  last_error: Text? = none,  // An engine may say why it's about to hang up.
  pub readonly process_id: u32 = 0,
  pub readonly is_busy: Bool = false,
}

// `parameters` become the session's defaults, so they outlast a `reset all`.
pub fn Connection.open(
  address: settings.Postgres,
  take parameters: List<(Text, Text)>,
) -> Connection {
  parameters.push(("user", address.user))
  parameters.push(("client_encoding", "UTF8"))
  if not address.database.is_empty() { parameters.push(("database", address.database)) }

  var connection = Connection { socket: dial(address) }
  connection.write(wire.startup(parameters))
  loop {
    message = connection.next_greeting()
    match message.kind {
      'R' => connection.sign_in(address, message.body)
      'K' => {
        connection.process_id = message.body.be32(0) else fail wire.malformed
        connection.cancel_key = message.body
      }
      'Z' => return connection
      else => {}
    }
  }
}

pub fn Connection.send(edit self, sql: Str) {
  require not @is_busy

  @is_busy = true
  @last_error = none
  @write(wire.query(sql))
}

// Returns none if the reply takes longer than `patience`. It can then be asked for again.
pub fn Connection.receive(edit self, patience: Duration) -> Reply? {
  reply = tasks.limit_waits(patience, () => @next_reply())
  if reply is none and tasks.is_canceled() { fail no_answer }
  reply
}

pub fn Connection.query(edit self, sql: Str) -> Reply {
  @send(sql)
  @next_reply() else fail no_answer
}

// Stops any statement in progress, and waits for the engine to hang up, since only then has it
// rolled back and released the session's locks.
pub fn Connection.close(self, address: settings.Postgres) {
  @socket.add(wire.terminate()) catch _ {}  // The read below tells whether the session is gone.
  Net.shutdown(@socket)

  // A cancel is lost if it comes before its statement has started, so it's repeated.
  var patience = 1ms, cancels = 0
  while not tasks.limit_waits(patience, () => @skip_to_end()) {
    if tasks.is_canceled() {
      fail EngineError { message: "the engine didn't end a session" }
    }

    patience = cancel_interval
    if not @is_busy { continue }

    // If the engine won't terminate it, a later cancel may still work.
    if cancels == cancels_before_terminating {
      @terminate(address) catch _ {}
    }

    @cancel(address)
    cancels += 1
  }
}

// A statement can catch a cancel and go on, but it can't outlive its process.
fn Connection.terminate(self, address: settings.Postgres) {
  var other = Connection.open(address, [])
  _ = other.query("select pg_terminate_backend({@process_id})")
  other.close(address)
}

fn Connection.cancel(self, address: settings.Postgres) {
  socket = dial(address)
  socket.add(wire.cancel(@cancel_key)) catch _ { fail @lost() }
}

fn dial(address: settings.Postgres) -> net.Conn {
  net.connect(address.host, address.port) catch e {
    fail EngineError { message: "can't connect to {e.subject}: {e.reason}" }
  }
}

fn Connection.lost(self) -> EngineError {
  reason = if @last_error is some(text) { ": {text}" } else { "" }
  EngineError { message: "the connection to the engine was lost{reason}" }
}

fn Connection.write(self, bytes: [u8]) {
  @socket.add(bytes) catch _ { fail @lost() }
}

// Returns false if a time limit came first.
fn Connection.skip_to_end(self) -> Bool {
  loop {
    piece = @socket.next() catch e { return e.cause is :gone }
    if piece is none { return true }
  }
}

// Returns none if a time limit came first.
fn Connection.next_message(edit self) -> Message? {
  while @messages.is_empty() {
    piece = @socket.next() catch e {
      if e.cause is :gone { fail @lost() }
      return none
    }

    @input.append(piece else fail @lost())
    wire.split_messages(edit @input, edit @messages)
  }

  @messages.pop_front()
}

// Returns none if a time limit came first.
fn Connection.next_reply(edit self) -> Reply? {
  loop {
    message = try @next_message()
    if message.kind == 'E' { @last_error = wire.error_field(message, 'M') }
    if message.kind == 'G' { @refuse_copy() }
    if @reader.add(message) is some(reply) {
      @is_busy = false
      return reply
    }
  }
}

// The caller's patience may run out at any moment, and a write can't be resumed as a read can.
fn Connection.refuse_copy(self) { tasks.uncanceled(5s, () => @write(wire.refuse_copy())) }

// Returns the next message of the startup, during which any error is final.
fn Connection.next_greeting(edit self) -> Message {
  message = @next_message() else fail no_answer
  if message.kind == 'E' {
    fail EngineError {
      message: "the engine refused a connection: {wire.error_field(message, 'M')}",
    }
  }

  message
}

fn Connection.sign_in(edit self, address: settings.Postgres, request: [u8]) {
  match request.be32(0) else fail wire.malformed {
    0 => return  // AuthenticationOk
    10 => {}     // AuthenticationSASL
    else => fail EngineError { message: "the engine asks for a sign-in other than {scram.name}" }
  }

  password = address.password else fail EngineError { message: "the engine asks for a password" }
  nonce = scram.new_nonce()
  @write(wire.sasl_start(scram.name, scram.first_message(nonce)))
  answer = scram.answer(password, nonce, @next_challenge())
  @write(wire.sasl_response(answer.message))
  if @next_challenge() != answer.expected_reply {
    fail EngineError { message: "the engine doesn't know the password" }
  }
}

fn Connection.next_challenge(edit self) -> Text {
  message = @next_greeting()
  if message.kind != 'R' or message.body.size < 4 { fail wire.malformed }
  message.body[4..].utf8() else fail wire.malformed
}
