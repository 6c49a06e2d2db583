// The messages of PostgreSQL's protocol, version 3, that simple queries need.
import codec
import cursor
import ./outcome { EngineError, Reply, Row }

const protocol_version: u32 = 3 << 16
const cancel_code: u32 = 80_877_102

pub const malformed = EngineError { message: "the engine's reply isn't in PostgreSQL's protocol" }

pub data Message { kind: u8, body: List<u8> }

pub fn startup(parameters: [(Text, Text)]) -> List<u8> {
  var body = copy protocol_version.be_bytes()[..]
  for (name, value) in parameters { body.extend("{name}\0{value}\0") }
  with_length(concat([body, "\0"]))
}

pub fn sasl_start(mechanism: Str, first: Str) -> List<u8> {
  encode("p", concat([mechanism, "\0", u32(first.size).be_bytes(), first]))
}

pub fn sasl_response(text: Str) -> List<u8> { encode("p", text) }
pub fn query(sql: Str) -> List<u8> { encode("Q", "{sql}\0") }
pub fn refuse_copy() -> List<u8> { encode("f", "a script has no input to copy\0") }
pub fn terminate() -> List<u8> { encode("X", []) }

// `key` is the body of the BackendKeyData message that the session was given.
pub fn cancel(key: [u8]) -> List<u8> { with_length(concat([cancel_code.be_bytes(), key])) }

fn encode(kind: Str, body: [u8]) -> List<u8> { concat([kind, with_length(body)]) }
fn with_length(body: [u8]) -> List<u8> { concat([u32(body.size + 4).be_bytes(), body]) }

// Moves the whole messages out of `input`, and leaves the start of any that's still arriving.
pub fn split_messages(edit input: List<u8>, edit messages: Deque<Message>) {
  var at = 0
  while input.be32(at + 1) is some(length) {
    if length < 4 { fail malformed }
    end = at + 1 + Int(length)
    body = input.slice(at + 5, end) else break
    messages.push_back(Message { kind: input[at], body })
    at = end
  }

  input.remove_range(0, at)
}

// Gathers the messages that answer one query.
pub type ReplyReader { tag: Text = "", rows: List<Row> = [], error: Reply? = none }

pub fn ReplyReader.new() -> ReplyReader { ReplyReader {} }

// Returns the reply at the query's last message, and is then ready for another query.
pub fn ReplyReader.add(edit self, message: Message) -> Reply? {
  match message.kind {
    'D' => @rows.push(parse_row(message.body) catch _ { fail malformed })
    'd' => @rows.push([cell_text(message.body.strip_suffix("\n") else message.body)])  // COPY TO
    'C' => @tag = message.body.cut(0).0.utf8_lossy()
    'E' => @error = :error(error_field(message, 'C'), error_field(message, 'M'))
    'Z' => {
      ReplyReader { tag, rows, error } = replace(edit self, ReplyReader {})
      return error else Reply.done(tag, rows.sorted_by(sort_key))
    }
    else => {}  // Column names, notices and notifications aren't part of a reply.
  }

  none
}

// Returns a field of an ErrorResponse, which is empty if the engine left it out.
pub fn error_field(message: Message, field: u8) -> Text {
  found = message.body.split(0).first_where(part => part.first() == field) else return ""
  found[1..].utf8_lossy()
}

fn parse_row(body: [u8]) -> Row {
  var fields = cursor.new(body), row = Row()
  for _ in 0..fields.be16() {
    size = fields.be32()
    row.push(if size == u32.max_value() { none } else { cell_text(fields.bytes(size)) })
  }

  row
}

// Only binary cursors and copies give bytes that aren't text.
fn cell_text(bytes: [u8]) -> Text {
  if bytes.utf8() is some(text) { text } else { "\\x{codec.hex(bytes)}" }
}

// Nulls come last, so that they never tie with an empty text.
fn sort_key(row: Row) -> List<(Bool, Text)> { row.map(cell => (cell is none, cell else "")) }
