const two_rows = concat([
  encode("T", "column names"),
  encode("D", [0, 2, 0, 0, 0, 1, 'b', 255, 255, 255, 255]),
  encode("N", "Ma notice\0\0"),
  encode("D", [0, 2, 0, 0, 0, 1, 'a', 0, 0, 0, 0]),
  encode("C", "SELECT 2\0"),
])

const ready = encode("Z", "I")

fn replies_in(bytes: [u8], piece_size: Int = 64) -> List<Reply> {
  var input = List<u8>(), messages = Deque<Message>()
  var reader = ReplyReader.new(), replies = List<Reply>()
  for piece in bytes.chunks(piece_size) {
    input.extend(piece)
    split_messages(edit input, edit messages)
    while messages.pop_front() is some(message) {
      if reader.add(message) is some(reply) { replies.push(reply) }
    }
  }

  replies
}

test "requests are laid out as the protocol says" {
  expect query("end") == ['Q', 0, 0, 0, 8, 'e', 'n', 'd', 0]
  expect startup([("a", "b")]) == [0, 0, 0, 13, 0, 3, 0, 0, 'a', 0, 'b', 0, 0]
  expect cancel([7]) == [0, 0, 0, 9, 4, 210, 22, 46, 7]
}

test "rows are sorted, and null differs from empty, however the bytes are split" {
  expected = Reply.done("SELECT 2", [["a", ""], ["b", none]])
  expect replies_in(concat([two_rows, ready, two_rows, ready]), each(1..20)) == [expected, expected]
}

test "an error outweighs the rows and the tag before it" {
  refusal = encode("E", "SERROR\0C40001\0Mtry again\0\0")
  expect replies_in(concat([two_rows, refusal, ready])) == [Reply.error("40001", "try again")]
}

test "copied rows are read, even if they aren't text" {
  bytes = concat([encode("d", "1\n"), encode("d", [255]), encode("C", "COPY 2\0"), ready])
  expect replies_in(bytes) == [Reply.done("COPY 2", [["1"], ["\\xff"]])]
}

test "impossible lengths are refused" {
  expect replies_in(['Z', 0, 0, 0, 3]) fails EngineError { .. }
  expect replies_in(encode("D", [0, 1, 0, 0, 0, 9, 'a'])) fails EngineError { .. }
}

test "a damaged reply never panics" (position: u8, byte: u8) {
  var bytes = concat([two_rows, ready])
  bytes[Int(position) % bytes.size] = byte
  expect (replies_in(bytes).size catch _ { 0 }) <= if byte == 'Z' { 2 } else { 1 }
}

test "a message whose kind is damaged to Z ends a reply of its own" {
  expect replies_in(concat(["Z", two_rows[1..], ready])).size == 2
}
