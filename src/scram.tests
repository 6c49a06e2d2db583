with Keys = keys.FakeKeys.new()

const nonce = "rOprNGfwEbeRWgbNEkqO"
const challenge = "r=rOprNGfwEbeRWgbNEkqO%hvYD,s=W22ZaJ0SNY7soEsUEjb6gQ==,i=4096"

// The fake's SCRAM isn't the real one, so only the scripts in test/ really sign in.
test "the proof covers the whole exchange" {
  Keys.scram.answer_next(:ok([1], [2]))
  expect answer(Keys.from_bytes("pencil"), nonce, challenge)
    == Answer { message: "c=biws,r={nonce}%hvYD,p=AQ==", expected_reply: "v=Ag==" }

  args = Keys.scram.calls[0].args
  expect args.rounds == 4096 and codec.base64(args.salt) == "W22ZaJ0SNY7soEsUEjb6gQ=="
  expect args.message == "n=,r={nonce},{challenge},c=biws,r={nonce}%hvYD".bytes
}

test "a challenge that's incomplete, or for another nonce, is refused" {
  password = Keys.from_bytes("pencil")
  expect answer(password, "other", challenge) fails EngineError { .. }
  expect answer(password, nonce, "r={nonce}") fails EngineError { .. }
}
