// The client's side of signing in with a password (RFC 5802).
import codec
import keys
import ./outcome { EngineError }
import ./wire

pub const name = "SCRAM-SHA-256"

pub data Answer { message: Text, expected_reply: Text }

pub fn new_nonce() -> Text { codec.base64(Random.bytes(18)) }

// The user's name is left empty, since the engine takes it from the startup message.
pub fn first_message(nonce: Str) -> Text { "n,,n=,r={nonce}" }

pub fn answer(password: keys.Key, nonce: Str, challenge: Str) -> Answer {
  joint_nonce = attribute(challenge, "r=")
  if not joint_nonce.starts_with(nonce) { fail wire.malformed }
  salt = codec.from_base64(attribute(challenge, "s=")) else fail wire.malformed
  rounds = attribute(challenge, "i=").to_int() else fail wire.malformed

  unsigned = "c=biws,r={joint_nonce}"
  :ok(client_proof, signature) = Keys.scram(
    password,
    salt,
    rounds,
    "n=,r={nonce},{challenge},{unsigned}",
  ) else fail EngineError { message: "the engine's password challenge can't be answered" }

  Answer {
    message: "{unsigned},p={codec.base64(client_proof)}",
    expected_reply: "v={codec.base64(signature)}",
  }
}

fn attribute(challenge: Str, prefix: Str) -> Text {
  found =
    challenge.split(',').first_where(part => part.starts_with(prefix)) else fail wire.malformed
  found.trim_prefix(prefix)
}
