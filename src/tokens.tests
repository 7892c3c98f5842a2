// Starts the real main with each setting of TOKENS.
import server/scenarios { Checkpoint, checkpoint, kill, start }
import ./scenes { send, with_server }

with scenarios

// Returns the point just before the server was started again.
fn restart_with(setting: Str) -> Checkpoint {
  kill()
  since = checkpoint()
  start(["TOKENS={setting}"])
  since
}

fn expect_refusal(since: Checkpoint, student: Str, secrets: [Str]) {
  expect since.exit_codes() == [2]
  expect since.output().is_empty()
  expect since.was_logged("the token for {student} must be 1 to 1018 bytes, with no spaces")
  for secret in secrets { expect not since.was_logged(secret) }
}

test "a token that can't be sent stops the server, which names its student" {
  setting = each(
    "ann:correct horse battery staple",
    "ann:k3y9q bo:z7w2p",
    "bo:z7w2p,ann:{"x".repeat(1_019)}",
  )
  with_server(() => expect_refusal(restart_with(setting), "ann", [
    "horse", "k3y9q", "z7w2p", "xxx",
  ]))
}

test "a token may have 1,018 bytes, and needn't be ASCII" {
  token = each("x".repeat(1_018), "café-k3y9q")
  line_end = each("", "\r")
  with_server(() => {
    _ = restart_with("ann:{token}")
    expect send("later", "LOGIN {token}{line_end}") == "OK ann"
  })
}
