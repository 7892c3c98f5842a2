// Starts the real main with each setting of TOKENS.
import json
import server/scenarios { Checkpoint, checkpoint, kill, start }
import ./scenes { send, with_server }

with scenarios

// Returns the point just before the server was started again.
fn restart_with(setting: Str) -> Checkpoint {
  kill()
  since = checkpoint()
  start(["TOKENS={setting}"])
  since
}

fn expect_refusal(since: Checkpoint, student: Str, secrets: [Str]) {
  expect since.exit_codes() == [2]
  expect since.output().is_empty()
  expect since.was_logged("the token for {student} must be 1 to 1018 bytes, with no spaces")
  for secret in secrets { expect not since.was_logged(secret) }
}

test "a token that can't be sent stops the server, which names its student" {
  setting = each(
    "ann:correct horse battery staple",
    "ann:k3y9q bo:z7w2p",
    "bo:z7w2p,ann:{"x".repeat(1_019)}",
    "ann:{"x".repeat(20_000)}",
    "ann:,bo:z7w2p",
    "ann:k3y9q,ann:a horse",
    ` {"z7w2p\ud800": "bo", "a horse": "ann"} `,
  )
  with_server(() => expect_refusal(restart_with(setting), "ann", [
    "horse", "k3y9q", "z7w2p", "xxx",
  ]))
}

test "a malformed setting stops the server, and no token is shown as a name" {
  setting = each("ann k3y9q:a horse", "k3y9q horse", `'{"k3y9q": "ann"}'`, `{"k3y9q": "ann"`, "")
  with_server(() => {
    since = restart_with(setting)
    expect since.exit_codes() == [2]
    expect not since.was_logged("k3y9q") and not since.was_logged("horse")
  })
}

test "a name that isn't ASCII stops the server, which doesn't show its token" {
  with_server(() => {
    since = restart_with("zoë:k3y9q")
    expect since.exit_codes() == [2]
    expect since.output().is_empty()
    expect since.was_logged("a name in TOKENS must be 1 to 64 ASCII characters")
    expect not since.was_logged("k3y9q")
  })
}

test "a token may have 1,018 bytes, and needn't be ASCII" {
  token = each("x".repeat(1_018), "café-k3y9q")
  line_end = each("", "\r")
  with_server(() => {
    _ = restart_with("ann:{token}")
    expect send("later", "LOGIN {token}{line_end}") == "OK ann"
  })
}

// Only the JSON form can have a comma or a quote.
table Piece       | text: Str | splits_words: Bool | needs_json: Bool {
  letter          | "x"       | false              | false
  colon           | ":"       | false              | false
  brace           | "}"       | false              | false
  backslash       | "\\"      | false              | false
  accent          | "é"       | false              | false
  no_break        | "\u{a0}"  | false              | false
  comma           | ","       | false              | true
  quote           | "\""      | false              | true
  space           | " "       | true               | false
  tab             | "\t"      | true               | false
  line_feed       | "\n"      | true               | false
  carriage_return | "\r"      | true               | false
  form_feed       | "\u{c}"   | true               | false
}

type NearLimit = Int where 1_016 <= it <= 1_020
type Cut = Int where 0 <= it <= 2

test "either every student can log in, or the server stops and says who couldn't" (
  pieces: [Piece; 2],
  cut_at: Cut,
  size: NearLimit?,
  is_json: Bool,
  is_first: Bool,
) {
  texts = pieces.map(piece => piece.text)
  core = "{texts[..cut_at].join("")}k3y9q{texts[cut_at..].join("")}"
  token = core + "x".repeat((size else core.size) - core.size)
  var listed: List<(Text, Text)> = [(token, "ann"), ("z7w2p", "bo")]
  if not is_first { listed.reverse() }
  setting = if is_json or pieces.any(piece => piece.needs_json) {
    json.encode(Map.of_pairs(listed))
  } else {
    listed.map(((secret, student)) => "{student}:{secret}").join(",")
  }

  with_server(() => {
    since = restart_with(setting)
    if token.size > 1_018 or pieces.any(piece => piece.splits_words) {
      return expect_refusal(since, "ann", ["k3y9q", "z7w2p", "xxx"])
    }

    for (secret, student) in listed {
      expect send("{student}-later", "LOGIN {secret}") == "OK {student}"
    }
  })
}
