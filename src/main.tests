// These tests run the real main on a simulated network, disk and clock.
import server/scenarios { checkpoint, send_sigterm, wait, write_bytes }

with scenarios

const sample_catalog: [u8] = embed "../sample/catalog.csv"

// Starts the server, with Ann and Bo each logged in on a connection that has their name.
fn with_server(scenario: fn()) {
  scenarios.run(
    main,
    settings: [
      "TOKENS=ann:{token("ann")},bo:{token("bo")}",
      "--listen",
      "127.0.0.1:8090",
      "--catalog",
      "catalog.csv",
    ],
    files: [("catalog.csv", sample_catalog)],
    () => {
      for student in ["ann", "bo"] { log_in(student, student) }
      scenario()
    },
  )
}

fn token(student: Str) -> Text { "{student}-0123456789abcdef" }

fn log_in(connection: Str, student: Str) {
  expect send(connection, "LOGIN {token(student)}") == "OK {student}"
}

// Sends a request on the named connection, which stays open. Returns the reply, which is empty if
// there wasn't one.
fn send(connection: Str, request: Str) -> Text {
  write_bytes(connection, "{request}\n", 10s).bytes().utf8_lossy().trim_end()
}

test "nothing is served without a valid token" {
  (line, explanation) =
    each(("STAR mira", "begin with LOGIN TOKEN"), ("LOGIN ann", "that token isn't known"))
  with_server(() => {
    reply = write_bytes("stranger", "{line}\nLOGIN {token("ann")}\nSTAR mira\n", 10s)
    expect reply.bytes() == "ERR denied {explanation}\n"
    expect reply.is_closed()
  })
}

test "a connection lasts until QUIT, or an hour of silence" {
  with_server(() => {
    wait(59m, jumps: 2)
    expect send("ann", "\r\nquit\r\nSTAR mira") == "BYE"
    wait(2m, jumps: 2)
    expect write_bytes("bo", "", 1s).bytes() == "BYE timed out\n"
  })
}

test "a star is looked up by its id" {
  with_server(() => {
    expect send("ann", "STAR ref-1") == "OK ref-1 359.99 10 10.000 steady"
    expect send("ann", "star south") == "OK south 123 -90 8.000 other"
    expect send("ann", "STAR vega") == "ERR missing the catalog has no star vega"
    expect send("ann", "STAR") == "ERR bad usage: STAR STAR_ID"
    expect send("ann", "STARE") == "ERR unknown there's no such command"
  })
}

test "a cone's stars come nearest first, a page at a time" {
  with_server(() => {
    expect send("ann", "CONE 360 10 40") == "OK cursor=1 total=3"
    expect send("ann", "FETCH 1 1") == "OK rows=1 left=2\nmira 0 10 13.000 other 0.000"
    expect send("ann", "CONE 90 90 6") == "OK cursor=2 total=2"
    expect send("ann", "FETCH 1") == """
      OK rows=2 left=0
      ref-1 359.99 10 10.000 steady 35.453
      ref-2 0.01 10 11.000 steady 35.453
      """
    expect send("ann", "FETCH 1") == "ERR missing cursor 1 isn't open"
    expect send("bo", "FETCH 2") == "ERR missing cursor 2 isn't open"
    expect send("ann", "FETCH 2") == """
      OK rows=2 left=0
      north-1 0 89.999 9.000 steady 3.600
      north-2 180 89.9985 9.500 other 5.400
      """
  })
}

test "only eight cursors can be open" {
  with_server(() => {
    for id in 1..=8 {
      expect send("ann", "CONE 50 50 1") == "OK cursor={id} total=0"
    }

    expect send("ann", "CONE 50 50 1")
      == "ERR limit too many cursors are open, so CLOSE one of 1 2 3 4 5 6 7 8"
    expect send("ann", "CLOSE 3") == "OK"
    expect send("ann", "FETCH 4") == "OK rows=0 left=0"
    for id in 9..=10 {
      expect send("ann", "CONE 0 0 648000") == "OK cursor={id} total=10"
    }
  })
}

test "a line that's too long closes the connection" {
  with_server(() => {
    reply = write_bytes("ann", "STAR {"x".repeat(2_000)}\nSTAR mira\n", 10s)
    expect reply.bytes() == "BYE that line is too long\n"
  })
}

test "a shutdown doesn't wait for an idle client" {
  with_server(() => {
    expect send("ann", "STAR mira") == "OK mira 0 10 13.000 other"
    since = checkpoint()
    send_sigterm()
    expect since.exit_codes() == [0]
    expect checkpoint().at - since.at < 1000
  })
}
