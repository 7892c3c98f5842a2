// Logging in, and the ways that a connection ends.
import server/scenarios { checkpoint, send_sigterm, start, wait, write_bytes }
import ./scenes { log_in, references, rows_of, send, token, upload, with_server }

with scenarios

test "nothing is served without a valid token" {
  (line, explanation) = each(
    ("STAR mira", "begin with LOGIN TOKEN"),
    ("", "begin with LOGIN TOKEN"),
    ("LOGIN ann", "that token isn't known"),
  )
  with_server(() => {
    reply = write_bytes("stranger", "{line}\nLOGIN {token("ann")}\nSTAR mira\n", 10s)
    expect reply.bytes() == "ERR denied {explanation}\n"
    expect reply.is_closed()
  })
}

test "a student can have eight connections at once" {
  with_server(() => {
    for i in 2..=8 { log_in("ann-{i}", "ann") }
    expect send("ann-9", "LOGIN {token("ann")}") == "ERR limit you have too many connections open"
    log_in("bo-2", "bo")
    expect send("ann", "QUIT") == "BYE"
    log_in("ann-10", "ann")
  })
}

test "a second LOGIN, a QUIT with more words and a stray END are unknown, and change nothing" {
  with_server(() => {
    expect upload("ann", "m1", "2027-01-06T22:15:00Z", references).starts_with("OK")
    for line in ["LOGIN {token("bo")}", "QUIT now", "END"] {
      expect send("ann", line) == "ERR unknown there's no such command"
    }

    expect send("ann", "COMMIT") == "OK images=1 readings=3 undecided=0"
    expect rows_of("ann", "HISTORY ref-1") == ["2027-01-06T22:15:00.000Z 10.000 ann m1 matched"]
  })
}

test "a connection lasts until QUIT, or an hour of silence" {
  with_server(() => {
    wait(59m, jumps: 2)
    expect send("ann", "\r\nquit\r\nSTAR mira") == "BYE"
    wait(2m, jumps: 2)
    expect write_bytes("bo", "", 1s).bytes() == "BYE timed out\n"
  })
}

test "a blank line doesn't start the time limit for a request" {
  with_server(() => {
    expect write_bytes("ann", "\n", 1s).bytes().is_empty()
    wait(30m, jumps: 2)
    expect send("ann", "STAR mira") == "OK mira 0 10 13.000 other"
  })
}

test "a line that's too long closes the connection" {
  with_server(() => {
    reply = write_bytes("ann", "STAR {"x".repeat(2_000)}\nSTAR mira\n", 10s)
    expect reply.bytes() == "BYE that line is too long\n"
  })
}

test "a shutdown doesn't wait for an idle client" {
  with_server(() => {
    expect send("ann", "STAR mira") == "OK mira 0 10 13.000 other"
    since = checkpoint()
    send_sigterm()
    expect since.exit_codes() == [0]
    expect checkpoint().at - since.at < 1000
  })
}

test "a shutdown says goodbye, and doesn't save what wasn't committed" {
  with_server(() => {
    expect upload("ann", "m1", "2027-01-06T22:15:00Z", references).starts_with("OK")
    since = checkpoint()
    send_sigterm()
    expect write_bytes("ann", "", 1s).bytes() == "BYE the server is shutting down\n"
    expect since.exit_codes() == [0]

    start([])
    log_in("later", "ann")
    expect rows_of("later", "HISTORY ref-1").is_empty()
  })
}
