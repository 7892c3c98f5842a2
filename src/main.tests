// These tests run the real main on a simulated network, disk and clock.
import server/scenarios { checkpoint, send_sigterm, write_bytes }

with scenarios

const sample_catalog: [u8] = embed "../sample/catalog.csv"

fn with_server(scenario: fn()) {
  scenarios.run(
    main,
    settings: ["--listen", "127.0.0.1:8090", "--catalog", "catalog.csv"],
    files: [("catalog.csv", sample_catalog)],
    scenario,
  )
}

// Sends a request on the named connection, which stays open. Returns the reply, which is empty if
// there wasn't one.
fn send(connection: Str, request: Str) -> Text {
  write_bytes(connection, "{request}\n", 10s).bytes().utf8_lossy().trim_end()
}

test "a star is looked up by its id" {
  with_server(() => {
    expect send("ann", "STAR ref-1") == "OK ref-1 359.99 10 10.000 steady"
    expect send("ann", "star south") == "OK south 123 -90 8.000 other"
    expect send("ann", "STAR vega") == "ERR missing the catalog has no star vega"
    expect send("ann", "STAR") == "ERR bad usage: STAR STAR_ID"
    expect send("ann", "STARE") == "ERR unknown there's no such command"
  })
}

test "a line that's too long closes the connection" {
  with_server(() => {
    reply = write_bytes("ann", "STAR {"x".repeat(2_000)}\nSTAR mira\n", 10s)
    expect reply.bytes() == "BYE that line is too long\n"
  })
}

test "a shutdown doesn't wait for an idle client" {
  with_server(() => {
    expect send("ann", "STAR mira") == "OK mira 0 10 13.000 other"
    since = checkpoint()
    send_sigterm()
    expect since.exit_codes() == [0]
    expect checkpoint().at - since.at < 1000
  })
}
