// Plays a night twice, with and without some work that Ann never commits, and compares every byte
// that the others are sent. server/two_worlds does that only for HTTP.
import server/scenarios { checkpoint, close, count_writes_containing, set_disk_fault }
import ./protocol
import ./scenes { log_in, send, token, upload, upload_request, with_server }

with scenarios

// What Ann sends in secret, and how each reply begins.
const secret_work: List<(Text, Text)> = [
  (upload_request("nova"), "OK image=nova"),
  (upload_request("spare"), "OK image=spare"),
  ("CHOOSE nova 5 twin-a", "OK"),
  ("REJECT nova 4", "OK"),
  ("CHOOSEALL twin-b", "OK chosen=1"),
  ("REJECTALL ref-1", "OK rejected=2"),
  ("RESET ref-1", "OK reset=2"),
  ("RESTORE mira", "OK restored=1"),
  ("DISCARD spare", "OK"),
  ("MATCHES nova", "OK cursor=1"),
  ("FETCH 1 1", "OK rows=1"),
  ("IMAGES\n".repeat(7), "OK cursor=2"),
  ("CHANGED nova", "ERR limit"),
  ("CLOSE 2", "OK"),
  (upload_request("cloudy", lines: "0 10 9"), "OK image=cloudy"),
  ("COMMIT", "ERR uncalibrated"),
]

const about_an_image: List<Text> = [
  "IMAGES",
  "MATCHES nova",
  "AMBIGUOUS nova",
  "UNMATCHED nova",
  "REJECTED nova",
  "CHANGED nova",
  "CURVE mira",
  "VARYING 0.2 1",
  "CHOOSE nova 5 twin-a",
  "REJECT nova 4",
  "CHOOSEALL twin-b",
  "REJECTALL twin-a",
  "RESTORE mira",
  "RESET twin-b",
  "DISCARD nova",
]

// Asks about Ann's cursors and image, then about an image just like it, and then commits another.
fn prying_requests(own_image: Str) -> List<Text> {
  var requests: List<Text> = ["FETCH 1", "CLOSE 2", "STAR mira", "CONE 0 10 600"]
  requests += about_an_image + [upload_request("nova")] + about_an_image
  requests += [upload_request(own_image), "COMMIT", "HISTORY ref-1", "HISTORY twin-a"]
  requests
}

// Returns each request with its reply, and all the rows of any cursor that it opened. Ann's other
// connection is an outsider too.
fn pry(round: Int) -> List<Text> {
  var heard = List<Text>()
  for outsider in ["bo", "ann-again"] {
    for request in prying_requests("round-{round}") {
      reply = send(outsider, request)
      heard.push("{outsider}: {request} => {reply}")
      if reply.strip_prefix("OK cursor=") is some(rest) {
        heard.push(send(outsider, "FETCH {rest.cut(' ').0}"))
      }
    }
  }

  heard
}

// `play` is told whether Ann has her secret, and returns what the outsiders heard.
fn expect_same_replies(play: fn(Bool) -> List<Text>) {
  var worlds = List<List<Text>>()
  for has_secret in [true, false] {
    with_server(() => {
      log_in("ann-again", "ann")
      worlds.push(play(has_secret))
    })
  }

  // Two servers that refused everything would agree too.
  expect worlds[1].has("bo: COMMIT => OK images=1 readings=4 undecided=1")
  for i, heard in worlds[1] { expect worlds[0][i] == heard }
  expect worlds[0].size == worlds[1].size
}

test "the outsiders try every command" {
  tried = prying_requests("m1").map(request => "{request.cut(' ').0}")
  for name in protocol.command_names() { expect tried.has(name) }
}

test "no reply depends on what another connection hasn't committed" {
  expect_same_replies(has_secret => {
    var heard = List<Text>()
    for round, (request, reply) in secret_work {
      if has_secret { expect send("ann", request).starts_with(reply) }
      heard += pry(round)
    }

    // Nothing is left behind for the next connections either.
    for connection in ["bo", "ann-again", "ann"] { close(connection) }
    log_in("bo", "bo")
    log_in("ann-again", "ann")
    heard + pry(secret_work.size)
  })
}

test "no reply depends on a commit that was refused partway through" {
  expect_same_replies(has_secret => {
    if has_secret {
      for image in ["nova", "m1"] { expect upload("ann", image).starts_with("OK") }
    }

    expect upload("ann-again", "m1").starts_with("OK")
    expect send("ann-again", "COMMIT").starts_with("OK")
    if has_secret { expect send("ann", "COMMIT").starts_with("ERR committed") }
    pry(0)
  })
}

test "no reply depends on a commit that couldn't be saved" {
  expect_same_replies(has_secret => {
    if has_secret {
      expect upload("ann", "nova").starts_with("OK")
      set_disk_fault(:full)
      expect send("ann", "COMMIT").starts_with("ERR down")
      set_disk_fault(:ok)
    }

    pry(0)
  })
}

test "an image reaches neither the disk nor the log before it's committed" {
  with_server(() => {
    since = checkpoint()
    for (request, reply) in secret_work { expect send("ann", request).starts_with(reply) }
    expect count_writes_containing("nova") == 0
    expect since.places_reached("nova").is_empty()

    expect send("ann", "DISCARD cloudy") == "OK"
    expect send("ann", "COMMIT").starts_with("OK")
    expect count_writes_containing("nova") > 0
  })
}

test "a token never reaches the log, even if it's mistyped or sent in the wrong place" {
  line = each("LOGIN {token("ann")}", "LOGIN {token("ann")}x", "LOGON {token("ann")}")
  connection = each("newcomer", "bo")
  with_server(() => {
    since = checkpoint()
    expect not send(connection, line).is_empty()
    expect since.places_reached(token("ann")).is_empty()
  })
}
