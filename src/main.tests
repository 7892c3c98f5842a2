// These tests run the real main on a simulated network, disk and clock.
import tasks
import server/scenarios {
  checkpoint, run_command, send_sigterm, set_disk_fault, wait, write_bytes, write_file,
}
import ./scenes {
  dusk, log_in, lose_power_and_log_in, rows_of, send, token, upload, upload_request, with_server,
}

with scenarios

test "nothing is served without a valid token" {
  (line, explanation) = each(
    ("STAR mira", "begin with LOGIN TOKEN"),
    ("", "begin with LOGIN TOKEN"),
    ("LOGIN ann", "that token isn't known"),
  )
  with_server(() => {
    reply = write_bytes("stranger", "{line}\nLOGIN {token("ann")}\nSTAR mira\n", 10s)
    expect reply.bytes() == "ERR denied {explanation}\n"
    expect reply.is_closed()
  })
}

test "a student can have eight connections at once" {
  with_server(() => {
    for i in 2..=8 { log_in("ann-{i}", "ann") }
    expect send("ann-9", "LOGIN {token("ann")}") == "ERR limit you have too many connections open"
    log_in("bo-2", "bo")
    expect send("ann", "QUIT") == "BYE"
    log_in("ann-10", "ann")
  })
}

test "a connection lasts until QUIT, or an hour of silence" {
  with_server(() => {
    wait(59m, jumps: 2)
    expect send("ann", "\r\nquit\r\nSTAR mira") == "BYE"
    wait(2m, jumps: 2)
    expect write_bytes("bo", "", 1s).bytes() == "BYE timed out\n"
  })
}

test "a blank line doesn't start the time limit for a request" {
  with_server(() => {
    expect write_bytes("ann", "\n", 1s).bytes().is_empty()
    wait(30m, jumps: 2)
    expect send("ann", "STAR mira") == "OK mira 0 10 13.000 other"
  })
}

test "a star is looked up by its id" {
  with_server(() => {
    expect send("ann", "STAR ref-1") == "OK ref-1 359.99 10 10.000 steady"
    expect send("ann", "star south") == "OK south 123 -90 8.000 other"
    expect send("ann", "STAR vega") == "ERR missing the catalog has no star vega"
    expect send("ann", "STAR") == "ERR bad usage: STAR STAR_ID"
    expect send("ann", "STARE") == "ERR unknown there's no such command"
  })
}

test "a catalog may have spaces around its values and column names" {
  with_server(catalog: "id, ra, dec, mag, steady\na, 1, 2, 3, yes\nb ,4 ,5 ,6 ,no \n", () => {
    expect send("ann", "STAR a") == "OK a 1 2 3.000 steady"
    expect send("ann", "STAR b") == "OK b 4 5 6.000 other"
  })
}

test "a catalog's spare columns may share a name" {
  catalog = each(
    "id, ra, err, dec, err, mag, steady\nmira,0,0.1,10,0.2,13,no\n",
    "id,ra,err,dec,err,mag,steady\nmira,0,0.1,10,0.2,13,no\n",
    "id,ra,dec,mag,steady, mag, mag\nmira,0,10,13,no,1,2\n",
  )
  with_server(catalog, () => {
    expect send("ann", "STAR mira") == "OK mira 0 10 13.000 other"
  })
}

const padded_heading = ",,,,\n\n\"\", ,\nid,ra,dec,mag,steady\n,,\n"

test "a catalog may have blank rows above and below its heading" {
  with_server(catalog: "{padded_heading}mira,0,10,13,no\n", () => {
    expect send("ann", "STAR mira") == "OK mira 0 10 13.000 other"
  })
}

test "a bad heading or row stops the server, and blank rows count in its line number" {
  (catalog, problem) = each(
    ("{padded_heading}mira,0,10\n", "on line 6"),
    (",,\nid,ra,dec,mag,steady,mag\n", "two columns have the same name, on line 2"),
    ("id,ra,dec, mag,steady, mag\n", "mag: two columns have this name"),
    ("my stars{padded_heading}mira,0,10,13,no\n", "id: there's no column with this name"),
    (",,,,", "id: there's no column with this name"),
  )
  with_server(() => {
    write_file("bad.csv", catalog)
    result = run_command("--listen 127.0.0.1:8091 --catalog bad.csv --data other")
    expect result.exit_code == 2
    expect result.stderr.contains(problem)
  })
}

test "a steady that's empty or means nothing stops the server from starting" {
  steady = each(" maybe", " ", "", "y es")
  with_server(() => {
    write_file("bad.csv", "id,ra,dec,mag,steady\na,1,2,3,{steady}\n")
    result = run_command("--listen 127.0.0.1:8091 --catalog bad.csv --data other")
    expect result.exit_code == 2
    expect result.stderr.contains("for the star 'a', steady must be yes or no")
  })
}

test "a cone's stars come nearest first, a page at a time" {
  with_server(() => {
    expect send("ann", "CONE 360 10 40") == "OK cursor=1 total=3"
    expect send("ann", "FETCH 1 1") == "OK rows=1 left=2\nmira 0 10 13.000 other 0.000"
    expect send("ann", "CONE 90 90 6") == "OK cursor=2 total=2"
    expect send("ann", "FETCH 1") == """
      OK rows=2 left=0
      ref-1 359.99 10 10.000 steady 35.453
      ref-2 0.01 10 11.000 steady 35.453
      """
    expect send("ann", "FETCH 1") == "ERR missing cursor 1 isn't open"
    expect send("bo", "FETCH 2") == "ERR missing cursor 2 isn't open"
    expect send("ann", "FETCH 2") == """
      OK rows=2 left=0
      north-1 0 89.999 9.000 steady 3.600
      north-2 180 89.9985 9.500 other 5.400
      """
  })
}

test "only eight cursors can be open" {
  with_server(() => {
    for id in 1..=8 {
      expect send("ann", "CONE 50 50 1") == "OK cursor={id} total=0"
    }

    expect send("ann", "CONE 50 50 1")
      == "ERR limit too many cursors are open, so CLOSE one of 1 2 3 4 5 6 7 8"
    expect send("ann", "CLOSE 3") == "OK"
    expect send("ann", "FETCH 4") == "OK rows=0 left=0"
    for id in 9..=10 {
      expect send("ann", "CONE 0 0 648000") == "OK cursor={id} total=10"
    }
  })
}

test "a line that's too long closes the connection" {
  with_server(() => {
    reply = write_bytes("ann", "STAR {"x".repeat(2_000)}\nSTAR mira\n", 10s)
    expect reply.bytes() == "BYE that line is too long\n"
  })
}

test "a shutdown doesn't wait for an idle client" {
  with_server(() => {
    expect send("ann", "STAR mira") == "OK mira 0 10 13.000 other"
    since = checkpoint()
    send_sigterm()
    expect since.exit_codes() == [0]
    expect checkpoint().at - since.at < 1000
  })
}

// ## Sessions

test "an upload is matched and calibrated" {
  with_server(() => {
    summary = "image=m1 taken={dusk} detections=6 matched=4 chosen=0 ambiguous=1 unmatched=1"
      + " rejected=0 references=3 offset=2.000 scatter=0.010"
    expect upload("ann", "m1") == "OK {summary}"
    expect upload("ann", "m1") == "ERR exists this session already has an image m1"
    expect rows_of("ann", "IMAGES") == [summary]
  })
}

test "an upload can set the match radius" {
  with_server(() => {
    expect send("ann", upload_request("m1", radius: "0.8"))
      .contains("matched=5 chosen=0 ambiguous=0")
  })
}

test "a bad upload gets one reply and leaves nothing, and its lines aren't run as commands" {
  with_server(() => {
    expect upload("ann", "m1", lines: "0 10 9\n\n0 91 9\nQUIT")
      == "ERR bad detection 2: RA is 0 to 360 degrees, and DEC is -90 to 90"
    expect upload("ann", "m1", lines: "0 10 99") == "ERR bad detection 1: a magnitude is -50 to 50"
    expect upload("ann", "m1", taken: "tonight") == "ERR bad a time looks like 2027-01-06T22:15:00Z"
    expect rows_of("ann", "IMAGES").is_empty()
  })
}

test "only its own connection sees a session" {
  with_server(() => {
    expect upload("ann", "m1").starts_with("OK")
    log_in("ann-again", "ann")
    for other in ["bo", "ann-again"] {
      expect rows_of(other, "IMAGES").is_empty()
      expect send(other, "DISCARD m1") == "ERR missing this session has no image m1"
    }

    expect send("ann", "DISCARD m1") == "OK"
    expect rows_of("ann", "IMAGES").is_empty()
  })
}

const outburst = "4 359.9999 10 11.500 mira 13.000 0.355"

test "cursors list the matched, ambiguous and unmatched detections" {
  with_server(() => {
    expect upload("ann", "m1").starts_with("OK")
    expect rows_of("ann", "MATCHES m1") == [
      "1 359.9901 10 10.010 ref-1 10.000 0.355",
      "2 0.01 10.0001 11.000 ref-2 11.000 0.360",
      "3 0 10.02 11.980 ref-3 12.000 0.000",
      outburst,
    ]
    expect rows_of("ann", "AMBIGUOUS m1")
      == ["5 0.03 10.0302 12.200 twin-a 11.500 0.720 twin-b 12.200 1.080"]
    expect rows_of("ann", "UNMATCHED m1") == ["6 0.05 10.05 15.000"]
    expect send("bo", "MATCHES m1") == "ERR missing this session has no image m1"
  })
}

test "a star has changed if it's brighter or fainter by at least the threshold" {
  with_server(() => {
    expect upload("ann", "m1").starts_with("OK")
    expect rows_of("ann", "CHANGED m1") == [outburst]
    expect rows_of("ann", "CHANGED m1 1.5") == [outburst]
    expect rows_of("ann", "CHANGED m1 1.501").is_empty()
    expect rows_of("ann", "CHANGED m1 0.01").map(row => "{row.cut(' ').0}") == ["1", "3", "4"]
  })
}

test "an image with too few references has matches, but no brightnesses" {
  with_server(() => {
    expect upload("ann", "m1", lines: "0 10 9").ends_with("references=0 offset=- scatter=-")
    expect rows_of("ann", "MATCHES m1") == ["1 0 10 - mira 13.000 0.000"]
    expect send("ann", "CHANGED m1") == "ERR uncalibrated m1 has fewer than 3 reference stars"
  })
}

test "a chosen star is matched, but is never a reference" {
  with_server(() => {
    expect upload("ann", "m1").starts_with("OK")
    expect send("ann", "CHOOSE m1 5 mira")
      == "ERR missing mira isn't a candidate for that detection"
    expect send("ann", "CHOOSE m1 0 mira") == "ERR missing the image has no such detection"
    expect send("ann", "CHOOSE m1 5 twin-a") == "OK"
    expect rows_of("ann", "AMBIGUOUS m1").is_empty()
    expect rows_of("ann", "CHANGED m1") == [outburst, "5 0.03 10.0302 12.200 twin-a 11.500 0.720"]
    expect rows_of("ann", "IMAGES")[0].ends_with("references=3 offset=2.000 scatter=0.010")
  })
}

test "a rejected reference has no say until it's chosen again" {
  with_server(() => {
    expect upload("ann", "m1").starts_with("OK")
    expect send("ann", "MATCHES m1") == "OK cursor=1 total=4"
    expect send("ann", "REJECT m1 1") == "OK"
    expect rows_of("ann", "REJECTED m1") == ["1 359.9901 10 - ref-1 10.000 0.355"]

    // A cursor that was already open keeps its rows.
    expect send("ann", "FETCH 1 1") == "OK rows=1 left=3\n1 359.9901 10 10.010 ref-1 10.000 0.355"

    expect send("ann", "CHOOSE m1 1 ref-1") == "OK"
    expect rows_of("ann", "CHANGED m1") == [outburst]
  })
}

// ## Commits

const already_committed = "ERR committed you've already committed m1, taken {dusk}"

test "a commit ends the session, and its images can't be uploaded again, even after a power loss" {
  with_server(() => {
    expect upload("ann", "m1").starts_with("OK")
    expect send("ann", "COMMIT") == "OK images=1 readings=4 undecided=1"
    expect send("ann", "COMMIT") == "ERR missing this session has no images"

    lose_power_and_log_in("ann")
    expect upload("later", "m1") == already_committed
  })
}

test "an uncalibrated image holds up the commit until it's discarded" {
  with_server(() => {
    expect upload("ann", "m1").starts_with("OK")
    expect upload("ann", "cloudy", lines: "0 10 9").starts_with("OK")
    expect send("ann", "COMMIT") == "ERR uncalibrated cloudy has fewer than 3 reference stars"
    expect send("ann", "DISCARD cloudy") == "OK"
    expect send("ann", "COMMIT") == "OK images=1 readings=4 undecided=1"
  })
}

test "a commit that can't be saved keeps its session" {
  with_server(() => {
    expect upload("ann", "m1").starts_with("OK")
    set_disk_fault(:full)
    expect send("ann", "COMMIT") == "ERR down nothing was saved, so try again later"
    set_disk_fault(:ok)
    expect send("ann", "COMMIT") == "OK images=1 readings=4 undecided=1"
  })
}

test "a commit whose sync fails is reported as unsure, and can be sent again" {
  with_server(() => {
    expect upload("ann", "m1").starts_with("OK")
    set_disk_fault(:error)
    expect send("ann", "COMMIT") == "ERR unsure it may have been saved, and it's safe to try again"
    set_disk_fault(:ok)
    expect send("ann", "COMMIT") == "OK images=1 readings=4 undecided=1"
    expect history_sizes("bo") == [1, 1, 1, 1]
  })
}

test "when two connections commit the same image at once, only one succeeds" {
  with_server(() => {
    log_in("ann-again", "ann")
    connections = ["ann", "ann-again", "bo"]
    for connection in connections { expect upload(connection, "m1").starts_with("OK") }

    replies =
      simulate(only: [], () => tasks.map(connections, connection => send(connection, "COMMIT")))
    confirmed = "OK images=1 readings=4 undecided=1"
    expect replies[..2].sorted() == [already_committed, confirmed]
    expect replies[2] == confirmed
  })
}

// ## Histories

const midnight = "2027-01-07T00:00:00.000Z"
const dawn = "2027-01-07T05:00:00.000Z"

fn upload_and_commit(connection: Str, image: Str, taken: Str) {
  expect upload(connection, image, taken).starts_with("OK")
  expect send(connection, "COMMIT").starts_with("OK")
}

test "the class sees calibrated readings once they're committed, oldest first" {
  with_server(() => {
    expect upload("ann", "m1", dawn).starts_with("OK")
    expect rows_of("bo", "HISTORY mira").is_empty()
    expect send("ann", "COMMIT").starts_with("OK")
    upload_and_commit("bo", "b7", dusk)
    expect rows_of("bo", "HISTORY mira")
      == ["{dusk} 11.500 bo b7 matched", "{dawn} 11.500 ann m1 matched"]
    expect send("bo", "HISTORY twin") == "ERR missing the catalog has no star twin"
  })
}

test "an ambiguous detection is committed only if it was chosen, and a rejected one never is" {
  with_server(() => {
    for image in ["m1", "m2"] { expect upload("ann", image).starts_with("OK") }
    expect send("ann", "CHOOSE m2 5 twin-b") == "OK"
    expect send("ann", "REJECT m2 4") == "OK"
    expect send("ann", "COMMIT") == "OK images=2 readings=8 undecided=1"
    expect rows_of("bo", "HISTORY twin-a").is_empty()
    expect rows_of("bo", "HISTORY twin-b") == ["{dusk} 12.200 ann m2 chosen"]
    expect rows_of("bo", "HISTORY mira") == ["{dusk} 11.500 ann m1 matched"]
  })
}

test "a history's cursor leaves out what's committed after it was opened" {
  with_server(() => {
    upload_and_commit("ann", "m1", dusk)
    upload_and_commit("ann", "m3", dawn)
    expect send("bo", "HISTORY mira") == "OK cursor=1 total=2"
    expect send("bo", "FETCH 1 1") == "OK rows=1 left=1\n{dusk} 11.500 ann m1 matched"
    upload_and_commit("ann", "m2", midnight)
    expect send("bo", "FETCH 1") == "OK rows=1 left=0\n{dawn} 11.500 ann m3 matched"
  })
}

test "a commit that's refused at its second image doesn't add its first" {
  with_server(() => {
    for image in ["m0", "m1"] { expect upload("ann", image).starts_with("OK") }
    log_in("ann-again", "ann")
    upload_and_commit("ann-again", "m1", dusk)
    expect send("ann", "COMMIT") == already_committed
    expect rows_of("bo", "HISTORY mira") == ["{dusk} 11.500 ann m1 matched"]
  })
}

// This runs many times, with a crash, a power loss, a full disk or a failed sync at each step.
test "whatever fails, a commit is saved whole or not at all, and a confirmed one is kept" {
  with_server(() => {
    for image in ["m1", "m2"] { expect upload("ann", image).starts_with("OK") }
    reply = simulate(() => send("ann", "COMMIT"))

    lose_power_and_log_in("bo")
    sizes = ["ref-1", "ref-2", "ref-3", "mira"].map(id => rows_of("later", "HISTORY {id}").size)
    was_saved = sizes == [2, 2, 2, 2]
    expect was_saved or sizes == [0, 0, 0, 0]
    if reply.starts_with("OK") { expect was_saved }
    if reply.starts_with("ERR down") { expect not was_saved }
  })
}

// ## Commits that overlap or are repeated

const committed_stars: List<Text> = ["ref-1", "ref-2", "ref-3", "mira"]

fn history_sizes(connection: Str) -> List<Int> {
  committed_stars.map(id => Int(rows_of(connection, "HISTORY {id}").size))
}

test "whatever fails, sending a commit again and then uploading again adds the image just once" {
  with_server(() => {
    expect upload("ann", "m1").starts_with("OK")
    replies = [simulate(() => send("ann", "COMMIT")), send("ann", "COMMIT")]
    was_confirmed = replies.any(reply => reply.starts_with("OK") or reply == already_committed)

    lose_power_and_log_in("ann")
    if was_confirmed or history_sizes("later") != [0, 0, 0, 0] {
      expect upload("later", "m1") == already_committed
    } else {
      upload_and_commit("later", "m1", dusk)
    }

    expect history_sizes("later") == [1, 1, 1, 1]
  })
}

test "whatever fails while two students commit, each keeps their own outcome and earlier readings" {
  with_server(() => {
    upload_and_commit("bo", "earlier", dusk)
    students = ["ann", "bo"]
    for student in students { expect upload(student, "m1", dawn).starts_with("OK") }
    replies = simulate(() => tasks.map(students, student => send(student, "COMMIT")))

    lose_power_and_log_in("bo")
    rows = rows_of("later", "HISTORY mira")
    var expected: List<Text> = ["{dusk} 11.500 bo earlier matched"]
    for i, student in students {
      row = "{dawn} 11.500 {student} m1 matched"
      may_be_saved = replies[i].is_empty() or replies[i].starts_with("ERR unsure")
      if replies[i].starts_with("OK") or (may_be_saved and rows.has(row)) { expected.push(row) }
    }

    expect rows == expected
    expect history_sizes("later").all(size => size == rows.size)
  })
}

// A student who's told that an image was committed will discard it.
test "whatever fails while two connections commit one image, ERR committed means that it's kept" {
  with_server(() => {
    log_in("ann-again", "ann")
    connections = ["ann", "ann-again"]
    for connection in connections { expect upload(connection, "m1").starts_with("OK") }
    replies = simulate(() => tasks.map(connections, connection => send(connection, "COMMIT")))

    lose_power_and_log_in("bo")
    was_confirmed = replies.any(reply => reply.starts_with("OK") or reply == already_committed)
    if was_confirmed or history_sizes("later") != [0, 0, 0, 0] {
      expect history_sizes("later") == [1, 1, 1, 1]
    }
  })
}

test "a commit is neither confirmed nor seen until it's on the disk" {
  with_server(() => {
    expect upload("ann", "m1").starts_with("OK")
    set_disk_fault(:slow(3s))
    expect write_bytes("ann", "COMMIT\n", 1s).bytes().is_empty()
    expect history_sizes("bo") == [0, 0, 0, 0]
    expect send("ann", "") == "OK images=1 readings=4 undecided=1"
    expect history_sizes("bo") == [1, 1, 1, 1]
  })
}
