// COMMIT, including when it fails, is repeated or overlaps another.
import tasks
import server/scenarios { set_disk_fault, write_bytes }
import ./scenes {
  dawn, dusk, log_in, lose_power_and_log_in, rows_of, send, upload, upload_and_commit, with_server,
}

with scenarios

const already_committed = "ERR committed you've already committed m1, taken {dusk}"

const committed_stars: List<Text> = ["ref-1", "ref-2", "ref-3", "mira"]

fn history_sizes(connection: Str) -> List<Int> {
  committed_stars.map(id => Int(rows_of(connection, "HISTORY {id}").size))
}

test "a commit ends the session, and its images can't be uploaded again, even after a power loss" {
  with_server(() => {
    expect upload("ann", "m1").starts_with("OK")
    expect send("ann", "COMMIT") == "OK images=1 readings=4 undecided=1"
    expect send("ann", "COMMIT") == "ERR missing this session has no images"

    lose_power_and_log_in("ann")
    expect upload("later", "m1") == already_committed
  })
}

test "an uncalibrated image holds up the commit until it's discarded" {
  with_server(() => {
    expect upload("ann", "m1").starts_with("OK")
    expect upload("ann", "cloudy", lines: "0 10 9").starts_with("OK")
    expect send("ann", "COMMIT") == "ERR uncalibrated cloudy has fewer than 3 reference stars"
    expect send("ann", "DISCARD cloudy") == "OK"
    expect send("ann", "COMMIT") == "OK images=1 readings=4 undecided=1"
  })
}

test "a commit that's refused at its second image doesn't add its first" {
  with_server(() => {
    for image in ["m0", "m1"] { expect upload("ann", image).starts_with("OK") }
    log_in("ann-again", "ann")
    upload_and_commit("ann-again", "m1", dusk)
    expect send("ann", "COMMIT") == already_committed
    expect rows_of("bo", "HISTORY mira") == ["{dusk} 11.500 ann m1 matched"]
  })
}

// ## When the disk or the power fails

test "a commit that can't be saved keeps its session" {
  with_server(() => {
    expect upload("ann", "m1").starts_with("OK")
    set_disk_fault(:full)
    expect send("ann", "COMMIT") == "ERR down nothing was saved, so try again later"
    set_disk_fault(:ok)
    expect send("ann", "COMMIT") == "OK images=1 readings=4 undecided=1"
  })
}

test "a commit whose sync fails is reported as unsure, and can be sent again" {
  with_server(() => {
    expect upload("ann", "m1").starts_with("OK")
    set_disk_fault(:error)
    expect send("ann", "COMMIT") == "ERR unsure it may have been saved, and it's safe to try again"
    set_disk_fault(:ok)
    expect send("ann", "COMMIT") == "OK images=1 readings=4 undecided=1"
    expect history_sizes("bo") == [1, 1, 1, 1]
  })
}

test "a commit is neither confirmed nor seen until it's on the disk" {
  with_server(() => {
    expect upload("ann", "m1").starts_with("OK")
    set_disk_fault(:slow(3s))
    expect write_bytes("ann", "COMMIT\n", 1s).bytes().is_empty()
    expect history_sizes("bo") == [0, 0, 0, 0]
    expect send("ann", "") == "OK images=1 readings=4 undecided=1"
    expect history_sizes("bo") == [1, 1, 1, 1]
  })
}

// This runs many times, with a crash, a power loss, a full disk or a failed sync at each step.
test "whatever fails, a commit is saved whole or not at all, and a confirmed one is kept" {
  with_server(() => {
    for image in ["m1", "m2"] { expect upload("ann", image).starts_with("OK") }
    reply = simulate(() => send("ann", "COMMIT"))

    lose_power_and_log_in("bo")
    sizes = ["ref-1", "ref-2", "ref-3", "mira"].map(id => rows_of("later", "HISTORY {id}").size)
    was_saved = sizes == [2, 2, 2, 2]
    expect was_saved or sizes == [0, 0, 0, 0]
    if reply.starts_with("OK") { expect was_saved }
    if reply.starts_with("ERR down") { expect not was_saved }
  })
}

// ## Commits that overlap or are repeated

test "when two connections commit the same image at once, only one succeeds" {
  with_server(() => {
    log_in("ann-again", "ann")
    connections = ["ann", "ann-again", "bo"]
    for connection in connections { expect upload(connection, "m1").starts_with("OK") }

    replies =
      simulate(only: [], () => tasks.map(connections, connection => send(connection, "COMMIT")))
    confirmed = "OK images=1 readings=4 undecided=1"
    expect replies[..2].sorted() == [already_committed, confirmed]
    expect replies[2] == confirmed
  })
}

test "whatever fails, sending a commit again and then uploading again adds the image just once" {
  with_server(() => {
    expect upload("ann", "m1").starts_with("OK")
    replies = [simulate(() => send("ann", "COMMIT")), send("ann", "COMMIT")]
    was_confirmed = replies.any(reply => reply.starts_with("OK") or reply == already_committed)

    lose_power_and_log_in("ann")
    if was_confirmed or history_sizes("later") != [0, 0, 0, 0] {
      expect upload("later", "m1") == already_committed
    } else {
      upload_and_commit("later", "m1", dusk)
    }

    expect history_sizes("later") == [1, 1, 1, 1]
  })
}

test "whatever fails while two students commit, each keeps their own outcome and earlier readings" {
  with_server(() => {
    upload_and_commit("bo", "earlier", dusk)
    students = ["ann", "bo"]
    for student in students { expect upload(student, "m1", dawn).starts_with("OK") }
    replies = simulate(() => tasks.map(students, student => send(student, "COMMIT")))

    lose_power_and_log_in("bo")
    rows = rows_of("later", "HISTORY mira")
    var expected: List<Text> = ["{dusk} 11.500 bo earlier matched"]
    for i, student in students {
      row = "{dawn} 11.500 {student} m1 matched"
      may_be_saved = replies[i].is_empty() or replies[i].starts_with("ERR unsure")
      if replies[i].starts_with("OK") or (may_be_saved and rows.has(row)) { expected.push(row) }
    }

    expect rows == expected
    expect history_sizes("later").all(size => size == rows.size)
  })
}

// A student who's told that an image was committed will discard it.
test "whatever fails while two connections commit one image, ERR committed means that it's kept" {
  with_server(() => {
    log_in("ann-again", "ann")
    connections = ["ann", "ann-again"]
    for connection in connections { expect upload(connection, "m1").starts_with("OK") }
    replies = simulate(() => tasks.map(connections, connection => send(connection, "COMMIT")))

    lose_power_and_log_in("bo")
    was_confirmed = replies.any(reply => reply.starts_with("OK") or reply == already_committed)
    if was_confirmed or history_sizes("later") != [0, 0, 0, 0] {
      expect history_sizes("later") == [1, 1, 1, 1]
    }
  })
}
