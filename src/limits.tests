// Tries each limit in NOTES.md from both sides. The numbers are written out, so that a change to
// one of the code's constants is noticed.
import clock { FakeClock }
import time
import server/scenarios { wait, write_bytes, write_bytes_until }
import ./main
import ./scenes { detections, dusk, rows_of, send, token, upload, with_program, with_server }

with scenarios

test "a line has up to 1,024 bytes" {
  with_server(() => {
    expect send("ann", "STAR mira".pad_end(1_024)) == "OK mira 0 10 13.000 other"
    expect send("ann", "STAR mira".pad_end(1_025)) == "BYE that line is too long"
  })
}

test "a name has up to 64 characters, and its case matters" {
  with_server(() => {
    for name in ["m".repeat(64), "M".repeat(64), "!", "~"] {
      expect upload("ann", name).starts_with("OK image={name} ")
    }

    expect upload("ann", "m".repeat(65)) == "ERR bad a name has 1 to 64 ASCII characters"
    expect send("ann", "COMMIT") == "OK images=4 readings=16 undecided=4"
  })
}

test "a page has 100 rows, unless up to 10,000 are asked for" {
  rows = List.filled_by(102, i => "s{i},0,0,10,yes\n").join("")
  with_server(catalog: "id,ra,dec,mag,steady\n{rows}", () => {
    expect send("ann", "CONE 0 0 0") == "OK cursor=1 total=102"
    expect send("ann", "FETCH 1").starts_with("OK rows=100 left=2\n")
    expect send("ann", "FETCH 1 10001") == "ERR bad a page has 1 to 10000 rows"
    expect send("ann", "FETCH 1 10000").starts_with("OK rows=2 left=0\n")
  })
}

test "a connection has a minute to log in" {
  with_server(() => {
    for name in ["prompt", "late"] { expect write_bytes(name, "", 1s).bytes().is_empty() }
    wait(55s)
    expect send("prompt", "LOGIN {token("ann")}") == "OK ann"
    expect write_bytes("late", "", 10s).bytes() == "BYE timed out\n"
  })
}

table Noise | bytes: Str {
  line_end  | "\n"
  crlf      | "\r\n"
  space     | " "
  verb      | "LOGIN"
}

// That's a minute to begin the line, and five to finish it. The stranger repeats its pattern, and
// is never silent for long enough to time out.
test "whatever a stranger sends, it's gone within six minutes" (pattern: [Noise; 3]) {
  with_server(() => {
    expect write_bytes("stranger", "", 55s).bytes().is_empty()
    for turn in 0..6 {
      reply = write_bytes_until("stranger", pattern[turn % 3].bytes, 50.5s, it => it.is_closed())
      if reply.is_closed() { return }
    }

    panic("the stranger is still connected")
  })
}

test "an upload has five minutes to arrive" {
  with_server(() => {
    for line in ["UPLOAD m1 {dusk}"] + detections.lines()[..4].map(each => "{each}") {
      for name in ["ann", "bo"] { expect write_bytes(name, "{line}\n", 1s).bytes().is_empty() }
      wait(55s)
    }

    expect send("ann", "END").starts_with("OK image=m1")
    expect write_bytes("bo", "0 10 9\n", 30s).bytes() == "BYE timed out\n"
  })
}

test "the most extreme magnitudes are calibrated and committed" {
  (listed, measured, expected) = each((50, -50, "150.000"), (-50, 50, "-150.000"))
  stars = [1, 2, 3].map(i => "ref-{i},{i},0,{listed},yes\n").join("")
  lines = [1, 2, 3].map(i => "{i} 0 {measured}\n").join("")
  with_server(catalog: "id,ra,dec,mag,steady\n{stars}odd,4,0,{measured},yes\n", () => {
    expect upload("ann", "m1", lines: "0 0 {measured}.001").starts_with("ERR bad")
    expect upload("ann", "m1", lines: "{lines}4 0 {listed}").starts_with("OK")
    expect send("ann", "COMMIT") == "OK images=1 readings=4 undecided=0"
    expect rows_of("bo", "HISTORY odd") == ["{dusk} {expected} ann m1 matched"]
  })
}

test "a history is in order of time, from the first year to the last" {
  times = [
    "0000-01-01T00:00:00.000Z",
    "1969-12-31T23:59:59.999Z",
    "1970-01-01T00:00:00.000Z",
    "9999-12-31T23:59:59.999Z",
  ]

  // The simulated disk's dates overflow if a scene's own clock is moved this far.
  latest = time.parse(times[3]) else panic("that's a time")
  with_program(
    () => {
      with Clock = FakeClock { ms: latest.ms() } { main.main() }
    },
    () => {
      for i in [2, 3, 0, 1] {
        expect upload("ann", "m1", times[i].replace("Z", "9Z")).starts_with("OK")
        expect send("ann", "COMMIT").starts_with("OK")
        expect upload("ann", "m1", times[i].replace("Z", "+00:00")).starts_with("ERR committed")
      }

      expect rows_of("bo", "HISTORY mira") == times.map(taken => "{taken} 11.500 ann m1 matched")
    },
  )
}
