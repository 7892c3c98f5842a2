// Uploading an image, and listing its detections. future.tests has the rule on an upload's time.
import server/scenarios
import ./scenes { dusk, log_in, outburst, rows_of, send, upload, upload_request, with_server }

with scenarios

test "an upload is matched and calibrated" {
  with_server(() => {
    summary = "image=m1 taken={dusk} detections=6 matched=4 chosen=0 ambiguous=1 unmatched=1"
      + " rejected=0 references=3 offset=2.000 scatter=0.010"
    expect upload("ann", "m1") == "OK {summary}"
    expect upload("ann", "m1") == "ERR exists this session already has an image m1"
    expect rows_of("ann", "IMAGES") == [summary]
  })
}

test "an upload can set the match radius" {
  with_server(() => {
    expect send("ann", upload_request("m1", radius: "0.8"))
      .contains("matched=5 chosen=0 ambiguous=0")
  })
}

test "an upload may be empty, and taken in a leap second" {
  with_server(() => {
    expect send("ann", "UPLOAD e 2016-12-31T23:59:60Z\nEND")
      == "OK image=e taken=2017-01-01T00:00:00.000Z detections=0 matched=0 chosen=0 ambiguous=0"
        + " unmatched=0 rejected=0 references=0 offset=- scatter=-"
    expect send("ann", "COMMIT") == "ERR uncalibrated e has fewer than 3 reference stars"
  })
}

test "a bad upload gets one reply and leaves nothing, and its lines aren't run as commands" {
  with_server(() => {
    expect upload("ann", "m1", lines: "0 10 9\n\n0 91 9\nQUIT")
      == "ERR bad detection 2: RA is 0 to 360 degrees, and DEC is -90 to 90"
    expect upload("ann", "m1", lines: "0 10 99") == "ERR bad detection 1: a magnitude is -50 to 50"
    expect upload("ann", "m1", taken: "tonight") == "ERR bad a time looks like 2027-01-06T22:15:00Z"
    expect rows_of("ann", "IMAGES").is_empty()
  })
}

test "only its own connection sees a session" {
  with_server(() => {
    expect upload("ann", "m1").starts_with("OK")
    log_in("ann-again", "ann")
    for other in ["bo", "ann-again"] {
      expect rows_of(other, "IMAGES").is_empty()
      expect send(other, "DISCARD m1") == "ERR missing this session has no image m1"
    }

    expect send("ann", "DISCARD m1") == "OK"
    expect rows_of("ann", "IMAGES").is_empty()
  })
}

// ## Listings

test "cursors list the matched, ambiguous and unmatched detections" {
  with_server(() => {
    expect upload("ann", "m1").starts_with("OK")
    expect rows_of("ann", "MATCHES m1") == [
      "1 359.9901 10 10.010 ref-1 10.000 0.355",
      "2 0.01 10.0001 11.000 ref-2 11.000 0.360",
      "3 0 10.02 11.980 ref-3 12.000 0.000",
      outburst,
    ]
    expect rows_of("ann", "AMBIGUOUS m1")
      == ["5 0.03 10.0302 12.200 twin-a 11.500 0.720 twin-b 12.200 1.080"]
    expect rows_of("ann", "UNMATCHED m1") == ["6 0.05 10.05 15.000"]
    expect send("bo", "MATCHES m1") == "ERR missing this session has no image m1"
  })
}

test "a star has changed if it's brighter or fainter by at least the threshold" {
  with_server(() => {
    expect upload("ann", "m1").starts_with("OK")
    expect rows_of("ann", "CHANGED m1") == [outburst]
    expect rows_of("ann", "CHANGED m1 1.5") == [outburst]
    expect rows_of("ann", "CHANGED m1 1.501").is_empty()
    expect rows_of("ann", "CHANGED m1 0.01").map(row => "{row.cut(' ').0}") == ["1", "3", "4"]
  })
}

test "an image with too few references has matches, but no brightnesses" {
  with_server(() => {
    expect upload("ann", "m1", lines: "0 10 9").ends_with("references=0 offset=- scatter=-")
    expect rows_of("ann", "MATCHES m1") == ["1 0 10 - mira 13.000 0.000"]
    expect send("ann", "CHANGED m1") == "ERR uncalibrated m1 has fewer than 3 reference stars"
  })
}
