// An image's time may be at most 10 minutes after the server's clock.
import server/scenarios { write_bytes }
import ./scenes { detections, lose_power_and_log_in, rows_of, send, set_clock, upload, with_server }

with scenarios

const noon = "2027-01-08T12:00:00Z"
const in_the_future = "ERR bad that time is in the future"

test "a mistyped year is refused, and the image can be uploaded again with the right one" {
  with_server(() => {
    set_clock(noon)
    expect upload("ann", "m1", "2072-01-06T22:15:00Z") == in_the_future
    expect send("ann", "COMMIT") == "ERR missing this session has no images"

    expect upload("ann", "m1", "2027-01-06T22:15:00Z")
      == "OK image=m1 taken=2027-01-06T22:15:00.000Z detections=6 matched=4 chosen=0 ambiguous=1"
        + " unmatched=1 rejected=0 references=3 offset=2.000 scatter=0.010"
    expect send("ann", "COMMIT") == "OK images=1 readings=4 undecided=1"
    expect rows_of("bo", "HISTORY mira") == ["2027-01-06T22:15:00.000Z 11.500 ann m1 matched"]
  })
}

test "a time may be exactly 10 minutes ahead, to the millisecond and in any zone" {
  (taken, reply) = each(
    ("2027-01-08T12:10:00Z", "OK image=m1"),
    ("2027-01-08T12:10:00.0009Z", "OK image=m1"),
    ("2027-01-09T01:00:00+13:00", "OK image=m1"),
    ("1923-10-06T04:00:00Z", "OK image=m1"),
    ("2027-01-08T12:10:00.001Z", in_the_future),
    ("2027-01-08T07:11:00-05:00", in_the_future),
    ("9999-12-31T23:59:59.999Z", in_the_future),
  )
  with_server(() => {
    set_clock(noon)
    expect upload("ann", "m1", taken).starts_with(reply)
  })
}

test "a future upload leaves an image of the same name, its choices and its cursors alone" {
  with_server(() => {
    set_clock(noon)
    expect upload("bo", "a", "2027-01-08T11:00:00Z").starts_with("OK")
    expect send("bo", "CHOOSE a 5 twin-b") == "OK"
    expect send("bo", "UNMATCHED a") == "OK cursor=1 total=1"
    expect upload("bo", "a", "2028-01-08T11:00:00Z") == in_the_future
    expect send("bo", "FETCH 1") == "OK rows=1 left=0\n6 0.05 10.05 15.000"
    expect send("bo", "COMMIT") == "OK images=1 readings=5 undecided=0"
  })
}

test "a refused upload is accepted once the clock has caught up" {
  with_server(() => {
    set_clock(noon)
    expect upload("ann", "m1", "2027-01-08T12:30:00Z") == in_the_future
    set_clock("2027-01-08T12:20:00Z")
    expect upload("ann", "m1", "2027-01-08T12:30:00Z").starts_with("OK")
  })
}

test "the clock is read once END has arrived" {
  with_server(() => {
    set_clock(noon)
    for (name, taken) in [("ann", "2027-01-08T12:10:30Z"), ("bo", noon)] {
      expect write_bytes(name, "UPLOAD m1 {taken}\n{detections}\n", 1s).bytes().is_empty()
    }

    set_clock("2027-01-08T12:00:30Z")
    expect send("ann", "END").starts_with("OK")
    set_clock("2027-01-08T11:00:00Z")
    expect send("bo", "END") == in_the_future
  })
}

test "an accepted image is committed and kept, even if the clock is then set back" {
  taken = "2072-01-06T22:15:00.000Z"
  with_server(() => {
    set_clock(taken)
    expect upload("ann", "old", taken).starts_with("OK")
    set_clock(noon)
    expect send("ann", "COMMIT") == "OK images=1 readings=4 undecided=1"

    lose_power_and_log_in("ann")
    expect rows_of("later", "HISTORY mira") == ["{taken} 11.500 ann old matched"]
    expect upload("later", "old", taken)
      == "ERR committed you've already committed old, taken {taken}"
    expect upload("later", "new", taken) == in_the_future
  })
}

test "any other ERR bad comes before the one for a future time" {
  taken = "2072-01-06T22:15:00Z"
  with_server(() => {
    set_clock(noon)
    expect upload("ann", "m1", taken, "0 10 99") == "ERR bad detection 1: a magnitude is -50 to 50"
    expect upload("ann", "é", taken) == "ERR bad a name has 1 to 64 ASCII characters"
    expect upload("ann", "m1", "{taken} -1") == "ERR bad a radius is 0 to 648000 arcseconds"
  })
}
