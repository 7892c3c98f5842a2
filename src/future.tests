// An image's time may be at most 10 minutes after the server's clock.
import server/scenarios
import ./scenes { rows_of, send, set_clock, upload, with_server }

with scenarios

const noon = "2027-01-08T12:00:00Z"
const in_the_future = "ERR bad that time is in the future"

test "a mistyped year is refused, and the image can be uploaded again with the right one" {
  with_server(() => {
    set_clock(noon)
    expect upload("ann", "m1", "2072-01-06T22:15:00Z") == in_the_future
    expect send("ann", "COMMIT") == "ERR missing this session has no images"

    expect upload("ann", "m1", "2027-01-06T22:15:00Z")
      == "OK image=m1 taken=2027-01-06T22:15:00.000Z detections=6 matched=4 chosen=0 ambiguous=1"
        + " unmatched=1 rejected=0 references=3 offset=2.000 scatter=0.010"
    expect send("ann", "COMMIT") == "OK images=1 readings=4 undecided=1"
    expect rows_of("bo", "HISTORY mira") == ["2027-01-06T22:15:00.000Z 11.500 ann m1 matched"]
  })
}
