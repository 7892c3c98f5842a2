// Sends the files in sample/, and expects the replies that README.md shows.
import server/scenarios { write_bytes }
import ./scenes { with_server }

with scenarios

const night: [u8] = embed "../sample/night.txt"
const whole_night: [u8] = embed "../sample/whole_night.txt"

fn expect_replies(requests: [u8], replies: Str) {
  with_server(() => {
    heard = write_bytes("ann", requests, 10s)
    expect heard.bytes().utf8_lossy() == "{replies}\n"
    expect heard.is_closed()
  })
}

test "night.txt gets the replies that README.md shows" {
  summary = "image=m1 taken=2027-01-06T22:15:00.000Z detections=6 matched=4 chosen=0 ambiguous=1"
    + " unmatched=1 rejected=0 references=3 offset=2.000 scatter=0.010"
  expect_replies(night, """
    OK {summary}
    OK cursor=1 total=1
    OK rows=1 left=0
    5 0.03 10.0302 12.200 twin-a 11.500 0.720 twin-b 12.200 1.080
    OK
    OK cursor=2 total=1
    OK rows=1 left=0
    4 359.9999 10 11.500 mira 13.000 0.355
    OK images=1 readings=5 undecided=0
    OK cursor=3 total=1
    OK rows=1 left=0
    2027-01-06T22:15:00.000Z 11.500 ann m1 matched
    BYE
    """)
}

test "whole_night.txt gets the replies that README.md shows" {
  rest = "unmatched=0 rejected=0 references=3 offset=2.000 scatter=0.000"
  expect_replies(whole_night, """
    OK image=n1 taken=2027-01-06T22:01:00.000Z detections=5 matched=4 chosen=0 ambiguous=1 {rest}
    OK image=n2 taken=2027-01-06T22:02:00.000Z detections=5 matched=4 chosen=0 ambiguous=1 {rest}
    OK image=n3 taken=2027-01-06T22:03:00.000Z detections=6 matched=4 chosen=0 ambiguous=2 {rest}
    OK cursor=1 total=3
    OK rows=3 left=0
    2027-01-06T22:01:00.000Z 13.200 n1 4 matched
    2027-01-06T22:02:00.000Z 13.500 n2 4 matched
    2027-01-06T22:03:00.000Z 13.300 n3 4 matched
    OK cursor=2 total=1
    OK rows=1 left=0
    mira 13.000 3 3 13.200 13.300 13.500
    OK chosen=2 held=0 crowded=1 absent=0
    OK reset=2
    OK chosen=3 held=0 crowded=0 absent=0
    OK chosen=1 held=0 crowded=0 absent=2
    OK rejected=3
    ERR uncalibrated n1 has fewer than 3 reference stars
    OK reset=3
    OK images=3 readings=16 undecided=0
    BYE
    """)
}
