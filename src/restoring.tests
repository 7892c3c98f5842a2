// Takes back rejections with RESTORE, on a night of three images.
import server/scenarios
import ./scenes { at, log_in, rows_of, send, with_night }

with scenarios

// Each image's minute, and its detections from the fourth on. The fourth is mira. The others could
// be either twin, except that n2's is clearly twin-a.
const three_images: List<(Int, Text)> = [
  (1, "0 10 11\n0.03 10.0301 9.5"),
  (2, "0 10 11.2\n0.03 10.0298 9.5"),
  (3, "0 10 11.5\n0.03 10.0301 9.5\n0.03 10.0304 10.2"),
]

fn decide(requests: [Str]) {
  for request in requests { expect send("ann", request) == "OK" }
}

test "each detection comes back as it was, and the choices for other stars are kept" {
  with_night(three_images, () => {
    decide(["CHOOSE n1 5 twin-a", "CHOOSE n3 5 twin-a", "CHOOSE n3 6 twin-b"])
    expect send("ann", "REJECTALL twin-a") == "OK rejected=3"
    expect send("ann", "RESTORE twin-b") == "OK restored=0"
    expect send("ann", "RESTORE twin-a") == "OK restored=3"
    expect rows_of("ann", "CURVE twin-a")
      == ["{at(1)} 11.500 n1 5 chosen", "{at(2)} 11.500 n2 5 matched", "{at(3)} 11.500 n3 5 chosen"]

    expect send("ann", "COMMIT") == "OK images=3 readings=16 undecided=0"
    expect rows_of("ann", "HISTORY twin-a") == [
      "{at(1)} 11.500 ann n1 chosen",
      "{at(2)} 11.500 ann n2 matched",
      "{at(3)} 11.500 ann n3 chosen",
    ]
  })
}

test "offsets follow when a reference is restored" {
  with_night(three_images, () => {
    uploaded = rows_of("ann", "IMAGES")
    expect send("ann", "REJECTALL ref-1") == "OK rejected=3"
    expect send("ann", "COMMIT").starts_with("ERR uncalibrated ")
    expect send("ann", "RESTORE ref-1") == "OK restored=3"
    expect send("ann", "RESTORE ref-1") == "OK restored=0"
    expect rows_of("ann", "IMAGES") == uploaded
    expect send("ann", "COMMIT") == "OK images=3 readings=13 undecided=3"
  })
}

test "a detection that was ambiguous stays rejected, and so does another star's" {
  with_night(three_images, () => {
    decide(["REJECT n1 5", "REJECT n2 4", "REJECT n2 5"])
    expect send("ann", "RESTORE twin-a") == "OK restored=1"
    expect rows_of("ann", "REJECTED n1")
      == ["5 0.03 10.0301 11.500 twin-a 11.500 0.360 twin-b 12.200 1.440"]
    expect rows_of("ann", "VARYING 0.2 2").is_empty()
    expect send("ann", "RESTORE mira") == "OK restored=1"
    expect rows_of("ann", "VARYING 0.2 2") == ["mira 13.000 3 2 13.000 13.200 13.500"]
  })
}

test "rejecting a detection again doesn't change which star it had" {
  with_night(three_images, () => {
    expect send("ann", "CHOOSEALL twin-b") == "OK chosen=1 held=0 crowded=1 absent=1"
    decide(["REJECT n1 5", "REJECT n1 5"])
    expect send("ann", "RESTORE twin-a") == "OK restored=0"
    expect send("ann", "RESTORE twin-b") == "OK restored=1"
    expect rows_of("ann", "CURVE twin-b") == ["{at(1)} 11.500 n1 5 chosen"]
  })
}

test "a rejection that CHOOSE ended is forgotten" {
  with_night(three_images, () => {
    decide(["CHOOSE n1 5 twin-a", "REJECT n1 5", "CHOOSE n1 5 twin-b", "REJECT n1 5"])
    expect send("ann", "RESTORE twin-a") == "OK restored=0"
    expect send("ann", "RESTORE twin-b") == "OK restored=1"
  })
}

test "a rejection that RESET ended is forgotten" {
  with_night(three_images, () => {
    decide(["CHOOSE n1 5 twin-a", "REJECT n1 5"])
    expect send("ann", "RESET twin-b") == "OK reset=1"
    expect send("ann", "RESTORE twin-a") == "OK restored=0"
    decide(["REJECT n1 5"])
    expect send("ann", "RESTORE twin-a") == "OK restored=0"
  })
}

test "RESTORE affects no other connection, and no cursor that's open" {
  with_night(three_images, () => {
    expect send("ann", "REJECTALL mira") == "OK rejected=3"
    log_in("ann-again", "ann")
    for other in ["bo", "ann-again"] { expect send(other, "RESTORE mira") == "OK restored=0" }

    expect send("ann", "RESTORE south") == "OK restored=0"
    expect send("ann", "RESTORE nope") == "ERR missing the catalog has no star nope"
    for request in ["RESTORE", "RESTORE nope 1"] {
      expect send("ann", request) == "ERR bad usage: RESTORE STAR_ID"
    }

    expect send("ann", "CURVE mira") == "OK cursor=1 total=0"
    expect send("ann", "RESTORE mira") == "OK restored=3"
    expect send("ann", "FETCH 1") == "OK rows=0 left=0"
  })
}

// ## No star receives two detections

test "a detection stays rejected for as long as another has its star" {
  (request, reply) = each(
    ("CHOOSE n3 6 twin-a", "OK"),
    ("CHOOSEALL twin-a", "OK chosen=2 held=0 crowded=0 absent=1"),
  )
  with_night(three_images, () => {
    decide(["CHOOSE n3 5 twin-a"])
    expect send("ann", "REJECTALL twin-a") == "OK rejected=2"
    expect send("ann", request) == reply
    expect send("ann", "RESTORE twin-a") == "OK restored=1"
    expect rows_of("ann", "CURVE twin-a").last_items(2)
      == ["{at(2)} 11.500 n2 5 matched", "{at(3)} 12.200 n3 6 chosen"]

    decide(["CHOOSE n3 6 twin-b"])
    expect send("ann", "RESTORE twin-a") == "OK restored=1"
    expect rows_of("ann", "CURVE twin-a").last() == "{at(3)} 11.500 n3 5 chosen"
  })
}

test "of two that had the star in turn, the later comes back, and the other only once it's free" {
  (earlier, later) = each((5, 6), (6, 5))
  with_night(three_images, () => {
    for number in [earlier, later] { decide(["CHOOSE n3 {number} twin-a", "REJECT n3 {number}"]) }
    decide(["REJECT n3 {earlier}"])  // It's already rejected, so this doesn't make it the later.
    expect send("ann", "RESTORE twin-a") == "OK restored=1"
    expect send("ann", "RESTORE twin-a") == "OK restored=0"
    expect rows_of("ann", "CURVE twin-a")[1].ends_with(" n3 {later} chosen")

    decide(["CHOOSE n3 {later} twin-b"])
    expect send("ann", "RESTORE twin-a") == "OK restored=1"
    expect rows_of("ann", "CURVE twin-a")[1].ends_with(" n3 {earlier} chosen")
  })
}
