// REJECT and REJECTALL, and RESET, which undoes any decision. RESTORE is in restoring.tests.
import server/scenarios
import ./scenes {
  add_image, at, images_in_curve, outburst, rows_of, send, upload, with_night, with_server,
}

with scenarios

test "a rejected reference has no say until it's chosen again" {
  with_server(() => {
    expect upload("ann", "m1").starts_with("OK")
    expect send("ann", "MATCHES m1") == "OK cursor=1 total=4"
    expect send("ann", "REJECT m1 1") == "OK"
    expect rows_of("ann", "REJECTED m1") == ["1 359.9901 10 - ref-1 10.000 0.355"]

    // A cursor that was already open keeps its rows.
    expect send("ann", "FETCH 1 1") == "OK rows=1 left=3\n1 359.9901 10 10.010 ref-1 10.000 0.355"

    expect send("ann", "CHOOSE m1 1 ref-1") == "OK"
    expect rows_of("ann", "CHANGED m1") == [outburst]
  })
}

test "RESET undoes any command's decision, even one for another star" {
  with_night(() => {
    uploaded = rows_of("ann", "IMAGES")
    for request in ["CHOOSE n1 5 twin-b", "REJECT n2 5", "REJECT n3 6"] {
      expect send("ann", request) == "OK"
    }

    expect send("ann", "CHOOSEALL twin-a") == "OK chosen=1 held=1 crowded=0 absent=3"
    expect send("ann", "REJECTALL twin-a") == "OK rejected=2"
    expect send("ann", "RESET twin-b") == "OK reset=4"
    expect send("ann", "RESET twin-a") == "OK reset=1"
    expect rows_of("ann", "IMAGES") == uploaded
  })
}

test "offsets follow when a reference is rejected, and when it's reset" {
  with_night(() => {
    expect send("ann", "REJECTALL ref-1") == "OK rejected=5"
    expect rows_of("ann", "CURVE mira") == [
      "{at(1)} - n1 4 matched",
      "{at(2)} - n2 4 matched",
      "{at(3)} - n3 4 matched",
      "{at(4)} 13.300 n4 4 matched",
      "{at(5)} - n5 4 matched",
    ]
    expect rows_of("ann", "VARYING 0.2 1") == ["mira 13.000 1 1 13.300 13.300 13.300"]
    expect send("ann", "COMMIT") == "ERR uncalibrated n5 has fewer than 3 reference stars"

    expect send("ann", "CHOOSE n1 1 ref-1") == "OK"
    expect send("ann", "RESET ref-1") == "OK reset=4"
    expect send("ann", "COMMIT") == "OK images=5 readings=21 undecided=4"
  })
}

test "a star that was never seen has nothing to reject or reset" {
  with_night(() => {
    expect send("ann", "REJECTALL south") == "OK rejected=0"
    expect send("ann", "RESET south") == "OK reset=0"
  })
}

test "CHOOSEALL brings back nothing that REJECTALL rejected, but may choose a rival" {
  with_night(() => {
    expect send("ann", "CHOOSE n3 5 twin-a") == "OK"
    expect send("ann", "REJECTALL twin-a") == "OK rejected=2"
    expect send("ann", "CHOOSEALL twin-a") == "OK chosen=3 held=0 crowded=0 absent=2"
    expect rows_of("ann", "CURVE twin-a").last() == "{at(3)} 12.200 n3 6 chosen"
  })
}

test "a later upload isn't affected by REJECTALL" {
  with_night(() => {
    expect send("ann", "REJECTALL ref-1") == "OK rejected=5"
    add_image("n6", 6, "0 10 11")
    expect images_in_curve("ref-1") == ["n6"]
  })
}
