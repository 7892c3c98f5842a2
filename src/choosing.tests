// CHOOSE and CHOOSEALL, which give a detection one of its candidates.
import server/scenarios
import ./scenes {
  add_image, at, five_images, images_in_curve, outburst, references, rows_of, send, upload,
  with_night, with_server,
}

with scenarios

// ## CHOOSE

test "a chosen star is matched, but is never a reference" {
  with_server(() => {
    expect upload("ann", "m1").starts_with("OK")
    expect send("ann", "CHOOSE m1 5 mira")
      == "ERR missing mira isn't a candidate for that detection"
    expect send("ann", "CHOOSE m1 0 mira") == "ERR missing the image has no such detection"
    expect send("ann", "CHOOSE m1 5 twin-a") == "OK"
    expect rows_of("ann", "AMBIGUOUS m1").is_empty()
    expect rows_of("ann", "CHANGED m1") == [outburst, "5 0.03 10.0302 12.200 twin-a 11.500 0.720"]
    expect rows_of("ann", "IMAGES")[0].ends_with("references=3 offset=2.000 scatter=0.010")
  })
}

test "CHOOSE knows who has a star, whichever request gave it or took it away" {
  with_server(() => {
    expect upload("ann", "n3", lines: "{references}\n{five_images[2].1}").starts_with("OK")
    for (request, reply) in [
      ("CHOOSE n3 5 twin-b", "OK"),
      ("CHOOSE n3 6 twin-b", "ERR taken detection 5 already has twin-b"),
      ("CHOOSE n3 5 twin-a", "OK"),
      ("CHOOSE n3 6 twin-b", "OK"),
      ("REJECT n3 5", "OK"),
      ("RESTORE twin-a", "OK restored=1"),
      ("CHOOSE n3 6 twin-a", "ERR taken detection 5 already has twin-a"),
      ("RESET twin-a", "OK reset=2"),
      ("CHOOSE n3 5 twin-b", "OK"),
      ("CHOOSEALL twin-a", "OK chosen=1 held=0 crowded=0 absent=0"),
      ("CHOOSE n3 5 twin-a", "ERR taken detection 6 already has twin-a"),
      ("REJECTALL twin-a", "OK rejected=1"),
      ("CHOOSE n3 5 twin-a", "OK"),
      ("RESTORE twin-a", "OK restored=0"),
      ("COMMIT", "OK images=1 readings=5 undecided=0"),
    ] {
      expect send("ann", request) == reply
    }
  })
}

// ## CHOOSEALL

test "each image's sole contender gets the star, and a commit saves the curve" {
  with_night(() => {
    expect send("ann", "CHOOSEALL twin-a") == "OK chosen=2 held=1 crowded=1 absent=1"
    expect send("ann", "CHOOSEALL twin-a") == "OK chosen=0 held=3 crowded=1 absent=1"
    expect rows_of("ann", "CURVE twin-a")
      == ["{at(1)} 11.500 n1 5 chosen", "{at(2)} 11.500 n2 5 chosen", "{at(4)} 11.500 n4 5 matched"]

    expect send("ann", "COMMIT") == "OK images=5 readings=23 undecided=2"
    expect rows_of("ann", "HISTORY twin-a") == [
      "{at(1)} 11.500 ann n1 chosen",
      "{at(2)} 11.500 ann n2 chosen",
      "{at(4)} 11.500 ann n4 matched",
    ]
    expect rows_of("ann", "CURVE twin-a").is_empty()
  })
}

test "a radius leaves out the contenders that are farther away" {
  with_night(() => {
    expect send("ann", "CHOOSEALL twin-a 0.36") == "OK chosen=2 held=1 crowded=0 absent=2"
    expect send("ann", "CHOOSEALL twin-b") == "OK chosen=2 held=0 crowded=0 absent=3"
    expect rows_of("ann", "CURVE twin-b")
      == ["{at(2)} 11.500 n2 5 chosen", "{at(3)} 12.200 n3 6 chosen"]
    expect rows_of("ann", "VARYING 0.5 1")
      == ["mira 13.000 5 1 12.700 13.200 13.500", "twin-b 12.200 2 1 11.500 11.850 12.200"]
  })
}

test "a radius is compared with the separation that's shown" {
  // These are 0.3604 and 0.3596 arcseconds from twin-a.
  dec = each("10.0301001", "10.0300999")
  with_server(() => {
    add_image("m1", 1, "0.03 {dec} 9.5")
    expect rows_of("ann", "AMBIGUOUS m1")[0].contains(" twin-a 11.500 0.360 ")
    expect send("ann", "CHOOSEALL twin-a 0.359") == "OK chosen=0 held=0 crowded=0 absent=1"
    expect send("ann", "CHOOSEALL twin-a 0.36") == "OK chosen=1 held=0 crowded=0 absent=0"
  })
}

test "a later upload isn't affected by CHOOSEALL, and takes its place in a curve and a run" {
  with_night(() => {
    expect send("ann", "CHOOSEALL twin-a").starts_with("OK")
    expect upload("ann", "n0", at(3), "{references}\n{five_images[4].1}")
      .contains(" chosen=0 ambiguous=1 ")
    expect images_in_curve("mira") == ["n1", "n2", "n0", "n3", "n4", "n5"]
    expect rows_of("ann", "VARYING").is_empty()
  })
}
