// The commands that cover all of a session's images, mostly on one night of five.
import server/scenarios { write_file }
import ./scenes {
  add_image, at, five_images, images_in_curve, log_in, lose_power_and_log_in, references, rows_of,
  send, upload, with_night, with_server,
}

with scenarios

// ## CURVE

test "a curve has a star's calibrated readings, oldest first" {
  with_night(() => {
    expect rows_of("ann", "CURVE mira") == [
      "{at(1)} 13.000 n1 4 matched",
      "{at(2)} 13.200 n2 4 matched",
      "{at(3)} 13.500 n3 4 matched",
      "{at(4)} 13.300 n4 4 matched",
      "{at(5)} 12.700 n5 4 matched",
    ]
    expect rows_of("ann", "CURVE twin-a") == ["{at(4)} 11.500 n4 5 matched"]
    expect rows_of("ann", "CURVE south").is_empty()
  })
}

test "a curve puts images of the same time in the order that the history will" {
  with_server(() => {
    for name in ["b", "a9", "~", "a", "B", "a10", "a!"] { add_image(name, 1, "0 10 11") }
    names = images_in_curve("mira")
    expect names == ["B", "a", "a!", "a10", "a9", "b", "~"]
    expect send("ann", "COMMIT").starts_with("OK")
    expect rows_of("bo", "HISTORY mira") == names.map(name => "{at(1)} 13.000 ann {name} matched")
  })
}

test "a curve's cursor keeps the rows that there were when it was opened" {
  with_night(() => {
    rows = rows_of("ann", "CURVE mira")
    expect send("ann", "CURVE mira") == "OK cursor=2 total=5"
    expect send("ann", "REJECT n3 4") == "OK"
    expect send("ann", "FETCH 2") == "OK rows=5 left=0\n{rows.join("\n")}"
    expect send("ann", "CURVE mira") == "OK cursor=3 total=4"
  })
}

// ## VARYING

test "a star is varying if it has a run that's long enough, and far enough from the catalog" {
  with_night(() => {
    expect rows_of("ann", "VARYING") == ["mira 13.000 5 3 12.700 13.200 13.500"]
    expect rows_of("ann", "VARYING 0.201").is_empty()
    expect rows_of("ann", "VARYING 0.3 2") == ["mira 13.000 5 2 12.700 13.200 13.500"]
    expect rows_of("ann", "VARYING 0.2 4").is_empty()
    expect rows_of("ann", "VARYING 50 1000").is_empty()
  })
}

test "a run isn't broken by an image that lacks the star, or that isn't calibrated" {
  request = each("REJECT n3 4", "REJECT n3 1")
  with_night(() => {
    expect send("ann", "VARYING") == "OK cursor=1 total=1"
    expect send("ann", request) == "OK"
    expect rows_of("ann", "VARYING 0.2 2") == ["mira 13.000 4 2 12.700 13.100 13.300"]
    expect send("ann", "FETCH 1") == "OK rows=1 left=0\nmira 13.000 5 3 12.700 13.200 13.500"
  })
}

test "the longest run comes first and ties go by id, even for steady stars" {
  with_server(() => {
    add_image("m1", 1, "123 -90 7\n0 10 11\n0 89.999 6")
    add_image("m2", 2, "123 -90 7\n0 10 12\n0 89.999 8")
    expect rows_of("ann", "VARYING 1 1") == [
      "south 8.000 2 2 9.000 9.000 9.000",
      "mira 13.000 2 1 13.000 13.500 14.000",
      "north-1 9.000 2 1 8.000 9.000 10.000",
    ]
  })
}

test "a median is rounded down, even below zero" {
  with_server(() => {
    add_image("m1", 1, "0 10 -3")
    add_image("m2", 2, "0 10 -3.003")
    expect rows_of("ann", "VARYING 1 2") == ["mira 13.000 2 2 -1.003 -1.002 -1.000"]
  })
}

// ## CHOOSEALL

test "each image's sole contender gets the star, and a commit saves the curve" {
  with_night(() => {
    expect send("ann", "CHOOSEALL twin-a") == "OK chosen=2 held=1 crowded=1 absent=1"
    expect send("ann", "CHOOSEALL twin-a") == "OK chosen=0 held=3 crowded=1 absent=1"
    expect rows_of("ann", "CURVE twin-a")
      == ["{at(1)} 11.500 n1 5 chosen", "{at(2)} 11.500 n2 5 chosen", "{at(4)} 11.500 n4 5 matched"]

    expect send("ann", "COMMIT") == "OK images=5 readings=23 undecided=2"
    expect rows_of("ann", "HISTORY twin-a") == [
      "{at(1)} 11.500 ann n1 chosen",
      "{at(2)} 11.500 ann n2 chosen",
      "{at(4)} 11.500 ann n4 matched",
    ]
    expect rows_of("ann", "CURVE twin-a").is_empty()
  })
}

test "a radius leaves out the contenders that are farther away" {
  with_night(() => {
    expect send("ann", "CHOOSEALL twin-a 0.36") == "OK chosen=2 held=1 crowded=0 absent=2"
    expect send("ann", "CHOOSEALL twin-b") == "OK chosen=2 held=0 crowded=0 absent=3"
    expect rows_of("ann", "CURVE twin-b")
      == ["{at(2)} 11.500 n2 5 chosen", "{at(3)} 12.200 n3 6 chosen"]
    expect rows_of("ann", "VARYING 0.5 1")
      == ["mira 13.000 5 1 12.700 13.200 13.500", "twin-b 12.200 2 1 11.500 11.850 12.200"]
  })
}

test "a radius is compared with the separation that's shown" {
  // These are 0.3604 and 0.3596 arcseconds from twin-a.
  dec = each("10.0301001", "10.0300999")
  with_server(() => {
    add_image("m1", 1, "0.03 {dec} 9.5")
    expect rows_of("ann", "AMBIGUOUS m1")[0].contains(" twin-a 11.500 0.360 ")
    expect send("ann", "CHOOSEALL twin-a 0.359") == "OK chosen=0 held=0 crowded=0 absent=1"
    expect send("ann", "CHOOSEALL twin-a 0.36") == "OK chosen=1 held=0 crowded=0 absent=0"
  })
}

test "a later upload isn't affected by CHOOSEALL, and takes its place in a curve and a run" {
  with_night(() => {
    expect send("ann", "CHOOSEALL twin-a").starts_with("OK")
    expect upload("ann", "n0", at(3), "{references}\n{five_images[4].1}")
      .contains(" chosen=0 ambiguous=1 ")
    expect images_in_curve("mira") == ["n1", "n2", "n0", "n3", "n4", "n5"]
    expect rows_of("ann", "VARYING").is_empty()
  })
}

// ## REJECTALL and RESET

test "RESET undoes any command's decision, even one for another star" {
  with_night(() => {
    uploaded = rows_of("ann", "IMAGES")
    for request in ["CHOOSE n1 5 twin-b", "REJECT n2 5", "REJECT n3 6"] {
      expect send("ann", request) == "OK"
    }

    expect send("ann", "CHOOSEALL twin-a") == "OK chosen=1 held=1 crowded=0 absent=3"
    expect send("ann", "REJECTALL twin-a") == "OK rejected=2"
    expect send("ann", "RESET twin-b") == "OK reset=4"
    expect send("ann", "RESET twin-a") == "OK reset=1"
    expect rows_of("ann", "IMAGES") == uploaded
  })
}

test "offsets follow when a reference is rejected, and when it's reset" {
  with_night(() => {
    expect send("ann", "REJECTALL ref-1") == "OK rejected=5"
    expect rows_of("ann", "CURVE mira") == [
      "{at(1)} - n1 4 matched",
      "{at(2)} - n2 4 matched",
      "{at(3)} - n3 4 matched",
      "{at(4)} 13.300 n4 4 matched",
      "{at(5)} - n5 4 matched",
    ]
    expect rows_of("ann", "VARYING 0.2 1") == ["mira 13.000 1 1 13.300 13.300 13.300"]
    expect send("ann", "COMMIT") == "ERR uncalibrated n5 has fewer than 3 reference stars"

    expect send("ann", "CHOOSE n1 1 ref-1") == "OK"
    expect send("ann", "RESET ref-1") == "OK reset=4"
    expect send("ann", "COMMIT") == "OK images=5 readings=21 undecided=4"
  })
}

test "a star that was never seen has nothing to reject or reset" {
  with_night(() => {
    expect send("ann", "REJECTALL south") == "OK rejected=0"
    expect send("ann", "RESET south") == "OK reset=0"
  })
}

test "CHOOSEALL brings back nothing that REJECTALL rejected, but may choose a rival" {
  with_night(() => {
    expect send("ann", "CHOOSE n3 5 twin-a") == "OK"
    expect send("ann", "REJECTALL twin-a") == "OK rejected=2"
    expect send("ann", "CHOOSEALL twin-a") == "OK chosen=3 held=0 crowded=0 absent=2"
    expect rows_of("ann", "CURVE twin-a").last() == "{at(3)} 12.200 n3 6 chosen"
  })
}

test "a later upload isn't affected by REJECTALL" {
  with_night(() => {
    expect send("ann", "REJECTALL ref-1") == "OK rejected=5"
    add_image("n6", 6, "0 10 11")
    expect images_in_curve("ref-1") == ["n6"]
  })
}

// ## What they have in common

const about_a_star: List<Text> = ["CURVE", "CHOOSEALL", "REJECTALL", "RESET", "RESTORE"]

test "a star that isn't in the catalog is missing, even if it has a history" {
  with_night(() => {
    for verb in about_a_star {
      expect send("ann", "{verb} nope") == "ERR missing the catalog has no star nope"
    }

    expect send("ann", "COMMIT").starts_with("OK")
    write_file("catalog.csv", "id,ra,dec,mag,steady\n")
    lose_power_and_log_in("ann")
    expect rows_of("later", "HISTORY mira").size == 5
    for verb in about_a_star {
      expect send("later", "{verb} mira") == "ERR missing the catalog has no star mira"
    }
  })
}

test "a bad argument is refused before its star is looked up" {
  request = each(
    "CURVE",
    "CURVE nope 1",
    "CURVE é",
    "VARYING 0",
    "VARYING 50.001",
    "VARYING 0.2 0",
    "VARYING 0.2 1001",
    "VARYING 0.2 1.5",
    "VARYING 0.2 1 1",
    "CHOOSEALL",
    "CHOOSEALL nope -1",
    "CHOOSEALL nope 648000.001",
    "CHOOSEALL nope 1 1",
    "REJECTALL",
    "REJECTALL nope 1",
    "RESET",
    "RESET nope 1",
    "RESTORE",
    "RESTORE nope 1",
    "RESTORE é",
  )
  with_night(() => { expect send("ann", request).starts_with("ERR bad ") })
}

test "another connection finds nothing, which isn't an error" {
  with_night(() => {
    log_in("ann-again", "ann")
    for other in ["bo", "ann-again"] {
      expect send(other, "CURVE mira") == "OK cursor=1 total=0"
      expect send(other, "VARYING") == "OK cursor=2 total=0"
      expect send(other, "CHOOSEALL twin-a") == "OK chosen=0 held=0 crowded=0 absent=0"
      expect send(other, "REJECTALL mira") == "OK rejected=0"
      expect send(other, "RESET mira") == "OK reset=0"
      expect send(other, "RESTORE mira") == "OK restored=0"
    }
  })
}

test "CURVE and VARYING share the eight cursors" {
  with_night(() => {
    for _ in 0..4 {
      for request in ["CURVE mira", "VARYING"] { expect send("ann", request).starts_with("OK") }
    }

    for request in ["CURVE mira", "VARYING"] {
      expect send("ann", request).starts_with("ERR limit")
    }

    expect send("ann", "CURVE nope").starts_with("ERR missing")
  })
}
