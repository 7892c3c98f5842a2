// CURVE and VARYING, which follow stars through a session's images.
import server/scenarios
import ./scenes { add_image, at, images_in_curve, rows_of, send, with_night, with_server }

with scenarios

// ## CURVE

test "a curve has a star's calibrated readings, oldest first" {
  with_night(() => {
    expect rows_of("ann", "CURVE mira") == [
      "{at(1)} 13.000 n1 4 matched",
      "{at(2)} 13.200 n2 4 matched",
      "{at(3)} 13.500 n3 4 matched",
      "{at(4)} 13.300 n4 4 matched",
      "{at(5)} 12.700 n5 4 matched",
    ]
    expect rows_of("ann", "CURVE twin-a") == ["{at(4)} 11.500 n4 5 matched"]
    expect rows_of("ann", "CURVE south").is_empty()
  })
}

test "a curve puts images of the same time in the order that the history will" {
  with_server(() => {
    for name in ["b", "a9", "~", "a", "B", "a10", "a!"] { add_image(name, 1, "0 10 11") }
    names = images_in_curve("mira")
    expect names == ["B", "a", "a!", "a10", "a9", "b", "~"]
    expect send("ann", "COMMIT").starts_with("OK")
    expect rows_of("bo", "HISTORY mira") == names.map(name => "{at(1)} 13.000 ann {name} matched")
  })
}

test "a curve's cursor keeps the rows that there were when it was opened" {
  with_night(() => {
    rows = rows_of("ann", "CURVE mira")
    expect send("ann", "CURVE mira") == "OK cursor=2 total=5"
    expect send("ann", "REJECT n3 4") == "OK"
    expect send("ann", "FETCH 2") == "OK rows=5 left=0\n{rows.join("\n")}"
    expect send("ann", "CURVE mira") == "OK cursor=3 total=4"
  })
}

// ## VARYING

test "a star is varying if it has a run that's long enough, and far enough from the catalog" {
  with_night(() => {
    expect rows_of("ann", "VARYING") == ["mira 13.000 5 3 12.700 13.200 13.500"]
    expect rows_of("ann", "VARYING 0.201").is_empty()
    expect rows_of("ann", "VARYING 0.3 2") == ["mira 13.000 5 2 12.700 13.200 13.500"]
    expect rows_of("ann", "VARYING 0.2 4").is_empty()
    expect rows_of("ann", "VARYING 50 1000").is_empty()
  })
}

test "a run isn't broken by an image that lacks the star, or that isn't calibrated" {
  request = each("REJECT n3 4", "REJECT n3 1")
  with_night(() => {
    expect send("ann", "VARYING") == "OK cursor=1 total=1"
    expect send("ann", request) == "OK"
    expect rows_of("ann", "VARYING 0.2 2") == ["mira 13.000 4 2 12.700 13.100 13.300"]
    expect send("ann", "FETCH 1") == "OK rows=1 left=0\nmira 13.000 5 3 12.700 13.200 13.500"
  })
}

test "the longest run comes first and ties go by id, even for steady stars" {
  with_server(() => {
    add_image("m1", 1, "123 -90 7\n0 10 11\n0 89.999 6")
    add_image("m2", 2, "123 -90 7\n0 10 12\n0 89.999 8")
    expect rows_of("ann", "VARYING 1 1") == [
      "south 8.000 2 2 9.000 9.000 9.000",
      "mira 13.000 2 1 13.000 13.500 14.000",
      "north-1 9.000 2 1 8.000 9.000 10.000",
    ]
  })
}

test "a median is rounded down, even below zero" {
  with_server(() => {
    add_image("m1", 1, "0 10 -3")
    add_image("m2", 2, "0 10 -3.003")
    expect rows_of("ann", "VARYING 1 2") == ["mira 13.000 2 2 -1.003 -1.002 -1.000"]
  })
}
