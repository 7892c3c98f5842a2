// What the commands that cover all of a session's images have in common.
import server/scenarios { write_file }
import ./scenes { log_in, lose_power_and_log_in, rows_of, send, with_night }

with scenarios

const about_a_star: List<Text> = ["CURVE", "CHOOSEALL", "REJECTALL", "RESET", "RESTORE"]

test "a star that isn't in the catalog is missing, even if it has a history" {
  with_night(() => {
    for verb in about_a_star {
      expect send("ann", "{verb} nope") == "ERR missing the catalog has no star nope"
    }

    expect send("ann", "COMMIT").starts_with("OK")
    write_file("catalog.csv", "id,ra,dec,mag,steady\n")
    lose_power_and_log_in("ann")
    expect rows_of("later", "HISTORY mira").size == 5
    for verb in about_a_star {
      expect send("later", "{verb} mira") == "ERR missing the catalog has no star mira"
    }
  })
}

test "a bad argument is refused before its star is looked up" {
  request = each(
    "CURVE",
    "CURVE nope 1",
    "CURVE é",
    "VARYING 0",
    "VARYING 50.001",
    "VARYING 0.2 0",
    "VARYING 0.2 1001",
    "VARYING 0.2 1.5",
    "VARYING 0.2 1 1",
    "CHOOSEALL",
    "CHOOSEALL nope -1",
    "CHOOSEALL nope 648000.001",
    "CHOOSEALL nope 1 1",
    "REJECTALL",
    "REJECTALL nope 1",
    "RESET",
    "RESET nope 1",
    "RESTORE",
    "RESTORE nope 1",
    "RESTORE é",
  )
  with_night(() => { expect send("ann", request).starts_with("ERR bad ") })
}

test "another connection finds nothing, which isn't an error" {
  with_night(() => {
    log_in("ann-again", "ann")
    for other in ["bo", "ann-again"] {
      expect send(other, "CURVE mira") == "OK cursor=1 total=0"
      expect send(other, "VARYING") == "OK cursor=2 total=0"
      expect send(other, "CHOOSEALL twin-a") == "OK chosen=0 held=0 crowded=0 absent=0"
      expect send(other, "REJECTALL mira") == "OK rejected=0"
      expect send(other, "RESET mira") == "OK reset=0"
      expect send(other, "RESTORE mira") == "OK restored=0"
    }
  })
}

test "CURVE and VARYING share the eight cursors" {
  with_night(() => {
    for _ in 0..4 {
      for request in ["CURVE mira", "VARYING"] { expect send("ann", request).starts_with("OK") }
    }

    for request in ["CURVE mira", "VARYING"] {
      expect send("ann", request).starts_with("ERR limit")
    }

    expect send("ann", "CURVE nope").starts_with("ERR missing")
  })
}
