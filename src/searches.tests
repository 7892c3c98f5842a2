// STAR and CONE, and paging through a cursor.
import server/scenarios
import ./scenes { send, with_server }

with scenarios

test "a star is looked up by its id" {
  with_server(() => {
    expect send("ann", "STAR ref-1") == "OK ref-1 359.99 10 10.000 steady"
    expect send("ann", "star south") == "OK south 123 -90 8.000 other"
    expect send("ann", "STAR vega") == "ERR missing the catalog has no star vega"
    expect send("ann", "STAR") == "ERR bad usage: STAR STAR_ID"
    expect send("ann", "STARE") == "ERR unknown there's no such command"
  })
}

test "a cone's stars come nearest first, a page at a time" {
  with_server(() => {
    expect send("ann", "CONE 360 10 40") == "OK cursor=1 total=3"
    expect send("ann", "FETCH 1 1") == "OK rows=1 left=2\nmira 0 10 13.000 other 0.000"
    expect send("ann", "CONE 90 90 6") == "OK cursor=2 total=2"
    expect send("ann", "FETCH 1") == """
      OK rows=2 left=0
      ref-1 359.99 10 10.000 steady 35.453
      ref-2 0.01 10 11.000 steady 35.453
      """
    expect send("ann", "FETCH 1") == "ERR missing cursor 1 isn't open"
    expect send("bo", "FETCH 2") == "ERR missing cursor 2 isn't open"
    expect send("ann", "FETCH 2") == """
      OK rows=2 left=0
      north-1 0 89.999 9.000 steady 3.600
      north-2 180 89.9985 9.500 other 5.400
      """
  })
}

test "only eight cursors can be open" {
  with_server(() => {
    for id in 1..=8 {
      expect send("ann", "CONE 50 50 1") == "OK cursor={id} total=0"
    }

    expect send("ann", "CONE 50 50 1")
      == "ERR limit too many cursors are open, so CLOSE one of 1 2 3 4 5 6 7 8"
    expect send("ann", "CLOSE 3") == "OK"
    expect send("ann", "FETCH 4") == "OK rows=0 left=0"
    for id in 9..=10 {
      expect send("ann", "CONE 0 0 648000") == "OK cursor={id} total=10"
    }
  })
}
