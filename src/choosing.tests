// CHOOSE and REJECT, which each decide one detection.
import server/scenarios
import ./scenes { outburst, rows_of, send, upload, with_server }

with scenarios

test "a chosen star is matched, but is never a reference" {
  with_server(() => {
    expect upload("ann", "m1").starts_with("OK")
    expect send("ann", "CHOOSE m1 5 mira")
      == "ERR missing mira isn't a candidate for that detection"
    expect send("ann", "CHOOSE m1 0 mira") == "ERR missing the image has no such detection"
    expect send("ann", "CHOOSE m1 5 twin-a") == "OK"
    expect rows_of("ann", "AMBIGUOUS m1").is_empty()
    expect rows_of("ann", "CHANGED m1") == [outburst, "5 0.03 10.0302 12.200 twin-a 11.500 0.720"]
    expect rows_of("ann", "IMAGES")[0].ends_with("references=3 offset=2.000 scatter=0.010")
  })
}

test "a rejected reference has no say until it's chosen again" {
  with_server(() => {
    expect upload("ann", "m1").starts_with("OK")
    expect send("ann", "MATCHES m1") == "OK cursor=1 total=4"
    expect send("ann", "REJECT m1 1") == "OK"
    expect rows_of("ann", "REJECTED m1") == ["1 359.9901 10 - ref-1 10.000 0.355"]

    // A cursor that was already open keeps its rows.
    expect send("ann", "FETCH 1 1") == "OK rows=1 left=3\n1 359.9901 10 10.010 ref-1 10.000 0.355"

    expect send("ann", "CHOOSE m1 1 ref-1") == "OK"
    expect rows_of("ann", "CHANGED m1") == [outburst]
  })
}
