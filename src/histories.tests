// What HISTORY shows of the class's commits.
import server/scenarios
import ./scenes { dawn, dusk, rows_of, send, upload, upload_and_commit, with_server }

with scenarios

const midnight = "2027-01-07T00:00:00.000Z"

test "the class sees calibrated readings once they're committed, oldest first" {
  with_server(() => {
    expect upload("ann", "m1", dawn).starts_with("OK")
    expect rows_of("bo", "HISTORY mira").is_empty()
    expect send("ann", "COMMIT").starts_with("OK")
    upload_and_commit("bo", "b7", dusk)
    expect rows_of("bo", "HISTORY mira")
      == ["{dusk} 11.500 bo b7 matched", "{dawn} 11.500 ann m1 matched"]
    expect send("bo", "HISTORY twin") == "ERR missing the catalog has no star twin"
  })
}

test "an ambiguous detection is committed only if it was chosen, and a rejected one never is" {
  with_server(() => {
    for image in ["m1", "m2"] { expect upload("ann", image).starts_with("OK") }
    expect send("ann", "CHOOSE m2 5 twin-b") == "OK"
    expect send("ann", "REJECT m2 4") == "OK"
    expect send("ann", "COMMIT") == "OK images=2 readings=8 undecided=1"
    expect rows_of("bo", "HISTORY twin-a").is_empty()
    expect rows_of("bo", "HISTORY twin-b") == ["{dusk} 12.200 ann m2 chosen"]
    expect rows_of("bo", "HISTORY mira") == ["{dusk} 11.500 ann m1 matched"]
  })
}

test "a history's cursor leaves out what's committed after it was opened" {
  with_server(() => {
    upload_and_commit("ann", "m1", dusk)
    upload_and_commit("ann", "m3", dawn)
    expect send("bo", "HISTORY mira") == "OK cursor=1 total=2"
    expect send("bo", "FETCH 1 1") == "OK rows=1 left=1\n{dusk} 11.500 ann m1 matched"
    upload_and_commit("ann", "m2", midnight)
    expect send("bo", "FETCH 1") == "OK rows=1 left=0\n{dawn} 11.500 ann m3 matched"
  })
}
