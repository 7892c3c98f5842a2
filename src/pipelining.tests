// A student may send a whole night before reading any reply, as the example in README.md does.
import server/scenarios { set_disk_fault, write_bytes }
import ./scenes { detections, send, upload_request, with_server }

with scenarios

// The sample image, with some more detections that aren't in the catalog.
fn padded_upload(image: Int, extra: Size) -> Text {
  padding = "\n123.456789012 -12.345678901 10.123".repeat(extra)
  upload_request("m{image}", lines: "{detections}{padding}")
}

test "a large night is committed, even if it's all sent before any reply is read" {
  with_server(() => {
    night = [padded_upload(1, 5_000), "UNMATCHED m1", "FETCH 1 10000", padded_upload(2, 5_000)]
    replies = send("ann", "{night.join("\n")}\nCOMMIT")
    expect replies.lines().last() == "OK images=2 readings=8 undecided=2"
  })
}

// Returns the replies from a new server, reading only after each whole batch is sent.
fn replies_to(batches: [Text]) -> Text {
  var replies = List<Text>()
  with_server(() => {
    for batch in batches { replies.push(send("ann", batch)) }
  })

  replies.join("\n")
}

// The simulated network holds 64 KB each way, which is about 1,700 detections.
type Thousands = Int where 0 <= it <= 5

test "requests get the same replies whether they're sent together or one at a time" (
  sizes: [Thousands; 3],
) {
  set_time_limit(120s)
  var requests = List<Text>()
  for i, size in sizes {
    requests += [padded_upload(i, 1_000 * size), "UNMATCHED m{i}", "FETCH {i + 1} 10000"]
  }

  requests.push("COMMIT")
  expect replies_to([requests.join("\n")]) == replies_to(requests)
}

test "a reply isn't held up by a slow request that follows it" {
  with_server(() => {
    set_disk_fault(:slow(3s))
    reply = write_bytes("ann", "{padded_upload(1, 0)}\nCOMMIT\n", 1s)
    expect reply.bytes().starts_with("OK image=m1")
    expect send("ann", "") == "OK images=1 readings=4 undecided=1"
  })
}
