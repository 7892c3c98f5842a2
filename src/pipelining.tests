// A student may send a whole night before reading any reply, as the example in README.md does.
import server/scenarios
import ./scenes { detections, dusk, send, with_server }

with scenarios

// The sample image, with some more detections that aren't in the catalog.
fn upload_request(image: Int, extra: Size) -> Text {
  "UPLOAD m{image} {dusk}\n{detections}\n{"123.456789012 -12.345678901 10.123\n".repeat(extra)}END"
}

test "a large night is committed, even if it's all sent before any reply is read" {
  with_server(() => {
    night = [upload_request(1, 5_000), "UNMATCHED m1", "FETCH 1 10000", upload_request(2, 5_000)]
    replies = send("ann", "{night.join("\n")}\nCOMMIT")
    expect replies.lines().last() == "OK images=2 readings=8 undecided=2"
  })
}
