// Helpers for the tests that run the real main on a simulated network, disk and clock.
import time
import server/scenarios { checkpoint, main_host, move_clock, power_loss, start, write_bytes }
import ./main

const sample_catalog: [u8] = embed "../sample/catalog.csv"

// Starts the server, with Ann and Bo each logged in on a connection that has their name.
pub fn with_server(catalog: [u8] = sample_catalog, scenario: fn()) {
  with_program(main.main, catalog, scenario)
}

// The same, for a test that has to wrap main.
pub fn with_program(
  program: concurrent fn() -> u8,
  catalog: [u8] = sample_catalog,
  scenario: fn(),
) {
  scenarios.run(
    program,
    settings: [
      "TOKENS=ann:{token("ann")},bo:{token("bo")}",
      "--listen",
      "127.0.0.1:8090",
      "--catalog",
      "catalog.csv",
    ],
    files: [("catalog.csv", catalog)],
    () => {
      for student in ["ann", "bo"] { log_in(student, student) }
      scenario()
    },
  )
}

// Cuts the power and starts the server again, with the student on a connection named "later".
pub fn lose_power_and_log_in(student: Str) {
  power_loss()
  start([])
  log_in("later", student)
}

// The clock stands still from then on, or it would gain a millisecond or two as a request arrives.
pub fn set_clock(to: Str) {
  moment = time.parse(to) else panic("{to} isn't a time")
  main_host().set_clock_speed(0)
  move_clock(moment - Moment.from_ms(checkpoint().at))
}

pub fn token(student: Str) -> Text { "{student}-0123456789abcdef" }

pub fn log_in(connection: Str, student: Str) {
  expect send(connection, "LOGIN {token(student)}") == "OK {student}"
}

// Sends a request on the named connection, which stays open. Returns the reply, which is empty if
// there wasn't one.
pub fn send(connection: Str, request: Str) -> Text {
  write_bytes(connection, "{request}\n", 10s).bytes().utf8_lossy().trim_end()
}

// Opens a cursor, and returns all of its rows.
pub fn rows_of(connection: Str, request: Str) -> List<Text> {
  reply = send(connection, request)
  ["OK", cursor, total] = reply.words().list() else panic("{request} gave {reply}")
  page = send(connection, "FETCH {cursor.trim_prefix("cursor=")}")
  expect page.lines()[0] == "OK rows={total.trim_prefix("total=")} left=0"
  page.lines()[1..].map(line => "{line}")
}

// ## One image

// The instrument reads 2 magnitudes too bright. These are three references, mira in outburst, one
// that's between the twins, and one that isn't in the catalog.
pub const detections = """
  359.9901 10 8.01
  0.01 10.0001 9
  0 10.02 9.98
  359.9999 10 9.5
  0.03 10.0302 10.2
  0.05 10.05 13
  """

// Mira's row, once that image is calibrated.
pub const outburst = "4 359.9999 10 11.500 mira 13.000 0.355"

pub const dusk = "2027-01-06T22:15:00.000Z"
pub const dawn = "2027-01-07T05:00:00.000Z"

pub fn upload_request(
  image: Str,
  taken: Str = dusk,
  lines: Str = detections,
  radius: Str? = none,
) -> Text {
  heading = radius.map(given => "UPLOAD {image} {taken} {given}") else "UPLOAD {image} {taken}"
  "{heading}\n{lines}\nEND"
}

pub fn upload(connection: Str, image: Str, taken: Str = dusk, lines: Str = detections) -> Text {
  send(connection, upload_request(image, taken, lines))
}

pub fn upload_and_commit(connection: Str, image: Str, taken: Str) {
  expect upload(connection, image, taken).starts_with("OK")
  expect send(connection, "COMMIT").starts_with("OK")
}

// ## A night of images

// These make the offset 2.000.
pub const references = "359.99 10 8\n0.01 10 9\n0 10.02 10"

pub fn at(minute: Int) -> Text { "2027-01-06T22:{minute.zero_pad(2)}:00.000Z" }

// Ann uploads the three references, followed by these lines.
pub fn add_image(name: Str, minute: Int, lines: Str) {
  expect upload("ann", name, at(minute), "{references}\n{lines}").contains(" offset=2.000 ")
}

// Each image's minute, and its detections from the fourth on. The fourth is mira. The others could
// be either twin, except that n4's is clearly twin-a. They're uploaded newest first.
pub const five_images: List<(Int, Text)> = [
  (5, "0 10 10.7"),
  (4, "0 10 11.3\n0.03 10.0298 9.5"),
  (3, "0 10 11.5\n0.03 10.0301 9.5\n0.03 10.0304 10.2"),
  (2, "0 10 11.2\n0.03 10.0302 9.5"),
  (1, "0 10 11\n0.03 10.0301 9.5"),
]

// Starts the server with these images in Ann's session. Each is named for its minute, as in n3.
pub fn with_night(images: [(Int, Text)] = five_images, scenario: fn()) {
  with_server(() => {
    for (minute, lines) in images { add_image("n{minute}", minute, lines) }
    scenario()
  })
}

pub fn images_in_curve(id: Str) -> List<Text> {
  rows_of("ann", "CURVE {id}").map(row => "{row.words().list()[2]}")
}
