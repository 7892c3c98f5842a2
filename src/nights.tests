// Sends long runs of random requests to the real server and to the model, and compares the replies.
import random { Rng }
import time
import server/scenarios { close, power_loss, start }
import ./model { Committed, Connection, Detection, Image, Listing, Request, sky }
import ./scenes { log_in, send, set_clock, with_server }

with scenarios

fn pick<T: Copy>(edit rng: Rng, choices: [T]) -> T { choices[rng.below(choices.size)] }

// There are few names and times, so that images often clash. Most have three references, and then
// some detections among the stars that are close together.
fn random_image(edit rng: Rng, minute: Int) -> Image {
  offset = rng.below(4_001) - 2_000
  var detections = List<Detection>()
  for star in sky[..3] {
    error = pick(edit rng, [0, 0, 1, -3, 199, -200, 5_000])
    if rng.below(20) > 0 {
      detections.push(Detection { place: star.place, magnitude: star.magnitude - offset + error })
    }
  }

  for _ in 0..rng.below(5) {
    detections.push(Detection { place: rng.below(7) - 2, magnitude: 10_000 + rng.below(4_000) })
  }

  rng.shuffle(edit detections)
  Image {
    name: "m{rng.below(6)}",
    taken: "2027-01-06T22:{((minute + rng.below(3)) % 60).zero_pad(2)}:00.000Z",
    reach: rng.below(3),
    detections,
  }
}

// The clock jumps both ways, so an image that was accepted or committed may later be in the future.
fn random_clock(edit rng: Rng, minute: Int) -> Moment {
  first_image = time.parse("2027-01-06T22:00:00Z") else panic("that's a time")
  first_image + 1m * (minute % 60) + pick(edit rng, [1h, 1h, 0s, 0s, -8m, -8m - 1ms, -9m, -1h])
}

// This usually names an image or a cursor that the connection has.
fn random_request(edit rng: Rng, connection: Connection, minute: Int) -> Request {
  image = rng.choice(connection.images) else random_image(edit rng, minute)
  number = rng.below(image.detections.size + 2)
  place = image.detections.get(number - 1)?.place else 0
  nearby = sky.filter(star => (star.place - place).abs() <= 2)
  cursor = rng.choice(connection.cursors.keys() + [connection.last_cursor]) else panic("has one")
  id: Text = if rng.below(20) == 0 { "nope" } else { pick(edit rng, sky).id }
  match rng.below(45) {
    0..=5 => :upload(random_image(edit rng, minute))
    6 => :images
    7..=9 => :list(image.name, pick(edit rng, Listing.all))
    10..=14 => :choose(image.name, number, pick(edit rng, nearby).id)
    15 => :reject(image.name, number)
    16 => :discard(image.name)
    // Without this, an uncalibrated image would hold up nearly all of the larger commits.
    17..=18 =>
      :discard(connection.images.first_where(each => each.offset() is none)?.name else "m9")
    19..=20 => :commit
    21..=22 => :history(pick(edit rng, sky).id)
    23 => :close(cursor)
    24..=25 => :curve(id)
    26..=27 => :varying(pick(edit rng, [1, 199, 200, 200, 201, 1_000]), 1 + rng.below(3))
    28..=30 => :choose_all(id, pick<Int?>(edit rng, [none, none, 0, 3_599, 3_600, 7_200]))
    31 => :reject_all(id)
    32..=33 => :reset(id)
    34..=35 => :restore(id)
    else => :fetch(cursor, pick(edit rng, [1, 2, 100]))
  }
}

type Night {
  connections: List<Connection>,
  committed: List<Committed> = [],
  replies: List<Text> = [],
  clock: Moment = Moment.epoch(),
}

fn Night.compare(edit self, who: Int, request: Request) {
  set_clock("{@clock}")
  expected = @connections[who].reply(request, @clock, edit @committed)
  expect "{request.lines()} => {send(@connections[who].name, request.lines())}"
    == "{request.lines()} => {expected}"
  @replies.push(expected)
}

fn Night.compare_rows(edit self, who: Int, request: Request) {
  @compare(who, request)
  @compare(who, :fetch(@connections[who].last_cursor, 100))
}

fn Night.reconnect(edit self, who: Int) {
  Connection { name, student, .. } = @connections[who]
  close(name)
  log_in(name, student)
  @connections[who] = Connection { name, student }
}

fn Night.lose_power(edit self) {
  power_loss()
  start([])
  for who in 0..@connections.size { @reconnect(who) }
}

// Returns the replies.
fn play_night(seed: u64, steps: Int) -> List<Text> {
  var rng = random.new(seed)
  var night = Night {
    connections: [
      Connection { name: "ann", student: "ann" },
      Connection { name: "ann-again", student: "ann" },
      Connection { name: "bo", student: "bo" },
    ],
  }

  with_server(catalog: model.catalog_file(), () => {
    log_in("ann-again", "ann")
    for _ in 0..steps {
      who = rng.below(night.connections.size)
      minute = night.committed.size / 6  // Otherwise every image would soon have been committed.
      night.clock = random_clock(edit rng, minute)
      match rng.below(300) {
        0 => night.lose_power()
        1..=2 => night.reconnect(who)
        else => night.compare(who, random_request(edit rng, night.connections[who], minute))
      }
    }

    night.lose_power()
    for star in sky { night.compare_rows(0, :history(star.id)) }
  })

  night.replies
}

test "the server gives the model's replies" (seed: u64) {
  set_time_limit(120s)
  _ = play_night(seed, 300)
}

test "the server gives the model's replies on a long night, which has each kind" {
  set_time_limit(120s)
  heard = play_night(1, 3_000).join("\n")
  for code in ["bad", "missing", "exists", "taken", "uncalibrated", "committed", "limit"] {
    expect heard.contains("ERR {code}")
  }

  for part in ["OK images=1", "OK images=3", " chosen\n", " matched\n", "references=4", "left=2"] {
    expect heard.contains(part)
  }
}

// The nights above commit too often to have long curves, or many decisions about one star.
test "the server gives the model's replies as a dozen images are worked on together" (seed: u64) {
  set_time_limit(120s)
  var rng = random.new(seed)
  var night = Night {
    connections: [Connection { name: "ann", student: "ann" }],
    clock: time.parse("2027-01-07T09:00:00Z") else panic("that's a time"),
  }

  with_server(catalog: model.catalog_file(), () => {
    for i in 0..12 {
      night.compare(0, :upload(Image { ..random_image(edit rng, 0), name: "m{i}" }))
    }

    for _ in 0..60 {
      request = random_request(edit rng, night.connections[0], 0)
      if request is :choose(_, _, _)
          | :reject(_, _)
          | :choose_all(_, _)
          | :reject_all(_)
          | :reset(_)
          | :restore(_) {
        night.compare(0, request)
        night.compare_rows(0, :images)
        night.compare_rows(0, :curve(pick(edit rng, sky).id))
        night.compare_rows(0, :varying(pick(edit rng, [1, 200, 1_000]), 1 + rng.below(3)))
      }
    }
  })
}

// The tests above seldom give one star to several detections in turn. Here three detections compete
// for the twins, and the fourth is clearly ref-3.
test "the server gives the model's replies as rivals are rejected and restored" (seed: u64) {
  set_time_limit(120s)
  var rng = random.new(seed)
  var night = Night {
    connections: [Connection { name: "ann", student: "ann" }],
    clock: time.parse("2027-01-07T09:00:00Z") else panic("that's a time"),
  }

  detections = [0, 0, 1, 20].map(place => Detection { place, magnitude: 10_000 })
  image = Image { name: "m1", taken: "2027-01-06T22:00:00.000Z", reach: 1, detections }
  with_server(catalog: model.catalog_file(), () => {
    night.compare(0, :upload(image))
    for _ in 0..400 {
      number = 1 + rng.below(detections.size)
      id = pick<Text>(edit rng, ["twin", "twin", "twin", "twin-b", "ref-3"])
      request: Request = match rng.below(20) {
        0..=6 => :choose(image.name, number, id)
        7..=9 => :reject(image.name, number)
        10..=13 => :reject_all(id)
        14 => :choose_all(id, none)
        15 => :reset(id)
        else => :restore(id)
      }

      night.compare(0, request)
      night.compare_rows(0, :list(image.name, pick<Listing>(edit rng, [:matches, :rejected])))
    }
  })
}
