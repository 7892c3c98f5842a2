// A plain model of the whole server, written from README.md and NOTES.md. It shares no code with
// the real one, and gives the exact reply to each request.
//
// Its sky is along the equator. A place is in thousandths of a degree from where right ascension
// wraps around, so one step is 3.6 arcseconds. Magnitudes are in thousandths too.
import time

pub data Star { id: Text, place: Int, magnitude: Int, is_steady: Bool = true }

pub const sky: List<Star> = [
  Star { id: "ref-1", place: -30, magnitude: 9_000 },
  Star { id: "ref-2", place: -20, magnitude: 10_000 },
  Star { id: "ref-3", place: 20, magnitude: 11_000 },
  Star { id: "twin", place: 1, magnitude: 12_000 },
  Star { id: "twin-b", place: -1, magnitude: 12_500 },
  Star { id: "mira", place: 4, magnitude: 13_000, is_steady: false },
]

pub fn catalog_file() -> Text {
  var file: Text = "id,ra,dec,mag,steady\n"
  for star in sky {
    steady = if star.is_steady { "yes" } else { "no" }
    file.add("{star.id},{ra(star.place)},0,{thousandths(star.magnitude)},{steady}\n")
  }

  file
}

type Thousandths = Decimal(3)

fn thousandths(count: Int) -> Text { Thousandths.units(count).text() }

fn ra(place: Int) -> Text {
  thousandths(place.floor_mod(360_000)).without_trailing_zeros()
}

// ## Requests

pub data Detection { place: Int, magnitude: Int, choice: Star? = none, is_rejected: Bool = false }

// A star that a detection had until it was rejected.
pub data Loss { index: Int, star: Star }

// `reach` is the match radius, in steps. `losses` are those that still stand, newest first.
pub data Image {
  name: Text,
  taken: Text,
  reach: Int,
  detections: List<Detection>,
  losses: List<Loss> = [],
}

pub type Listing = matches | ambiguous | unmatched | rejected | changed

pub type Request =
  | upload(Image)
  | images
  | list(image: Text, listing: Listing)
  | curve(star: Text)
  | varying(threshold: Int, length: Int)
  | choose(image: Text, number: Int, star: Text)
  | reject(image: Text, number: Int)
  | choose_all(star: Text, radius: Int?)  // That's in thousandths of an arcsecond.
  | reject_all(star: Text)
  | reset(star: Text)
  | restore(star: Text)
  | discard(image: Text)
  | commit
  | history(star: Text)
  | fetch(cursor: Int, size: Int)
  | close(cursor: Int)

pub fn Request.lines(self) -> Text {
  match self {
    :upload(image) => {
      radius = if image.reach == 0 { "" } else { thousandths(3_600 * image.reach) }
      lines = image.detections.map(each => "{ra(each.place)} 0 {thousandths(each.magnitude)}\n")
      "UPLOAD {image.name} {image.taken} {radius}\n{lines.join("")}END"
    }
    :images => "IMAGES"
    :list(image, listing) => "{listing.name} {image}"
    :curve(star) => "CURVE {star}"
    :varying(200, 3) => "VARYING"
    :varying(threshold, 3) => "VARYING {thousandths(threshold)}"
    :varying(threshold, length) => "VARYING {thousandths(threshold)} {length}"
    :choose(image, number, star) => "CHOOSE {image} {number} {star}"
    :reject(image, number) => "REJECT {image} {number}"
    :choose_all(star, radius) => "CHOOSEALL {star} {radius.map(it => thousandths(it)) else ""}"
    :reject_all(star) => "REJECTALL {star}"
    :reset(star) => "RESET {star}"
    :restore(star) => "RESTORE {star}"
    :discard(image) => "DISCARD {image}"
    :commit => "COMMIT"
    :history(star) => "HISTORY {star}"
    :fetch(cursor, size) => "FETCH {cursor} {size}"
    :close(cursor) => "CLOSE {cursor}"
  }
}

data Refusal { text: Text }

fn Refusal.new(text: Str) -> Refusal { Refusal { text } }

// ## One image

fn Image.candidates(self, each: Detection) -> List<Star> {
  sky
    .filter(star => (star.place - each.place).abs() <= @reach)
    .sorted_by(star => ((star.place - each.place).abs(), star.id[..]))
}

fn Image.clear_match(self, each: Detection) -> Star? {
  [star] = @candidates(each) else return none
  suitors = @detections.count(other => @candidates(other).has(star))
  if suitors == 1 and not each.is_rejected { star } else { none }
}

fn Image.star_of(self, each: Detection) -> Star? { each.choice else @clear_match(each) }

fn Image.status(self, each: Detection) -> Text {
  if each.is_rejected { return "rejected" }
  if @clear_match(each) is not none { return "matched" }
  if each.choice is not none { return "chosen" }
  if @candidates(each).is_empty() { "unmatched" } else { "ambiguous" }
}

fn Image.count(self, status: Str) -> Int { @detections.count(each => @status(each) == status) }

fn Image.votes(self) -> List<Int> {
  @detections.filter_map(each => {
    star = try @clear_match(each)
    if star.is_steady { some(star.magnitude - each.magnitude) } else { none }
  })
}

fn median(values: [Int]) -> Int {
  var rest = values.sorted()
  while rest.size > 2 { rest = copy rest[1..rest.size - 1] }
  rest.sum().floor_div(rest.size)
}

pub fn Image.offset(self) -> Int? {
  if @votes().size < 3 { none } else { median(@votes()) }
}

fn Image.required_offset(self) -> Int {
  @offset() else fail Refusal("uncalibrated {@name} has fewer than 3 reference stars")
}

fn Image.summary(self) -> Text {
  var line = "image={@name} taken={@taken} detections={@detections.size}"
  for status in ["matched", "chosen", "ambiguous", "unmatched", "rejected"] {
    line.add(" {status}={@count(status)}")
  }

  line.add(" references={@votes().size}")
  offset = @offset() else return "{line} offset=- scatter=-"
  scatter = median(@votes().map(vote => (vote - offset).abs()))
  "{line} offset={thousandths(offset)} scatter={thousandths(scatter)}"
}

fn Image.list(self, listing: Listing) -> List<Text> {
  if listing is :changed { _ = @required_offset() }
  var rows = List<Text>()
  for index, each in @detections {
    is_listed = match listing {
      :matches => @star_of(each) is not none
      :ambiguous | :unmatched | :rejected => @status(each) == listing.name
      :changed => @star_of(each) is some(star)
        and (each.magnitude + @required_offset() - star.magnitude).abs() >= 200
    }

    if is_listed { rows.push("{index + 1} {@row(each)}") }
  }

  rows
}

fn Image.row(self, each: Detection) -> Text {
  magnitude = @offset().map(offset => thousandths(each.magnitude + offset)) else "-"
  var row = "{ra(each.place)} 0 {magnitude}"
  for star in @candidates(each) {
    if @star_of(each) is some(own) and own != star { continue }
    separation = thousandths(3_600 * (star.place - each.place).abs())
    row.add(" {star.id} {thousandths(star.magnitude)} {separation}")
  }

  row
}

fn Image.reject(edit self, index: Int) {
  if @star_of(@detections[index]) is some(star) { @losses.insert(0, Loss { index, star }) }
  @detections[index].choice = none
  @detections[index].is_rejected = true
}

fn Image.forget_ended_rejections(edit self) {
  @losses = @losses.filter(loss => @detections[loss.index].is_rejected)
}

// ## A whole night

fn find_star(id: Str) -> Star {
  sky.first_where(star => star.id == id) else fail Refusal("missing the catalog has no star {id}")
}

data Reading { image: Image, number: Int, magnitude: Int?, status: Text }

fn readings_of(star: Star, images: [Image]) -> List<Reading> {
  var found = List<Reading>()
  for image in images.sorted_by(it => (it.taken[..], it.name[..])) {
    for index, each in image.detections {
      if image.star_of(each) != star { continue }
      magnitude = image.offset().map(offset => each.magnitude + offset)
      found.push(Reading { image, number: index + 1, magnitude, status: image.status(each) })
    }
  }

  found
}

fn curve(star: Star, images: [Image]) -> List<Text> {
  readings_of(star, images).map(it => {
    magnitude = it.magnitude.map(count => thousandths(count)) else "-"
    "{it.image.taken} {magnitude} {it.image.name} {it.number} {it.status}"
  })
}

fn longest_run(differences: [Int], threshold: Int) -> Int {
  var longest = 0
  for start in 0..differences.size {
    for end in start..=differences.size {
      part = differences[start..end]
      if part.all(it => it >= threshold) or part.all(it => it <= -threshold) {
        longest = max(longest, part.size)
      }
    }
  }

  longest
}

fn varying(threshold: Int, length: Int, images: [Image]) -> List<Text> {
  var rows = List<Text>()
  for run in reverse length..images.size + 1 {
    for star in sky.sorted_by(it => it.id[..]) {
      seen = readings_of(star, images).filter_map(it => it.magnitude)
      if longest_run(seen.map(it => it - star.magnitude), threshold) != run { continue }
      spread = [seen.sorted()[0], median(seen), seen.sorted().reversed()[0]]
      shown = spread.map(it => thousandths(it)).join(" ")
      rows.push("{star.id} {thousandths(star.magnitude)} {seen.size} {run} {shown}")
    }
  }

  rows
}

fn choose_all(star: Star, radius: Int?, edit images: List<Image>) -> Text {
  var chosen = 0, held = 0, crowded = 0, absent = 0
  for edit image in images {
    var contenders = List<Int>()
    for index, each in image.detections {
      if radius is some(limit) and 3_600 * (star.place - each.place).abs() > limit { continue }
      if image.status(each) == "ambiguous" and image.candidates(each).has(star) {
        contenders.push(index)
      }
    }

    match contenders {
      _ if image.detections.any(each => image.star_of(each) == star) => held += 1
      [] => absent += 1
      [index] => {
        image.detections[index].choice = star
        chosen += 1
      }
      else => crowded += 1
    }
  }

  "OK chosen={chosen} held={held} crowded={crowded} absent={absent}"
}

fn reject_all(star: Star, edit images: List<Image>) -> Text {
  found = readings_of(star, images)
  for edit image in images {
    for reading in found.filter(it => it.image.name == image.name) {
      image.reject(reading.number - 1)
    }
  }

  "OK rejected={found.size}"
}

fn count_decided(images: [Image]) -> Int {
  images.sum(image => image.count("chosen") + image.count("rejected"))
}

fn reset(star: Star, edit images: List<Image>) -> Text {
  decided = count_decided(images)
  for edit image in images {
    image.detections = image.detections.map(each => {
      uploaded = Detection { place: each.place, magnitude: each.magnitude }
      if image.candidates(each).has(star) { uploaded } else { each }
    })

    image.forget_ended_rejections()
  }

  "OK reset={decided - count_decided(images)}"
}

fn restore(star: Star, edit images: List<Image>) -> Text {
  var restored = 0
  for edit image in images {
    for loss in image.losses.filter(it => it.star == star) {
      if image.detections.any(each => image.star_of(each) == star) { continue }
      image.detections[loss.index].is_rejected = false
      if image.star_of(image.detections[loss.index]) is none {
        image.detections[loss.index].choice = star
      }

      restored += 1
    }

    image.forget_ended_rejections()
  }

  "OK restored={restored}"
}

// ## The histories

pub data Committed { student: Text, image: Image }

fn check_is_new(student: Str, image: Image, committed: [Committed]) {
  for each in committed {
    if each.student == student
        and each.image.name == image.name
        and each.image.taken == image.taken {
      fail Refusal("committed you've already committed {image.name}, taken {image.taken}")
    }
  }
}

fn history(id: Str, committed: [Committed]) -> List<Text> {
  var rows = List<Text>()
  in_order = committed.sorted_by(it => (it.image.taken[..], it.student[..], it.image.name[..]))
  for Committed { student, image } in in_order {
    for each in image.detections {
      if image.star_of(each) is some(star) and star.id == id {
        magnitude = thousandths(each.magnitude + image.required_offset())
        rows.push("{image.taken} {magnitude} {student} {image.name} {image.status(each)}")
      }
    }
  }

  rows
}

// ## One connection

pub data Connection {
  name: Text,
  student: Text,
  images: List<Image> = [],
  cursors: Map<Int, List<Text>> = Map(),  // Each has the rows that are left.
  last_cursor: Int = 0,
}

pub fn Connection.reply(
  edit self,
  request: Request,
  now: Moment,
  edit committed: List<Committed>,
) -> Text {
  @run(request, now, edit committed) catch refusal { "ERR {refusal.text}" }
}

fn Connection.run(
  edit self,
  request: Request,
  now: Moment,
  edit committed: List<Committed>,
) -> Text {
  match request {
    :upload(image) => return @upload(image, now, committed)
    :images => return @open(@images.map(image => image.summary()))
    :list(name, listing) => return @open(@images[@find(name)].list(listing))
    :curve(id) => return @open(curve(find_star(id), @images))
    :varying(threshold, length) => return @open(varying(threshold, length, @images))
    :choose(name, number, id) => @decide(name, number, id)
    :reject(name, number) => @decide(name, number, none)
    :choose_all(id, radius) => return choose_all(find_star(id), radius, edit @images)
    :reject_all(id) => return reject_all(find_star(id), edit @images)
    :reset(id) => return reset(find_star(id), edit @images)
    :restore(id) => return restore(find_star(id), edit @images)
    :discard(name) => _ = @images.remove(@find(name))
    :commit => return @commit(edit committed)
    :history(id) => return @open(history(id, committed))
    :fetch(id, size) => return @fetch(id, size)
    :close(id) => _ = @close(id)
  }

  "OK"
}

fn Connection.find(self, name: Str) -> Int {
  @images.find_where(image => image.name == name)
    else fail Refusal("missing this session has no image {name}")
}

fn Connection.upload(edit self, image: Image, now: Moment, committed: [Committed]) -> Text {
  check_is_new(@student, image, committed)
  taken = time.parse(image.taken) else panic("the model is only sent valid times")
  if taken.ms() - now.ms() > 600_000 { fail Refusal("bad that time is in the future") }
  if @images.any(other => other.name == image.name) {
    fail Refusal("exists this session already has an image {image.name}")
  }

  @images.push(image)
  "OK {image.summary()}"
}

// With no star, this rejects the detection.
fn Connection.decide(edit self, name: Str, number: Int, star: Text?) {
  edit image = @images[@find(name)]
  each = copy image.detections.get(number - 1)
    else fail Refusal("missing the image has no such detection")
  id = star else return image.reject(number - 1)
  choice = image.candidates(each).first_where(candidate => candidate.id == id)
    else fail Refusal("missing {id} isn't a candidate for that detection")
  for index, other in image.detections {
    if index + 1 != number and image.star_of(other) == choice {
      fail Refusal("taken detection {index + 1} already has {id}")
    }
  }

  image.detections[number - 1] = Detection { ..each, choice, is_rejected: false }
  image.forget_ended_rejections()
}

fn Connection.commit(edit self, edit committed: List<Committed>) -> Text {
  if @images.is_empty() { fail Refusal("missing this session has no images") }
  for image in @images { _ = image.required_offset() }
  for image in @images { check_is_new(@student, image, committed) }

  images = replace(edit @images, [])
  for image in images { committed.push(Committed { student: @student, image }) }
  readings = images.sum(image => image.count("matched") + image.count("chosen"))
  undecided = images.sum(image => image.count("ambiguous"))
  "OK images={images.size} readings={readings} undecided={undecided}"
}

fn Connection.open(edit self, take rows: List<Text>) -> Text {
  if @cursors.size == 8 {
    ids = @cursors.keys().sorted().map(id => "{id}").join(" ")
    fail Refusal("limit too many cursors are open, so CLOSE one of {ids}")
  }

  @last_cursor += 1
  @cursors[@last_cursor] = rows
  "OK cursor={@last_cursor} total={rows.size}"
}

fn Connection.fetch(edit self, id: Int, size: Int) -> Text {
  var rows = @close(id)
  left = rows.split_off(min(size, rows.size))
  if not left.is_empty() { @cursors[id] = left }
  "OK rows={rows.size} left={left.size}" + rows.map(row => "\n{row}").join("")
}

// Returns the rows that were left.
fn Connection.close(edit self, id: Int) -> List<Text> {
  @cursors.swap_remove(id) else fail Refusal("missing cursor {id} isn't open")
}
