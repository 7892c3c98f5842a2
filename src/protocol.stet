// Parses a line into a request. README.md describes the commands.
import time
import ./cursors { CursorId, PageSize }
import ./listings { Listing, Threshold }
import ./matches { Detection }
import ./rejection { Rejection }
import ./session { Upload }
import ./sky { Arcseconds, Cone, Position, Radius }
import ./stars { Name }
import ./variations { RunLength }

pub const max_line_size = 1_024
pub const max_token_size = max_line_size - "LOGIN ".size

const default_page_size = 100
const default_match_radius: Radius = 2
const default_threshold: Threshold = 0.2
const default_run_length = 3

pub type Request =
  | star(id: Name)
  | cone(Cone)
  | upload(Upload)
  | images
  | list(image: Name, listing: Listing)
  | curve(star: Name)
  | varying(threshold: Threshold, length: RunLength)
  | choose(image: Name, detection: Int, star: Name)
  | reject(image: Name, detection: Int)
  | choose_all(star: Name, radius: Radius?)
  | reject_all(star: Name)
  | reset(star: Name)
  | restore(star: Name)
  | discard(image: Name)
  | commit
  | history(star: Name)
  | fetch(id: CursorId, size: PageSize)
  | close(id: CursorId)

table Verb  | arguments: Str {
  star      | "STAR_ID"
  cone      | "RA DEC RADIUS"
  upload    | "IMAGE TIME [RADIUS], then a line for each detection, then END"
  images    | ""
  matches   | "IMAGE"
  ambiguous | "IMAGE"
  unmatched | "IMAGE"
  rejected  | "IMAGE"
  changed   | "IMAGE [THRESHOLD]"
  curve     | "STAR_ID"
  varying   | "[THRESHOLD [LENGTH]]"
  choose    | "IMAGE DETECTION STAR_ID"
  reject    | "IMAGE DETECTION"
  chooseall | "STAR_ID [RADIUS]"
  rejectall | "STAR_ID"
  reset     | "STAR_ID"
  restore   | "STAR_ID"
  discard   | "IMAGE"
  commit    | ""
  history   | "STAR_ID"
  fetch     | "CURSOR [ROWS]"
  close     | "CURSOR"
}

// Returns the token.
pub fn parse_login(line: Str) -> Text {
  match line.words().list() {
    [verb, token] if verb.equals_no_case_ascii("LOGIN") => token
    else => fail Rejection(:denied, "begin with LOGIN TOKEN")
  }
}

// Whether a LOGIN with this token would arrive as it was sent.
pub fn can_send_token(token: Str) -> Bool {
  received = parse_login("LOGIN {token}") catch _ { return false }
  received == token and token.size <= max_token_size
}

pub fn is_only(line: Str, keyword: Str) -> Bool { line.trim().equals_no_case_ascii(keyword) }

// An upload goes on for more lines, until END.
pub fn begins_upload(line: Str) -> Bool { is_only(line.words().first() else "", "UPLOAD") }

// Detections are numbered from 1.
pub fn parse_detection(line: Str, number: Int) -> Detection {
  parse_detection_words(line.words().list()) catch rejection {
    fail Rejection(rejection.code, "detection {number}: {rejection.explanation}")
  }
}

fn parse_detection_words(words: [Str]) -> Detection {
  [ra, dec, magnitude] = words else fail Rejection(:bad, "expected RA DEC MAGNITUDE")
  Detection {
    position: parse_position(ra, dec),
    magnitude: stars.read_magnitude(magnitude)
      else fail Rejection(:bad, "a magnitude is -50 to 50"),
  }
}

// `detections` are those that followed the line, if it begins an upload.
pub fn parse(line: Str, take detections: List<Detection> = []) -> Request {
  words = line.words().list()
  verb = Verb.from_name((words.first() else "").lower_ascii())
    else fail Rejection(:unknown, "there's no such command")
  match (verb, words[1..]) {
    (:star, [id]) => :star(parse_name(id))
    (:cone, [ra, dec, radius]) => :cone(Cone(parse_position(ra, dec), parse_radius(radius)))
    (:upload, [name, taken]) => parse_upload(name, taken, default_match_radius, detections)
    (:upload, [name, taken, radius]) => parse_upload(name, taken, parse_radius(radius), detections)
    (:images, []) => :images
    (:matches, [name]) => :list(parse_name(name), :matches)
    (:ambiguous, [name]) => :list(parse_name(name), :ambiguous)
    (:unmatched, [name]) => :list(parse_name(name), :unmatched)
    (:rejected, [name]) => :list(parse_name(name), :rejected)
    (:changed, [name]) => :list(parse_name(name), :changed(default_threshold))
    (:changed, [name, threshold]) => :list(parse_name(name), :changed(parse_threshold(threshold)))
    (:curve, [id]) => :curve(parse_name(id))
    (:varying, []) => :varying(default_threshold, default_run_length)
    (:varying, [threshold]) => :varying(parse_threshold(threshold), default_run_length)
    (:varying, [threshold, length]) =>
      :varying(parse_threshold(threshold), parse_run_length(length))
    (:choose, [name, number, id]) => :choose(parse_name(name), parse_number(number), parse_name(id))
    (:reject, [name, number]) => :reject(parse_name(name), parse_number(number))
    (:chooseall, [id]) => :choose_all(parse_name(id), none)
    (:chooseall, [id, radius]) => :choose_all(parse_name(id), parse_radius(radius))
    (:rejectall, [id]) => :reject_all(parse_name(id))
    (:reset, [id]) => :reset(parse_name(id))
    (:restore, [id]) => :restore(parse_name(id))
    (:discard, [name]) => :discard(parse_name(name))
    (:commit, []) => :commit
    (:history, [id]) => :history(parse_name(id))
    (:fetch, [id]) => :fetch(CursorId(parse_number(id)), default_page_size)
    (:fetch, [id, size]) => :fetch(CursorId(parse_number(id)), parse_page_size(size))
    (:close, [id]) => :close(CursorId(parse_number(id)))
    else => fail Rejection(:bad, "usage: {verb.usage()}")
  }
}

fn Verb.usage(self) -> Text { "{@name.upper_ascii()} {@arguments}".trim_end() }

fn parse_upload(
  name: Str,
  taken: Str,
  radius: Radius,
  take detections: List<Detection>,
) -> Request {
  :upload(Upload { name: parse_name(name), taken: parse_time(taken), radius, detections })
}

// Replies show times to the millisecond, so no more is kept.
fn parse_time(word: Str) -> Moment {
  moment = time.parse(word) else fail Rejection(:bad, "a time looks like 2027-01-06T22:15:00Z")
  Moment.from_ms(moment.ms())
}

fn parse_name(word: Str) -> Name {
  Name.of(word) else fail Rejection(:bad, "a name has 1 to 64 ASCII characters")
}

fn parse_number(word: Str) -> Int {
  word.parse_digits(10) else fail Rejection(:bad, "expected a whole number")
}

fn parse_page_size(word: Str) -> PageSize {
  PageSize.of(parse_number(word))
    else fail Rejection(:bad, "a page has 1 to {cursors.max_page_size} rows")
}

fn parse_threshold(word: Str) -> Threshold {
  if stars.read_magnitude(word) is some(magnitude) and magnitude > 0 { return magnitude }
  fail Rejection(:bad, "a threshold is 0.001 to 50 magnitudes")
}

fn parse_run_length(word: Str) -> RunLength {
  RunLength.of(parse_number(word))
    else fail Rejection(:bad, "a run has 1 to {variations.max_run_length} readings")
}

fn parse_position(ra: Str, dec: Str) -> Position {
  Position.read(ra, dec) else fail Rejection(:bad, "RA is 0 to 360 degrees, and DEC is -90 to 90")
}

fn parse_radius(word: Str) -> Radius {
  read_radius(word) else fail Rejection(:bad, "a radius is 0 to 648000 arcseconds")
}

fn read_radius(word: Str) -> Radius? {
  Radius.of(try Arcseconds.from_float(try word.to_float(), :half_even))
}
