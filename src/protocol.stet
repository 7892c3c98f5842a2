// Parses a line into a request. README.md describes the commands.
import ./cursors { CursorId, PageSize }
import ./rejection { Rejection }
import ./sky { Arcseconds, Cone, Position, Radius }
import ./stars { Name }

const default_page_size = 100

pub type Request =
  | star(id: Name)
  | cone(Cone)
  | fetch(id: CursorId, size: PageSize)
  | close(id: CursorId)

table Verb | arguments: Str {
  star     | "STAR_ID"
  cone     | "RA DEC RADIUS"
  fetch    | "CURSOR [ROWS]"
  close    | "CURSOR"
}

// Returns the token.
pub fn parse_login(line: Str) -> Text {
  match line.words().list() {
    [verb, token] if verb.equals_no_case_ascii("LOGIN") => token
    else => fail Rejection(:denied, "begin with LOGIN TOKEN")
  }
}

pub fn is_only(line: Str, keyword: Str) -> Bool { line.trim().equals_no_case_ascii(keyword) }

pub fn parse(line: Str) -> Request {
  words = line.words().list()
  verb = Verb.from_name((words.first() else "").lower_ascii())
    else fail Rejection(:unknown, "there's no such command")
  match (verb, words[1..]) {
    (:star, [id]) => :star(parse_name(id))
    (:cone, [ra, dec, radius]) => :cone(Cone(parse_position(ra, dec), parse_radius(radius)))
    (:fetch, [id]) => :fetch(CursorId(parse_number(id)), default_page_size)
    (:fetch, [id, size]) => :fetch(CursorId(parse_number(id)), parse_page_size(size))
    (:close, [id]) => :close(CursorId(parse_number(id)))
    else => fail Rejection(:bad, "usage: {verb.usage()}")
  }
}

fn Verb.usage(self) -> Text { "{@name.upper_ascii()} {@arguments}".trim_end() }

fn parse_name(word: Str) -> Name {
  Name.of(word) else fail Rejection(:bad, "a name has 1 to 64 ASCII characters")
}

fn parse_number(word: Str) -> Int {
  word.parse_digits(10) else fail Rejection(:bad, "expected a whole number")
}

fn parse_page_size(word: Str) -> PageSize {
  PageSize.of(parse_number(word))
    else fail Rejection(:bad, "a page has 1 to {cursors.max_page_size} rows")
}

fn parse_position(ra: Str, dec: Str) -> Position {
  Position.read(ra, dec) else fail Rejection(:bad, "RA is 0 to 360 degrees, and DEC is -90 to 90")
}

fn parse_radius(word: Str) -> Radius {
  read_radius(word) else fail Rejection(:bad, "a radius is 0 to 648000 arcseconds")
}

fn read_radius(word: Str) -> Radius? {
  Radius.of(try Arcseconds.from_float(try word.to_float(), :half_even))
}
