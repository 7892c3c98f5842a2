// The supplied catalog, which doesn't change while the server runs.
import csv
import ./bands { BandIndex }
import ./sky { Cone, Position }
import ./stars { Name, Star }

pub type Catalog { by_id: Map<Text, Frozen<Star>>, index: BandIndex }

pub data InvalidCatalog { problem: Text }

pub fn Catalog.new(stars: [Frozen<Star>]) -> Catalog fails InvalidCatalog {
  claim if succeeds { is_permutation(result.index.stars, stars) }

  var by_id = Map<Text, Frozen<Star>>()
  for star in stars {
    if by_id.has(star.id) { fail InvalidCatalog { problem: "{star.id} is listed twice" } }
    by_id[star.id] = star
  }

  Catalog { by_id, index: BandIndex(stars) }
}

pub fn Catalog.star(self, id: Str) -> Frozen<Star>? { @by_id.get(id) }

// Returns the stars in a cone, nearest first, and by id where they tie to the milliarcsecond.
pub fn Catalog.search(self, cone: Cone) -> List<Frozen<Star>> {
  claim is_permutation(result, @index.stars.filter(star => cone.has(star.position)))

  var found = @index.search(cone)
  found.sort_by(star => (cone.center.separation(star.position), star.id[..]))
  found
}

// ## The catalog file

pub fn Catalog.from_csv(text: Str) -> Catalog fails InvalidCatalog {
  listed = read_stars(text) catch csv.ParseError(e) { fail InvalidCatalog { problem: "{e}" } }
  Catalog(listed)
}

// `csv.decode` can trim cells too, but it then refuses a blank row that has spaces, and a spare
// column named " mag" beside "mag".
fn read_stars(text: Str) -> List<Frozen<Star>> {
  var reader = csv.reader(text, ','), listed = List<Frozen<Star>>()
  columns = read_heading(edit reader)
  while read_row(edit reader) {
    if reader.row.size != columns.count {
      fail csv.ParseError { line: reader.line, kind: :wrong_cell_count }
    }

    listed.push(Frozen.of(columns.row(reader.row).star()))
  }

  listed
}

// Like `reader.next()`, but it also skips rows whose cells are all blank, as a spreadsheet saves.
fn read_row(edit reader: csv.Reader) -> Bool {
  while reader.next() {
    if not reader.row.all(cell => cell.is_blank()) { return true }
  }

  false
}

// How many cells a row has, and where each value is among them.
data Columns { count: Size, id: Size, ra: Size, dec: Size, mag: Size, steady: Size }

fn read_heading(edit reader: csv.Reader) -> Columns {
  names: List<Text> = if read_row(edit reader) { reader.row } else { [] }
  Columns {
    count: names.size,
    id: find_column(names, "id", reader.line),
    ra: find_column(names, "ra", reader.line),
    dec: find_column(names, "dec", reader.line),
    mag: find_column(names, "mag", reader.line),
    steady: find_column(names, "steady", reader.line),
  }
}

// A name that's written without spaces wins, and any others like it are spare columns.
fn find_column(names: [Text], wanted: Str, line: Size) -> Size {
  if names.count(name => name == wanted) > 1 {
    fail csv.ParseError { line, kind: :duplicate_column }
  }

  if names.find_where(name => name == wanted) is some(exact) { return exact }
  if names.count(name => name.trim() == wanted) > 1 {
    fail InvalidCatalog { problem: "{wanted}: two columns have this name" }
  }

  names.find_where(name => name.trim() == wanted)
    else fail InvalidCatalog { problem: "{wanted}: there's no column with this name" }
}

data Row { id: Str, ra: Str, dec: Str, mag: Str, steady: Str }

fn Columns.row(self, cells: [Text]) -> Row {
  Row {
    id: cells[@id].trim(),
    ra: cells[@ra].trim(),
    dec: cells[@dec].trim(),
    mag: cells[@mag].trim(),
    steady: cells[@steady].trim(),
  }
}

fn Row.star(self) -> Star {
  Star {
    id: Name.of(@id) else fail @invalid("id must be 1 to 64 ASCII characters, and no spaces"),
    position: Position.read(@ra, @dec)
      else fail @invalid("ra must be from 0 to 360, and dec from -90 to 90"),
    magnitude: stars.read_magnitude(@mag) else fail @invalid("mag must be from -50 to 50"),
    is_steady: @steady.to_bool() else fail @invalid("steady must be yes or no"),
  }
}

fn Row.invalid(self, rule: Str) -> InvalidCatalog {
  InvalidCatalog { problem: "for the star '{@id}', {rule}" }
}
