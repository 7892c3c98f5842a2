import random

const header = "id,ra,dec,mag,steady\n"
const needed_names: List<Text> = ["id", "ra", "dec", "mag", "steady"]

test "columns are found by name, and extra digits are rounded" {
  catalog = Catalog.from_csv("note,steady,mag,dec,ra,id\nx,yes,0.0264,38.78, 279.2347000004,vega\n")
  vega = catalog.star("vega") else panic("vega is listed")
  expect "{vega.position} {vega.magnitude} {vega.is_steady}" == "279.2347 38.78 0.026 true"
  expect catalog.star("Vega") is none
}

test "one bad row refuses the whole catalog" {
  row = each(
    "a,1,1,1,yes",
    "two words,1,1,1,yes",
    ",1,1,1,yes",
    "b,-0.1,1,1,yes",
    "b,360.1,1,1,yes",
    "b,1,90.1,1,yes",
    "b,1,NaN,1,yes",
    "b,1,1,99,yes",
    "b,1,1,1,maybe",
    "b,1,1",
    "b,1,1,1,yes,",
    ",,1",
  )
  expect Catalog.from_csv("{header}a,0,0,0,no\n{row}\n") fails InvalidCatalog { .. }
}

test "a heading has to name each column that we need, and repeat none of those" {
  heading = each(
    "",
    "id,ra,dec,mag",
    "id,r a,dec,mag,steady",
    "id,ra,dec,mag,steady,mag",
    "id,ra,dec, mag,steady,mag ",
    "id,ra,dec, mag,steady, mag",
  )
  expect Catalog.from_csv("{heading}\n") fails InvalidCatalog { .. }
}

test "a row that has only a note isn't blank" {
  expect Catalog.from_csv("note,{header}x,,,,,\n") fails InvalidCatalog { .. }
}

fn stars_in(file: Str) -> List<Text> {
  Catalog.from_csv(file).by_id
    .map((id, star) => "{id} {star.position} {star.magnitude} {star.is_steady}")
}

test "of two column names that differ only in spaces, the one without them is read" {
  expect stars_in("id,ra,dec,mag,steady, mag\na,1,2,3,no,4\n") == ["a 1 2 3.000 false"]
  expect stars_in("id,ra,dec, mag,steady,mag\na,1,2,3,no,4\n") == ["a 1 2 4.000 false"]
  expect stars_in("id,ra,dec,mag,steady, note,note \na,1,2,3,no,x,y\n") == ["a 1 2 3.000 false"]
}

// This tries every heading that has a needed name three times, with and without spaces.
test "a needed column's namesakes are spare, unless it's unclear which to read" {
  name = each(needed_names)
  spellings = List.filled_by(3, _ => each("{name}", " {name}", "{name} "))
  heading = needed_names.filter(other => other != name) + spellings
  row = heading.map(column => if needed_names.has(column) { "1" } else { "0" })
  file = "{heading.join(",")}\n{row.join(",")}\n"
  if spellings.count(spelling => spelling == name) == 1 {
    expect stars_in(file) == ["1 1 1 1.000 true"]
  } else {
    expect Catalog.from_csv(file) fails InvalidCatalog { .. }
  }
}

// Returns a catalog with quotes, spare columns and blank rows, and the stars that it lists. Each
// side of an unquoted cell gets one of the `margins`.
fn random_catalog(seed: u64, margins: [Str]) -> (Text, List<Text>) {
  var rng = random.new(seed), listed = List<Text>()
  spare_names = List.filled_by(3, _ => Text(["", "err", "a note", "MAG"][rng.below(4)]))
  var rows: List<List<Text>> = [needed_names + spare_names]
  for i in 0..rng.below(6) {
    spellings = ["yes", "no", "TRUE", "False", "Y", "n", "t", "F", "on", "off", "1", "0"]
    spelling = rng.below(spellings.size)
    (ra, dec, mag) = (rng.below(361), rng.below(181) - 90, rng.below(101) - 50)
    rows.push(["s{i}", "{ra}", "{dec}", "{mag}", spellings[spelling], "x y", "", "z"])
    listed.push("s{i} {ra} {dec} {mag}.000 {spelling % 2 == 0}")
    if rng.below(4) == 0 { rows.push(["", "", "", "", "", "", "", ""]) }
  }

  var columns = List.filled_by(5 + rng.below(4), i => i)
  rng.shuffle(edit columns)
  var file: Text = ["", "\u{feff}"][rng.below(2)]
  line_end = ["\n", "\r\n"][rng.below(2)]
  for row in rows {
    while rng.below(3) == 0 {
      blanks = List.filled_by(1 + rng.below(10), _ => write_cell("", margins, edit rng))
      file.add(blanks.join(",") + line_end)
    }

    file.add(columns.map(i => write_cell(row[i], margins, edit rng)).join(",") + line_end)
  }

  (file, listed)
}

fn write_cell(cell: Str, margins: [Str], edit rng: random.Rng) -> Text {
  if rng.below(5) == 0 { return "\"{cell}\"" }
  before = margins[rng.below(margins.size)]
  "{before}{cell}{margins[rng.below(margins.size)]}"
}

test "a catalog gives the stars that it lists" (seed: u64) {
  (file, listed) = random_catalog(seed, [""])
  expect stars_in(file) == listed
}

test "spaces around unquoted values and column names never change the stars" (seed: u64) {
  (file, listed) = random_catalog(seed, ["", " ", "   ", "\t"])
  expect stars_in(file) == listed
}

// ## Searches

// A place as plain numbers of degrees, for a full scan that shares no code with the index.
data Place { ra: F64, dec: F64 }

fn Place.position(self) -> Position {
  Position.read(@ra.to_fixed(9), @dec.to_fixed(9)) else panic("that's on the sky")
}

// The haversine formula.
fn Place.arcseconds_to(self, other: Place) -> F64 {
  across = ((@ra - other.ra) / 2.0).to_radians().sin().powi(2)
  along = ((@dec - other.dec) / 2.0).to_radians().sin().powi(2)
  haversine = along + across * @dec.to_radians().cos() * other.dec.to_radians().cos()
  2.0 * min(haversine, 1.0).sqrt().asin().to_degrees() * 3600.0
}

// Picks a place within `spread` degrees of declination. Near a pole, it has any right ascension.
fn Place.scatter(self, spread: F64, edit rng: random.Rng) -> Place {
  dec = @dec + spread * (2.0 * rng.float() - 1.0)
  ra_spread = if @dec.abs() + spread >= 90.0 { 180.0 } else { spread }
  Place {
    ra: (@ra + ra_spread * (2.0 * rng.float() - 1.0)).floor_mod(360.0).round_to(9),
    dec: (if dec.abs() > 90.0 { 180.0.copysign(dec) - dec } else { dec }).round_to(9),
  }
}

test "a search agrees with a full scan, at the poles and where coordinates wrap" {
  (ra, dec) = each((0.0, 90.0), (0.0, -90.0), (0.0, 0.0), (0.0, -60.0), (180.0, 0.0), (90.0, 45.0))
  spread = each(0.001, 0.1, 10.0, 90.0)
  var rng = random.new(7), file: Text = header, places = List<Place>()
  for i in 0..300 {
    place = Place { ra, dec }.scatter(spread, edit rng)
    file.add("{i},{place.ra.to_fixed(9)},{place.dec.to_fixed(9)},10,yes\n")
    places.push(place)
  }

  catalog = Catalog.from_csv(file)
  var total_found = 0
  for _ in 0..30 {
    center = Place { ra, dec }.scatter(spread, edit rng)
    radius = sky.Arcseconds.from_float(rng.float() * spread * 7200.0, :down) else panic("small")
    var expected = List<Int>()
    for i, place in places {
      if center.arcseconds_to(place) <= F64(radius) { expected.push(i) }
    }

    expected.sort_by(i => (center.arcseconds_to(places[i]).round_to(3), "{i}"))
    found = catalog.search(Cone(center.position(), radius))
    expect found.map(star => "{star.id}") == expected.map(i => "{i}")
    total_found += found.size
  }

  expect total_found > 1_000
}

test "stars at one place are listed by id, and an empty catalog finds nothing" {
  cone = Cone(Position(0, 90), 0)
  catalog = Catalog.from_csv("{header}c,10,90,1,no\na,360,90,1,no\nb,200,90,1,no\n")
  expect catalog.search(cone).map(star => "{star.id}") == ["a", "b", "c"]
  expect Catalog.from_csv(header).search(cone).is_empty()
}

test "a cone that's nearly the whole sky leaves out the star opposite its center" {
  catalog = Catalog.from_csv("{header}near,20,31,1,no\nopposite,200,-30,1,no\n")
  expect catalog.search(Cone(Position(20, 30), 647_999.5)).map(star => "{star.id}") == ["near"]
}

test "stars in a ring around the pole are listed by id" {
  catalog = Catalog.from_csv("{header}a,10,89,1,no\nb,50,89,1,no\nc,100,89,1,no\n")
  expect catalog.search(Cone(Position(0, 90), 3_600)).map(star => "{star.id}") == ["a", "b", "c"]
}

// Each star has a twin on the other side of the center, along its meridian.
test "a search is in order of the separations that it shows, and then of id" (seed: u64) {
  var rng = random.new(seed), file: Text = header
  center = Place { ra: 360.0 * rng.float(), dec: (160.0 * rng.float() - 80.0).round_to(9) }
  spread = each(0.00001, 0.01, 10.0)
  for i in 0..20 {
    distance = (spread * rng.float()).round_to(9)
    for (side, dec) in [("north", center.dec + distance), ("south", center.dec - distance)] {
      file.add("{i}-{side},{center.ra.to_fixed(9)},{dec.to_fixed(9)},10,yes\n")
    }
  }

  found = Catalog.from_csv(file).search(Cone(center.position(), 36_000))
  expect found.size == 40
  expect found.map(star => (center.position().separation(star.position), "{star.id}")).is_sorted()
}
