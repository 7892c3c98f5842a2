// The supplied catalog, which doesn't change while the server runs.
import csv
import ./bands { BandIndex }
import ./sky { Cone, Position }
import ./stars { Name, Star }

pub type Catalog { by_id: Map<Text, Frozen<Star>>, index: BandIndex }

pub data InvalidCatalog { problem: Text }

pub fn Catalog.new(stars: [Frozen<Star>]) -> Catalog fails InvalidCatalog {
  claim if succeeds { is_permutation(result.index.stars, stars) }

  var by_id = Map<Text, Frozen<Star>>()
  for star in stars {
    if by_id.has(star.id) { fail InvalidCatalog { problem: "{star.id} is listed twice" } }
    by_id[star.id] = star
  }

  Catalog { by_id, index: BandIndex(stars) }
}

pub fn Catalog.star(self, id: Str) -> Frozen<Star>? { @by_id.get(id) }

// Returns the stars in a cone, nearest first, and by id where they tie to the milliarcsecond.
pub fn Catalog.search(self, cone: Cone) -> List<Frozen<Star>> {
  claim is_permutation(result, @index.stars.filter(star => cone.has(star.position)))

  var found = @index.search(cone)
  found.sort_by(star => (cone.center.separation(star.position), star.id[..]))
  found
}

// ## The catalog file

data Row is csv.Csv { id: Text, ra: Text, dec: Text, mag: Text, steady: Bool }

pub fn Catalog.from_csv(text: Str) -> Catalog fails InvalidCatalog {
  rows = csv.decode<Row>(text, ',') catch e { fail InvalidCatalog { problem: "{e}" } }
  Catalog(rows.map(row => Frozen.of(row.star())))
}

fn Row.star(self) -> Star {
  Star {
    id: Name.of(@id.trim())
      else fail @invalid("id must be 1 to 64 ASCII characters, and no spaces"),
    position: Position.read(@ra.trim(), @dec.trim())
      else fail @invalid("ra must be from 0 to 360, and dec from -90 to 90"),
    magnitude: stars.read_magnitude(@mag.trim()) else fail @invalid("mag must be from -50 to 50"),
    is_steady: @steady,
  }
}

fn Row.invalid(self, rule: Str) -> InvalidCatalog {
  InvalidCatalog { problem: "for the star '{@id}', {rule}" }
}
