// Places on the sky.

pub type Degrees = Decimal(9)
pub type RightAscension = Degrees where 0 <= it <= 360
pub type Declination = Degrees where -90 <= it <= 90

pub type Position { pub readonly ra: RightAscension, pub readonly dec: Declination }

pub fn Position.new(ra: RightAscension, dec: Declination) -> Position { Position { ra, dec } }

// Returns none unless both are numbers of degrees, and in range.
pub fn Position.read(ra: Str, dec: Str) -> Position? {
  Position(try RightAscension.of(try read_degrees(ra)), try Declination.of(try read_degrees(dec)))
}

fn read_degrees(text: Str) -> Degrees? { Degrees.from_float(try text.to_float(), :half_even) }

pub Position is Shown {
  fn text(self) -> Text {
    "{@ra.text().without_trailing_zeros()} {@dec.text().without_trailing_zeros()}"
  }
}
