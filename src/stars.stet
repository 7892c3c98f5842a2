// What the catalog says about one star.
import ./sky { Position }

// A brightness, or a difference between two. A smaller magnitude is brighter.
pub type Magnitude = Decimal(3)

// The range leaves out 99, which photometry programs write when they have no measurement.
pub type Measured = Magnitude where -50 <= it <= 50

// Names a star, an image or a student. It's one word of the protocol.
pub type Name = Text where is_name(it)

fn is_name(text: Str) -> Bool { 1 <= text.size <= 64 and text.bytes.all(c => c is '!'..='~') }

pub data Star { id: Name, position: Position, magnitude: Measured, is_steady: Bool }

pub fn read_magnitude(text: Str) -> Measured? {
  Measured.of(try Magnitude.from_float(try text.to_float(), :half_even))
}
