// Places on the sky, and the distances between them. A position is compared as a point on a sphere,
// so the poles and the line where right ascension wraps around aren't special. Its coordinates are
// integers, so that comparisons are exact and can be proved.
import math { pi }

pub type Degrees = Decimal(9)
pub type RightAscension = Degrees where 0 <= it <= 360
pub type Declination = Degrees where -90 <= it <= 90

pub type Arcseconds = Decimal(3)
pub type Radius = Arcseconds where 0 <= it <= 648_000  // The largest takes in the whole sky.

const arcseconds_per_radian = 648_000.0 / pi

// One step of a coordinate is 0.2 microarcseconds.
pub const sphere_radius = 1 << 40
pub type Coordinate = Int where -sphere_radius <= it <= sphere_radius

// ## Positions

pub type Position {
  pub readonly ra: RightAscension,
  pub readonly dec: Declination,
  pub readonly x: Coordinate,  // toward a right ascension of 0
  pub readonly y: Coordinate,  // toward a right ascension of 90 degrees
  pub readonly z: Coordinate,  // toward the north pole
}

pub fn Position.new(ra: RightAscension, dec: Declination) -> Position {
  longitude = F64(ra).to_radians()
  latitude = F64(dec).to_radians()
  Position {
    ra,
    dec,
    x: coordinate(latitude.cos() * longitude.cos()),
    y: coordinate(latitude.cos() * longitude.sin()),
    z: coordinate(latitude.sin()),
  }
}

fn coordinate(fraction: F64) -> Coordinate {
  (fraction * F64(sphere_radius)).round().to_int(-sphere_radius, sphere_radius)
    else panic("sines and cosines are from -1 to 1")
}

// Returns none unless both are numbers of degrees, and in range.
pub fn Position.read(ra: Str, dec: Str) -> Position? {
  Position(try RightAscension.of(try read_degrees(ra)), try Declination.of(try read_degrees(dec)))
}

fn read_degrees(text: Str) -> Degrees? { Degrees.from_float(try text.to_float(), :half_even) }

pub Position is Shown {
  fn text(self) -> Text {
    "{@ra.text().without_trailing_zeros()} {@dec.text().without_trailing_zeros()}"
  }
}

// The square of the straight distance through the sphere, which grows with the angle.
pub fn Position.squared_distance(self, other: Position) -> i128 {
  square(@x - other.x) + square(@y - other.y) + square(@z - other.z)
}

// The same, from the point that's opposite `self` on the sky. This shrinks as the angle grows.
fn Position.squared_distance_from_opposite(self, other: Position) -> i128 {
  square(@x + other.x) + square(@y + other.y) + square(@z + other.z)
}

fn square(n: Int) -> i128 { i128(n) * n }

// The angle between two positions. This formula stays accurate for opposite points too.
pub fn Position.separation(self, other: Position) -> Arcseconds {
  from_opposite = F64(@squared_distance_from_opposite(other)).sqrt()
  radians = 2.0 * F64(@squared_distance(other)).sqrt().atan2(from_opposite)
  Arcseconds.from_float(radians * arcseconds_per_radian, :half_even)
    else panic("an angle is at most half a turn")
}

// ## Cones

// Rounding the coordinates can add almost two steps to a distance. This keeps a star that's exactly
// on the edge inside the cone.
const edge_allowance = 4

pub type Reach = Int where 0 <= it <= 2 * sphere_radius + edge_allowance

// `reach` is the straight distance to the edge from the center. It hardly changes as the radius
// nears 180 degrees, so there the edge is set by `clearance`, its distance from the opposite point.
pub type Cone { pub readonly center: Position, pub readonly reach: Reach, clearance: Reach }

pub fn Cone.new(center: Position, radius: Radius) -> Cone {
  half_angle = F64(radius) / arcseconds_per_radian / 2.0
  Cone {
    center,
    reach: 2 * coordinate(half_angle.sin()) + edge_allowance,
    clearance: max(2 * coordinate(half_angle.cos()) - edge_allowance, 0),
  }
}

pub fn Cone.has(self, position: Position) -> Bool {
  // The catalog's index relies on this box around the cone.
  claim if result { -@reach <= position.x - @center.x <= @reach }
  claim if result { -@reach <= position.z - @center.z <= @reach }

  @center.squared_distance(position) <= square(@reach)
    and @center.squared_distance_from_opposite(position) >= square(@clearance)
}
