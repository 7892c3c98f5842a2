fn at(ra: Str, dec: Str) -> Position { Position.read(ra, dec) else panic("that's a position") }

expect at("359.999", "0").separation(at("0.001", "0")) == 7.2
expect at("0", "89.999").separation(at("180", "89.999")) == 7.2
expect at("10", "60").separation(at("10.002", "60")) == 3.6
expect at("0", "90").separation(at("77", "90")) == 0
expect at("0", "5").separation(at("360", "5")) == 0
expect at("20", "30").separation(at("200", "-30")) == 648_000

// Going along a meridian changes the angle by exactly the change in declination. This heads for the
// farther pole, and carries on over it.
fn Position.along_meridian(self, distance: Degrees) -> Position {
  dec = if @dec > 0 { @dec - distance } else { @dec + distance }
  if dec.abs() <= 90 { return Position(@ra, dec) }
  far_side = if @ra < 180 { @ra + 180 } else { @ra - 180 }
  Position(far_side, if dec > 0 { 180 - dec } else { -180 - dec })
}

// In steps of 0.00001 degrees, which is 36 milliarcseconds.
type Distance = Int where 1 <= it <= 18_000_000

test "a cone of any size takes in its edge, and nothing a milliarcsecond past it" (
  ra: RightAscension,
  dec: Declination,
  any_distance: Distance,
) {
  steps = each(1, 100, 100_000, 8_900_000, 9_000_000, 17_999_900, 17_999_999, 18_000_000)
  center = Position(ra, dec)
  for distance in [steps, any_distance] {
    radius = Arcseconds.units(36 * distance)
    star = center.along_meridian(Degrees.units(10_000 * distance))
    expect center.separation(star) == radius
    expect Cone(center, radius).has(star)
    expect not Cone(center, radius - 0.001).has(star)
  }
}

test "the largest cone takes in everything" (
  a: RightAscension,
  b: RightAscension,
  dec: Declination,
) {
  expect Cone(Position(a, dec), 648_000).has(Position(b, -dec))
}
