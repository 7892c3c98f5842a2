fn at(ra: Str, dec: Str) -> Position { Position.read(ra, dec) else panic("that's a position") }

expect at("359.999", "0").separation(at("0.001", "0")) == 7.2
expect at("0", "89.999").separation(at("180", "89.999")) == 7.2
expect at("10", "60").separation(at("10.002", "60")) == 3.6
expect at("0", "90").separation(at("77", "90")) == 0
expect at("0", "5").separation(at("360", "5")) == 0
expect at("20", "30").separation(at("200", "-30")) == 648_000

// Going along a meridian changes the angle by exactly the change in declination.
test "a cone takes in its edge, and nothing a milliarcsecond past it" (
  ra: RightAscension,
  dec: Declination,
) {
  distance: Degrees = each(0.00001, 0.001, 1, 89)
  radius = Radius.of(Arcseconds.units(distance.units * 36 / 10_000)) else panic("under 90 degrees")
  star = Position(ra, if dec > 0 { dec - distance } else { dec + distance })
  expect Cone(Position(ra, dec), radius).has(star)
  expect not Cone(Position(ra, dec), radius - 0.001).has(star)
}

test "the largest cone takes in everything" (
  a: RightAscension,
  b: RightAscension,
  dec: Declination,
) {
  expect Cone(Position(a, dec), 648_000).has(Position(b, -dec))
}
