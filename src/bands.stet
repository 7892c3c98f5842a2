// An index of stars, in 65,536 bands of declination that each cover the same area of sky. A band's
// stars are sorted by x, which unlike right ascension doesn't wrap around or bunch up at a pole. So
// a search reads one run of stars from each band that its cone touches.
import ./sky { Cone, Coordinate, Position, sphere_radius }
import ./stars { Star }

const band_height = 1 << 25  // This is 6 arcseconds at the equator.
type Band = Int where 0 <= it <= 2 * sphere_radius / band_height

fn band_at(z: Coordinate) -> Band { (z + sphere_radius) / band_height }

// Keys sort by band, and then by x.
fn key_at(band: Band, x: Coordinate) -> Int { band * 4 * sphere_radius + x }

fn key_of(position: Position) -> Int { key_at(band_at(position.z), position.x) }

pub type BandIndex { pub readonly stars: List<Frozen<Star>> }
  claim @stars.sorted((a, b) => key_of(a.position) < key_of(b.position))

pub fn BandIndex.new(stars: [Frozen<Star>]) -> BandIndex {
  claim is_permutation(result.stars, stars)

  var sorted = copy stars
  sorted.sort_by_int(star => key_of(star.position))
  BandIndex { stars: sorted }
}

pub fn BandIndex.search(self, cone: Cone) -> List<Frozen<Star>> {
  // **Searches.** The index finds exactly what a full scan finds.
  claim result == @stars.filter(star => cone.has(star.position))

  (low_x, high_x) = span(cone.center.x, cone.reach)
  (low_z, high_z) = span(cone.center.z, cone.reach)
  var found = List<Frozen<Star>>(), next = 0
  for band in band_at(low_z)..band_at(high_z) + 1 {
    // The stars before `next` are done, and the cone has none left in an earlier band.
    invariant found == @stars[..next].filter(star => cone.has(star.position))
    invariant every i in next..@stars.size {
      if cone.has(@stars[i].position) { band_at(@stars[i].position.z) >= band }
    }

    start = @first_at_or_after(key_at(band, low_x), next)
    end = @first_at_or_after(key_at(band, high_x) + 1, start)
    for star in @stars[start..end] {
      if cone.has(star.position) { found.push(star) }
    }

    next = end
  }

  found
}

// The part of an axis that's within reach of the center, and inside the sphere.
fn span(center: Coordinate, reach: sky.Reach) -> (Coordinate, Coordinate) {
  (max(center - reach, -sphere_radius), min(center + reach, sphere_radius))
}

// Finds where the keys reach `key`, among the stars from `from` on.
fn BandIndex.first_at_or_after(self, key: Int, from: Size) -> Size {
  require from <= @stars.size
  claim from <= result <= @stars.size
  claim every i in from..@stars.size { (key_of(@stars[i].position) < key) == (i < result) }

  from + @stars[from..].partition_point(star => key_of(star.position) < key)
}
