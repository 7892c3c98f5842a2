// A small patch of sky for tests, along the equator, with places given in thousandths of a degree
// from where right ascension wraps around. One such step is 3.6 arcseconds.
import ./catalog { Catalog }
import ./matches { Detection, Matches }
import ./sky { Degrees, Position }
import ./stars { Measured, Star }

fn position_at(step: Int) -> Position {
  Position(Degrees.units(step.floor_mod(360_000) * 1_000_000), 0)
}

pub fn star_at(step: Int, id: Str, magnitude: Measured = 10, is_steady: Bool = true) -> Star {
  Star { id, position: position_at(step), magnitude, is_steady }
}

pub fn detection_at(step: Int, magnitude: Measured = 10) -> Detection {
  Detection { position: position_at(step), magnitude }
}

// A detection's candidates are the stars at its own step, and one step to either side.
pub fn match_nearby(
  stars: [Star],
  detections: [Detection],
  max_candidates: Int = 1_000_000,
) -> Matches {
  catalog = Catalog(stars.map(star => Frozen.of(star)))
  matches.match_detections(detections, 4, catalog, max_candidates)
}
