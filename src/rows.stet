// How results are written in replies. README.md describes the columns.
import ./sky { Position }
import ./stars { Star }

pub fn star(star: Star) -> Text {
  "{star.id} {star.position} {star.magnitude} {if star.is_steady { "steady" } else { "other" }}"
}

pub fn found_star(found: Star, center: Position) -> Text {
  "{star(found)} {center.separation(found.position)}"
}
