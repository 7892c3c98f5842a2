// How results are written in replies. README.md describes the columns.
import ./stars { Star }

pub fn star(star: Star) -> Text {
  "{star.id} {star.position} {star.magnitude} {if star.is_steady { "steady" } else { "other" }}"
}
