// How results are written in replies. README.md describes the columns.
import ./calibration { Calibration, calibrate, votes }
import ./curves { Point }
import ./matches { Match, Outcome, Status }
import ./session { Image }
import ./sky { Position }
import ./stars { Star }
import ./state { Reading, ReadingKey }
import ./variations { Variation }

pub fn star(star: Star) -> Text {
  "{star.id} {star.position} {star.magnitude} {if star.is_steady { "steady" } else { "other" }}"
}

pub fn found_star(found: Star, center: Position) -> Text {
  "{star(found)} {center.separation(found.position)}"
}

// Shows the detection's accepted star, or else all of its candidates.
pub fn detection(number: Int, each: Match, calibration: Calibration?) -> Text {
  position = each.detection.position
  magnitude = calibration.map(it => it.apply(each.detection.magnitude).text()) else "-"
  shown: List<Frozen<Star>> = if each.accepted_star() is some(one) {
    [one]
  } else {
    each.candidates
  }

  var line = "{number} {position} {magnitude}"
  for candidate in shown {
    line.add(" {candidate.id} {candidate.magnitude} {position.separation(candidate.position)}")
  }

  line
}

pub fn summary(image: Image) -> Text {
  var line = "image={image.name} taken={image.taken} detections={image.matches.all.size}"
  for status in Status.all { line.add(" {status.name}={image.matches.count(status)}") }

  line.add(" references={votes(image.matches).size}")
  match calibrate(image.matches) {
    some(found) => "{line} offset={found.offset} scatter={found.scatter}"
    none => "{line} offset=- scatter=-"
  }
}

pub fn reading(key: ReadingKey, saved: Reading) -> Text {
  (_, taken, student, image) = key
  "{taken} {saved.magnitude} {student} {image} {origin(saved.was_chosen)}"
}

pub fn point(point: Point) -> Text {
  magnitude = point.magnitude?.text() else "-"
  "{point.taken} {magnitude} {point.image} {point.index + 1} {origin(point.was_chosen)}"
}

fn origin(was_chosen: Bool) -> Str {
  if was_chosen { "chosen" } else { "matched" }
}

pub fn variation(found: Variation) -> Text {
  "{found.star.id} {found.star.magnitude} {found.readings} {found.longest_run}"
    + " {found.brightest} {found.median} {found.faintest}"
}

pub fn outcomes(outcomes: [Outcome]) -> Text {
  Outcome.all.map(kind => "{kind.name}={outcomes.count(each => each == kind)}").join(" ")
}
