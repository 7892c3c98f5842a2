// How results are written in replies. README.md describes the columns.
import ./calibration
import ./matching { Status }
import ./session { Image }
import ./sky { Position }
import ./stars { Star }

pub fn star(star: Star) -> Text {
  "{star.id} {star.position} {star.magnitude} {if star.is_steady { "steady" } else { "other" }}"
}

pub fn found_star(found: Star, center: Position) -> Text {
  "{star(found)} {center.separation(found.position)}"
}

pub fn summary(image: Image) -> Text {
  var line = "image={image.name} taken={image.taken} detections={image.matches.all.size}"
  for status in Status.all {
    line.add(" {status.name}={image.matches.all.count(each => each.status() == status)}")
  }

  line.add(" references={calibration.votes(image.matches).size}")
  match calibration.calibrate(image.matches) {
    some(found) => "{line} offset={found.offset} scatter={found.scatter}"
    none => "{line} offset=- scatter=-"
  }
}
