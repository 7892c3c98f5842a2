// Follows one star through a session's images.
import ./calibration { Calibrated }
import ./session { Image, Session }
import ./stars { Name }

// One reading of the star. It has no magnitude if its image can't be calibrated.
pub data Point { taken: Moment, image: Name, index: Size, magnitude: Calibrated?, was_chosen: Bool }

// A star's readings go oldest first, and then by the image's name.
pub fn reading_order(taken: Moment, image: Str) -> (Moment, Str) { (taken, image) }

// Returns the star's readings, in order.
pub fn curve(session: Session, id: Name) -> List<Point> {
  claim is_permutation(result, session.images.filter_map(image => point_in(image, id)))

  // No reading is shown twice.
  claim every i, point in result {
    every j in 0..i { result[j].image != point.image }
  }

  var points = session.images.filter_map(image => point_in(image, id))
  prove every i, point in points {
    every j in 0..i { points[j].image != point.image }
  }

  points.sort_by(point => reading_order(point.taken, point.image))
  points
}

fn point_in(image: Image, id: Name) -> Point? {
  index = try image.matches.find_holder(id)
  each = image.matches.all[index]
  Point {
    taken: image.taken,
    image: image.name,
    index,
    magnitude: calibration.calibrate(image.matches)?.apply(each.detection.magnitude),
    was_chosen: not each.is_clear,
  }
}
