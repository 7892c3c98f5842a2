// Lists some of an image's detections, as rows for a cursor.
import ./calibration { Calibration, calibrate }
import ./matches { Match }
import ./rows
import ./session { Image }
import ./stars { Magnitude }

pub type Threshold = Magnitude where it > 0

pub type Listing = matches | ambiguous | unmatched | rejected | changed(threshold: Threshold)

pub fn list(image: Image, listing: Listing) -> List<Text> {
  match listing {
    :matches => rows_where(image, each => each.accepted_star() is not none)
    :ambiguous => rows_where(image, each => each.status() is :ambiguous)
    :unmatched => rows_where(image, each => each.status() is :unmatched)
    :rejected => rows_where(image, each => each.status() is :rejected)
    :changed(threshold) => {
      calibration = image.calibration()
      rows_where(image, each => has_changed(each, calibration, threshold))
    }
  }
}

fn has_changed(each: Match, calibration: Calibration, threshold: Threshold) -> Bool {
  star = each.accepted_star() else return false
  (calibration.apply(each.detection.magnitude) - star.magnitude).abs() >= threshold
}

fn rows_where(image: Image, is_listed: fn(Match) -> Bool) -> List<Text> {
  calibration = calibrate(image.matches)
  var lines = List<Text>()
  for index, each in image.matches.all {
    if is_listed(each) { lines.push(rows.detection(index + 1, each, calibration)) }
  }

  lines
}
