// Works out what a commit adds to the histories.
import ./calibration { Calibrated, Calibration, calibrate }
import ./matches { Match, Matches }
import ./session { Image }
import ./stars { Name }

pub data Accepted { star: Name, magnitude: Calibrated, was_chosen: Bool }

// One image's part of a commit.
pub data Submission {
  image: Name,
  taken: Moment,
  calibration: Calibration,
  readings: List<Accepted>,
}

// Fails if the image isn't calibrated.
pub fn submit(image: Image) -> Submission {
  claim succeeds == (calibrate(image.matches) is not none)
  claim if succeeds { result.image == image.name and result.taken == image.taken }
  claim if succeeds {
    calibrate(image.matches) == result.calibration
      and result.readings == image.matches.all.filter_map(each => accept(each, result.calibration))
  }

  // No star gets two readings from one image.
  claim if succeeds {
    every i, first in result.readings {
      every j, second in result.readings { i == j or first.star != second.star }
    }
  }

  calibration = image.calibration()
  Submission {
    image: image.name,
    taken: image.taken,
    calibration,
    readings: image.matches.all.filter_map(each => accept(each, calibration)),
  }
}

fn accept(each: Match, calibration: Calibration) -> Accepted? {
  // **Choices.** A detection that isn't a clear match goes only to the star that was chosen for it.
  claim if result is some(reading) and not each.is_clear {
    each.decision is :chosen(star) and reading.star == star.id
  }

  claim if result is some(reading) and each.is_clear { reading.star == each.candidates[0].id }
  claim (result is none)
    == (each.decision is :rejected(_, _) or (each.decision is :undecided and not each.is_clear))
  claim if result is some(reading) {
    reading.magnitude == each.detection.magnitude + calibration.offset
      and reading.was_chosen == not each.is_clear
  }

  star = try each.accepted_star()
  Accepted {
    star: star.id,
    magnitude: calibration.apply(each.detection.magnitude),
    was_chosen: not each.is_clear,
  }
}
