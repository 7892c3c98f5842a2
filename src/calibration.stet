// Finds an image's brightness offset from its steady reference stars.
import ./matches as matching { Match, Matches }
import ./stars { Magnitude, Measured }

// With fewer, one bad reference couldn't be outvoted.
pub const min_references = 3

pub type Offset = Magnitude where -100 <= it <= 100
pub type Calibrated = Magnitude where -150 <= it <= 150

// `scatter` is how far a typical reference is from agreeing with the offset.
pub data Calibration { offset: Offset, scatter: Magnitude }

pub fn Calibration.apply(self, measured: Measured) -> Calibrated { measured + @offset }

// No choice makes a match clear.
spec fn is_reference(each: Match) -> Bool {
  each.is_clear and each.candidates[0].is_steady and each.decision is not :rejected(_, _)
}

spec fn references(matches: Matches) -> [Match] { matches.all.filter(each => is_reference(each)) }

// What has to be added to a reading to get its nearest star's magnitude, in thousandths.
spec fn shortfall(each: Match) -> Int {
  star = each.candidates.first() else return 0
  star.magnitude.units - each.detection.magnitude.units
}

// The offset that this match asks for, if it's a reference.
fn vote(each: Match) -> Offset? {
  claim (result is not none) == is_reference(each)
  claim if result is some(offset) {
    each.detection.magnitude + offset == each.candidates[0].magnitude
  }

  star = try each.accepted_star()
  if each.is_clear and star.is_steady { star.magnitude - each.detection.magnitude } else { none }
}

// Has one vote for each reference, in thousandths of a magnitude.
pub fn votes(matches: Matches) -> List<Int> {
  // **References.** Only a clear match to a steady star has a say, and each has just one.
  claim result == references(matches).map(each => shortfall(each))

  matches.all.filter_map(each => vote(each)?.units)
}

// Returns none if the image has too few references.
pub fn calibrate(matches: Matches) -> Calibration? {
  claim (result is none) == (votes(matches).size < min_references)
  claim if result is some(found) { is_median(found.offset.units, votes(matches)) }

  // If most of the references agree to within some range, the others can't pull the offset out of
  // it.
  claim if result is some(found) {
    every low: Int {
      every high: Int {
        if 2 * votes(matches).count(units => low <= units <= high) > votes(matches).size {
          low <= found.offset.units <= high
        }
      }
    }
  }

  all_votes = votes(matches)
  if all_votes.size < min_references { return none }
  offset = median(all_votes)
  scatter = median(all_votes.map(units => (units - offset).abs()))
  Calibration { offset: Magnitude.units(offset), scatter: Magnitude.units(scatter) }
}

// No more than half of the values are on either side of it.
spec fn is_median(middle: Int, values: [Int]) -> Bool {
  2 * values.count(value => value < middle) <= values.size
    and 2 * values.count(value => value > middle) <= values.size
}

// For an even count, this is halfway between the middle two, rounded down.
pub fn median(values: [Int]) -> Int {
  require not values.is_empty()
  claim is_median(result, values)

  sorted = values.sorted()
  (low, high) = ((sorted.size - 1) / 2, sorted.size / 2)
  middle = (sorted[low] + sorted[high]).floor_div(2)
  prove sorted[low + 1..].count(value => value < middle) == 0 or low == high
  prove sorted[high..].count(value => value < middle) == 0
  prove sorted[..low + 1].count(value => value > middle) == 0
  middle
}
