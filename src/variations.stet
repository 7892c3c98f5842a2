// Finds the stars that stay brighter or fainter than the catalog for several readings in a row.
import ./calibration { calibrate, median }
import ./curves { reading_order }
import ./listings { Threshold }
import ./session { Session }
import ./stars { Magnitude, Star }

pub const max_run_length = 1_000
pub type RunLength = Int where 1 <= it <= max_run_length

// All of these cover just the star's calibrated readings.
pub data Variation {
  star: Frozen<Star>,
  readings: Size,
  longest_run: Int,
  brightest: Magnitude,
  median: Magnitude,
  faintest: Magnitude,
}

// Returns the stars that have a run of at least `length`, longest first, and then by id.
pub fn find(session: Session, threshold: Threshold, length: RunLength) -> List<Variation> {
  var found = List<Variation>()
  for _, series in series_by_star(session) {
    run = longest_run(series.magnitudes, series.star.magnitude.units, threshold.units)
    if run >= length { found.push(series.variation(run)) }
  }

  // These two stable sorts are much faster than one by both keys.
  found.sort_by(each => each.star.id[..])
  found.sort_by_int(each => -each.longest_run)
  found
}

// A star's calibrated readings in the order of its curve, in thousandths of a magnitude.
data Series { star: Frozen<Star>, magnitudes: List<Int> = [] }

// A session may have 100,000 stars, so this goes through it once, and not once for each curve.
fn series_by_star(session: Session) -> Map<Text, Series> {
  images = session.images
  var order = List.filled_by(images.size, i => i)
  order.sort_by(i => reading_order(images[i].taken, images[i].name))

  var by_star = Map<Text, Series>()
  for i in order {
    calibration = calibrate(images[i].matches) else continue
    for each in images[i].matches.all {
      star = each.accepted_star() else continue
      edit series = by_star.get_or_insert_by(star.id, () => Series { star })
      series.magnitudes.push(calibration.apply(each.detection.magnitude).units)
    }
  }

  by_star
}

fn Series.variation(self, run: Int) -> Variation {
  sorted = @magnitudes.sorted()
  Variation {
    star: @star,
    readings: sorted.size,
    longest_run: run,
    brightest: Magnitude.units(sorted[0]),
    median: Magnitude.units(median(sorted)),
    faintest: Magnitude.units(sorted[sorted.size - 1]),
  }
}

// Whether the readings from `start` to before `end` are a run. `listed` is the catalog's magnitude.
spec fn is_run(magnitudes: [Int], start: Int, end: Int, listed: Int, threshold: Int) -> Bool {
  0 <= start <= end <= magnitudes.size
    and (every i in start..end { magnitudes[i] <= listed - threshold }
      or every i in start..end { magnitudes[i] >= listed + threshold })
}

fn longest_run(magnitudes: [Int], listed: Int, threshold: Int) -> Int {
  // **Runs.** There's a run of this length, and none that's longer.
  claim any start: Int { is_run(magnitudes, start, start + result, listed, threshold) }
  claim every start: Int {
    every end: Int {
      if is_run(magnitudes, start, end, listed, threshold) { end - start <= result }
    }
  }

  var longest = 0, brighter = 0, fainter = 0
  spec var longest_start = 0
  for at, magnitude in magnitudes {
    // `brighter` and `fainter` are the lengths of the runs that end here.
    invariant 0 <= brighter <= at and 0 <= fainter <= at
    invariant every i in at - brighter..at { magnitudes[i] <= listed - threshold }
    invariant every i in at - fainter..at { magnitudes[i] >= listed + threshold }
    invariant brighter == at or magnitudes[at - brighter - 1] > listed - threshold
    invariant fainter == at or magnitudes[at - fainter - 1] < listed + threshold
    invariant is_run(magnitudes, longest_start, longest_start + longest, listed, threshold)

    brighter = if listed - magnitude >= threshold { brighter + 1 } else { 0 }
    fainter = if magnitude - listed >= threshold { fainter + 1 } else { 0 }
    spec longest_start = if max(brighter, fainter) > longest {
      at + 1 - max(brighter, fainter)
    } else {
      longest_start
    }

    longest = max(longest, max(brighter, fainter))
  }

  longest
}
