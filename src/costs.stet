// Estimates how much memory commits take. All sizes are in bytes.
//
// The constants were measured, and depend on what's saved and on the version of Stet. After
// changing either, run slow/measure_costs.py, which prints a figure under each constant's name. It
// reads resident memory, which isn't quite what the server counts, so each constant has beside it
// the figure that goes with its present value. If a figure has moved, move its constant in
// proportion. Then check them together, by test/memory_for_commits.py and slow/many_nights.py.
import ./session { Image }
import ./stars { Name }
import ./state { State }
import ./submission { Submission }

// What a reading takes in the histories, apart from its names, and for each byte of those.
const saved_per_reading = 24                                        // The script gives 23.
const saved_per_name_byte = Ratio { numerator: 4, denominator: 3 }  // The script gives 1.45.

// What a commit takes while it runs, on top of its session.
const peak_per_reading = 450  // The script gives 500.
const peak_per_name_byte = 3  // The script gives 3.45.
const peak_per_image = 2_048  // The script gives 2,900, with three readings.

// What's allowed for an image's own row in the histories.
const lasting_per_image = 1_024  // The script gives 200, with three readings.

// The least that a detection takes in its session, which is freed by the commit.
const min_session_per_reading = 180  // The script gives 219.

// How much a session grows as its detections are decided, which spreads it over more memory.
const deciding_per_reading = 64  // The script gives 63.

// The most of the histories that a commit copies in order to add one reading.
// The script gives 3,500, though it varies from run to run.
const max_copied_per_reading = 16 << 10

data Ratio { numerator: Int, denominator: Int }

// ## The histories

// Counts some readings, and the names in their keys.
type Tally { readings: Int = 0, name_bytes: Int = 0 }

fn Tally.add(edit self, star: Str, student: Str, image: Str) {
  @readings += 1
  @name_bytes += star.size + student.size + image.size
}

fn Tally.saved_size(self) -> Int {
  saved_per_reading * @readings
    + @name_bytes * saved_per_name_byte.numerator / saved_per_name_byte.denominator
}

// The store doesn't tell its own size.
pub fn size_of_histories(state: State) -> Int {
  var tally = Tally {}
  for row in state.readings.all() {
    (star, _, student, image) = row.key()
    tally.add(star, student, image)
  }

  tally.saved_size()
}

pub fn size_in_histories(student: Name, submitted: Submission) -> Int {
  var tally = Tally {}
  for each in submitted.readings { tally.add(each.star, student, submitted.image) }
  tally.saved_size()
}

// ## Commits

// What a commit takes. `peak` is while it runs, and `lasting` is what the other commits may have to
// do without, whether they come before it or after.
pub data Cost { readings: Int = 0, peak: Int = 0, lasting: Int = 0 }

pub fn Cost.add(edit self, other: Cost) {
  @readings += other.readings
  @peak += other.peak
  @lasting += other.lasting
}

pub fn Cost.subtract(edit self, other: Cost) {
  @readings -= other.readings
  @peak -= other.peak
  @lasting -= other.lasting
}

// An image's part of a commit, at most, whatever is decided about its detections.
pub fn cost_to_commit(student: Name, image: Image) -> Cost {
  var tally = Tally {}
  for each in image.matches.all {
    longest_id: Str = each.candidates.max_by(star => star.id.size)?.id else ""
    tally.add(longest_id, student, image.name)
  }

  // Until the commit, decisions can make the session grow. Afterward it's freed, but its readings
  // are in the histories. They count twice there, since later commits may copy them.
  Tally { readings, name_bytes } = tally
  growth_before = deciding_per_reading * readings
  growth_after = 2 * tally.saved_size() - min_session_per_reading * readings
  Cost {
    readings,
    peak: peak_per_image + peak_per_reading * readings + peak_per_name_byte * name_bytes,
    lasting: lasting_per_image + max(growth_before, growth_after),
  }
}

// How much has to be free, for any one of the commits to fit after all the others. Those copy the
// parts of the histories that they add to, and the store takes a while to free the old ones.
pub fn room_for(costs: [Cost], history_size: Int) -> Int {
  readings = costs.sum(cost => cost.readings)
  needs = costs.map(
    last => last.peak + min(history_size, max_copied_per_reading * (readings - last.readings))
  )
  costs.sum(cost => cost.lasting) + (needs.max() else 0)
}
