// The class's shared histories, which are saved, and the rules that every change has to follow.
import server/saved_state
import server/store
import ./calibration { Calibrated, Calibration }
import ./rejection { Rejection }
import ./stars { Name }
import ./submission { Submission }

const max_readings_per_student = 2_000_000

// The student, when the image was taken, and its name. Cameras use the same names each night.
type ImageKey = (Name, Moment, Name)

// The star, when the image was taken, the student and the image's name. So a star's readings are
// in order of time, and it has room for only one from each image.
pub type ReadingKey = (Name, Moment, Name, Name)

pub data Reading { magnitude: Calibrated, was_chosen: Bool, commit_number: Int }

data Usage { readings: Int }

pub type State {
  pub readonly commit_count: Int = 0,
  pub readonly readings: store.Table<ReadingKey, Reading> = store.Table(),
  images: store.Table<ImageKey, Calibration> = store.Table(),
  usage: store.Table<Name, Usage> = store.Table(),
}

pub State is store.Tables

pub const database = saved_state.Database<State>.new()

pub State is saved_state.Stored {
  // This runs after every change, and nothing is saved if a rule is broken.
  fn rules(before: State, after: State, edit tx: saved_state.Tx) {
    is_kept = after.readings.all_old_rows(before.readings, _ => false)
      and after.images.all_old_rows(before.images, _ => false)
    kept_history = tx.keeps_rule("what's committed is never changed or removed", is_kept)
    proved require kept_history

    are_from_new_images = after.readings.all_changes(before.readings, (key, _, _) => {
      (_, taken, student, image) = key
      after.images.has((student, taken, image)) and not before.images.has((student, taken, image))
    })

    tx.guard_rule("an image's readings are added just once", are_from_new_images)
  }
}

pub fn State.check_not_committed(self, student: Name, taken: Moment, image: Name) {
  if @images.has((student, taken, image)) {
    fail Rejection(:committed, "you've already committed {image}, taken {taken}")
  }
}

spec fn State.has_saved(self, student: Name, submitted: Submission) -> Bool {
  @images.row((student, submitted.taken, submitted.image)) == submitted.calibration
    and every reading in submitted.readings {
      @readings.row((reading.star, submitted.taken, student, submitted.image)) is some(saved)
        and saved.magnitude == reading.magnitude
        and saved.was_chosen == reading.was_chosen
        and saved.commit_number == @commit_count
    }
}

spec fn is_submitted(key: ReadingKey, student: Name, submitted: Submission) -> Bool {
  any reading in submitted.readings {
    key == (reading.star, submitted.taken, student, submitted.image)
  }
}

// Whether none of the images has been committed before, or is submitted twice.
spec fn State.are_new(self, student: Name, submissions: [Submission]) -> Bool {
  every i, each in submissions {
    @images.row((student, each.taken, each.image)) is none and every j in 0..i {
      (submissions[j].taken, submissions[j].image) != (each.taken, each.image)
    }
  }
}

spec fn State.usage_after(self, student: Name, submissions: [Submission]) -> Int {
  (@usage.row(student)?.readings else 0) + submissions.sum(each => each.readings.size)
}

spec fn State.keeps_all_of(self, earlier: State) -> Bool {
  every key: ReadingKey {
    earlier.readings.row(key) is none or @readings.row(key) == earlier.readings.row(key)
  }
    and every key: ImageKey {
      earlier.images.row(key) is none or @images.row(key) == earlier.images.row(key)
    }
}

// If this fails, discard the State, since some of the images may have been added.
pub fn State.commit(edit self, student: Name, submissions: [Submission]) {
  // **Commits.** Every submitted reading is added, and no earlier one is changed.
  claim if succeeds {
    every each in submissions { @has_saved(student, each) }
  }

  claim @keeps_all_of(old self)

  // No other reading is added.
  claim every key: ReadingKey {
    @readings.row(key) == (old @readings).row(key)
      or any each in submissions { is_submitted(key, student, each) }
  }

  // It's refused only for an image that would be added twice, or for the student's quota.
  claim succeeds
    == ((old self).are_new(student, submissions)
      and (old self).usage_after(student, submissions) <= max_readings_per_student)
  claim if succeeds {
    @usage.row(student)?.readings == (old self).usage_after(student, submissions)
      and @commit_count == old @commit_count + 1
  }

  total = (@usage.get(student)?.readings else 0) + submissions.sum(each => each.readings.size)
  if total > max_readings_per_student {
    fail Rejection(:limit, "a student can commit {max_readings_per_student} readings in all")
  }

  @usage.put(student, Usage { readings: total })
  @commit_count += 1
  for each in submissions { @add_image(student, each) }
}

fn State.add_image(edit self, student: Name, submitted: Submission) {
  claim succeeds == ((old @images).row((student, submitted.taken, submitted.image)) is none)

  claim if succeeds { @has_saved(student, submitted) }
  claim @keeps_all_of(old self)

  // Nothing else is added.
  claim @images.differs_only_at(old @images, (student, submitted.taken, submitted.image))
  claim every key: ReadingKey {
    @readings.row(key) == (old @readings).row(key) or is_submitted(key, student, submitted)
  }

  @check_not_committed(student, submitted.taken, submitted.image)
  @images.insert((student, submitted.taken, submitted.image), submitted.calibration)
  for reading in submitted.readings {
    @readings.insert((reading.star, submitted.taken, student, submitted.image), Reading {
      magnitude: reading.magnitude,
      was_chosen: reading.was_chosen,
      commit_number: @commit_count,
    })
  }
}
