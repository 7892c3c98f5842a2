// Proves which readings a commit adds to the histories, in terms of the detections that they came
// from. It doesn't use `is_clear` or `accepted_star`, or a mistake in those would change the rule
// along with the code. Nothing calls this code.
import ./calibration
import ./curves { Point }
import ./session { Image, Session }
import ./stars { Name }
import ./state { Reading, ReadingKey, State }
import ./submission
import ./suitors { is_unrivaled }

spec fn has_no_rival(image: Image, index: Int) -> Bool {
  is_unrivaled(image.matches.all.map(each => each.candidates.value), index)
}

// Whether the student chose this star for a detection, or else it's the only possible match.
spec fn belongs_to(image: Image, index: Int, id: Str) -> Bool {
  each = image.matches.all.get(index) else return false
  match each.decision {
    :undecided => has_no_rival(image, index) and each.candidates[0].id == id
    :chosen(star) => star.id == id
    :rejected(_, _) => false
  }
}

// Whether this has a detection's calibrated magnitude, and is marked as chosen if it was ambiguous.
spec fn records(saved: Reading, image: Image, index: Int) -> Bool {
  each = image.matches.all.get(index) else return false
  found = calibration.calibrate(image.matches) else return false
  saved.magnitude == each.detection.magnitude + found.offset
    and saved.was_chosen == not has_no_rival(image, index)
}

// Takes the two steps that `Client.commit` claims to.
pub fn commit_images(edit state: State, student: Name, images: [Image]) {
  // **Nothing is left out.** Each detection that belongs to a star is in that star's history.
  claim if succeeds {
    every image in images {
      every index in 0..image.matches.all.size {
        every id: Name {
          if belongs_to(image, index, id) {
            state.readings.row((id, image.taken, student, image.name)) is some(saved)
              and records(saved, image, index)
          }
        }
      }
    }
  }

  // **Nothing else gets in.** So an ambiguous detection is never committed without a choice.
  claim if succeeds {
    every key: ReadingKey {
      state.readings.row(key) == (old state).readings.row(key) or any image in images {
        key == (key.0, image.taken, student, image.name)
          and any index in 0..image.matches.all.size { belongs_to(image, index, key.0) }
      }
    }
  }

  state.commit(student, images.map(image => submission.submit(image)))
}

// Returns a star's curve, as it was just before the commit.
pub fn preview_and_commit(
  edit state: State,
  student: Name,
  session: Session,
  id: Name,
) -> List<Point> {
  // **Curves.** The commit adds each point to the star's history, with the same magnitude.
  claim if succeeds {
    every point in result {
      state.readings.row((id, point.taken, student, point.image)) is some(saved)
        and saved.commit_number == (old state).commit_count + 1
        and point.magnitude == saved.magnitude
        and point.was_chosen == saved.was_chosen
    }
  }

  // It adds nothing else to that history.
  claim if succeeds {
    every key: ReadingKey {
      if key.0 == id and state.readings.row(key) != (old state).readings.row(key) {
        any point in result { key == (id, point.taken, student, point.image) }
      }
    }
  }

  points = curves.curve(session, id)
  state.commit(student, session.images.map(image => submission.submit(image)))
  points
}
