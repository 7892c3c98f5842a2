// Proves what CHOOSEALL, REJECTALL, RESET and RESTORE can never do to an image. Each lemma starts
// from what `Client.run` claims of that request. Nothing calls this code.
import ./calibration
import ./matches { Matches }
import ./sky { Radius }

pub proof fn choose_all_overrides_nothing(
  before: Matches,
  after: Matches,
  id: Str,
  radius: Radius?,
) {
  require after.follow_choose_all(before, id, radius)
  claim every i, was in before.all {
    if was.is_clear or was.decision is not :undecided { after.all[i] == was }
  }
}

pub proof fn choose_all_moves_no_offset(before: Matches, after: Matches, id: Str, radius: Radius?) {
  require after.follow_choose_all(before, id, radius)
  claim calibration.calibrate(after) == calibration.calibrate(before)

  prove calibration.votes(after) == calibration.votes(before)
}

pub proof fn other_stars_are_left_alone(before: Matches, after: Matches, id: Str) {
  require after.follow_reject_all(before, id) or after.follow_reset(before, id)
  claim every i, was in before.all {
    after.all[i] == was or any star in was.candidates { star.id == id }
  }
}

pub proof fn restore_gives_only_what_was_taken(before: Matches, after: Matches, id: Str) {
  require after.follow_restore(before, id)
  claim every i, was in before.all {
    after.all[i] == was
      or (was.decision is :rejected(some(had), _)
        and had.id == id
        and after.all[i].accepted_star() is some(star)
        and star.id == id)
  }
}

// No reading is lost by a REJECTALL that's taken back at once, whatever was rejected before it.
pub proof fn restore_undoes_reject_all(before: Matches, between: Matches, after: Matches, id: Str) {
  require between.follow_reject_all(before, id) and after.follow_restore(between, id)
  claim every i, was in before.all {
    if was.accepted_star() is some(star) {
      after.all[i].accepted_star()?.id == star.id and after.all[i].status() == was.status()
    }
  }
}
