// Proves what CHOOSEALL, REJECTALL and RESET can never do to an image. Each lemma starts from what
// `Client.run` claims of that request. Nothing calls this code.
import ./calibration
import ./matching { Matches }
import ./sky { Radius }

pub proof fn choose_all_overrides_nothing(
  before: Matches,
  after: Matches,
  id: Str,
  radius: Radius?,
) {
  require after.follow_choose_all(before, id, radius)
  claim every i, was in before.all {
    if was.is_clear or was.decision is not :undecided { after.all[i] == was }
  }
}

pub proof fn choose_all_moves_no_offset(before: Matches, after: Matches, id: Str, radius: Radius?) {
  require after.follow_choose_all(before, id, radius)
  claim calibration.calibrate(after) == calibration.calibrate(before)

  prove calibration.votes(after) == calibration.votes(before)
}

pub proof fn other_stars_are_left_alone(before: Matches, after: Matches, id: Str) {
  require after.follow_reject_all(before, id) or after.follow_reset(before, id)
  claim every i, was in before.all {
    after.all[i] == was or any star in was.candidates { star.id == id }
  }
}
