import ./submission { Accepted }

// For other modules' tests.
pub fn empty_state() -> State { State {} }

fn one_reading(image: Name, taken: Moment = Moment.epoch()) -> Submission {
  Submission {
    image,
    taken,
    calibration: Calibration { offset: 0, scatter: 0 },
    readings: [Accepted { star: "vega", magnitude: 1, was_chosen: false }],
  }
}

test "an image's name can be used again on another night, or by another student" {
  var state = State {}
  state.commit("ann", [one_reading("m1")])
  state.commit("ann", [one_reading("m1", Moment.epoch() + 24h)])
  state.commit("bo", [one_reading("m1")])
  expect state.readings.size() == 3
  expect state.commit("ann", [one_reading("m1")]) fails Rejection { code: :committed, .. }
}

test "one commit can't add the same image twice" {
  var state = State {}
  expect state.commit("ann", [
    one_reading("m1"),
    one_reading("m2"),
    one_reading("m1"),
  ]) fails Rejection { code: :committed, .. }
}

test "the quota on readings is exact, and each student has their own" {
  var state = State {}
  state.usage.put("ann", Usage { readings: 1_999_999 })
  state.commit("ann", [one_reading("m1")])
  expect state.commit("ann", [one_reading("m2")]) fails Rejection { code: :limit, .. }
  state.commit("bo", [one_reading("m2")])
}

// Returns whether the rules allow this edit, once Ann has committed m1.
fn is_allowed(make_edit: fn(edit State) fails Rejection) -> Bool {
  var before = State {}
  before.commit("ann", [one_reading("m1")])

  var after = copy before, tx = saved_state.fake_tx("", Moment.epoch())
  make_edit(edit after)
  saved_state.run_rules(before, after, edit tx)
  tx.broken_rule is none
}

test "the rules refuse any change to a committed image" {
  taken = Moment.epoch()
  reading = Reading { magnitude: 5, was_chosen: false, commit_number: 2 }
  expect is_allowed(state => state.commit("ann", [one_reading("m2")]))
  expect not is_allowed(state => state.readings.put(("vega", taken, "ann", "m1"), reading))
  expect not is_allowed(state => state.readings.put(("mira", taken, "ann", "m1"), reading))
  expect not is_allowed(state => state.readings.put(("vega", taken, "ann", "m2"), reading))
  expect not is_allowed(state => state.readings.remove(("vega", taken, "ann", "m1")))
  expect not is_allowed(state => state.images.remove(("ann", taken, "m1")))
}
