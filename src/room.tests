import ./calibration { Calibration }
import ./costs { size_in_histories }
import ./stars { Name }
import ./state { empty_state }
import ./submission { Accepted, Submission }

test "after a restart, the histories count for as much as their commits did" {
  submitted = Submission {
    image: "m1",
    taken: Moment.epoch(),
    calibration: Calibration { offset: 0, scatter: 0 },
    readings: List.filled_by(3, i => Accepted {
      star: "star-{i}",
      magnitude: 1,
      was_chosen: false,
    }),
  }

  var state = empty_state(), ledger = Ledger(state)
  students: List<Name> = ["ann", "bartholomew"]
  for student in students {
    state.commit(student, [submitted])
    ledger.grow_histories(size_in_histories(student, submitted))
    expect 0 < ledger.history_size and Ledger(state).history_size == ledger.history_size
  }
}
