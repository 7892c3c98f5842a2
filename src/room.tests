import ./calibration { Calibration }
import ./costs { cost_to_commit, size_in_histories }
import ./helpers { detection_at, match_nearby }
import ./reservation { Reservation }
import ./session { Image, Session }
import ./stars { Name }
import ./state { empty_state }
import ./submission { Accepted, Submission }

test "after a restart, the histories count for as much as their commits did" {
  submitted = Submission {
    image: "m1",
    taken: Moment.epoch(),
    calibration: Calibration { offset: 0, scatter: 0 },
    readings: List.filled_by(3, i => Accepted {
      star: "star-{i}",
      magnitude: 1,
      was_chosen: false,
    }),
  }

  var state = empty_state(), ledger = Ledger(state)
  students: List<Name> = ["ann", "bartholomew"]
  for student in students {
    state.commit(student, [submitted])
    ledger.grow_histories(size_in_histories(student, submitted))
    expect 0 < ledger.history_size and Ledger(state).history_size == ledger.history_size
  }
}

type Pick = Int where 0 <= it <= 2
type Change = add(image: Pick, size: Pick) | discard(image: Pick) | commit

test "each account holds just what its own session's images cost" (changes: List<(Bool, Change)>)
    with Room = Ledger(empty_state()) {
  leases = [Room.open_account(), Room.open_account()]
  var sessions = [Session(), Session()]
  for (is_first, change) in changes {
    who = if is_first { 0 } else { 1 }
    reservation = Reservation { account: leases[who].account, student: "ann" }
    match change {
      :add(image, _) if sessions[who].images.any(each => each.name == "m{image}") => {}
      :add(image, size) => reservation.add_image(edit sessions[who], Frozen.of(Image {
        name: "m{image}",
        taken: Moment.epoch(),
        matches: match_nearby([], List.filled(size, detection_at(0))),
      }))
      :discard(image) => reservation.discard_image(edit sessions[who], "m{image}") catch _ {}
      :commit => reservation.finish_commit(edit sessions[who], [])
    }

    for i, session in sessions {
      var total = Cost {}
      for image in session.images { total.add(cost_to_commit("ann", image)) }
      expect (Room.costs.get(leases[i].account) else Cost {}) == total
    }
  }
}
