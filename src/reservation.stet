// Changes which images a session has, together with the room that's kept to commit them.
// `Client.run` claims that no request does either in another way, so the two stay in step.
import ./costs { cost_to_commit, size_in_histories }
import ./isolation { short_of_memory }
import ./room { Account, Room }
import ./session { Image, Session }
import ./stars { Name }
import ./submission { Submission }

// The room that's kept for one connection's session.
pub data Reservation { account: Account, student: Name }

// Fails if some session might then have no room for its commit.
pub fn Reservation.add_image(self, edit session: Session, take prepared: Frozen<Image>) {
  proved require not session.has(prepared.name)
  claim if succeeds { session.images == (old session).images + [prepared.value] }
  claim if fails { identical(session, old session) }

  if not Room.try_reserve(@account, cost_to_commit(@student, prepared)) { fail short_of_memory() }
  session.add(prepared.into_owned())
}

pub fn Reservation.discard_image(self, edit session: Session, name: Name) {
  Room.release(@account, cost_to_commit(@student, session.image(name)))
  session.discard(name)
}

// Empties a session whose images have been saved. Their readings now count among the histories.
pub fn Reservation.finish_commit(self, edit session: Session, saved: [Submission]) {
  session.clear()
  Room.release_all(@account)
  Room.grow_histories(saved.sum(each => size_in_histories(@student, each)))
}
