// Writes a commit to the store. Nothing else writes there.
import error
import server/rules
import server/saved_state { Database }
import ./rejection { Rejection }
import ./stars { Name }
import ./state { State, database }
import ./submission { Submission }

pub fn save(student: Name, submissions: [Submission]) {
  claim before State.commit(_, name, saved) { name == student and saved == submissions }

  // It's all one change, which the store saves whole or not at all.
  claim Database.change.calls.size == 1
  claim succeeds == (Database.change returned _)
  claim if succeeds { State.commit returned _ }

  database.change(
    rules.no_caller(),
    (state, _) => state.commit(student, submissions),
  ) catch error.Error(e) {
    Log.line("can't save a commit: {e}")
    fail not_confirmed(may_be_saved: not e.had_no_effect())
  }
}

pub fn not_confirmed(may_be_saved: Bool) -> Rejection {
  if may_be_saved {
    Rejection(:unsure, "it may have been saved, and it's safe to try again")
  } else {
    Rejection(:down, "nothing was saved, so try again later")
  }
}
