// Carries out the student's decisions about an image's detections.
part of matches

// ## Deciding one detection

// Gives a detection one of its candidates, in place of any earlier decision about it.
pub fn Matches.choose(edit self, index: Int, id: Str) {
  claim succeeds
    == (0 <= index < old @all.size
      and includes((old @all)[index].candidates, id)
      and every i, other in old @all { i == index or not other.holds(id) })
  claim if succeeds {
    @all[index].decision is :chosen(star)
      and star.id == id
      and @differs_only_in_decision(old self, index)
  }

  claim if fails { identical(self, old self) }

  @check_exists(index)
  star = @all[index].candidates.first_where(candidate => candidate.id == id)
    else fail Rejection(:missing, "{id} isn't a candidate for that detection")
  if @find_rival_holder(index, id) is some(holder) {
    fail Rejection(:taken, "detection {holder + 1} already has {id}")
  }

  @all[index].edit_value(each => each.decision = :chosen(star))
  @last_choices.record(id, index)
}

// Leaves a detection out of the calibration and the commit, until it's chosen, reset or restored.
pub fn Matches.reject(edit self, index: Int) {
  claim succeeds == (0 <= index < old @all.size)
  claim if succeeds {
    @records_rejection(old self, index) and @differs_only_in_decision(old self, index)
  }

  claim if fails { identical(self, old self) }

  @check_exists(index)
  if @all[index].decision is :rejected(_, _) { return }
  @last_turn += 1
  @all[index].edit_value(each => each.decision = :rejected(each.accepted_star(), @last_turn))
}

fn Matches.check_exists(self, index: Int) {
  if not (0 <= index < @all.size) { fail Rejection(:missing, "the image has no such detection") }
}

// ## Deciding by star
// Each of these is one image's part of the request with the same name.

// What `choose_all` found.
pub type Outcome = chosen | held | crowded | absent

// Gives the star to its sole contender, unless a detection has it.
pub fn Matches.choose_all(edit self, id: Str, radius: Radius?) -> Outcome {
  claim succeeds and @follow_choose_all(old self, id, radius)

  if @find_holder(id) is not none { return :held }
  index = @all.find_where(each => each.is_contender(id, radius)) else return :absent
  if @all[index + 1..].any(each => each.is_contender(id, radius)) { return :crowded }
  @choose(index, id)
  :chosen
}

// Rejects the detection that has the star. Returns whether there was one.
pub fn Matches.reject_all(edit self, id: Str) -> Bool {
  claim succeeds and @follow_reject_all(old self, id)

  index = @find_holder(id) else return false
  @reject(index)
  true
}

// Gives the star back to the rejected detection that had it last, unless another has it now.
// Returns whether one came back.
pub fn Matches.restore(edit self, id: Str) -> Bool {
  claim succeeds and @follow_restore(old self, id)

  if @find_holder(id) is not none { return false }
  index = @find_last_holder(id) else return false
  @choose(index, id)
  true
}

fn Matches.find_last_holder(self, id: Str) -> Size? {
  claim if result is some(index) { index < @all.size and @all[index].lost_at(id) is not none }
  claim every each in @all {
    if each.lost_at(id) is some(turn) {
      result is some(index) and @all[index].lost_at(id) is some(last) and turn <= last
    }
  }

  var found: Size? = none, latest = 0
  for index, each in @all {
    invariant if found is some(at) {
      at < index and @all[at].lost_at(id) == latest
    } else {
      latest == 0
    }

    if each.lost_at(id) is some(turn) and turn > latest {
      found = index
      latest = turn
    }
  }

  found
}

// Forgets what was decided about each detection that has the star as a candidate. Returns how many
// of them were shown as chosen or rejected, which leaves out a clear match that was chosen.
pub fn Matches.reset(edit self, id: Str) -> Int {
  claim @follow_reset(old self, id)

  var count = 0
  for index in 0..@all.size {
    each = @all[index]
    if each.decision is :undecided or not each.candidates.any(star => star.id == id) { continue }
    if each.status() is :chosen | :rejected { count += 1 }
    @all[index].edit_value(one => one.decision = :undecided)
  }

  count
}
