// Says what matching and deciding have to do, in terms that their claims use. None of this runs.
part of matches

// ## Matching

// Whether these are the matches of just those detections, in order, with nothing decided yet.
pub spec fn Matches.are_fresh_from(
  self,
  detections: [Detection],
  radius: Radius,
  catalog: Catalog,
) -> Bool {
  @all.size == detections.size and every i, each in @all {
    each.detection == detections[i]
      and each.decision is :undecided
      and each.candidates.value == catalog.search(Cone(detections[i].position, radius))
  }
}

// The detections and their candidates are the same, whatever has been decided about them.
spec fn Matches.has_same_detections(self, before: Matches) -> Bool {
  @all.size == before.all.size and every i, each in @all {
    each.detection == before.all[i].detection
      and each.candidates == before.all[i].candidates
      and each.is_clear == before.all[i].is_clear
  }
}

// ## Deciding one detection

// The detection is rejected after all the others, and remembers the star that it had. If it was
// already rejected, it's as it was.
pub spec fn Matches.records_rejection(self, before: Matches, index: Int) -> Bool {
  was = before.all.get(index) else return false
  each = @all.get(index) else return false
  if was.decision is :rejected(_, _) { return each.decision == was.decision }
  each.decision is :rejected(had, turn)
    and had == was.accepted_star()
    and every other in before.all {
      if other.decision is :rejected(_, earlier) { earlier < turn }
    }
}

// Nothing has changed but the decision about this one detection.
pub spec fn Matches.differs_only_in_decision(self, before: Matches, index: Int) -> Bool {
  @has_same_detections(before)
    and every i, each in @all { i == index or each.decision == before.all[i].decision }
}

// ## Deciding by star

// The star goes to its sole contender, unless a detection had it. Nothing else changes.
pub spec fn Matches.follow_choose_all(self, before: Matches, id: Str, radius: Radius?) -> Bool {
  @has_same_detections(before) and every i, was in before.all {
    is_sole_contender = every j, other in before.all {
      not other.holds(id) and other.is_contender(id, radius) == (j == i)
    }

    if is_sole_contender {
      @all[i].decision is :chosen(star) and star.id == id
    } else {
      @all[i].decision == was.decision
    }
  }
}

// The detection that had the star is rejected. Nothing else changes.
pub spec fn Matches.follow_reject_all(self, before: Matches, id: Str) -> Bool {
  @has_same_detections(before) and every i, was in before.all {
    if was.holds(id) { @records_rejection(before, i) } else { @all[i].decision == was.decision }
  }
}

// The detections that have the star as a candidate are undecided. Nothing else changes.
pub spec fn Matches.follow_reset(self, before: Matches, id: Str) -> Bool {
  @has_same_detections(before) and every i, was in before.all {
    @all[i].decision == if includes(was.candidates, id) { :undecided } else { was.decision }
  }
}

// The star goes back to the rejected detection that had it last, unless a detection has it. Nothing
// else changes.
pub spec fn Matches.follow_restore(self, before: Matches, id: Str) -> Bool {
  @has_same_detections(before) and every i, was in before.all {
    had_it_last = was.lost_at(id) is some(turn) and every other in before.all {
      not other.holds(id) and if other.lost_at(id) is some(other_turn) { other_turn <= turn }
    }

    if had_it_last {
      @all[i].decision is :chosen(star) and star.id == id
    } else {
      @all[i].decision == was.decision
    }
  }
}
