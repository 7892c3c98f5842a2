// One image's detections, with their stars and what the student has decided about them. Only this
// module and its parts can write a match's fields.
part matching, deciding, matches_spec

import ./catalog { Catalog }
import ./last_choices { LastChoices }
import ./rejection { Rejection }
import ./sky { Cone, Position, Radius }
import ./stars { Measured, Star }
import ./suitors {
  Candidates, find_contested, find_suitors, includes, is_only_suitor, is_unrivaled,
}

// `magnitude` is as the instrument measured it, before calibration.
pub data Detection { position: Position, magnitude: Measured }

// ## One detection

// What the student has said about a detection. A rejection has the star that it took away, if any.
// An image's rejections are numbered by `turn`, in the order that they were made.
pub type Decision = undecided | chosen(Frozen<Star>) | rejected(had: Frozen<Star>?, turn: Int)

// A decision copies its Match. The candidates are Frozen, since copying many of them when memory is
// short would end the connection.
pub type Match {
  pub readonly detection: Detection,
  pub readonly candidates: Frozen<Candidates>,
  pub readonly is_clear: Bool,
  pub readonly decision: Decision = :undecided,
}
  claim if @is_clear { @candidates.size == 1 }
  claim if @decision is :chosen(star) { @candidates.has(star) }
  claim if @decision is :rejected(some(star), _) { @candidates.has(star) }

pub type Status = matched | chosen | ambiguous | unmatched | rejected

pub fn Match.status(self) -> Status {
  match @decision {
    :rejected(_, _) => :rejected
    _ if @is_clear => :matched
    :chosen(_) => :chosen
    :undecided => if @candidates.is_empty() { :unmatched } else { :ambiguous }
  }
}

// The star that this detection would be committed to.
pub fn Match.accepted_star(self) -> Frozen<Star>? {
  match @decision {
    :undecided => if @is_clear { @candidates[0] } else { none }
    :chosen(star) => star
    :rejected(_, _) => none
  }
}

fn Match.holds(self, id: Str) -> Bool { @accepted_star() is some(star) and star.id == id }

// Returns the turn of its rejection, if it's rejected and had this star until then.
fn Match.lost_at(self, id: Str) -> Int? {
  if @decision is :rejected(some(star), turn) and star.id == id { turn } else { none }
}

// Whether it's still ambiguous, and has this star as a candidate within the radius, if there is
// one.
fn Match.is_contender(self, id: Str, radius: Radius?) -> Bool {
  claim result
    == (@decision is :undecided and not @is_clear and any star in @candidates {
      star.id == id
        and if radius is some(limit) { @detection.position.separation(star.position) <= limit }
    })

  @status() is :ambiguous and @candidates.any(star => star.id == id and @is_within(radius, star))
}

fn Match.is_within(self, radius: Radius?, star: Star) -> Bool {
  limit = radius else return true
  @detection.position.separation(star.position) <= limit
}

// ## One image

// A Frozen isn't charged to its connection, which would be stopped for its size if memory ran
// short.
pub type Matches {
  pub readonly all: List<Frozen<Match>>,
  pub readonly candidate_count: Int,
  // This tracks the contested stars, which are those that several detections could have.
  last_choices: LastChoices,
  last_turn: Int = 0,
}
  // **One each.** Within one image, no star receives two detections.
  claim every i, first in @all {
    every j, second in @all {
      if i != j and first.accepted_star() is some(star) and second.accepted_star() is some(other) {
        star.id != other.id
      }
    }
  }
  // **Ambiguity.** A match is clear exactly when it has no rival, among stars or detections.
  claim every i, each in @all {
    each.is_clear == is_unrivaled(@all.map(one => one.candidates.value), i)
  }
  // Each contested star is tracked, and only the detection that it was last chosen for can have it.
  claim every id: Text {
    every i, each in @all {
      every j, rival in @all {
        if i != j and includes(each.candidates, id) and includes(rival.candidates, id) {
          @last_choices.tracks(id) and if each.holds(id) { @last_choices.get(id) == i }
        }
      }
    }
  }
  // Each rejection has a turn of its own.
  claim 0 <= @last_turn and every i, each in @all {
    if each.decision is :rejected(_, turn) {
      0 < turn <= @last_turn and every j, other in @all {
        if other.decision is :rejected(_, other_turn) { i == j or turn != other_turn }
      }
    }
  }

pub fn Matches.count(self, status: Status) -> Size { @all.count(each => each.status() == status) }

// ## Who has a star
// A request about a whole night asks once for each image, so it can look through them. CHOOSE may
// be sent for every detection, so it can't. It only has to know about a contested star, and those
// are tracked. Tracking the rest too would make every session take more memory.

// Finds the detection that has this star, by looking through them all.
pub fn Matches.find_holder(self, id: Str) -> Size? { @all.find_where(each => each.holds(id)) }

// Finds the other detection that has one of this one's candidates, with no search.
fn Matches.find_rival_holder(self, index: Size, id: Str) -> Size? {
  proved require index < @all.size and includes(@all[index].candidates, id)
  claim every i, other in @all { (result == i) == (i != index and other.holds(id)) }
  claim if result is some(holder) { holder < @all.size }

  last = try @last_choices.get(id)
  if last != index and @all[last].holds(id) { last } else { none }
}
