// Matches one image's detections to stars. Other modules can't write a match's fields.
import ./catalog { Catalog }
import ./holders { Holders }
import ./rejection { Rejection }
import ./sky { Cone, Position, Radius }
import ./stars { Measured, Star }

// `magnitude` is as the instrument measured it, before calibration.
pub data Detection { position: Position, magnitude: Measured }

// The stars within the match radius of a detection, nearest first.
type Candidates = List<Frozen<Star>>

spec fn includes(candidates: [Frozen<Star>], id: Str) -> Bool {
  any star in candidates { star.id == id }
}

// Whether a detection has just one candidate, which no other detection has.
pub spec fn is_unrivaled(all: [Candidates], at: Int) -> Bool {
  0 <= at < all.size
    and all[at].size == 1
    and every other in 0..all.size { other == at or not includes(all[other], all[at][0].id) }
}

// ## One detection

// What the student has said about a detection. A rejection has the star that it took away, if any.
// An image's rejections are numbered by `turn`, in the order that they were made.
pub type Decision = undecided | chosen(Frozen<Star>) | rejected(had: Frozen<Star>?, turn: Int)

// A decision copies its Match. The candidates are Frozen, since copying many of them when memory is
// short would end the connection.
pub type Match {
  pub readonly detection: Detection,
  pub readonly candidates: Frozen<Candidates>,
  pub readonly is_clear: Bool,
  pub readonly decision: Decision = :undecided,
}
  claim if @is_clear { @candidates.size == 1 }
  claim if @decision is :chosen(star) { @candidates.has(star) }
  claim if @decision is :rejected(some(star), _) { @candidates.has(star) }

pub type Status = matched | chosen | ambiguous | unmatched | rejected

pub fn Match.status(self) -> Status {
  match @decision {
    :rejected(_, _) => :rejected
    _ if @is_clear => :matched
    :chosen(_) => :chosen
    :undecided => if @candidates.is_empty() { :unmatched } else { :ambiguous }
  }
}

// The star that this detection would be committed to.
pub fn Match.accepted_star(self) -> Frozen<Star>? {
  match @decision {
    :undecided => if @is_clear { @candidates[0] } else { none }
    :chosen(star) => star
    :rejected(_, _) => none
  }
}

fn Match.holds(self, id: Str) -> Bool { @accepted_star() is some(star) and star.id == id }

// Returns the turn of its rejection, if it's rejected and had this star until then.
fn Match.lost_at(self, id: Str) -> Int? {
  if @decision is :rejected(some(star), turn) and star.id == id { turn } else { none }
}

// Whether it's still ambiguous, and has this star as a candidate within the radius, if there is
// one.
fn Match.is_contender(self, id: Str, radius: Radius?) -> Bool {
  claim result
    == (@decision is :undecided and not @is_clear and any star in @candidates {
      star.id == id
        and if radius is some(limit) { @detection.position.separation(star.position) <= limit }
    })

  @status() is :ambiguous and @candidates.any(star => star.id == id and @is_within(radius, star))
}

fn Match.is_within(self, radius: Radius?, star: Star) -> Bool {
  limit = radius else return true
  @detection.position.separation(star.position) <= limit
}

// ## One image

// A Frozen isn't charged to its connection, which would be stopped for its size if memory ran
// short.
pub type Matches {
  pub readonly all: List<Frozen<Match>>,
  pub readonly candidate_count: Int,
  // For each star that several detections could have, the only one that may have it now.
  contested: Holders,
  last_turn: Int = 0,
}
  // **One each.** Within one image, no star receives two detections.
  claim every i, first in @all {
    every j, second in @all {
      if i != j and first.accepted_star() is some(star) and second.accepted_star() is some(other) {
        star.id != other.id
      }
    }
  }
  // **Ambiguity.** A match is clear exactly when it has no rival, among stars or detections.
  claim every i, each in @all {
    each.is_clear == is_unrivaled(@all.map(one => one.candidates.value), i)
  }
  // `contested` has each star that two detections could have, and is right if either has it.
  claim every id: Text {
    every i, each in @all {
      every j, rival in @all {
        if i != j and includes(each.candidates, id) and includes(rival.candidates, id) {
          @contested.get(id) is some(holder) and if each.holds(id) { holder == i }
        }
      }
    }
  }
  // Each rejection has a turn of its own.
  claim 0 <= @last_turn and every i, each in @all {
    if each.decision is :rejected(_, turn) {
      0 < turn <= @last_turn and every j, other in @all {
        if other.decision is :rejected(_, other_turn) { i == j or turn != other_turn }
      }
    }
  }

// Whether these are the matches of just those detections, in order, with nothing decided yet.
pub spec fn Matches.are_fresh_from(
  self,
  detections: [Detection],
  radius: Radius,
  catalog: Catalog,
) -> Bool {
  @all.size == detections.size and every i, each in @all {
    each.detection == detections[i]
      and each.decision is :undecided
      and each.candidates.value == catalog.search(Cone(detections[i].position, radius))
  }
}

pub fn Matches.count(self, status: Status) -> Size { @all.count(each => each.status() == status) }

// Finds the detection that has this star, by looking through them all.
pub fn Matches.find_holder(self, id: Str) -> Size? { @all.find_where(each => each.holds(id)) }

// Gives a detection one of its candidates, in place of any earlier decision about it.
pub fn Matches.choose(edit self, index: Int, id: Str) {
  claim succeeds
    == (0 <= index < old @all.size
      and includes((old @all)[index].candidates, id)
      and every i, other in old @all { i == index or not other.holds(id) })
  claim if succeeds {
    @all[index].decision is :chosen(star)
      and star.id == id
      and differ_only_in_decision(@all, old @all, index)
  }

  claim if fails { identical(self, old self) }

  @check_exists(index)
  star = @all[index].candidates.first_where(candidate => candidate.id == id)
    else fail Rejection(:missing, "{id} isn't a candidate for that detection")
  if @contested.get(id) is some(holder) and holder != index and @all[holder].holds(id) {
    fail Rejection(:taken, "detection {holder + 1} already has {id}")
  }

  @all[index].edit_value(each => each.decision = :chosen(star))
  @contested.update(id, index)
}

// Leaves a detection out of the calibration and the commit, until it's chosen, reset or restored.
pub fn Matches.reject(edit self, index: Int) {
  claim succeeds == (0 <= index < old @all.size)
  claim if succeeds {
    @records_rejection(old self, index) and differ_only_in_decision(@all, old @all, index)
  }

  claim if fails { identical(self, old self) }

  @check_exists(index)
  if @all[index].decision is :rejected(_, _) { return }
  @last_turn += 1
  @all[index].edit_value(each => each.decision = :rejected(each.accepted_star(), @last_turn))
}

// The detection is rejected after all the others, and remembers the star that it had. If it was
// already rejected, it's as it was.
pub spec fn Matches.records_rejection(self, before: Matches, index: Int) -> Bool {
  was = before.all.get(index) else return false
  each = @all.get(index) else return false
  if was.decision is :rejected(_, _) { return each.decision == was.decision }
  each.decision is :rejected(had, turn)
    and had == was.accepted_star()
    and every other in before.all {
      if other.decision is :rejected(_, earlier) { earlier < turn }
    }
}

pub spec fn differ_only_in_decision(
  after: [Frozen<Match>],
  before: [Frozen<Match>],
  index: Int,
) -> Bool {
  after.size == before.size and every i, each in after {
    each.detection == before[i].detection
      and each.candidates == before[i].candidates
      and each.is_clear == before[i].is_clear
      and (i == index or each.decision == before[i].decision)
  }
}

fn Matches.check_exists(self, index: Int) {
  if not (0 <= index < @all.size) { fail Rejection(:missing, "the image has no such detection") }
}

// ## Deciding by star

spec fn Matches.differ_only_in_decisions(self, before: Matches) -> Bool {
  @all.size == before.all.size and every i, each in @all {
    each.detection == before.all[i].detection
      and each.candidates == before.all[i].candidates
      and each.is_clear == before.all[i].is_clear
  }
}

// The star goes to its sole contender, unless a detection had it. Nothing else changes.
pub spec fn Matches.follow_choose_all(self, before: Matches, id: Str, radius: Radius?) -> Bool {
  @differ_only_in_decisions(before) and every i, was in before.all {
    is_sole_contender = every j, other in before.all {
      not other.holds(id) and other.is_contender(id, radius) == (j == i)
    }

    if is_sole_contender {
      @all[i].decision is :chosen(star) and star.id == id
    } else {
      @all[i].decision == was.decision
    }
  }
}

// The detection that had the star is rejected. Nothing else changes.
pub spec fn Matches.follow_reject_all(self, before: Matches, id: Str) -> Bool {
  @differ_only_in_decisions(before) and every i, was in before.all {
    if was.holds(id) { @records_rejection(before, i) } else { @all[i].decision == was.decision }
  }
}

// The detections that have the star as a candidate are undecided. Nothing else changes.
pub spec fn Matches.follow_reset(self, before: Matches, id: Str) -> Bool {
  @differ_only_in_decisions(before) and every i, was in before.all {
    @all[i].decision == if includes(was.candidates, id) { :undecided } else { was.decision }
  }
}

// The star goes back to the rejected detection that had it last, unless a detection has it. Nothing
// else changes.
pub spec fn Matches.follow_restore(self, before: Matches, id: Str) -> Bool {
  @differ_only_in_decisions(before) and every i, was in before.all {
    had_it_last = was.lost_at(id) is some(turn) and every other in before.all {
      not other.holds(id) and if other.lost_at(id) is some(other_turn) { other_turn <= turn }
    }

    if had_it_last {
      @all[i].decision is :chosen(star) and star.id == id
    } else {
      @all[i].decision == was.decision
    }
  }
}

// What `choose_sole_contender` found.
pub type Outcome = chosen | held | crowded | absent

pub fn Matches.choose_sole_contender(edit self, id: Str, radius: Radius?) -> Outcome {
  claim succeeds and @follow_choose_all(old self, id, radius)

  if @find_holder(id) is not none { return :held }
  index = @all.find_where(each => each.is_contender(id, radius)) else return :absent
  if @all[index + 1..].any(each => each.is_contender(id, radius)) { return :crowded }
  @choose(index, id)
  :chosen
}

// Returns whether a detection had the star.
pub fn Matches.reject_holder(edit self, id: Str) -> Bool {
  claim succeeds and @follow_reject_all(old self, id)

  index = @find_holder(id) else return false
  @reject(index)
  true
}

// Gives the star back to the rejected detection that had it last, unless another has it now.
// Returns whether one came back.
pub fn Matches.restore(edit self, id: Str) -> Bool {
  claim succeeds and @follow_restore(old self, id)

  if @find_holder(id) is not none { return false }
  index = @find_last_holder(id) else return false
  @choose(index, id)
  true
}

fn Matches.find_last_holder(self, id: Str) -> Size? {
  claim if result is some(index) { index < @all.size and @all[index].lost_at(id) is not none }
  claim every each in @all {
    if each.lost_at(id) is some(turn) {
      result is some(index) and @all[index].lost_at(id) is some(last) and turn <= last
    }
  }

  var found: Size? = none, latest = 0
  for index, each in @all {
    invariant if found is some(at) {
      at < index and @all[at].lost_at(id) == latest
    } else {
      latest == 0
    }

    if each.lost_at(id) is some(turn) and turn > latest {
      found = index
      latest = turn
    }
  }

  found
}

// Forgets what was decided about each detection that has the star as a candidate. Returns how many
// of them were shown as chosen or rejected, which leaves out a clear match that was chosen.
pub fn Matches.reset(edit self, id: Str) -> Int {
  claim @follow_reset(old self, id)

  var count = 0
  for index in 0..@all.size {
    each = @all[index]
    if each.decision is :undecided or not each.candidates.any(star => star.id == id) { continue }
    if each.status() is :chosen | :rejected { count += 1 }
    @all[index].edit_value(one => one.decision = :undecided)
  }

  count
}

// ## Matching

// Fails if the detections have more than `max_candidates` candidates between them.
pub fn match_detections(
  detections: [Detection],
  radius: Radius,
  catalog: Catalog,
  max_candidates: Int,
) -> Matches {
  claim if succeeds { result.are_fresh_from(detections, radius, catalog) }

  candidates = find_candidates(detections, radius, catalog, max_candidates)
  suitors = find_suitors(candidates)
  all = List.filled_by(detections.size, i => Frozen.of(Match {
    detection: detections[i],
    candidates: Frozen.of(candidates[i]),
    is_clear: is_only_suitor(suitors, candidates, i),
  }))

  Matches {
    all,
    candidate_count: candidates.sum(found => found.size),
    contested: Holders(find_contested(suitors)),
  }
}

fn find_candidates(
  detections: [Detection],
  radius: Radius,
  catalog: Catalog,
  max_candidates: Int,
) -> List<Candidates> {
  claim if succeeds {
    result.size == detections.size and every i, found in result {
      found == catalog.search(Cone(detections[i].position, radius))
    }
  }

  var all = List<Candidates>(), total = 0
  for detection in detections {
    found = catalog.search(Cone(detection.position, radius))
    total += found.size
    if total > max_candidates {
      fail Rejection(:limit, "too many stars are near these detections, so try a smaller radius")
    }

    all.push(found)
  }

  all
}

// The first and last detections that have a star as a candidate.
data Suitors { first: Int, last: Int }

fn add_suitor(edit suitors: Map<Text, Suitors>, at: Int, candidates: [Frozen<Star>]) {
  claim every id: Text {
    suitors.get(id)
      == if includes(candidates, id) {
        some(Suitors { first: (old suitors).get(id)?.first else at, last: at })
      } else {
        (old suitors).get(id)
      }
  }

  for star in candidates {
    suitors[star.id] = Suitors { first: suitors.get(star.id)?.first else at, last: at }
  }
}

// Whether `suitors` is right for the first `count` detections.
spec fn describes(suitors: Map<Text, Suitors>, all: [Candidates], count: Int) -> Bool {
  count <= all.size
    and every id: Text {
      if suitors.get(id) is some(found) {
        0 <= found.first <= found.last < count
          and includes(all[found.first], id)
          and includes(all[found.last], id)
      }
    }
    and every id: Text {
      every i in 0..count {
        if includes(all[i], id) {
          suitors.get(id) is some(found) and found.first <= i <= found.last
        }
      }
    }
}

fn find_suitors(all: [Candidates]) -> Map<Text, Suitors> {
  claim describes(result, all, all.size)

  var suitors = Map<Text, Suitors>()
  for at, candidates in all {
    // Once this covers every detection, a star is unrivaled if its first suitor is also its last.
    invariant describes(suitors, all, at)

    add_suitor(edit suitors, at, candidates)
  }

  suitors
}

// Returns the stars that have more than one suitor.
fn find_contested(suitors: Map<Text, Suitors>) -> Set<Text> {
  claim every id: Text {
    result.has(id) == (suitors.get(id) is some(found) and found.first != found.last)
  }

  var ids = Set<Text>()
  for id, found in suitors {
    if found.first != found.last { ids.add(id) }
  }

  ids
}

fn is_only_suitor(suitors: Map<Text, Suitors>, all: [Candidates], at: Size) -> Bool {
  proved require at < all.size and describes(suitors, all, all.size)
  claim result == is_unrivaled(all, at)

  [star] = all[at][..] else return false
  suitors[star.id].first == suitors[star.id].last
}
