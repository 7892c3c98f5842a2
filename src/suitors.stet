// Finds which of an image's detections compete for a star. A star's suitors are the detections that
// have it as a candidate.
import ./stars { Star }

// The stars within the match radius of a detection, nearest first.
pub type Candidates = List<Frozen<Star>>

pub spec fn includes(candidates: [Frozen<Star>], id: Str) -> Bool {
  any star in candidates { star.id == id }
}

// Whether a detection has just one candidate, which no other detection has.
pub spec fn is_unrivaled(all: [Candidates], at: Int) -> Bool {
  0 <= at < all.size
    and all[at].size == 1
    and every other in 0..all.size { other == at or not includes(all[other], all[at][0].id) }
}

// The first and last detections that have a star as a candidate.
pub data Suitors { first: Int, last: Int }

fn add_suitor(edit suitors: Map<Text, Suitors>, at: Int, candidates: [Frozen<Star>]) {
  claim every id: Text {
    suitors.get(id)
      == if includes(candidates, id) {
        some(Suitors { first: (old suitors).get(id)?.first else at, last: at })
      } else {
        (old suitors).get(id)
      }
  }

  for star in candidates {
    suitors[star.id] = Suitors { first: suitors.get(star.id)?.first else at, last: at }
  }
}

// Whether `suitors` is right for the first `count` detections.
pub spec fn describes(suitors: Map<Text, Suitors>, all: [Candidates], count: Int) -> Bool {
  count <= all.size
    and every id: Text {
      if suitors.get(id) is some(found) {
        0 <= found.first <= found.last < count
          and includes(all[found.first], id)
          and includes(all[found.last], id)
      }
    }
    and every id: Text {
      every i in 0..count {
        if includes(all[i], id) {
          suitors.get(id) is some(found) and found.first <= i <= found.last
        }
      }
    }
}

pub fn find_suitors(all: [Candidates]) -> Map<Text, Suitors> {
  claim describes(result, all, all.size)

  var suitors = Map<Text, Suitors>()
  for at, candidates in all {
    // Once this covers every detection, a star is unrivaled if its first suitor is also its last.
    invariant describes(suitors, all, at)

    add_suitor(edit suitors, at, candidates)
  }

  suitors
}

// Returns the stars that have more than one suitor.
pub fn find_contested(suitors: Map<Text, Suitors>) -> Set<Text> {
  claim every id: Text {
    result.has(id) == (suitors.get(id) is some(found) and found.first != found.last)
  }

  var ids = Set<Text>()
  for id, found in suitors {
    if found.first != found.last { ids.add(id) }
  }

  ids
}

pub fn is_only_suitor(suitors: Map<Text, Suitors>, all: [Candidates], at: Size) -> Bool {
  proved require at < all.size and describes(suitors, all, all.size)
  claim result == is_unrivaled(all, at)

  [star] = all[at][..] else return false
  suitors[star.id].first == suitors[star.id].last
}
