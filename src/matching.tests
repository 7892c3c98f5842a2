import ./helpers { detection_at, match_nearby, star_at }

fn Matches.outcomes(self) -> List<Text> {
  @all.map(each => {
    if each.accepted_star() is some(star) { return "{star.id}" }
    if each.status() is :ambiguous { "?" } else { "-" }
  })
}

// The stars a and b are close together, and c is alone.
fn match_steps(steps: [Int]) -> Matches {
  match_nearby(
    [star_at(-1, "a"), star_at(1, "b"), star_at(10, "c")],
    steps.map(step => detection_at(step)),
  )
}

expect match_steps([]).outcomes().is_empty()
expect match_steps([-1, 2, 11, 20]).outcomes() == ["a", "b", "c", "-"]

test "a detection between two stars is ambiguous, and so is any other that's near one of them" {
  expect match_steps([0, 10]).outcomes() == ["?", "c"]
  expect match_steps([0, 1]).outcomes() == ["?", "?"]
}

test "two detections of one star are both ambiguous, even if one is dead on" {
  expect match_steps([10, 11]).outcomes() == ["?", "?"]
  expect match_steps([10, -1, 10]).outcomes() == ["?", "a", "?"]
}

test "matching stops at the limit on candidates" {
  pair = [star_at(0, "a"), star_at(1, "b")]
  detections = [detection_at(0), detection_at(1)]
  expect match_nearby(pair, detections, max_candidates: 4).all.size == 2
  expect match_nearby(pair, detections, max_candidates: 3) fails Rejection { code: :limit, .. }
}
