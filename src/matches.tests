import ./helpers { detection_at, match_nearby, star_at }

fn Matches.outcomes(self) -> List<Text> {
  @all.map(each => {
    if each.accepted_star() is some(star) { return "{star.id}" }
    if each.status() is :ambiguous { "?" } else { "-" }
  })
}

// The stars a and b are close together, and c is alone.
fn match_steps(steps: [Int]) -> Matches {
  match_nearby(
    [star_at(-1, "a"), star_at(1, "b"), star_at(10, "c")],
    steps.map(step => detection_at(step)),
  )
}

expect match_steps([]).outcomes().is_empty()
expect match_steps([-1, 2, 11, 20]).outcomes() == ["a", "b", "c", "-"]

test "a detection between two stars is ambiguous, and so is any other that's near one of them" {
  expect match_steps([0, 10]).outcomes() == ["?", "c"]
  expect match_steps([0, 1]).outcomes() == ["?", "?"]
}

test "two detections of one star are both ambiguous, even if one is dead on" {
  expect match_steps([10, 11]).outcomes() == ["?", "?"]
  expect match_steps([10, -1, 10]).outcomes() == ["?", "a", "?"]
}

test "matching stops at the limit on candidates" {
  pair = [star_at(0, "a"), star_at(1, "b")]
  detections = [detection_at(0), detection_at(1)]
  expect match_nearby(pair, detections, max_candidates: 4).all.size == 2
  expect match_nearby(pair, detections, max_candidates: 3) fails Rejection { code: :limit, .. }
}

test "a star has to be given up before another detection can have it" {
  var matches = match_steps([0, 1])
  matches.choose(0, "b")
  expect matches.choose(1, "b") fails Rejection { code: :taken, .. }
  matches.choose(0, "a")
  matches.choose(1, "b")
  expect matches.outcomes() == ["a", "b"]
}

// These are few, so that stars and detections are often near each other.
type Step = Int where -4 <= it <= 4
type Pick = Int where 0 <= it <= 3
type Action = choose(detection: Pick, star: Pick) | reject(detection: Pick)

test "matches agree with a plain model" (
  places: [Step; 4],
  seen: [Step; 4],
  actions: List<Action>,
) {
  var matches = match_nearby(
    List.filled_by(4, i => star_at(places[i], "{i}")),
    seen.map(step => detection_at(step)),
  )

  // The model has each detection's star, or none.
  var model = seen.map(step => {
    near = [0, 1, 2, 3].filter(star => (places[star] - step).abs() <= 1)
    is_clear = near.size == 1 and seen.count(other => (places[near[0]] - other).abs() <= 1) == 1
    if is_clear { some(near[0]) } else { none }
  })

  for action in actions {
    match action {
      :choose(index, star) => {
        is_free = model[index] == star or not model.has(star)
        if is_free and (places[star] - seen[index]).abs() <= 1 {
          matches.choose(index, "{star}")
          model[index] = star
        } else {
          expect matches.choose(index, "{star}") fails Rejection { .. }
        }
      }
      :reject(index) => {
        matches.reject(index)
        model[index] = none
      }
    }

    expect matches.all.map(each => each.accepted_star()?.id.to_int()) == model
  }
}
