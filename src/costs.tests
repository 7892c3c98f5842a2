import ./helpers { detection_at, match_nearby, star_at }

// The figures are worked by hand, so that a change to a constant is noticed.
test "an image costs as much as if each detection took its longest id, even one with no star" {
  (repeats, peak, lasting) = each(
    (1, 2_048 + 900 + 3 * 16, 1_024 + 128),
    (21, 2_048 + 900 + 3 * 256, 1_024 + 2 * (48 + 341) - 360),
  )
  image = Image {
    name: "m1x".repeat(repeats),
    taken: Moment.epoch(),
    matches: match_nearby(
      [star_at(0, "a"), star_at(1, "long")],
      [detection_at(0), detection_at(9)],
    ),
  }

  expect cost_to_commit("ann".repeat(repeats), image) == Cost { readings: 2, peak, lasting }
}
