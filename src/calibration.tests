import ./helpers { detection_at, match_nearby, star_at }

// Calibrates an image of steady stars of magnitude 10, which were measured as these.
fn calibrate_measured(measured: [Measured]) -> Calibration? {
  calibrate(
    match_nearby(
      List.filled_by(measured.size, i => star_at(10 * i, "{i}")),
      List.filled_by(measured.size, i => detection_at(10 * i, measured[i])),
    )
  )
}

expect calibrate_measured([]) is none
expect calibrate_measured([8, 8]) is none
expect calibrate_measured([8, 8, 8]) == Calibration { offset: 2, scatter: 0 }
expect calibrate_measured([8.1, -50, 8]) == Calibration { offset: 2, scatter: 0.1 }
expect calibrate_measured([12.3, 12, 50, 12.1]) == Calibration { offset: -2.2, scatter: 0.15 }
expect calibrate_measured([10, 10.001, 10.001, 10])?.offset == -0.001

test "ambiguous, unmatched and unsteady detections have no say, even as a majority" {
  references = [star_at(0, "a"), star_at(10, "b"), star_at(20, "c")]
  others = [
    star_at(30, "twin-a"),
    star_at(31, "twin-b"),
    star_at(40, "d"),
    star_at(50, "e", is_steady: false),
  ]
  detections = [0, 10, 20].map(step => detection_at(step, 9))
    + [30, 40, 41, 50, 60].map(step => detection_at(step, -20))
  matches = match_nearby(references[..] + others[..], detections)
  expect votes(matches) == [1_000, 1_000, 1_000]
  expect calibrate(matches) == Calibration { offset: 1, scatter: 0 }
}

test "each reference has its own vote, which no choice adds and a rejection takes away" {
  var matches = match_nearby(
    [star_at(0, "a"), star_at(10, "b"), star_at(20, "c"), star_at(30, "d")],
    [
      detection_at(0, 9),
      detection_at(10, 8),
      detection_at(20, 7),
      detection_at(30),
      detection_at(31),
    ],
  )
  expect votes(matches) == [1_000, 2_000, 3_000]

  // Even with its rival gone, a detection that was ambiguous stays out.
  matches.reject(4)
  matches.choose(3, "d")
  expect votes(matches) == [1_000, 2_000, 3_000]

  matches.reject(1)
  expect votes(matches) == [1_000, 3_000]
}
