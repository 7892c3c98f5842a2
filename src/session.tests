import ./helpers { detection_at, star_at }

// Uploads `count` detections at one place, where the catalog has `star_count` stars.
fn Session.upload(edit self, name: Name, count: Size, star_count: Size = 0) {
  catalog = Catalog(List.filled_by(star_count, i => Frozen.of(star_at(0, "{i}"))))
  upload = Upload {
    name,
    taken: Moment.epoch(),
    radius: 1,
    detections: List.filled(count, detection_at(0)),
  }

  @add(@prepare(upload, catalog))
}

test "the quota on images is exact, and discarding one makes room" {
  var session = Session()
  for i in 0..1_000 { session.upload("{i}", 0) }
  expect session.upload("extra", 0) fails Rejection { code: :limit, .. }
  session.discard("7")
  session.upload("extra", 0)
}

test "the quota on detections covers all of a session's images" {
  var session = Session()
  session.upload("large", 99_999)
  expect session.upload("small", 2) fails Rejection { code: :limit, .. }
  session.upload("small", 1)
}

test "the quota on candidates covers all of a session's images" {
  var session = Session()
  session.upload("large", 4_999, star_count: 100)
  expect session.upload("small", 1, star_count: 101) fails Rejection { code: :limit, .. }
  session.upload("small", 1, star_count: 100)
}
