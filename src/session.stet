// A student's uploaded images, which are private until they're committed.
import ./calibration { Calibration, min_references }
import ./catalog { Catalog }
import ./matches { Decision, Detection, Matches, Outcome }
import ./rejection { Rejection }
import ./sky { Radius }
import ./stars { Name }

// These quotas are for a whole session.
const max_images = 1_000
pub const max_detections = 100_000
const max_candidates = 500_000

// A camera's clock can run fast.
const max_time_ahead = 10m

pub data Upload { name: Name, taken: Moment, radius: Radius, detections: List<Detection> }

pub fn Upload.check_not_in_future(self, now: Moment) {
  if @taken - now > max_time_ahead { fail Rejection(:bad, "that time is in the future") }
}

pub data Image { name: Name, taken: Moment, matches: Matches }

pub spec fn Image.is_fresh_from(self, upload: Upload, catalog: Catalog) -> Bool {
  @name == upload.name
    and @taken == upload.taken
    and @matches.are_fresh_from(upload.detections, upload.radius, catalog)
}

pub fn Image.calibration(self) -> Calibration {
  calibration.calibrate(@matches)
    else fail Rejection(:uncalibrated, "{@name} has fewer than {min_references} reference stars")
}

pub type Session { pub readonly images: List<Image> = [] }
  // A name picks out one image.
  claim every i, image in @images {
    every j in 0..i { @images[j].name != image.name }
  }

pub spec fn Session.has(self, name: Name) -> Bool {
  any image in @images { image.name == name }
}

// There's one more image, matched from the upload's own detections at its own radius.
pub spec fn Session.adds_upload(self, before: Session, upload: Upload, catalog: Catalog) -> Bool {
  @images.last() is some(image)
    and image.is_fresh_from(upload, catalog)
    and @images == before.images + [image]
}

// What's been decided about one detection, or none if there's no such detection.
pub spec fn Session.decision(self, name: Name, index: Int) -> Decision? {
  image = try @images.first_where(each => each.name == name)
  image.matches.all.get(index)?.decision
}

pub spec fn Session.differs_only_in_decision(
  self,
  before: Session,
  name: Name,
  index: Int,
) -> Bool {
  @images.size == before.images.size and every i, image in @images {
    was = before.images[i]
    if was.name == name {
      image.name == was.name
        and image.taken == was.taken
        and image.matches.differs_only_in_decision(was.matches, index)
    } else {
      image == was
    }
  }
}

pub spec fn Session.records_rejection(self, before: Session, name: Name, index: Int) -> Bool {
  @images.size == before.images.size and every i, was in before.images {
    if was.name == name { @images[i].matches.records_rejection(was.matches, index) }
  }
}

pub spec fn Session.has_same_images(self, before: Session) -> Bool {
  @images.size == before.images.size and every i, image in @images {
    image.name == before.images[i].name and image.taken == before.images[i].taken
  }
}

pub fn Session.new() -> Session { Session {} }

pub fn Session.image(self, name: Name) -> read Image { @images[@index_of(name)] }

pub fn Session.matches_to_edit(edit self, name: Name) -> edit Matches fails Rejection {
  index = @index_of(name)
  @images[index].matches
}

fn Session.index_of(self, name: Name) -> Size {
  @images.find_where(image => image.name == name)
    else fail Rejection(:missing, "this session has no image {name}")
}

// Matches an upload, and returns the image to `add`. This is the slow part, so it changes nothing.
pub fn Session.prepare(self, upload: Upload, catalog: Catalog) -> Image {
  claim if succeeds {
    result.is_fresh_from(upload, catalog) and not @has(upload.name)
  }

  if @images.any(image => image.name == upload.name) {
    fail Rejection(:exists, "this session already has an image {upload.name}")
  }

  if @images.size >= max_images {
    fail Rejection(:limit, "a session holds {max_images} images")
  }

  if @images.sum(image => image.matches.all.size) + upload.detections.size > max_detections {
    fail too_many_detections()
  }

  candidates_left = max_candidates - @images.sum(image => image.matches.candidate_count)
  Image {
    name: upload.name,
    taken: upload.taken,
    matches: matches.match_detections(upload.detections, upload.radius, catalog, candidates_left),
  }
}

pub fn too_many_detections() -> Rejection {
  Rejection(:limit, "a session holds {max_detections} detections")
}

pub fn Session.add(edit self, take image: Image) {
  proved require not @has(image.name)

  @images.push(image)
}

pub fn Session.discard(edit self, name: Name) { _ = @images.remove(@index_of(name)) }

pub fn Session.clear(edit self) { @images = [] }

// ## Deciding by star
// These work in place, where they need next to no memory. A copy of the session would need much.

// Returns each image's outcome.
pub fn Session.choose_all(edit self, id: Name, radius: Radius?) -> List<Outcome> {
  claim succeeds and @has_same_images(old self) and every i, was in old @images {
    @images[i].matches.follow_choose_all(was.matches, id, radius)
  }

  var outcomes = List<Outcome>()
  for edit image in @images { outcomes.push(image.matches.choose_all(id, radius)) }

  outcomes
}

// Returns how many readings the star had.
pub fn Session.reject_all(edit self, id: Name) -> Int {
  claim succeeds
    and @has_same_images(old self)
    and every i, was in old @images { @images[i].matches.follow_reject_all(was.matches, id) }

  var count = 0
  for edit image in @images {
    if image.matches.reject_all(id) { count += 1 }
  }

  count
}

// Returns how many of the detections were shown as chosen or rejected.
pub fn Session.reset(edit self, id: Name) -> Int {
  claim @has_same_images(old self)
    and every i, was in old @images { @images[i].matches.follow_reset(was.matches, id) }

  var count = 0
  for edit image in @images { count += image.matches.reset(id) }
  count
}

// Returns how many detections came back.
pub fn Session.restore(edit self, id: Name) -> Int {
  claim succeeds
    and @has_same_images(old self)
    and every i, was in old @images { @images[i].matches.follow_restore(was.matches, id) }

  var count = 0
  for edit image in @images {
    if image.matches.restore(id) { count += 1 }
  }

  count
}
