// A student's uploaded images, which are private until they're committed.
import ./calibration { Calibration, min_references }
import ./catalog { Catalog }
import ./matching { Detection, Matches }
import ./rejection { Rejection }
import ./sky { Radius }
import ./stars { Name }

// These quotas are for a whole session.
const max_images = 1_000
pub const max_detections = 100_000
const max_candidates = 500_000

pub data Upload { name: Name, taken: Moment, radius: Radius, detections: List<Detection> }

pub data Image { name: Name, taken: Moment, matches: Matches }

pub spec fn Image.is_fresh_from(self, upload: Upload, catalog: Catalog) -> Bool {
  @name == upload.name
    and @taken == upload.taken
    and @matches.are_fresh_from(upload.detections, upload.radius, catalog)
}

pub fn Image.calibration(self) -> Calibration {
  calibration.calibrate(@matches)
    else fail Rejection(:uncalibrated, "{@name} has fewer than {min_references} reference stars")
}

pub type Session { pub readonly images: List<Image> = [] }

pub fn Session.new() -> Session { Session {} }

pub fn Session.image(self, name: Name) -> read Image { @images[@index_of(name)] }

pub fn Session.matches_to_edit(edit self, name: Name) -> edit Matches fails Rejection {
  index = @index_of(name)
  @images[index].matches
}

fn Session.index_of(self, name: Name) -> Size {
  @images.find_where(image => image.name == name)
    else fail Rejection(:missing, "this session has no image {name}")
}

// Matches an upload, and returns the image to `add`. This is the slow part, so it changes nothing.
pub fn Session.prepare(self, upload: Upload, catalog: Catalog) -> Image {
  claim if succeeds { result.is_fresh_from(upload, catalog) }

  if @images.any(image => image.name == upload.name) {
    fail Rejection(:exists, "this session already has an image {upload.name}")
  }

  if @images.size >= max_images {
    fail Rejection(:limit, "a session holds {max_images} images")
  }

  if @images.sum(image => image.matches.all.size) + upload.detections.size > max_detections {
    fail too_many_detections()
  }

  room = max_candidates - @images.sum(image => image.matches.candidate_count)
  Image {
    name: upload.name,
    taken: upload.taken,
    matches: matching.match_detections(upload.detections, upload.radius, catalog, room),
  }
}

pub fn too_many_detections() -> Rejection {
  Rejection(:limit, "a session holds {max_detections} detections")
}

pub fn Session.add(edit self, take image: Image) { @images.push(image) }

pub fn Session.discard(edit self, name: Name) { _ = @images.remove(@index_of(name)) }
