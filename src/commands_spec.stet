// Says what each request has to do to a session, for the claim on `Client.run`. None of this runs.
import ./catalog { Catalog }
import ./protocol { Request }
import ./session { Session }

// Whether an accepted request may turn `before` into `after`. A detection is decided only by a
// request that names it or one of its candidates, and as that one says.
pub spec fn follows_request(
  after: Session,
  before: Session,
  request: Request,
  catalog: Catalog,
) -> Bool {
  match request {
    :upload(upload) => after.adds_upload(before, upload, catalog)
    :discard(name) => after.images == before.images.filter(image => image.name != name)
    :commit => after.images.is_empty()
    :choose(name, number, id) => after.decision(name, number - 1) is some(:chosen(star))
      and star.id == id
      and after.differs_only_in_decision(before, name, number - 1)
    :reject(name, number) => after.decision(name, number - 1) is some(:rejected(_, _))
      and after.records_rejection(before, name, number - 1)
      and after.differs_only_in_decision(before, name, number - 1)
    :choose_all(id, radius) => after.has_same_images(before) and every i, was in before.images {
      after.images[i].matches.follow_choose_all(was.matches, id, radius)
    }
    :reject_all(id) => after.has_same_images(before) and every i, was in before.images {
      after.images[i].matches.follow_reject_all(was.matches, id)
    }
    :reset(id) => after.has_same_images(before)
      and every i, was in before.images { after.images[i].matches.follow_reset(was.matches, id) }
    :restore(id) => after.has_same_images(before)
      and every i, was in before.images { after.images[i].matches.follow_restore(was.matches, id) }
    else => identical(after, before)
  }
}
