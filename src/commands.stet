// Carries out one client's requests.
import tasks
import server/saved_state { Database }
import ./catalog { Catalog }
import ./commands_spec { follows_request }
import ./cursors { Cursors, Page, Source }
import ./curves
import ./history { History }
import ./isolation { compute }
import ./listings
import ./protocol { Request }
import ./rejection { Rejection }
import ./reservation { Reservation }
import ./room { Account, Room }
import ./rows
import ./saving { save }
import ./session { Session, Upload }
import ./stars { Name }
import ./state { State, database }
import ./submission
import ./variations

// All that a connection remembers. No other connection can reach it.
pub type Client {
  student: Name,
  reservation: Reservation,
  session: Session = Session(),
  cursors: Cursors = Cursors(),
}

pub fn Client.new(student: Name, account: Account) -> Client {
  Client { student, reservation: Reservation { account, student } }
}

// Calls `run`. A commit may be stopped partway through, so it works on a copy of the client.
pub fn Client.reply_to(edit self, request: Request, now: Moment, catalog: Catalog) -> Text {
  claim before Client.run(client, asked, at, _) {
    identical(client, old self) and asked == request and at == now
  }

  claim @student == old @student
  claim if fails { identical(self, old self) }
  claim if succeeds and request is :commit {
    Client.commit returned _ and @session.images.is_empty()
  }

  if request is not :commit { return @run(request, now, catalog) }
  (reply, emptied) = isolation.run_commit(() => {
    var draft = copy self
    (draft.run(request, now, catalog), draft)
  })

  self = emptied
  reply
}

// Returns the reply. Keep the list of ports short, since any other could carry one client's
// detections to the next.
pub fn Client.run(edit self, request: Request, now: Moment, catalog: Catalog) -> Text
    uses tasks, Log, Random, Room, saved_state.Store {
  // **Privacy.** Clients share only Room, which holds just sizes, and the store, which nothing but
  // a COMMIT writes to.
  claim never uses saved_state.Store except [Database.state, save]
  claim never uses Log except [save]
  claim before save(_, _) { request is :commit }

  // **Room.** A session's images and the room that's kept for them only ever change together.
  claim never uses Room except [
    Reservation.add_image,
    Reservation.discard_image,
    Reservation.finish_commit,
  ]
  claim never uses Session.add except [Reservation.add_image]
  claim never uses Session.discard except [Reservation.discard_image]
  claim never uses Session.clear except [Reservation.finish_commit]

  claim @student == old @student
  claim before State.commit(_, student, _) { student == old @student }
  claim if succeeds and request is :commit {
    Client.commit returned _ and @session.images.is_empty()
  }

  // **Requests.** Each does just what it says to the session, and most do nothing.
  claim if succeeds { follows_request(@session, old @session, request, catalog) }

  // **Times.** No request adds an image whose time is more than 10 minutes after the clock.
  claim every image in @session.images {
    any earlier in (old @session).images {
      earlier.name == image.name and earlier.taken == image.taken
    } or image.taken - now <= 10m
  }

  // **Curves.** A curve is of the star that was asked for, in this session.
  claim before curves.curve(shown, id) { request == :curve(id) and identical(shown, old @session) }

  // **Refusals.** A refused request leaves the session and the cursors as they were.
  claim if fails { identical(self, old self) }
  claim if fails { Database.change never returned _ }

  if required_star(request) is some(id) and catalog.star(id) is none { fail no_such_star(id) }
  match request {
    :star(id) => "OK {rows.star(catalog.star(id) else fail no_such_star(id))}"
    :cone(cone) => @open_cursor(:search(cone.center, compute(() => catalog.search(cone))))
    :upload(upload) => @upload(upload, now, catalog)
    :images =>
      @open_cursor(:written(compute(() => @session.images.map(image => rows.summary(image)))))
    :list(name, listing) =>
      @open_cursor(:written(compute(() => listings.list(@session.image(name), listing))))
    :curve(id) => {
      lines = compute(() => curves.curve(@session, id).map(point => rows.point(point)))
      @open_cursor(:written(lines))
    }
    :varying(threshold, length) =>
      @open_cursor(:varying(compute(() => variations.find(@session, threshold, length))))
    :choose(name, number, id) => {
      @session.matches_to_edit(name).choose(number - 1, id)
      "OK"
    }
    :reject(name, number) => {
      @session.matches_to_edit(name).reject(number - 1)
      "OK"
    }
    :choose_all(id, radius) => "OK {rows.outcomes(@session.choose_all(id, radius))}"
    :reject_all(id) => "OK rejected={@session.reject_all(id)}"
    :reset(id) => "OK reset={@session.reset(id)}"
    :restore(id) => "OK restored={@session.restore(id)}"
    :discard(name) => {
      @reservation.discard_image(edit @session, name)
      "OK"
    }
    :commit => @commit()
    :history(id) => @open_cursor(:history(find_history(id, catalog)))
    :fetch(id, size) => page_reply(@cursors.fetch(id, size, database.state()))
    :close(id) => {
      @cursors.close(id)
      "OK"
    }
  }
}

// The star that a request about a whole night names, which has to be in the catalog.
fn required_star(request: Request) -> Name? {
  match request {
    :curve(id) | :choose_all(id, _) | :reject_all(id) | :reset(id) | :restore(id) => id
    else => none
  }
}

fn no_such_star(id: Name) -> Rejection { Rejection(:missing, "the catalog has no star {id}") }

// A star keeps its history if a later catalog leaves it out.
fn find_history(id: Name, catalog: Catalog) -> History {
  readings = History(database.state(), id)
  if readings.size == 0 and catalog.star(id) is none { fail no_such_star(id) }
  readings
}

fn Client.upload(edit self, upload: Upload, now: Moment, catalog: Catalog) -> Text {
  claim if succeeds {
    @session.adds_upload(old @session, upload, catalog) and upload.taken - now <= 10m
  }

  claim if fails { identical(self, old self) }

  database.state().check_not_committed(@student, upload.taken, upload.name)
  upload.check_not_in_future(now)
  prepared = compute(() => @session.prepare(upload, catalog))
  prove prepared.name == upload.name  // `prepare` found that this name is free.
  @reservation.add_image(edit @session, prepared)
  "OK {rows.summary(@session.images[@session.images.size - 1])}"
}

// The session is emptied only once its readings are on disk.
fn Client.commit(edit self) -> Text {
  // **Saving.** What's saved is this session's images, all of them, under this student's name.
  claim before save(student, submissions) {
    images = (old @session).images
    student == old @student and submissions.size == images.size and every i, image in images {
      submission.submit(image) returns submitted and submitted == submissions[i]
    }
  }

  claim succeeds == (save returned _)
  claim if succeeds { @session.images.is_empty() }

  if @session.images.is_empty() { fail Rejection(:missing, "this session has no images") }
  submissions = compute(() => @session.images.map(image => submission.submit(image)))
  save(@student, submissions)

  readings = submissions.sum(each => each.readings.size)
  undecided = @session.images.sum(image => image.matches.count(:ambiguous))
  @reservation.finish_commit(edit @session, submissions)
  "OK images={submissions.size} readings={readings} undecided={undecided}"
}

fn Client.open_cursor(edit self, take source: Source) -> Text {
  total = source.size()
  "OK cursor={@cursors.add(source)} total={total}"
}

fn page_reply(page: Page) -> Text {
  var reply: Text = "OK rows={page.lines.size} left={page.rows_left}"
  for line in page.lines { reply.add("\n{line}") }
  reply
}
