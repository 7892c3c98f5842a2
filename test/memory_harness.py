"""Helpers for the scripts that fill the built server's memory."""
import itertools
import random
from concurrent.futures import ThreadPoolExecutor

from harness import CLASS, FIELD, FIELD_COUNT, Client, running_afresh, upload, write_catalog

SMALLEST_IMAGE = 3  # One with fewer detections couldn't be committed.
image_numbers = itertools.count()


class Session:
    """A connection, and the size of each image that the server should be holding for it."""

    def __init__(self, student, prefix=""):
        self.client, self.prefix, self.images, self.refusals = Client(student), prefix, {}, 0

    def detection_count(self):
        return sum(self.images.values())

    def has_quota_for(self, size):
        return self.detection_count() + size <= FIELD_COUNT

    def is_done(self, request):
        """Every request has to get a reply, and only a lack of memory may refuse it."""
        self.reply = self.client.send(request)
        assert self.reply.startswith(("OK", "ERR down")), self.reply
        self.refusals += self.reply.startswith("ERR")
        return self.reply.startswith("OK")

    def try_upload(self, places, image=None, radius=2):
        """With no name, the image gets a new one that begins with the session's prefix."""
        image = image or f"{self.prefix}m{next(image_numbers)}"
        if not self.is_done(upload(image, places, radius)):
            assert self.reply == "ERR down the server is short of memory", self.reply
            return False
        self.images[image] = len(places)
        return True

    def discard(self, image):
        assert self.client.send(f"DISCARD {image}") == "OK"
        del self.images[image]

    def commit(self):
        """It has to go through at the first try, with a reading for every detection."""
        reply = self.client.send("COMMIT")
        assert reply == f"OK images={len(self.images)} readings={self.detection_count()} undecided=0", reply
        self.images = {}

    def check_images(self):
        assert [row.split()[0] for row in self.client.rows("IMAGES")] == [f"image={name}" for name in self.images]

    def cursor(self):
        """Returns the one that the last request opened."""
        return self.reply.split()[1].removeprefix("cursor=")

    def close_cursor(self):
        assert self.is_done(f"CLOSE {self.cursor()}")


def upload_until_refused(turns, places, **options):
    """Each turn is a list of sessions that upload at once. Returns all that tried, in order."""
    tried = []
    with ThreadPoolExecutor() as pool:
        for sessions in turns:
            tried += sessions
            if not all(list(pool.map(lambda session: session.try_upload(places, **options), sessions))):
                return tried
    raise AssertionError("no upload was refused")


def newcomers(students):
    """Gives each turn to one new connection, going round the students."""
    return ([Session(student)] for student in itertools.cycle(students))


def random_turns(sessions, size, rng):
    while True:
        ready = [session for session in sessions if session.has_quota_for(size)]

        # NOTES.md lets a large upload lose its connection, if others fill memory while it's being read.
        yield rng.sample(ready, rng.randint(1, 3) if size <= 5_000 else 1)


def padded_names(students, prefix):
    return [(prefix + student)[-64:] for student in students]


def choose_most(session):
    """Each of these matches is clear, so this only moves the session about in memory."""
    choices = [(image, i) for image, size in session.images.items() for i in range(size) if i % 10]
    session.client.send_together([f"CHOOSE {image} {i + 1} {session.prefix}s{i}" for image, i in choices])


def check_nights(seed, memory, prefix, largest_sizes):
    """Each night, a class uploads ever smaller images until none fits, and then commits them all.

    A night has its own largest image, and begins with the histories of those before it.
    """
    rng, names = random.Random(seed), padded_names(CLASS[:20], prefix)
    write_catalog("field.csv", FIELD, prefix=prefix)
    with running_afresh("field.csv", students=names, STET_MEMORY=memory):
        sessions = [Session(name, prefix) for name in names]
        for night, size in enumerate(largest_sizes):
            while size >= SMALLEST_IMAGE:
                upload_until_refused(random_turns(sessions, size, rng), FIELD[:size])
                size //= 2

            waiting = [session for session in sessions if session.images]
            print(f"{sum(session.detection_count() for session in waiting)} detections in {memory}", flush=True)
            if not waiting:
                assert night >= 2  # The histories have filled the server.
                break

            if night == 1:
                for session in waiting:
                    choose_most(session)

            # The largest commit has the least room if it goes first, unless the histories outgrow
            # the sessions that they replace.
            waiting.sort(key=Session.detection_count)
            largest = waiting.pop()
            rng.shuffle(waiting)
            for session in rng.choice([[largest] + waiting, waiting + [largest]]):
                session.commit()
