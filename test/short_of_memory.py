#!/usr/bin/env python3
"""Checks that no work is lost when the built server's memory is full."""
import random
from concurrent.futures import ThreadPoolExecutor

from harness import FIELD_COUNT, STUDENTS, Client, make_field, running, upload, write_catalog

MEMORY = "256M"


def check_largest_commit(field):
    """It either goes through, or can be sent again once the others have made room."""
    client = Client("ann")
    assert client.fields(upload("deep", field))["matched"] == str(FIELD_COUNT)

    request, others = upload("crowded", field, radius=15), []
    while (other := Client(STUDENTS[1 + len(others) % 3])).send(request).startswith("OK"):
        others.append(other)
    reply = client.send("COMMIT")
    for other in others:
        assert other.send("DISCARD crowded") == "OK"
    if reply.startswith("ERR down"):
        reply = client.send("COMMIT")
    assert reply == f"OK images=1 readings={FIELD_COUNT} undecided=0", reply


class Session:
    """A connection, and the size of each image that the server should be holding for it."""

    def __init__(self, student):
        self.client, self.images, self.refusals = Client(student), {}, 0

    def is_done(self, request):
        """Every request has to get a reply, and only a lack of memory may refuse it."""
        self.reply = self.client.send(request)
        assert self.reply.startswith(("OK", "ERR down")), self.reply
        self.refusals += self.reply.startswith("ERR")
        return self.reply.startswith("OK")

    def close_cursor(self):
        assert self.is_done(f"CLOSE {self.reply.split()[1].removeprefix('cursor=')}")

    def take_step(self, name, field, rng):
        """Returns the images that this step committed."""
        size, roll = rng.choice([3, 500, 2_000, 20_000]), rng.random()
        if not self.images or roll < 0.8:
            has_room = sum(self.images.values()) + size <= FIELD_COUNT
            if has_room and self.is_done(upload(name, field[:size])):
                self.images[name] = size
        elif roll < 0.9:
            if self.is_done(f"MATCHES {rng.choice(list(self.images))}"):
                self.close_cursor()
        elif roll < 0.98:
            assert self.is_done(f"CHOOSE {rng.choice(list(self.images))} 1 s0")
        elif self.is_done("COMMIT"):
            committed, self.images = list(self.images), {}
            return committed
        return []


def check_random_requests(field):
    """Returns the images that were committed."""
    rng, committed = random.Random(1), []
    sessions = [Session(student) for student in STUDENTS for _ in range(8)]
    for step in range(800):
        committed += rng.choice(sessions).take_step(f"m{step}", field, rng)

    assert committed and sum(session.refusals for session in sessions) > 100
    for session in sessions:
        assert [row.split()[0] for row in session.client.rows("IMAGES")] == [f"image={name}" for name in session.images]
    return committed


def work_on_night(session):
    """Leaves its cursors open, which fills memory further than uploads can."""
    rejected = 0
    for _ in range(4):
        session.is_done("VARYING 1 1")
        assert session.is_done("REJECT deep 2")
        assert session.client.send("RESTORE s1") == "OK restored=1"
        if session.is_done("REJECTALL s0"):
            assert session.reply == f"OK rejected={1 - rejected}"
            rejected = 1
        if session.is_done("CHOOSEALL s0"):
            assert session.reply == f"OK chosen=0 held={1 - rejected} crowded=0 absent={rejected}"
        if session.is_done("CURVE s0"):
            assert session.reply.endswith(f" total={1 - rejected}")
            session.close_cursor()
        if session.is_done("RESET s0"):
            assert session.reply == f"OK reset={rejected}"
            rejected = 0
        session.is_done("MATCHES deep")


def check_whole_nights(field):
    """A command for a whole night is either done in full, or refused with nothing changed."""
    slip = Session("ann")
    rejections = [f"REJECT crowded {i + 1}" for i in range(FIELD_COUNT)]
    slip.client.send_together([upload("crowded", field[:1] * FIELD_COUNT, radius=15)] + rejections)

    request, sessions = upload("deep", field), []
    while (session := Session(STUDENTS[1 + len(sessions) % 3])).is_done(request):
        sessions.append(session)
    with ThreadPoolExecutor(len(sessions)) as pool:
        list(pool.map(work_on_night, sessions))
    assert sum(session.refusals for session in sessions) > 0

    left = 0 if slip.is_done("RESET s0") else FIELD_COUNT
    for session in sessions:
        assert session.is_done("DISCARD deep")
    assert slip.client.send("RESET s0") == f"OK reset={left}"


def check_most_candidates(field):
    """Deciding a detection takes next to no memory, even if the whole catalog is its candidates."""
    client = Client("ann")
    assert client.fields(upload("wide", field[:1], radius=648000))["ambiguous"] == "1"

    # Small uploads fill memory further than large ones.
    others = [Session(student) for student in STUDENTS for _ in range(3)]
    assert not all(other.is_done(upload(f"m{i}", field[:5_000])) for other in others for i in range(20))

    assert client.send("CHOOSEALL s0") == "OK chosen=1 held=0 crowded=0 absent=0"
    assert client.send("REJECTALL s0") == "OK rejected=1"
    assert client.send("RESTORE s0") == "OK restored=1"
    assert client.send("REJECTALL s0") == "OK rejected=1"
    assert client.send("RESET s0") == "OK reset=1"
    client.send_together(["CHOOSE wide 1 s0", "REJECT wide 1"])


def main():
    field = make_field()
    write_catalog("varying.csv", field, magnitudes=[11, 13])
    with running("varying.csv", STET_MEMORY=MEMORY):
        check_whole_nights(field)
    write_catalog("dense.csv", field * 5)
    with running("dense.csv", STET_MEMORY="400M"):
        check_most_candidates(field)

    write_catalog("field.csv", field)
    with running("field.csv", STET_MEMORY=MEMORY):
        check_largest_commit(field)
    with running("field.csv", STET_MEMORY=MEMORY):
        committed = check_random_requests(field)
    with running("field.csv", STET_MEMORY=MEMORY):
        saved = [row.split()[3] for row in Client("bo").rows("HISTORY s0")]
        assert sorted(saved) == sorted(["deep"] + committed)


if __name__ == "__main__":
    main()
