#!/usr/bin/env python3
"""Checks that no work is lost when the built server's memory is full."""
import random
from concurrent.futures import ThreadPoolExecutor

from harness import FIELD_COUNT, STUDENTS, Client, make_field, running, running_afresh, upload, write_catalog

MEMORY = "256M"


def check_largest_commit(field):
    """It goes through at once, though the others have uploaded all that they can."""
    client = Client("ann")
    assert client.fields(upload("deep", field))["matched"] == str(FIELD_COUNT)

    request, others = upload("crowded", field, radius=15), []
    while (other := Client(STUDENTS[1 + len(others) % 3])).send(request).startswith("OK"):
        others.append(other)
    reply = client.send("COMMIT")
    for other in others:
        assert other.send("DISCARD crowded") == "OK"
    assert reply == f"OK images=1 readings={FIELD_COUNT} undecided=0", reply


class Session:
    """A connection, and the size of each image that the server should be holding for it."""

    def __init__(self, student):
        self.client, self.images, self.refusals = Client(student), {}, 0

    def is_done(self, request):
        """Every request has to get a reply, and only a lack of memory may refuse it."""
        self.reply = self.client.send(request)
        assert self.reply.startswith(("OK", "ERR down")), self.reply
        self.refusals += self.reply.startswith("ERR")
        return self.reply.startswith("OK")

    def cursor(self):
        return self.reply.split()[1].removeprefix("cursor=")

    def close_cursor(self):
        assert self.is_done(f"CLOSE {self.cursor()}")

    def take_step(self, name, field, rng):
        """Returns the images that this step committed."""
        size, roll = rng.choice([3, 500, 2_000, 20_000]), rng.random()
        if not self.images or roll < 0.8:
            has_room = sum(self.images.values()) + size <= FIELD_COUNT
            if has_room and self.is_done(upload(name, field[:size])):
                self.images[name] = size
        elif roll < 0.9:
            if self.is_done(f"MATCHES {rng.choice(list(self.images))}"):
                self.close_cursor()
        elif roll < 0.98:
            assert self.is_done(f"CHOOSE {rng.choice(list(self.images))} 1 s0")
        elif self.is_done("COMMIT"):
            committed, self.images = list(self.images), {}
            return committed
        return []


def check_random_requests(field):
    """Returns the images that were committed."""
    rng, committed = random.Random(1), []
    sessions = [Session(student) for student in STUDENTS for _ in range(8)]
    for step in range(800):
        committed += rng.choice(sessions).take_step(f"m{step}", field, rng)

    assert committed and sum(session.refusals for session in sessions) > 100
    for session in sessions:
        assert [row.split()[0] for row in session.client.rows("IMAGES")] == [f"image={name}" for name in session.images]
    return committed


def work_on_night(session):
    """Leaves its cursors open, which fills memory further than uploads can."""
    rejected = 0
    for _ in range(4):
        session.is_done("VARYING 1 1")
        assert session.is_done("REJECT deep 2")
        assert session.client.send("RESTORE s1") == "OK restored=1"
        if session.is_done("REJECTALL s0"):
            assert session.reply == f"OK rejected={1 - rejected}"
            rejected = 1
        if session.is_done("CHOOSEALL s0"):
            assert session.reply == f"OK chosen=0 held={1 - rejected} crowded=0 absent={rejected}"
        if session.is_done("CURVE s0"):
            assert session.reply.endswith(f" total={1 - rejected}")
            session.close_cursor()
        if session.is_done("RESET s0"):
            assert session.reply == f"OK reset={rejected}"
            rejected = 0
        session.is_done("MATCHES deep")


def check_whole_nights(field):
    """A command for a whole night is either done in full, or refused with nothing changed."""
    slip = Session("ann")
    rejections = [f"REJECT crowded {i + 1}" for i in range(FIELD_COUNT)]
    slip.client.send_together([upload("crowded", field[:1] * FIELD_COUNT, radius=15)] + rejections)

    request, sessions = upload("deep", field), []
    while (session := Session(STUDENTS[1 + len(sessions) % 3])).is_done(request):
        sessions.append(session)
    with ThreadPoolExecutor(len(sessions)) as pool:
        list(pool.map(work_on_night, sessions))
    assert sum(session.refusals for session in sessions) > 0

    left = 0 if slip.is_done("RESET s0") else FIELD_COUNT
    for session in sessions:
        assert session.is_done("DISCARD deep")
    assert slip.client.send("RESET s0") == f"OK reset={left}"


class Hoarders:
    """Connections that fill memory with cursors, which unlike uploads leave no room for commits."""

    def __init__(self, field):
        self.sessions, self.cursors = [Session(student) for student in STUDENTS for _ in range(3)], []
        assert all(session.is_done(upload("wide", field[:1], radius=3_000)) for session in self.sessions)

    def fill_memory(self):
        for session in self.sessions * 8:
            if not session.is_done("AMBIGUOUS wide"):
                return
            self.cursors.append((session, session.cursor()))
        raise AssertionError("memory never filled")

    def close_cursors(self):
        assert all(session.is_done(f"CLOSE {cursor}") for session, cursor in self.cursors)


def check_most_rivals(field):
    """Every detection can be decided while cursors fill memory, and committed once they're closed."""
    client, hoarders = Client("ann"), Hoarders(field)
    pairs, references = field[:49_000], field[-3:]
    assert client.fields(upload("rivals", pairs * 2 + references))["ambiguous"] == str(2 * len(pairs))
    hoarders.fill_memory()

    for i in range(0, len(pairs), 1_000):
        batch = range(i, i + 1_000)
        client.send_together([f"CHOOSE rivals {j + 1} s{j}" for j in batch])
        replies = client.replies_to([f"CHOOSE rivals {len(pairs) + j + 1} s{j}" for j in batch])
        assert replies == [f"ERR taken detection {j + 1} already has s{j}" for j in batch]

    assert client.send("COMMIT").startswith("ERR down")
    hoarders.close_cursors()
    assert client.send("COMMIT") == f"OK images=1 readings={len(pairs) + 3} undecided={len(pairs)}"


def check_most_candidates(field):
    """Deciding a detection takes next to no memory, even if the whole catalog is its candidates."""
    client, hoarders = Client("ann"), Hoarders(field)
    assert client.fields(upload("wide", field[:1], radius=648000))["ambiguous"] == "1"

    # Small uploads fill memory further than large ones.
    others = [Session(student) for student in STUDENTS for _ in range(3)]
    assert not all(other.is_done(upload(f"m{i}", field[:5_000])) for other in others for i in range(20))
    hoarders.fill_memory()

    assert client.send("CHOOSEALL s0") == "OK chosen=1 held=0 crowded=0 absent=0"
    assert client.send("REJECTALL s0") == "OK rejected=1"
    assert client.send("RESTORE s0") == "OK restored=1"
    assert client.send("REJECTALL s0") == "OK rejected=1"
    assert client.send("RESET s0") == "OK reset=1"
    client.send_together(["CHOOSE wide 1 s0", "REJECT wide 1"])


def main():
    field = make_field()
    write_catalog("varying.csv", field, magnitudes=[11, 13])
    with running("varying.csv", STET_MEMORY=MEMORY):
        check_whole_nights(field)
    write_catalog("dense.csv", field * 5)
    with running("dense.csv", STET_MEMORY="400M"):
        check_most_candidates(field)
    write_catalog("rivals.csv", field + field[:-3] * 4)
    with running("rivals.csv", STET_MEMORY="400M"):
        check_most_rivals(field)

    write_catalog("field.csv", field)
    with running_afresh("field.csv", STET_MEMORY=MEMORY):
        check_largest_commit(field)
    with running("field.csv", STET_MEMORY=MEMORY):
        committed = check_random_requests(field)
    with running("field.csv", STET_MEMORY=MEMORY):
        saved = [row.split()[3] for row in Client("bo").rows("HISTORY s0")]
        assert sorted(saved) == sorted(["deep"] + committed)


if __name__ == "__main__":
    main()
