#!/usr/bin/env python3
"""Checks that requests are answered, and no work is lost, while the built server's memory is full."""
import random
from concurrent.futures import ThreadPoolExecutor

from harness import FIELD, FIELD_COUNT, STUDENTS, Client, running, running_afresh, upload, write_catalog
from memory_harness import Session, newcomers, upload_until_refused


def take_random_step(session, name, rng):
    """Returns the images that this step committed."""
    size, roll = rng.choice([3, 500, 2_000, 20_000]), rng.random()
    if not session.images or roll < 0.8:
        if session.has_quota_for(size):
            session.try_upload(FIELD[:size], name)
    elif roll < 0.9:
        if session.is_done(f"MATCHES {rng.choice(list(session.images))}"):
            session.close_cursor()
    elif roll < 0.98:
        assert session.is_done(f"CHOOSE {rng.choice(list(session.images))} 1 s0")
    elif session.is_done("COMMIT"):
        committed, session.images = list(session.images), {}
        return committed
    return []


def check_random_requests():
    """These begin with a large image in the histories, and end with a restart."""
    write_catalog("field.csv", FIELD)
    with running_afresh("field.csv", STET_MEMORY="256M"):
        Client("ann").send_together([upload("deep", FIELD), "COMMIT"])

    with running("field.csv", STET_MEMORY="256M"):
        rng, committed = random.Random(1), []
        sessions = [Session(student) for student in STUDENTS for _ in range(8)]
        for step in range(800):
            committed += take_random_step(rng.choice(sessions), f"m{step}", rng)

        assert committed and sum(session.refusals for session in sessions) > 100
        for session in sessions:
            session.check_images()

    with running("field.csv", STET_MEMORY="256M"):
        saved = [row.split()[3] for row in Client("bo").rows("HISTORY s0")]
        assert sorted(saved) == sorted(["deep"] + committed)


def work_on_night(session):
    """Leaves its cursors open, which fills memory further than uploads can."""
    rejected = 0
    for _ in range(4):
        session.is_done("VARYING 1 1")
        assert session.is_done("REJECT deep 2")
        assert session.client.send("RESTORE s1") == "OK restored=1"
        if session.is_done("REJECTALL s0"):
            assert session.reply == f"OK rejected={1 - rejected}"
            rejected = 1
        if session.is_done("CHOOSEALL s0"):
            assert session.reply == f"OK chosen=0 held={1 - rejected} crowded=0 absent={rejected}"
        if session.is_done("CURVE s0"):
            assert session.reply.endswith(f" total={1 - rejected}")
            session.close_cursor()
        if session.is_done("RESET s0"):
            assert session.reply == f"OK reset={rejected}"
            rejected = 0
        session.is_done("MATCHES deep")


def check_whole_nights():
    """A command for a whole night is either done in full, or refused with nothing changed."""
    write_catalog("varying.csv", FIELD, magnitudes=[11, 13])
    with running_afresh("varying.csv", STET_MEMORY="256M"):
        slip = Session("ann")
        rejections = [f"REJECT crowded {i + 1}" for i in range(FIELD_COUNT)]
        slip.client.send_together([upload("crowded", FIELD[:1] * FIELD_COUNT, radius=15)] + rejections)

        *sessions, _refused = upload_until_refused(newcomers(STUDENTS[1:]), FIELD, image="deep")
        with ThreadPoolExecutor(len(sessions)) as pool:
            list(pool.map(work_on_night, sessions))
        assert sum(session.refusals for session in sessions) > 0

        left = 0 if slip.is_done("RESET s0") else FIELD_COUNT
        for session in sessions:
            session.discard("deep")
        assert slip.client.send("RESET s0") == f"OK reset={left}"


class Hoarders:
    """Connections that fill memory with cursors, which unlike uploads leave no room for commits."""

    def __init__(self):
        self.sessions, self.cursors = [Session(student) for student in STUDENTS for _ in range(3)], []
        assert all(session.try_upload(FIELD[:1], "wide", radius=3_000) for session in self.sessions)

    def fill_memory(self):
        for session in self.sessions * 8:
            if not session.is_done("AMBIGUOUS wide"):
                return
            self.cursors.append((session, session.cursor()))
        raise AssertionError("memory never filled")

    def close_cursors(self):
        assert all(session.is_done(f"CLOSE {cursor}") for session, cursor in self.cursors)


def check_most_rivals():
    """Every detection can be decided while cursors fill memory, and committed once they're closed."""
    write_catalog("rivals.csv", FIELD + FIELD[:-3] * 4)
    with running_afresh("rivals.csv", STET_MEMORY="400M"):
        client, hoarders = Client("ann"), Hoarders()
        pairs, references = FIELD[:49_000], FIELD[-3:]
        assert client.fields(upload("rivals", pairs * 2 + references))["ambiguous"] == str(2 * len(pairs))
        hoarders.fill_memory()

        for i in range(0, len(pairs), 1_000):
            batch = range(i, i + 1_000)
            client.send_together([f"CHOOSE rivals {j + 1} s{j}" for j in batch])
            replies = client.replies_to([f"CHOOSE rivals {len(pairs) + j + 1} s{j}" for j in batch])
            assert replies == [f"ERR taken detection {j + 1} already has s{j}" for j in batch]

        assert client.send("COMMIT").startswith("ERR down")
        hoarders.close_cursors()
        assert client.send("COMMIT") == f"OK images=1 readings={len(pairs) + 3} undecided={len(pairs)}"


def check_most_candidates():
    """Deciding a detection takes next to no memory, even if the whole catalog is its candidates."""
    write_catalog("dense.csv", FIELD * 5)
    with running_afresh("dense.csv", STET_MEMORY="400M"):
        client, hoarders = Client("ann"), Hoarders()
        assert client.fields(upload("wide", FIELD[:1], radius=648000))["ambiguous"] == "1"

        # Small uploads fill memory further than large ones.
        others = [Session(student) for student in STUDENTS for _ in range(3)]
        upload_until_refused(([other] for other in others for _ in range(20)), FIELD[:5_000])
        hoarders.fill_memory()

        assert client.send("CHOOSEALL s0") == "OK chosen=1 held=0 crowded=0 absent=0"
        assert client.send("REJECTALL s0") == "OK rejected=1"
        assert client.send("RESTORE s0") == "OK restored=1"
        assert client.send("REJECTALL s0") == "OK rejected=1"
        assert client.send("RESET s0") == "OK reset=1"
        client.send_together(["CHOOSE wide 1 s0", "REJECT wide 1"])


def main():
    check_whole_nights()
    check_most_candidates()
    check_most_rivals()
    check_random_requests()


if __name__ == "__main__":
    main()
