#!/usr/bin/env python3
"""Checks that no work is lost when the built server's memory is full."""
import random

from harness import FIELD_COUNT, STUDENTS, Client, make_field, running, upload, write_catalog

MEMORY = "256M"


def check_largest_commit(field):
    """It either goes through, or can be sent again once the others have made room."""
    client = Client("ann")
    assert client.fields(upload("deep", field))["matched"] == str(FIELD_COUNT)

    request, others = upload("crowded", field, radius=15), []
    while (other := Client(STUDENTS[1 + len(others) % 3])).send(request).startswith("OK"):
        others.append(other)
    reply = client.send("COMMIT")
    for other in others:
        assert other.send("DISCARD crowded") == "OK"
    if reply.startswith("ERR down"):
        reply = client.send("COMMIT")
    assert reply == f"OK images=1 readings={FIELD_COUNT} undecided=0", reply


class Session:
    """A connection, and the size of each image that the server should be holding for it."""

    def __init__(self, student):
        self.client, self.images, self.refusals = Client(student), {}, 0

    def is_done(self, request):
        """Every request has to get a reply, and only a lack of memory may refuse it."""
        self.reply = self.client.send(request)
        assert self.reply.startswith(("OK", "ERR down")), self.reply
        self.refusals += self.reply.startswith("ERR")
        return self.reply.startswith("OK")

    def take_step(self, name, field, rng):
        """Returns the images that this step committed."""
        size, roll = rng.choice([3, 500, 2_000, 20_000]), rng.random()
        if not self.images or roll < 0.8:
            has_room = sum(self.images.values()) + size <= FIELD_COUNT
            if has_room and self.is_done(upload(name, field[:size])):
                self.images[name] = size
        elif roll < 0.9:
            if self.is_done(f"MATCHES {rng.choice(list(self.images))}"):
                assert self.is_done(f"CLOSE {self.reply.split()[1].removeprefix('cursor=')}")
        elif roll < 0.98:
            assert self.is_done(f"CHOOSE {rng.choice(list(self.images))} 1 s0")
        elif self.is_done("COMMIT"):
            committed, self.images = list(self.images), {}
            return committed
        return []


def check_random_requests(field):
    """Returns the images that were committed."""
    rng, committed = random.Random(1), []
    sessions = [Session(student) for student in STUDENTS for _ in range(8)]
    for step in range(800):
        committed += rng.choice(sessions).take_step(f"m{step}", field, rng)

    assert committed and sum(session.refusals for session in sessions) > 100
    for session in sessions:
        assert [row.split()[0] for row in session.client.rows("IMAGES")] == [f"image={name}" for name in session.images]
    return committed


def main():
    field = make_field()
    write_catalog("field.csv", field)
    with running("field.csv", STET_MEMORY=MEMORY):
        check_largest_commit(field)
    with running("field.csv", STET_MEMORY=MEMORY):
        committed = check_random_requests(field)
    with running("field.csv", STET_MEMORY=MEMORY):
        saved = [row.split()[3] for row in Client("bo").rows("HISTORY s0")]
        assert sorted(saved) == sorted(["deep"] + committed)


if __name__ == "__main__":
    main()
