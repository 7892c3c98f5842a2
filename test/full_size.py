#!/usr/bin/env python3
"""Runs the built server on a large catalog, with the largest sessions that its quotas allow."""
import math
import random
from concurrent.futures import ThreadPoolExecutor
from datetime import datetime, timedelta, timezone

from harness import FIELD_COUNT, STUDENTS, TAKEN, Client, launch, make_field, running, timed, upload, write_catalog

STAR_COUNT = 1_000_000
IN_THE_FUTURE = "ERR bad that time is in the future"


def make_stars():
    stars = make_field()
    rng = random.Random(1)
    while len(stars) < STAR_COUNT:
        dec = math.degrees(math.asin(rng.uniform(-1, 1)))
        if abs(dec) > 0.6:
            stars.append((round(rng.uniform(0, 360), 6), round(dec, 6)))
    return stars


def full_scan(stars, center_ra, center_dec, degrees):
    def haversine(angle):
        return math.sin(math.radians(angle) / 2) ** 2

    scale, limit = math.cos(math.radians(center_dec)), haversine(degrees)
    return {
        f"s{i}"
        for i, (ra, dec) in enumerate(stars)
        if haversine(dec - center_dec) + scale * math.cos(math.radians(dec)) * haversine(ra - center_ra) <= limit
    }


def check_searches(client, stars):
    for ra, dec, degrees in [(0, 90, 3), (200, -89, 2), (359.9, 0.1, 0.9)]:
        found = [row.split()[0] for row in client.rows(f"CONE {ra} {dec} {degrees * 3600}")]
        assert len(found) > 100 and sorted(found) == sorted(full_scan(stars, ra, dec, degrees))
    with timed("search and fetch the whole sky"):
        assert len(client.rows("CONE 0 0 648000")) == STAR_COUNT


def minutes_ahead(minutes):
    return (datetime.now(timezone.utc) + timedelta(minutes=minutes)).isoformat()


def check_future_times(client, field):
    """The only quota that comes before this refusal is the one on the upload's own size."""
    assert client.send(upload("over", field + field[:1], taken=minutes_ahead(15))).startswith("ERR limit")
    assert client.send(upload("wide", field, radius=648000, taken=minutes_ahead(15))) == IN_THE_FUTURE
    assert client.fields(upload("full", field, taken=minutes_ahead(9)))["matched"] == str(FIELD_COUNT)
    assert client.send(upload("extra", field[:1], taken=minutes_ahead(15))) == IN_THE_FUTURE
    assert client.send("DISCARD full") == "OK"


def check_largest_image(client, field):
    assert client.send(upload("over", field + field[:1])).startswith("ERR limit")
    assert client.send(upload("wide", field, radius=648000)).startswith("ERR limit")

    # At this radius, nearly every detection has five candidates.
    with timed("upload and list the most candidates"):
        assert client.fields(upload("crowded", field, radius=15))["ambiguous"] == str(FIELD_COUNT)
        assert len(client.rows("AMBIGUOUS crowded")) == FIELD_COUNT
    with timed("choose 100 times"):
        assert all(client.send(f"CHOOSE crowded {i + 1} s{i}") == "OK" for i in range(100))

    # A full session uses up none of another student's quotas.
    assert Client("bo").fields(upload("crowded", field, radius=15))["ambiguous"] == str(FIELD_COUNT)
    assert client.send("DISCARD crowded") == "OK"

    with timed("upload and list the most detections"):
        assert client.fields(upload("deep", field))["offset"] == "1.500"
        assert len(client.rows("MATCHES deep")) == FIELD_COUNT
        assert client.rows("CHANGED deep") == []
    with timed("commit the most detections"):
        assert client.send("COMMIT") == f"OK images=1 readings={FIELD_COUNT} undecided=0"


def commit_most_images(student, field):
    client = Client(student)
    for i in range(1000):
        assert client.fields(upload(f"frame-{i}", field[:100]))["matched"] == "100"
    assert len(client.rows("IMAGES")) == 1000
    assert client.send("COMMIT") == "OK images=1000 readings=100000 undecided=0"


def check_short_of_memory(field):
    """An upload that doesn't fit is refused, and no session is lost."""
    request = upload("crowded", field, radius=15)
    clients, replies = [], []
    while not replies or replies[-1].startswith("OK"):
        clients.append(Client(STUDENTS[len(clients) % len(STUDENTS)]))
        replies.append(clients[-1].send(request))
    assert len(replies) > 1 and replies[-1] == "ERR down the server is short of memory", replies
    assert [len(client.rows("IMAGES")) for client in clients] == [1] * (len(clients) - 1) + [0]


def main():
    stars = make_stars()
    field = stars[:FIELD_COUNT]
    write_catalog("sky.csv", stars)
    write_catalog("field.csv", field)
    write_catalog("bad.csv", [(0, 91)])
    assert launch("bad.csv").wait(30) == 2

    with running("field.csv", STET_MEMORY="256M"):
        check_short_of_memory(field)

    with running("sky.csv"):
        assert launch("field.csv", port=0).wait(30) == 3  # The data is in use.
        check_searches(Client("ann"), stars)
        check_future_times(Client("ann"), field)
        check_largest_image(Client("ann"), field)
        with timed("three students each commit the most images"), ThreadPoolExecutor() as pool:
            list(pool.map(lambda student: commit_most_images(student, field), STUDENTS[1:]))

    # The server was killed, and comes back with a catalog that has none of the stars.
    write_catalog("empty.csv", [])
    with running("empty.csv") as server:
        client = Client("bo")
        assert client.rows(f"HISTORY s{FIELD_COUNT - 1}") == [f"{TAKEN} 12.000 ann deep matched"]
        assert len(client.rows("HISTORY s0")) == 3001
        server.terminate()
        assert server.wait(30) == 0


if __name__ == "__main__":
    main()
