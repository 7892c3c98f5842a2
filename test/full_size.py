#!/usr/bin/env python3
"""Runs the built server on a large catalog, with the largest sessions that its quotas allow."""
import math
import random
from concurrent.futures import ThreadPoolExecutor
from datetime import datetime, timedelta, timezone

from harness import FIELD, FIELD_COUNT, STUDENTS, TAKEN, Client, launch, running, timed, upload, write_catalog

STAR_COUNT = 1_000_000
IN_THE_FUTURE = "ERR bad that time is in the future"


def make_stars():
    stars = list(FIELD)
    rng = random.Random(1)
    while len(stars) < STAR_COUNT:
        dec = math.degrees(math.asin(rng.uniform(-1, 1)))
        if abs(dec) > 0.6:
            stars.append((round(rng.uniform(0, 360), 6), round(dec, 6)))
    return stars


def full_scan(stars, center_ra, center_dec, degrees):
    def haversine(angle):
        return math.sin(math.radians(angle) / 2) ** 2

    scale, limit = math.cos(math.radians(center_dec)), haversine(degrees)
    return {
        f"s{i}"
        for i, (ra, dec) in enumerate(stars)
        if haversine(dec - center_dec) + scale * math.cos(math.radians(dec)) * haversine(ra - center_ra) <= limit
    }


def check_searches(client, stars):
    for ra, dec, degrees in [(0, 90, 3), (200, -89, 2), (359.9, 0.1, 0.9)]:
        found = [row.split()[0] for row in client.rows(f"CONE {ra} {dec} {degrees * 3600}")]
        assert len(found) > 100 and sorted(found) == sorted(full_scan(stars, ra, dec, degrees))
    with timed("search and fetch the whole sky"):
        assert len(client.rows("CONE 0 0 648000")) == STAR_COUNT


def minutes_ahead(minutes):
    return (datetime.now(timezone.utc) + timedelta(minutes=minutes)).isoformat()


def check_future_times(client):
    """The only quota that comes before this refusal is the one on the upload's own size."""
    assert client.send(upload("over", FIELD + FIELD[:1], taken=minutes_ahead(15))).startswith("ERR limit")
    assert client.send(upload("wide", FIELD, radius=648000, taken=minutes_ahead(15))) == IN_THE_FUTURE
    assert client.fields(upload("full", FIELD, taken=minutes_ahead(9)))["matched"] == str(FIELD_COUNT)
    assert client.send(upload("extra", FIELD[:1], taken=minutes_ahead(15))) == IN_THE_FUTURE
    assert client.send("DISCARD full") == "OK"


def check_largest_image(client):
    assert client.send(upload("over", FIELD + FIELD[:1])).startswith("ERR limit")
    assert client.send(upload("wide", FIELD, radius=648000)).startswith("ERR limit")

    # At this radius, nearly every detection has five candidates.
    with timed("upload and list the most candidates"):
        assert client.fields(upload("crowded", FIELD, radius=15))["ambiguous"] == str(FIELD_COUNT)
        assert len(client.rows("AMBIGUOUS crowded")) == FIELD_COUNT
    with timed("choose 100 times"):
        assert all(client.send(f"CHOOSE crowded {i + 1} s{i}") == "OK" for i in range(100))

    # A full session uses up none of another student's quotas.
    assert Client("bo").fields(upload("crowded", FIELD, radius=15))["ambiguous"] == str(FIELD_COUNT)
    assert client.send("DISCARD crowded") == "OK"

    with timed("upload and list the most detections"):
        assert client.fields(upload("deep", FIELD))["offset"] == "1.500"
        assert len(client.rows("MATCHES deep")) == FIELD_COUNT
        assert client.rows("CHANGED deep") == []
    with timed("commit the most detections"):
        assert client.send("COMMIT") == f"OK images=1 readings={FIELD_COUNT} undecided=0"


def commit_most_images(student):
    client = Client(student)
    for i in range(1000):
        assert client.fields(upload(f"frame-{i}", FIELD[:100]))["matched"] == "100"
    assert len(client.rows("IMAGES")) == 1000
    assert client.send("COMMIT") == "OK images=1000 readings=100000 undecided=0"


def main():
    stars = make_stars()
    write_catalog("sky.csv", stars)
    write_catalog("field.csv", FIELD)
    write_catalog("bad.csv", [(0, 91)])
    assert launch("bad.csv").wait(30) == 2

    with running("sky.csv"):
        assert launch("field.csv", port=0).wait(30) == 3  # The data is in use.
        check_searches(Client("ann"), stars)
        check_future_times(Client("ann"))
        check_largest_image(Client("ann"))
        with timed("three students each commit the most images"), ThreadPoolExecutor() as pool:
            list(pool.map(commit_most_images, STUDENTS[1:]))

    # The server was killed, and comes back with a catalog that has none of the stars.
    write_catalog("empty.csv", [])
    with running("empty.csv") as server:
        client = Client("bo")
        assert client.rows(f"HISTORY s{FIELD_COUNT - 1}") == [f"{TAKEN} 12.000 ann deep matched"]
        assert len(client.rows("HISTORY s0")) == 3001
        server.terminate()
        assert server.wait(30) == 0


if __name__ == "__main__":
    main()
