#!/usr/bin/env python3
"""Checks that an upload can't keep the built server busy for minutes, since a scene takes no time."""
from concurrent.futures import ThreadPoolExecutor

from harness import Client, running, timed, upload, write_catalog

# A search spends its time on bands and on stars. These circles hold no star, so the quota on
# candidates doesn't stop them.
COSTLY_CIRCLES = [
    ((270, 0), 300_000),  # nearly every band
    ((270, 0), 3_600),  # every star, since the index can't tell a place from its mirror image
]


def upload_costly(number, field):
    client = Client("ann")
    assert client.fields(upload(f"good-{number}", field[:3]))["matched"] == "3"
    center, radius = COSTLY_CIRCLES[number]
    reply = client.send(upload("wide", [center] * 99_000, radius))
    assert reply == "ERR limit that took too long, so try a smaller radius", reply
    assert client.send("COMMIT") == "OK images=1 readings=3 undecided=0"


def main():
    field = [(89.5 + i % 1000 / 1000, i // 1000 / 1000 - 0.5) for i in range(1_000_000)]
    write_catalog("field.csv", field)
    with running("field.csv"), timed("the costly uploads"), ThreadPoolExecutor() as pool:
        costly = pool.map(lambda number: upload_costly(number, field), range(len(COSTLY_CIRCLES)))
        assert Client("bo").fields(upload("largest", field[:100_000]))["matched"] == "100000"
        list(costly)


if __name__ == "__main__":
    main()
