#!/usr/bin/env python3
"""Checks that no work is lost when the built server's memory is full."""
from harness import FIELD_COUNT, STUDENTS, Client, make_field, running, upload, write_catalog

MEMORY = "256M"


def check_largest_commit(field):
    """It either goes through, or can be sent again once the others have made room."""
    client = Client("ann")
    assert client.fields(upload("deep", field))["matched"] == str(FIELD_COUNT)

    request, others = upload("crowded", field, radius=15), []
    while (other := Client(STUDENTS[1 + len(others) % 3])).send(request).startswith("OK"):
        others.append(other)
    reply = client.send("COMMIT")
    for other in others:
        assert other.send("DISCARD crowded") == "OK"
    if reply.startswith("ERR down"):
        reply = client.send("COMMIT")
    assert reply == f"OK images=1 readings={FIELD_COUNT} undecided=0", reply


def main():
    field = make_field()
    write_catalog("field.csv", field)
    with running("field.csv", STET_MEMORY=MEMORY):
        check_largest_commit(field)


if __name__ == "__main__":
    main()
