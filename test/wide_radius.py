#!/usr/bin/env python3
"""Checks that an upload can't keep the built server busy for minutes, since a scene takes no time."""
from harness import Client, make_field, running, timed, upload, write_catalog


def main():
    field = make_field()
    write_catalog("field.csv", field)
    with running("field.csv"):
        client = Client("ann")
        assert client.fields(upload("good", field[:3]))["matched"] == "3"

        # These circles hold no star, so the quota on candidates doesn't stop them.
        with timed("upload with a wide radius"):
            reply = client.send(upload("wide", [(180, 0)] * 99_000, radius=300_000))
        assert reply == "ERR limit that took too long, so try a smaller radius", reply
        assert client.send("COMMIT") == "OK images=1 readings=3 undecided=0"


if __name__ == "__main__":
    main()
