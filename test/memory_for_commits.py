#!/usr/bin/env python3
"""Checks that the built server keeps room to commit all that it accepts, and gives that room back."""
import itertools

from harness import FIELD, STUDENTS, TAKEN, Client, running, running_afresh, upload, write_catalog
from memory_harness import Session, check_nights, newcomers, upload_until_refused


def check_largest_commit():
    """It goes through at once and is kept, though the others have uploaded all that they can."""
    write_catalog("field.csv", FIELD)
    with running_afresh("field.csv", STET_MEMORY="256M"):
        session = Session("ann")
        assert session.try_upload(FIELD, "deep")
        *others, _refused = upload_until_refused(newcomers(STUDENTS[1:]), FIELD, image="crowded", radius=15)
        session.commit()
        for other in others:
            other.discard("crowded")

    with running("field.csv", STET_MEMORY="256M"):
        assert Client("bo").rows("HISTORY s0") == [f"{TAKEN} 12.000 ann deep matched"]


def check_room_comes_back():
    """This many uploads only fit if none goes on holding room once it's refused or gone."""
    write_catalog("field.csv", FIELD[:20_000])
    with running_afresh("field.csv", STET_MEMORY="64M"):
        session = Session("ann", "x" * 58)
        for _ in range(20):
            assert not session.try_upload(FIELD)
            assert session.try_upload(FIELD[:20_000])
            [image] = session.images
            session.discard(image)

        for ending in ["QUIT", "x" * 2_000] * 20:
            leaver = Session("bo", "x" * 58)
            assert leaver.try_upload(FIELD[:20_000])
            assert leaver.client.send(ending).startswith("BYE")
            assert leaver.client.replies.read() == ""

        # Only three of these match a star, so the histories stay small.
        for i in range(20):
            session.client.send_together([upload(f"m{i}", FIELD[:3] + FIELD[-20_000:]), "COMMIT"])


def main():
    check_largest_commit()
    check_room_comes_back()
    for seed, (memory, prefix) in enumerate(itertools.product(["128M", "256M"], ["", "x" * 58])):
        check_nights(seed, memory, prefix, [100_000, 1_000, 20_000])


if __name__ == "__main__":
    main()
