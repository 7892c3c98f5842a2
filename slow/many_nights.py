#!/usr/bin/env python3
"""Checks night after night that there's room to commit, as the histories fill the server.

This takes a few minutes. Run it from the project's top, after `stet build`.
"""
import os
import sys
import tempfile

os.environ.setdefault("PROGRAM", os.path.abspath("tmp/main"))
os.environ.setdefault("PORT", "7071")
sys.path.append(os.path.abspath("test"))

from harness import CLASS, FIELD, FIELD_COUNT, running_afresh, write_catalog
from memory_harness import SMALLEST_IMAGE, Session, check_nights, padded_names


def check_lone_sessions(memory, prefix):
    """Each student commits before the next uploads, which lets the histories grow the largest."""
    names, size = padded_names(CLASS, prefix), FIELD_COUNT
    write_catalog("field.csv", FIELD, prefix=prefix)
    with running_afresh("field.csv", students=names, STET_MEMORY=memory):
        for name in names:
            session = Session(name, prefix)
            while size >= SMALLEST_IMAGE and not session.try_upload(FIELD[:size]):
                size //= 2
            if session.images:
                session.commit()
        assert size < FIELD_COUNT


def main():
    with tempfile.TemporaryDirectory() as folder:
        os.chdir(folder)
        for memory, size in [("512M", 50_000), ("256M", 20_000), ("128M", 5_000)]:
            for seed, prefix in enumerate(["", "x" * 20, "x" * 58, "x" * 58]):
                check_nights(seed, memory, prefix, [size] * 8)
        for memory, prefix in [("256M", ""), ("512M", "x" * 20), ("1G", "x" * 58)]:
            check_lone_sessions(memory, prefix)


if __name__ == "__main__":
    main()
