#!/usr/bin/env python3
"""Runs test/room_to_commit.py's check night after night, as the histories fill the server.

This takes a few minutes. Run it from the project's top, after `stet build`.
"""
import os
import sys
import tempfile

os.environ.setdefault("PROGRAM", os.path.abspath("tmp/main"))
os.environ.setdefault("PORT", "7071")
sys.path.append(os.path.abspath("test"))

from room_to_commit import check_nights


def main():
    with tempfile.TemporaryDirectory() as folder:
        os.chdir(folder)
        for memory, size in [("512M", 50_000), ("256M", 20_000), ("128M", 5_000)]:
            for seed, prefix in enumerate(["", "x" * 20, "x" * 58, "x" * 58]):
                check_nights(seed, memory, prefix, [size] * 8)


if __name__ == "__main__":
    main()
