#!/usr/bin/env python3
"""Measures what each constant in src/costs.stet stands for, and prints it under that name.

This needs Linux, and takes about two minutes. Run it from the project's top, after `stet build`.
It reads the server's resident memory, which is rougher than the server's own count.
"""
import os
import sys
import tempfile
import time
from concurrent.futures import ThreadPoolExecutor

os.environ.setdefault("PROGRAM", os.path.abspath("tmp/main"))
os.environ.setdefault("PORT", "7072")
sys.path.append(os.path.abspath("test"))

from harness import CLASS, FIELD, FIELD_COUNT, running, running_afresh, write_catalog
from memory_harness import SMALLEST_IMAGE, Session, choose_most, padded_names

SESSION_COUNT = 8
IMAGE_COUNT = 1_000
LONG_PREFIX = "x" * 58


def resident(server):
    with open(f"/proc/{server.pid}/status") as status:
        return next(1024 * int(line.split()[1]) for line in status if line.startswith("RssAnon"))


def settled(server):
    """The server takes a while to give back what it has freed."""
    time.sleep(5)
    return resident(server)


def peak_growth(server, work):
    before = highest = settled(server)
    with ThreadPoolExecutor() as pool:
        running_work = pool.submit(work)
        while not running_work.done():
            highest = max(highest, resident(server))
            time.sleep(0.001)
        running_work.result()
    return highest - before


def show(name, size):
    print(f"{name:28}{size:10.2f}", flush=True)


def measure_commits(prefix):
    """Returns the size of a reading's names, and what it takes during a commit and once it's saved."""
    students, image = padded_names(CLASS[10 : 10 + SESSION_COUNT], prefix), f"{prefix}m"
    write_catalog("field.csv", FIELD, prefix=prefix)
    with running_afresh("field.csv", students=students) as server:
        empty, sessions = settled(server), [Session(student) for student in students]
        assert all(session.try_upload(FIELD, image) for session in sessions)
        peak = peak_growth(server, sessions[0].commit) / FIELD_COUNT
        for session in sessions[1:]:
            session.commit()
    with running("field.csv", students=students) as server:
        saved = (settled(server) - empty) / FIELD_COUNT / SESSION_COUNT
    return len(f"{prefix}s50000{students[0]}{image}"), peak, saved


def show_line(kind, short_names, long_names, with_short, with_long):
    """Splits a size into the part that grows with a reading's names, and the rest."""
    per_name_byte = (with_long - with_short) / (long_names - short_names)
    show(f"{kind}_per_reading", with_short - per_name_byte * short_names)
    show(f"{kind}_per_name_byte", per_name_byte)


def measure_copies():
    """Readings that are far apart in large histories have the most to copy. It varies, so try a few."""
    write_catalog("field.csv", FIELD, prefix=LONG_PREFIX)
    with running_afresh("field.csv", students=CLASS) as server:
        for student in CLASS[:SESSION_COUNT]:
            session = Session(student, LONG_PREFIX)
            assert session.try_upload(FIELD)
            session.commit()

        sizes = []
        for places in [FIELD[::100], FIELD[::10]] * 2:
            assert session.try_upload(places)
            sizes.append(peak_growth(server, session.commit) / len(places))
        show("max_copied_per_reading", max(sizes))


def measure_sessions():
    write_catalog("field.csv", FIELD)
    with running_afresh("field.csv", students=CLASS) as server:
        empty, sessions = settled(server), [Session(student) for student in CLASS[:SESSION_COUNT]]
        assert all(session.try_upload(FIELD) for session in sessions)
        show("min_session_per_reading", (settled(server) - empty) / FIELD_COUNT / SESSION_COUNT)
        show("deciding_per_reading", peak_growth(server, lambda: choose_most(sessions[0])) / FIELD_COUNT)


def measure_images():
    """These figures include the three readings that an image needs."""
    write_catalog("field.csv", FIELD)
    with running_afresh("field.csv", students=CLASS) as server:
        empty, sessions = settled(server), [Session(student) for student in CLASS[:SESSION_COUNT]]
        assert all(session.try_upload(FIELD[:SMALLEST_IMAGE]) for session in sessions * IMAGE_COUNT)
        show("peak_per_image", peak_growth(server, sessions[0].commit) / IMAGE_COUNT)
        for session in sessions[1:]:
            session.commit()
    with running("field.csv", students=CLASS) as server:
        show("lasting_per_image", (settled(server) - empty) / IMAGE_COUNT / SESSION_COUNT)


def main():
    with tempfile.TemporaryDirectory() as folder:
        os.chdir(folder)
        names, peaks, saved = zip(measure_commits(""), measure_commits(LONG_PREFIX))
        show_line("saved", *names, *saved)
        show_line("peak", *names, *peaks)
        measure_images()
        measure_sessions()
        measure_copies()


if __name__ == "__main__":
    main()
