#!/usr/bin/env python3
"""Checks how many uploads fit in the built server's memory, and that the next is refused harmlessly."""
from harness import CLASS, FIELD, STUDENTS, running_afresh, write_catalog
from memory_harness import Session, newcomers, upload_until_refused


def commit_all(sessions):
    for session in sessions:
        session.commit()
    assert len(sessions[0].client.rows("HISTORY s0")) == len(sessions)


def check_capacity(memory, image_size, at_least):
    with running_afresh("field.csv", students=CLASS, STET_MEMORY=memory):
        *accepted, _refused = upload_until_refused(newcomers(CLASS), FIELD[:image_size], image="night")
        print(f"{len(accepted)} images of {image_size} in {memory}", flush=True)
        assert at_least <= len(accepted) < len(CLASS)
        commit_all(accepted)


def check_small_class(stars, memory, image_size, student_count):
    """Small commits need little room, even where there's little to spare."""
    write_catalog("small_class.csv", stars)
    with running_afresh("small_class.csv", students=CLASS, STET_MEMORY=memory):
        sessions = [Session(student) for student in CLASS[:student_count]]
        assert all(session.try_upload(FIELD[:image_size], "night") for session in sessions)
        commit_all(sessions)


def check_refusal_loses_nothing():
    """At this radius, the sessions have nearly the most candidates too."""
    with running_afresh("field.csv", STET_MEMORY="256M"):
        sessions = upload_until_refused(newcomers(STUDENTS), FIELD, image="crowded", radius=15)
        assert len(sessions) > 1
        for session in sessions:
            session.check_images()


def main():
    write_catalog("field.csv", FIELD)
    check_capacity("256M", 100_000, at_least=3)
    check_capacity("512M", 100_000, at_least=8)
    check_capacity("1G", 100_000, at_least=20)
    check_capacity("256M", 20_000, at_least=1)
    check_refusal_loses_nothing()

    unobserved = [(100 + i % 1000 / 250, i // 1000 / 250) for i in range(900_000)]
    check_small_class(FIELD + unobserved, "512M", 1_000, student_count=30)
    check_small_class(FIELD[:10], "64M", 6, student_count=1)


if __name__ == "__main__":
    main()
