#!/usr/bin/env python3
"""Fills the built server with all sorts of uploads, and checks that each can then be committed."""
import itertools
import random
from concurrent.futures import ThreadPoolExecutor

from harness import CLASS, FIELD_COUNT, Client, make_field, running_afresh, upload, write_catalog

FIELD = make_field()
image_numbers = itertools.count()


class Student:
    def __init__(self, name, prefix=""):
        self.client, self.prefix, self.images = Client(name), prefix, {}

    def detection_count(self):
        return sum(self.images.values())

    def try_upload(self, size):
        image = f"{self.prefix}m{next(image_numbers)}"
        reply = self.client.send(upload(image, FIELD[:size]))
        if reply == "ERR down the server is short of memory":
            return False
        assert reply.startswith("OK"), reply
        self.images[image] = size
        return True

    def choose_most(self):
        """Each of these matches is clear, so this only moves the session about in memory."""
        self.client.send_together(
            [f"CHOOSE {image} {i + 1} {self.prefix}s{i}" for image, size in self.images.items() for i in range(size) if i % 10]
        )

    def commit(self):
        reply = self.client.send("COMMIT")
        assert reply == f"OK images={len(self.images)} readings={self.detection_count()} undecided=0", reply
        self.images = {}


def fill(students, size, rng):
    """Uploads ever smaller images, a few at a time, until the smallest that can be committed is refused."""
    with ThreadPoolExecutor() as pool:
        while size >= 3:
            ready = [student for student in students if student.detection_count() + size <= FIELD_COUNT]

            # NOTES.md lets a large upload lose its connection, if others fill memory while it's being read.
            uploaders = rng.sample(ready, rng.randint(1, 3) if size <= 5_000 else 1)
            if not all(list(pool.map(lambda student: student.try_upload(size), uploaders))):
                size //= 2


def check_nights(seed, memory, prefix, largest_sizes):
    """Each night has its own largest image, and begins with the histories of those before it."""
    rng, names = random.Random(seed), [(prefix + name)[-64:] for name in CLASS[:20]]
    write_catalog("field.csv", FIELD, prefix=prefix)
    with running_afresh("field.csv", students=names, STET_MEMORY=memory):
        students = [Student(name, prefix) for name in names]
        for night, size in enumerate(largest_sizes):
            fill(students, size, rng)
            waiting = [student for student in students if student.images]
            print(f"{sum(student.detection_count() for student in waiting)} detections in {memory}", flush=True)
            if not waiting:
                assert night >= 2  # The histories have filled the server.
                break

            if night == 1:
                for student in waiting:
                    student.choose_most()

            # The largest commit has the least room if it goes first, unless the histories outgrow
            # the sessions that they replace.
            waiting.sort(key=Student.detection_count)
            largest = waiting.pop()
            rng.shuffle(waiting)
            for student in rng.choice([[largest] + waiting, waiting + [largest]]):
                student.commit()


def check_room_comes_back():
    """This many uploads only fit if none goes on holding room once it's refused or gone."""
    write_catalog("field.csv", FIELD[:20_000])
    with running_afresh("field.csv", STET_MEMORY="64M"):
        student = Student("ann", "x" * 58)
        for _ in range(20):
            assert not student.try_upload(FIELD_COUNT)
            assert student.try_upload(20_000)
            image, _ = student.images.popitem()
            assert student.client.send(f"DISCARD {image}") == "OK"

        for ending in ["QUIT", "x" * 2_000] * 20:
            leaver = Student("bo", "x" * 58)
            assert leaver.try_upload(20_000)
            assert leaver.client.send(ending).startswith("BYE")
            assert leaver.client.replies.read() == ""

        # Only three of these match a star, so the histories stay small.
        for i in range(20):
            student.client.send_together([upload(f"m{i}", FIELD[:3] + FIELD[-20_000:]), "COMMIT"])


def main():
    check_room_comes_back()
    for seed, (memory, prefix) in enumerate(itertools.product(["128M", "256M"], ["", "x" * 58])):
        check_nights(seed, memory, prefix, [100_000, 1_000, 20_000])


if __name__ == "__main__":
    main()
