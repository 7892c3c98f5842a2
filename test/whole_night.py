#!/usr/bin/env python3
"""Checks that on the largest sessions, no command for a whole night takes longer than the uploads did."""
import random
import time

from harness import FIELD, FIELD_COUNT, Client, running, upload, write_catalog

REJECT_EACH = [f"REJECT m0 {i + 1}" for i in range(FIELD_COUNT)]


class Night:
    def __init__(self, images, radius=2):
        self.client = Client("ann")
        requests = [upload(f"m{i}", places, radius) for i, places in enumerate(images)]
        start = time.monotonic()
        self.client.send_together(requests)
        self.upload_seconds = time.monotonic() - start

    def check(self, request, reply, setup=()):
        """This takes the best of three tries, since other scripts are running too."""
        tries = []
        for _ in range(3):
            self.client.send_together(setup)
            start = time.monotonic()
            fields = self.client.fields(request)
            tries.append(time.monotonic() - start)
            if "cursor" in fields:
                assert self.client.send(f"CLOSE {fields.pop('cursor')}") == "OK"
            assert " ".join(f"{name}={count}" for name, count in fields.items()) == reply, (request, fields)
        print(f"{min(tries):6.3f} s of {self.upload_seconds:.3f} s  {request}", flush=True)
        assert min(tries) <= self.upload_seconds, request


def check_most_stars():
    night = Night([FIELD])
    night.check("CURVE s0", "total=1")
    night.check("VARYING 1 1", f"total={FIELD_COUNT}")
    rows = [f"s{i} {11 + i % 2 * 2}.000 1 1 12.000 12.000 12.000" for i in range(FIELD_COUNT)]
    assert night.client.rows("VARYING 1 1") == sorted(rows)
    night.check("CHOOSEALL s0", "chosen=0 held=1 crowded=0 absent=0")
    night.check("REJECTALL s0", "rejected=1", setup=["RESET s0"])
    night.check("RESET s0", "reset=1", setup=["REJECTALL s0"])
    night.check("RESTORE s0", "restored=1", setup=REJECT_EACH)


def check_most_images(stars):
    night = Night([stars[:100]] * 1000)
    night.check("CURVE s99", "total=1000")
    night.check("VARYING 1 1000", "total=100")
    night.check("CHOOSEALL s99", "chosen=0 held=1000 crowded=0 absent=0")
    night.check("REJECTALL s99", "rejected=1000", setup=["RESET s99"])
    night.check("RESET s99", "reset=1000", setup=["REJECTALL s99"])
    night.check("RESTORE s99", "restored=1000", setup=["REJECTALL s99"])


def check_most_candidates(stars):
    """At this radius, each detection has five candidates."""
    star = f"s{stars.index((0, 0))}"
    night = Night([[(0.1, 0.1)] * 99 + [(0, 0)]] * 1000, radius=15)
    night.check(f"CHOOSEALL {star} 1", "chosen=1000 held=0 crowded=0 absent=0", setup=[f"RESET {star}"])
    night.check(f"CURVE {star}", "total=1000")
    night.check("VARYING", "total=0")
    night.check(f"RESTORE {star}", "restored=1000", setup=[f"REJECTALL {star}"])

    night = Night([[(0, 0)] * FIELD_COUNT], radius=15)
    night.check(f"CHOOSEALL s{stars.index((0, 0.004))} 1", "chosen=0 held=0 crowded=0 absent=1")
    night.check(f"RESET {star}", f"reset={FIELD_COUNT}", setup=REJECT_EACH)


def check_quickest_upload():
    """With one star in the catalog, there's hardly any searching to do."""
    night = Night([[(0, 0)] * FIELD_COUNT])
    night.check("CHOOSEALL s0 0", "chosen=0 held=0 crowded=0 absent=1")
    night.check("RESET s0", f"reset={FIELD_COUNT}", setup=REJECT_EACH)
    night.client.send_together([f"CHOOSE m0 {FIELD_COUNT} s0"] + REJECT_EACH)
    night.check("RESTORE s0", "restored=1", setup=["REJECTALL s0"])


def main():
    # The ids are in no order on the sky, and every reading is 1 magnitude from the catalog's.
    stars = random.Random(1).sample(FIELD, FIELD_COUNT)
    write_catalog("field.csv", stars, magnitudes=[11, 13])
    with running("field.csv"):
        check_most_stars()
        check_most_images(stars)
        check_most_candidates(stars)

    write_catalog("one.csv", [(0, 0.0001)])
    with running("one.csv"):
        check_quickest_upload()


if __name__ == "__main__":
    main()
