#!/usr/bin/env python3
"""Checks that deciding every detection of the largest sessions takes seconds, and not minutes."""
import random
import time

from harness import FIELD_COUNT, Client, running, upload

MAX_SECONDS = 5


def check_quick(what, client, requests, expected):
    start = time.monotonic()
    replies = client.replies_to(requests)
    seconds = time.monotonic() - start
    print(f"{seconds:6.2f} s  {len(requests)} {what}", flush=True)
    assert replies == expected, what
    assert seconds < MAX_SECONDS, what


class Chooser:
    """A connection, and which detection should have each of the stars that it has chosen."""

    def __init__(self):
        self.client, self.holders, self.stars = Client("ann"), {}, {}

    def ambiguous(self, image):
        """Returns the image, number and candidates of each ambiguous detection."""
        rows = [row.split() for row in self.client.rows(f"AMBIGUOUS {image}")]
        return [(image, row[0], row[4::3]) for row in rows]

    def predict(self, image, number, star):
        holder = self.holders.get((image, star), number)
        if holder != number:
            return f"ERR taken detection {holder} already has {star}"
        self.holders.pop((image, self.stars.get((image, number))), None)
        self.holders[image, star], self.stars[image, number] = number, star
        return "OK"

    def choose(self, detections, rank):
        """Chooses each one's candidate of that rank, if it has so many. The nearest has rank 0."""
        choices = [(image, number, stars[rank]) for image, number, stars in detections if rank < len(stars)]
        requests = [f"CHOOSE {' '.join(choice)}" for choice in choices]
        check_quick(f"choices of rank {rank}", self.client, requests, [self.predict(*choice) for choice in choices])


def check_galactic_center():
    rng = random.Random(1)
    places = [(f"{rng.uniform(269.45, 270.55):.7f}", f"{rng.uniform(-29.5, -28.5):.7f}") for _ in range(1_000_000)]
    with open("center.csv", "w") as file:
        file.write("id,ra,dec,mag,steady\n")
        file.writelines(f"{4 * 10**18 + i},{ra},{dec},12,yes\n" for i, (ra, dec) in enumerate(places))

    with running("center.csv"):
        chooser = Chooser()
        chooser.client.send_together([upload("deep", places[:FIELD_COUNT])])
        detections = chooser.ambiguous("deep")
        assert 63_000 < len(detections) < 64_000
        chooser.choose(detections, rank=0)
        chooser.choose(detections, rank=1)


def main():
    check_galactic_center()


if __name__ == "__main__":
    main()
