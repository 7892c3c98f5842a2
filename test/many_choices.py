#!/usr/bin/env python3
"""Checks that deciding every detection of the largest sessions takes seconds, and not minutes."""
import random
import time

from harness import FIELD, FIELD_COUNT, Client, running, upload, write_catalog

MAX_SECONDS = 5


def check_quick(what, client, requests, expected):
    start = time.monotonic()
    replies = client.replies_to(requests)
    seconds = time.monotonic() - start
    print(f"{seconds:6.2f} s  {len(requests)} {what}", flush=True)
    assert replies == expected, what
    assert seconds < MAX_SECONDS, what


class Chooser:
    """A connection, and which detection should have each of the stars that it has chosen."""

    def __init__(self):
        self.client, self.holders, self.stars = Client("ann"), {}, {}

    def list(self, listing, image):
        """Returns the image, number and candidates of each detection that's listed."""
        rows = [row.split() for row in self.client.rows(f"{listing} {image}")]
        return [(image, row[0], row[4::3]) for row in rows]

    def predict(self, image, number, star):
        holder = self.holders.get((image, star), number)
        if holder != number:
            return f"ERR taken detection {holder} already has {star}"
        self.holders.pop((image, self.stars.get((image, number))), None)
        self.holders[image, star], self.stars[image, number] = number, star
        return "OK"

    def choose(self, detections, rank):
        """Chooses each one's candidate of that rank, if it has so many. The nearest has rank 0."""
        choices = [(image, number, stars[rank]) for image, number, stars in detections if rank < len(stars)]
        requests = [f"CHOOSE {' '.join(choice)}" for choice in choices]
        check_quick(f"choices of rank {rank}", self.client, requests, [self.predict(*choice) for choice in choices])


def check_galactic_center():
    rng = random.Random(1)
    places = [(f"{rng.uniform(269.45, 270.55):.7f}", f"{rng.uniform(-29.5, -28.5):.7f}") for _ in range(1_000_000)]
    with open("center.csv", "w") as file:
        file.write("id,ra,dec,mag,steady\n")
        file.writelines(f"{4 * 10**18 + i},{ra},{dec},12,yes\n" for i, (ra, dec) in enumerate(places))

    with running("center.csv"):
        chooser = Chooser()
        chooser.client.send_together([upload("deep", places[:FIELD_COUNT])])
        detections = chooser.list("AMBIGUOUS", "deep")
        assert 63_000 < len(detections) < 64_000
        chooser.choose(detections, rank=0)
        chooser.choose(detections, rank=1)


def check_clumps(image_count, star_count, detection_count):
    """Fills a session with clumps, each of which has that many stars and detections at one place."""
    print(f"{image_count} images, in clumps of {star_count} stars and {detection_count} detections")
    clumps = FIELD[: FIELD_COUNT // image_count // detection_count]
    images = [f"m{i}".rjust(64, "-") for i in range(image_count)]
    write_catalog("clumps.csv", clumps * star_count)
    with running("clumps.csv"):
        chooser = Chooser()
        chooser.client.send_together([upload(image, clumps * detection_count) for image in images])
        listing = "MATCHES" if star_count == detection_count == 1 else "AMBIGUOUS"
        detections = [detection for image in images for detection in chooser.list(listing, image)]
        random.Random(1).shuffle(detections)
        for rank in {0, star_count - 1}:
            chooser.choose(detections, rank)
        rejections = [f"REJECT {image} {number}" for image, number, _ in detections]
        check_quick("rejections", chooser.client, rejections, ["OK"] * FIELD_COUNT)


def main():
    for image_count in [1, 1000]:
        for star_count in [1, 5]:
            for detection_count in [1, 2, FIELD_COUNT // image_count]:
                check_clumps(image_count, star_count, detection_count)
    check_galactic_center()


if __name__ == "__main__":
    main()
