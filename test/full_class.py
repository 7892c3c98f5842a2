#!/usr/bin/env python3
"""Checks that a class can commit all that the built server let it upload."""
from harness import CLASS, Client, running_afresh, upload, write_catalog

GRID = [(50 + i % 400 / 250, i // 400 / 250) for i in range(100_000)]


def check_class(catalog, memory, image_size, student_count=None):
    """With no count, the students go on uploading until one is refused."""
    request, clients = upload("night", GRID[:image_size], magnitude=10), []
    with running_afresh(catalog, students=CLASS, STET_MEMORY=memory):
        for student in CLASS[:student_count]:
            client = Client(student)
            reply = client.send(request)
            if not reply.startswith("OK"):
                break
            clients.append(client)

        print(f"{len(clients)} images of {image_size} in {memory}", flush=True)
        if student_count:
            assert len(clients) == student_count, reply
        else:
            assert clients and reply == "ERR down the server is short of memory", reply

        for client in clients:
            reply = client.send("COMMIT")
            assert reply == f"OK images=1 readings={image_size} undecided=0", reply
        assert len(clients[0].rows("HISTORY s0")) == len(clients)
    return len(clients)


def main():
    write_catalog("grid.csv", GRID)
    assert check_class("grid.csv", "256M", 100_000) >= 3
    assert check_class("grid.csv", "512M", 100_000) >= 8
    assert check_class("grid.csv", "1G", 100_000) >= 20
    check_class("grid.csv", "256M", 20_000)

    # Small commits need little room, even where there's little to spare.
    write_catalog("million.csv", GRID + [(100 + i % 1000 / 250, i // 1000 / 250) for i in range(900_000)])
    check_class("million.csv", "512M", 1_000, student_count=30)
    write_catalog("ten.csv", GRID[:10])
    check_class("ten.csv", "64M", 6, student_count=1)


if __name__ == "__main__":
    main()
