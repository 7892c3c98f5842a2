#!/usr/bin/env python3
"""Checks that a last line with no newline is ignored. A scene can't close just its sending side."""
import socket

from harness import Client, running

CATALOG = "id,ra,dec,mag,steady\nref-1,359.99,10,10.0,yes\nref-2,0.01,10,11.0,yes\nref-3,0,10.02,12.0,yes\n"


def main():
    with open("references.csv", "w") as file:
        file.write(CATALOG)

    with running("references.csv"):
        ann = Client("ann")
        assert ann.fields("UPLOAD m1 2027-01-06T22:15:00Z\n359.99 10 8\n0.01 10 9\n0 10.02 10\nEND")["offset"] == "2.000"
        ann.socket.sendall(b"COMMIT")
        ann.socket.shutdown(socket.SHUT_WR)
        assert ann.replies.read() == ""
        assert Client("bo").rows("HISTORY ref-1") == []


if __name__ == "__main__":
    main()
