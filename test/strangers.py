#!/usr/bin/env python3
"""Fills the built server with connections that have no token, and checks that students get in."""
import contextlib
import resource
import socket
import time

from harness import PORT, Client, running, write_catalog

MAX_FILES = 128  # This leaves the server room for fewer connections than there are strangers.
STRANGER_COUNT = 100


def main():
    resource.setrlimit(resource.RLIMIT_NOFILE, (MAX_FILES, MAX_FILES))
    write_catalog("one.csv", [(0, 0)])
    with running("one.csv"):
        early = Client("ann")
        strangers = []
        for _ in range(STRANGER_COUNT):
            with contextlib.suppress(ConnectionError):  # The server may turn a stranger away.
                strangers.append(socket.create_connection(("127.0.0.1", PORT)))
                strangers[-1].sendall(b"\n")
            time.sleep(0.005)

        for client in [Client("bo"), early]:
            assert client.send("STAR s0") == "OK s0 0 0 12.000 steady"


if __name__ == "__main__":
    main()
