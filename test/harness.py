"""Helpers for the scripts that run the built server.

The test runner sets PROGRAM and PORT, and starts each script in an empty folder.
"""
import contextlib
import functools
import os
import shutil
import socket
import subprocess
import time

PORT = int(os.environ["PORT"])
STUDENTS = ["ann", "bo", "cy", "di"]
CLASS = [f"student-{i}" for i in range(50)]
TAKEN = "2027-01-06T22:15:00.000Z"

# A place for each detection of the largest session, in a grid that straddles the wrap in RA.
FIELD_COUNT = 100_000
FIELD = [((i % 400 - 200) / 250 % 360, (i // 400 - 125) / 250) for i in range(FIELD_COUNT)]


def token(student):
    return f"{student}-0123456789abcdef"


def write_catalog(path, stars, magnitudes=(12,), prefix=""):
    """The stars take the magnitudes in turn."""
    with open(path, "w") as file:
        file.write("id,ra,dec,mag,steady\n")
        for i, (ra, dec) in enumerate(stars):
            file.write(f"{prefix}s{i},{ra},{dec},{magnitudes[i % len(magnitudes)]},yes\n")


@contextlib.contextmanager
def timed(what):
    start = time.monotonic()
    yield
    print(f"{time.monotonic() - start:6.2f} s  {what}", flush=True)


def launch(catalog, port=PORT, students=STUDENTS, **settings):
    tokens = ",".join(f"{student}:{token(student)}" for student in students)
    command = [os.environ["PROGRAM"], "--listen", f"127.0.0.1:{port}", "--catalog", catalog]
    environment = {**os.environ, "TOKENS": tokens, **settings}
    return subprocess.Popen(command, env=environment, stdout=subprocess.PIPE, text=True)


@contextlib.contextmanager
def running(catalog, **settings):
    """Kills the server afterward, if it's still running."""
    server = launch(catalog, **settings)
    try:
        with timed("start"):
            assert server.stdout.readline().startswith("listening on")
        yield server
    finally:
        server.kill()
        server.wait()


def running_afresh(catalog, **settings):
    """Like `running`, but with no saved data."""
    shutil.rmtree("data", ignore_errors=True)
    return running(catalog, **settings)


class Client:
    def __init__(self, student):
        self.socket = socket.create_connection(("127.0.0.1", PORT), timeout=120)
        self.replies = self.socket.makefile()
        reply = self.send(f"LOGIN {token(student)}")
        assert reply == f"OK {student}", reply

    def send(self, request):
        self.socket.sendall(f"{request}\n".encode())
        return self.replies.readline().rstrip("\n")

    def replies_to(self, requests):
        """Sends them all before reading any reply."""
        self.socket.sendall("".join(f"{request}\n" for request in requests).encode())
        return [self.replies.readline().rstrip("\n") for _ in requests]

    def send_together(self, requests):
        """Each has to be accepted."""
        for reply in self.replies_to(requests):
            assert reply.startswith("OK"), reply

    def fields(self, request):
        reply = self.send(request)
        assert reply.startswith("OK "), reply
        return dict(word.split("=") for word in reply.split()[1:])

    def rows(self, request):
        cursor, rows = self.fields(request)["cursor"], []
        while True:
            page = self.fields(f"FETCH {cursor} 10000")
            rows += [self.replies.readline().rstrip("\n") for _ in range(int(page["rows"]))]
            if page["left"] == "0":
                return rows


@functools.lru_cache(maxsize=1)  # Writing a large image takes about as long as uploading it.
def detection_lines(places):
    return "".join(f"{ra} {dec} 10.5\n" for ra, dec in places)


def upload(image, places, radius=2, taken=TAKEN):
    return f"UPLOAD {image} {taken} {radius}\n{detection_lines(tuple(places))}END"
