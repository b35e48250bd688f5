"""Starts the built server, and talks to it as README.md says to."""
import contextlib
import os
import resource
import socket
import subprocess

PORT = int(os.environ["PORT"])
OPEN_FILES = 1024  # This is a common limit, and decides how many connections the server takes.


def token(name):
    return f"{name}-0123456789abcdef"


@contextlib.contextmanager
def server(names, marks):
    with open("club.page", "w") as page:
        page.writelines("%s %d %d %d\n" % mark for mark in marks)

    process = subprocess.Popen(
        [os.environ["PROGRAM"], "--listen", f"127.0.0.1:{PORT}", "--page", "club.page"],
        env=dict(os.environ, DATA="data", TOKENS=",".join(f"{n}:{token(n)}" for n in names)),
        stdout=subprocess.PIPE,
        preexec_fn=lambda: resource.setrlimit(resource.RLIMIT_NOFILE, (OPEN_FILES, OPEN_FILES)),
    )
    try:
        assert process.stdout.readline().startswith(b"listening on")
        yield process
    finally:
        process.kill()
        process.wait()


class Client:
    """A connection and its mirror. Each stretch is a dict of the words that it was sent."""

    def __init__(self, name):
        self.socket = socket.create_connection(("127.0.0.1", PORT), timeout=60)
        self.lines = self.socket.makefile("r", encoding="utf-8")
        self.stretches, self.score, self.updates = {}, None, []
        assert self.ask(f"hello {token(name)}") == f"ok {name}"

    def ask(self, request):
        self.socket.sendall(request.encode() + b"\n")
        while True:
            line = self.lines.readline()
            assert line, "the server closed the connection"
            if line.startswith(("ok", "error")):
                return line.rstrip("\n")
            self.apply(*line.split())

    def mirror(self):
        # The updates that are due after one reply are sent before the next.
        self.ask("show")
        self.ask("show")
        return self.stretches, self.score

    def news(self):
        """Returns the kind and stretch of each update since the last call."""
        self.mirror()
        updates, self.updates = self.updates, []
        return updates

    def apply(self, kind, *words):
        if kind in ("stretch", "move", "hits"):
            self.updates.append((kind, int(words[0])))

        if kind == "page":
            self.stretches = {}
        elif kind == "stretch":
            self.stretches[words[0]] = dict(
                start=words[1:4], moved_by=words[4], owner=words[5], path=words[6:], hits=()
            )
        elif kind == "move":
            self.stretches[words[0]].update(start=words[1:4], moved_by=words[4])
        elif kind == "hits":
            self.stretches[words[0]].update(hits=words[1:])
        elif kind == "score":
            self.score = words
        else:
            assert kind in ("star", "pond"), kind


def watcher(name):
    client = Client(name)
    assert client.ask("watch") == "ok"
    return client
