#!/usr/bin/env python3
"""Tries to use up the server's connections, which mustn't keep any other child out."""
import contextlib
import os
import resource
import socket
import sys

sys.dont_write_bytecode = True
sys.path.insert(0, os.path.join(os.path.dirname(__file__), "support"))
import club

# This script opens more connections than the server can.
_, hard_limit = resource.getrlimit(resource.RLIMIT_NOFILE)
resource.setrlimit(resource.RLIMIT_NOFILE, (2 * club.OPEN_FILES, hard_limit))

names = [f"child-{i}" for i in range(64)] + ["projector"]
marks = [("star", 0, 0, 5)]
hello = f"hello {club.token(names[0])}\n"

# The crowd stops at each place where a connection can wait.
for sent in [
    "",
    "hel",
    "hello wrong\n",
    "x" * 5000,
    hello,
    hello + "watch\n",
    hello + "draw forw",
    hello + "x" * 5000,
]:
    print(f"a crowd that has sent {sent[:50]!r}")
    with club.server(names, marks), contextlib.ExitStack() as crowd:
        for _ in range(club.OPEN_FILES):
            with contextlib.suppress(ConnectionError):  # The server may turn these away.
                connection = socket.create_connection(("127.0.0.1", club.PORT), timeout=60)
                crowd.enter_context(connection).sendall(sent.encode())

        assert club.Client(names[1]).ask("draw forward 1") == "ok"

# The largest club fits, even if everyone has eight connections, each with a large trial.
with club.server(names, marks):
    watchers = [club.watcher(name) for name in names for _ in range(8)]
    largest = "repeat 16 [" + "forward 1000 " * 306 + "]"
    assert all(client.ask(f"try {largest}").startswith("ok ") for client in watchers)
    assert watchers[0].ask("draw turn 90") == "ok"
    assert all(client.mirror()[0]["2"]["path"] == ("90",) for client in watchers)
