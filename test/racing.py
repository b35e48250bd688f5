#!/usr/bin/env python3
"""Has a whole club race to try and keep their first stretches. Nobody edits twice, so each stretch
still ends where it did when it was kept, which has to be where its child was told it would."""
import os
import sys
import time
from concurrent.futures import ThreadPoolExecutor

sys.dont_write_bytecode = True
sys.path.insert(0, os.path.join(os.path.dirname(__file__), "support"))
import club

names = [f"child-{i}" for i in range(70)]


def join(client):
    """Returns the reply to the try that was kept, or None if the drawing filled up first."""
    while True:
        reply = promised = client.ask("try forward 1")
        if promised.startswith("ok"):
            reply = client.ask("keep")
        if reply == "ok":
            return promised
        if reply.startswith("error full"):
            return None
        if not reply.startswith("error stale"):
            assert reply.startswith("error busy"), reply
            time.sleep(0.3)


with club.server(names, [("star", 99, 99, 5)]), ThreadPoolExecutor(len(names)) as pool:
    promises = dict(zip(names, pool.map(join, [club.Client(name) for name in names])))
    stretches, _ = club.watcher(names[0]).mirror()

assert len(stretches) == 64 == sum(promised is not None for promised in promises.values())
for number, stretch in stretches.items():
    assert promises[stretch["owner"]] == f"ok score 0 1 0 playing; end 0 {number} 0; moves 0"
