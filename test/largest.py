#!/usr/bin/env python3
"""Fills the drawing and the page to their limits, and swings all of it in front of every child."""
import os
import sys
import time
from concurrent.futures import ThreadPoolExecutor
from xml.etree import ElementTree

sys.dont_write_bytecode = True
sys.path.insert(0, os.path.join(os.path.dirname(__file__), "support"))
import club

names = [f"child-{i}".ljust(40, "x") for i in range(65)]

# The first stretch turns the rest to a diagonal. Then each stroke's bounding box holds each mark,
# but misses it, which is the most work for the server.
marks = [("star" if i % 2 else "pond", 100 + i, 280, 5) for i in range(64)]
longest = "repeat 17 [" + "forward 1000 forward -1000 " * 146 + "]"
densest = "repeat 100 [" + "forward 1000 forward -1000 " * 24 + "forward 0]"


def timed(label, action):
    began = time.monotonic()
    result = action()
    print(f"{label}: {time.monotonic() - began:.3f} s")
    return result


with club.server(names, marks) as process:
    clients = [club.Client(name) for name in names]
    assert clients[0].ask(f"draw {longest.ljust(4000)}") == "ok"
    for client in clients[1:64]:
        assert client.ask(f"draw {densest}") == "ok"
    assert clients[64].ask("draw forward 1").startswith("error full")

    watchers = [club.watcher(name) for name in names[:8]]
    timed("eight redraws", lambda: [client.mirror() for client in watchers])

    # These never read their redraws, and mustn't hold anyone up.
    for client in clients[1:]:
        client.socket.sendall(b"watch\n")

    for heading in (44, 45, 46):
        reply = timed("a swing", lambda: clients[0].ask(f"draw turn {heading} {longest}"))
        assert reply == "ok", reply

    redraw = club.watcher(names[9]).mirror()
    assert redraw[0]["64"]["start"] == ("0", "0", "46")
    assert all(client.mirror() == redraw for client in watchers)

    with ThreadPoolExecutor(8) as pool:
        pictures = timed("eight pictures", lambda: list(pool.map(lambda c: c.ask("picture"), watchers)))
    svg = ElementTree.fromstring(pictures[0][3:])
    assert len(svg.findall("{*}polyline")) == 64

    # Every stretch starts in the same place, so this is the tallest stack of labels.
    baselines = [float(text.get("y")) + float(text.get("dy")) for text in svg.findall("{*}text")[:-1]]
    assert baselines == [14 * place - 7 for place in range(64)], baselines

    # The first child tries the longest swing from all of their connections at once.
    first = [clients[0], watchers[0]] + [club.Client(names[0]) for _ in range(6)]
    with ThreadPoolExecutor(8) as pool:
        for request in (f"try turn 45 {longest.rjust(3992)}", "aim 64", "preview"):
            label = f"eight of {request.split()[0]}"
            replies = timed(label, lambda: list(pool.map(lambda c: c.ask(request), first)))
            assert replies[0].startswith("ok ") and len(set(replies)) == 1, replies[0][:99]

    assert timed("a keep", lambda: first[0].ask("keep")) == "ok"
    assert timed("a stale keep", lambda: first[1].ask("keep")).startswith("error stale")
    assert first[0].ask("picture") == replies[0]
    redraw = watchers[1].mirror()
    assert redraw[0]["64"]["start"] == ("0", "0", "45")

    if os.path.exists(status := f"/proc/{process.pid}/status"):
        print(*(line for line in open(status) if line.startswith("VmHWM")), end="")

with club.server(names, marks):
    assert club.watcher(names[0]).mirror() == redraw

    # Now each later stretch has a face halfway along, and an edit still only sends it a move.
    half = "repeat 17 [" + "forward 1000 forward -1000 " * 73 + "]"
    for name in names[1:64]:
        assert club.Client(name).ask(f"draw {half} face 45 {half} forward 0") == "ok"

    editor, watcher = club.Client(names[0]), club.watcher(names[1])
    watcher.news()
    for request in (f"try face 44 forward 1 {longest}", "aim 64", "preview", "keep", "picture"):
        reply = timed(f"{request.split()[0]} with faces", lambda: editor.ask(request))
        assert reply.startswith("ok"), reply

    assert watcher.news() == [("stretch", 1)] + [("move", number) for number in range(2, 65)]
    assert watcher.mirror() == club.watcher(names[2]).mirror()
