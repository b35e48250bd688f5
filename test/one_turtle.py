#!/usr/bin/env python3
"""Makes random edits, many of them spoiled, and compares the replies, the updates and the mirrors
with one turtle that runs every working program in turn."""
import math
import os
import random
import sys
from collections import Counter
from decimal import Decimal
from fractions import Fraction

sys.dont_write_bytecode = True
sys.path.insert(0, os.path.join(os.path.dirname(__file__), "support"))
import club
import programs

MILLION = 10**6
rng = random.Random(7)

# There are enough children that none comes near their allowance.
names = ["ann", "bo", "cy", "di", "zoë", "flo", "gus", "hal"]
marks = [
    (kind, rng.randint(-150, 150), rng.randint(-150, 150), rng.randint(5, 40))
    for kind in ["star", "pond"] * 4
]


def touches(mark, x, y, dx, dy):
    to_x, to_y = mark[1] * MILLION - x, mark[2] * MILLION - y
    along = min(max(Fraction(to_x * dx + to_y * dy, dx * dx + dy * dy or 1), 0), 1)
    return (to_x - along * dx) ** 2 + (to_y - along * dy) ** 2 <= (mark[3] * MILLION) ** 2


def run_one_turtle(sources):
    """Returns each child's start, path and hits."""
    x = y = heading = 0
    traced = {}
    for name, source in sources.items():
        start, strokes, hits = (x, y, heading), [], set()
        for verb, amount in programs.run(source):
            if verb == "turn":
                heading = (heading + amount) % 360
                continue
            dx = amount * round(math.sin(math.radians(heading)) * MILLION)
            dy = amount * round(math.cos(math.radians(heading)) * MILLION)
            strokes.append(f"{(heading - start[2]) % 360}:{amount}")
            hits |= {i + 1 for i, mark in enumerate(marks) if touches(mark, x, y, dx, dy)}
            x, y = x + dx, y + dy
        traced[name] = start, (str((heading - start[2]) % 360), *strokes), hits
    return traced


def check(client, traced, moved_by):
    stretches, score = client.mirror()
    assert len(stretches) == len(traced)
    for number, (name, (start, path, hits)) in enumerate(traced.items(), 1):
        held = stretches[str(number)]
        x, y, heading = map(Decimal, held["start"])
        assert (x * MILLION, y * MILLION, heading) == start, (held, start)
        assert (held["owner"], held["moved_by"], held["path"]) == (name, moved_by[name], path), held
        assert [int(hit) for hit in held["hits"]] == sorted(hits), (held, hits)

    kinds = [marks[hit - 1][0] for hit in set().union(*(hits for _, _, hits in traced.values()))]
    stars, ponds = kinds.count("star"), kinds.count("pond")
    assert score == (str(stars), "4", str(ponds), "won" if (stars, ponds) == (4, 0) else "playing")


def updates_between(before, after):
    """Returns the kind and number of each update that a watcher who keeps up should get."""
    due = []
    for number, (name, (start, path, hits)) in enumerate(after.items(), 1):
        was_start, was_path, was_hits = before.get(name, (None, None, None))
        if path != was_path:
            due.append(("stretch", number))
            was_hits = set()
        elif start != was_start:
            due.append(("move", number))
        if hits != was_hits:
            due.append(("hits", number))
    return due


sources, traced, moved_by, verdicts = {}, {}, {}, Counter()
with club.server(names + ["projector"], marks):
    clients = {name: club.watcher(name) for name in names}
    projector = club.watcher("projector")
    for _ in range(500):
        editor, source = rng.choice(names), programs.random_source(rng)
        verdict = programs.verdict(source)
        verdicts[verdict] += 1
        reply = clients[editor].ask(f"draw {source}")
        assert reply.startswith(verdict), (source, reply)

        before = traced
        if verdict == "ok":
            sources[editor] = source
            traced = run_one_turtle(sources)
            for name in traced:
                if name not in before or before[name][0] != traced[name][0]:
                    moved_by[name] = editor

        assert projector.news() == updates_between(before, traced), source
        check(projector, traced, moved_by)
        check(clients[rng.choice(names)], traced, moved_by)
        for name in sources:
            assert projector.ask(f"show {name}") == f"ok {sources[name]}", source

    assert len(verdicts) == 4 and min(verdicts.values()) >= 10, verdicts

# That server was killed. The next has the same drawing, and finds its hits on a different page.
marks = [(kind, y, x, radius) for kind, x, y, radius in marks]
with club.server(names, marks) as process:
    check(club.watcher("ann"), run_one_turtle(sources), moved_by)
    process.terminate()
    assert process.wait(10) == 0
