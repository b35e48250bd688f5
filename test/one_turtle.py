#!/usr/bin/env python3
"""Makes random edits, and compares the mirrors with one turtle that runs every program in turn."""
import math
import os
import random
import sys
from decimal import Decimal
from fractions import Fraction

sys.dont_write_bytecode = True
sys.path.insert(0, os.path.join(os.path.dirname(__file__), "support"))
import club

MILLION = 10**6
rng = random.Random(7)
names = ["ann", "bo", "cy", "di", "zoë", "flo"]
marks = [
    (kind, rng.randint(-150, 150), rng.randint(-150, 150), rng.randint(5, 40))
    for kind in ["star", "pond"] * 4
]


def random_commands(depth):
    choices = [
        lambda: ("forward", rng.choice([0, 30, rng.randint(-60, 90)])),
        lambda: ("turn", rng.choice([90, -90, rng.randint(-800, 800)])),
        lambda: ("repeat", rng.randint(0, 4), random_commands(depth - 1)),
    ]
    return [rng.choice(choices[: 3 if depth else 2])() for _ in range(rng.randint(0, 4))]


def source(commands):
    return " ".join(
        f"{c[0]} {c[1]}" + (f" [{source(c[2])}]" if c[0] == "repeat" else "") for c in commands
    )


def unrolled(commands):
    for c in commands:
        yield from list(unrolled(c[2])) * c[1] if c[0] == "repeat" else [c]


def touches(mark, x, y, dx, dy):
    to_x, to_y = mark[1] * MILLION - x, mark[2] * MILLION - y
    along = min(max(Fraction(to_x * dx + to_y * dy, dx * dx + dy * dy or 1), 0), 1)
    return (to_x - along * dx) ** 2 + (to_y - along * dy) ** 2 <= (mark[3] * MILLION) ** 2


def run_one_turtle(programs):
    """Returns each child's start, path and hits."""
    x = y = heading = 0
    traced = {}
    for name, commands in programs.items():
        start, strokes, hits = (x, y, heading), [], set()
        for verb, amount in unrolled(commands):
            if verb == "turn":
                heading = (heading + amount) % 360
                continue
            dx = amount * round(math.sin(math.radians(heading)) * MILLION)
            dy = amount * round(math.cos(math.radians(heading)) * MILLION)
            strokes.append(f"{(heading - start[2]) % 360}:{amount}")
            hits |= {i + 1 for i, mark in enumerate(marks) if touches(mark, x, y, dx, dy)}
            x, y = x + dx, y + dy
        traced[name] = start, (str((heading - start[2]) % 360), *strokes), hits
    return traced


def check(client, traced, moved_by):
    stretches, score = client.mirror()
    assert len(stretches) == len(traced)
    for number, (name, (start, path, hits)) in enumerate(traced.items(), 1):
        held = stretches[str(number)]
        x, y, heading = map(Decimal, held["start"])
        assert (x * MILLION, y * MILLION, heading) == start, (held, start)
        assert (held["owner"], held["moved_by"], held["path"]) == (name, moved_by[name], path), held
        assert [int(hit) for hit in held["hits"]] == sorted(hits), (held, hits)

    kinds = [marks[hit - 1][0] for hit in set().union(*(hits for _, _, hits in traced.values()))]
    stars, ponds = kinds.count("star"), kinds.count("pond")
    assert score == (str(stars), "4", str(ponds), "won" if (stars, ponds) == (4, 0) else "playing")


programs, traced, moved_by = {}, {}, {}
with club.server(names, marks):
    clients = {name: club.watcher(name) for name in names}
    for _ in range(200):
        editor, commands = rng.choice(names), random_commands(2) or [("turn", 0)]
        spoiler = rng.choice(["", "", "", " ]", " repeat 5001 []"])
        reply = clients[editor].ask(f"draw {source(commands)}{spoiler}")
        if spoiler:
            assert reply.startswith("error broken" if spoiler == " ]" else "error overlong"), reply
        else:
            assert reply == "ok", reply
            programs[editor] = commands
            before, traced = traced, run_one_turtle(programs)
            for name in traced:
                if name not in before or before[name][0] != traced[name][0]:
                    moved_by[name] = editor

        check(clients[rng.choice(names)], traced, moved_by)

# That server was killed. The next has the same drawing, and finds its hits on a different page.
marks = [(kind, y, x, radius) for kind, x, y, radius in marks]
with club.server(names, marks) as process:
    check(club.watcher("ann"), run_one_turtle(programs), moved_by)
    process.terminate()
    assert process.wait(10) == 0
