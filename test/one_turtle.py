#!/usr/bin/env python3
"""Makes random edits and trials, many of them spoiled, and compares the replies, the updates and the
mirrors with one turtle that runs every working program in turn."""
import math
import os
import random
import shutil
import sys
import time
from collections import Counter
from decimal import Decimal
from fractions import Fraction

sys.dont_write_bytecode = True
sys.path.insert(0, os.path.join(os.path.dirname(__file__), "support"))
import club
import programs

MILLION = 10**6
rng = random.Random(7)

# There are enough children that their edits come nowhere near their allowance.
names = ["ann", "bo", "cy", "di", "zoë", "flo", "gus", "hal"]
marks = [
    (kind, rng.randint(-150, 150), rng.randint(-150, 150), rng.randint(5, 40))
    for kind in ["star", "pond"] * 4
]


def touches(mark, x, y, dx, dy):
    to_x, to_y = mark[1] * MILLION - x, mark[2] * MILLION - y
    along = min(max(Fraction(to_x * dx + to_y * dy, dx * dx + dy * dy or 1), 0), 1)
    return (to_x - along * dx) ** 2 + (to_y - along * dy) ** 2 <= (mark[3] * MILLION) ** 2


def stride(heading):
    angle = math.radians(heading % 360)
    return round(math.sin(angle) * MILLION), round(math.cos(angle) * MILLION)


def run_one_turtle(sources):
    """Returns each child's start, path and hits."""
    x = y = heading = 0
    traced = {}
    for name, source in sources.items():
        start, strokes, hits = (x, y, heading), [], set()
        has_faced = False

        def direction():
            return f"@{heading}" if has_faced else str((heading - start[2]) % 360)

        for verb, amount in programs.run(source):
            if verb == "face":
                heading, has_faced = amount % 360, True
                continue
            if verb == "turn":
                heading = (heading + amount) % 360
                continue
            dx, dy = (amount * part for part in stride(heading))
            strokes.append(f"{direction()}:{amount}")
            hits |= {i + 1 for i, mark in enumerate(marks) if touches(mark, x, y, dx, dy)}
            x, y = x + dx, y + dy
        traced[name] = start, (direction(), *strokes), hits
    return traced


def end_in_mirror(start, path):
    """Follows the words of a stretch, as README.md tells a mirror to."""
    (x, y, heading), (turn, *strokes) = start, path

    def on_page(word):
        return int(word[1:]) if word.startswith("@") else (heading + int(word)) % 360

    for stroke in strokes:
        direction, length = stroke.split(":")
        dx, dy = stride(on_page(direction))
        x, y = x + int(length) * dx, y + int(length) * dy
    return x, y, on_page(turn)


def check(client, traced, moved_by):
    stretches, score = client.mirror()
    assert len(stretches) == len(traced)
    end = (0, 0, 0)
    for number, (name, (start, path, hits)) in enumerate(traced.items(), 1):
        held = stretches[str(number)]
        x, y, heading = map(Decimal, held["start"])
        assert (x * MILLION, y * MILLION, heading) == start, (held, start)
        assert (held["owner"], held["moved_by"], held["path"]) == (name, moved_by[name], path), held
        assert [int(hit) for hit in held["hits"]] == sorted(hits), (held, hits)
        assert start == end, (held, end)
        end = end_in_mirror(start, held["path"])

    assert score == score_of(traced)


def score_of(traced):
    kinds = [marks[hit - 1][0] for hit in set().union(*(hits for _, _, hits in traced.values()))]
    stars, ponds = kinds.count("star"), kinds.count("pond")
    return str(stars), "4", str(ponds), "won" if (stars, ponds) == (4, 0) else "playing"


def updates_between(before, after):
    """Returns the kind and number of each update that a watcher who keeps up should get."""
    due = []
    for number, (name, (start, path, hits)) in enumerate(after.items(), 1):
        was_start, was_path, was_hits = before.get(name, (None, None, None))
        if path != was_path:
            due.append(("stretch", number))
            was_hits = set()
        elif start != was_start:
            due.append(("move", number))
        if hits != was_hits:
            due.append(("hits", number))
    return due


def end_of(sources, name):
    """Returns where a child's stretch ends, which is where a stretch after it would start."""
    so_far = dict(list(sources.items())[: list(sources).index(name) + 1])
    return run_one_turtle({**so_far, None: ""})[None][0]


def line_of(name, source):
    """Returns the points of a child's line, if they drew this now."""
    start, path, _ = run_one_turtle({**sources, name: source})[name]
    return [end_in_mirror(start, path[:count])[:2] for count in range(1, len(path) + 1)]


def try_reply(name, source):
    edited = {**sources, name: source}
    after = run_one_turtle(edited)
    x, y, heading = end_of(edited, name)
    parts = [
        "ok score " + " ".join(score_of(after)),
        f"end {Decimal(x) / MILLION:f} {Decimal(y) / MILLION:f} {heading}",
        f"moves {sum(traced[other][0] != after[other][0] for other in traced if other != name)}",
    ]
    for number, (kind, *_) in enumerate(marks, 1):
        now, then = ([owner for owner in t if number in t[owner][2]] for t in (traced, after))
        if bool(now) != bool(then):
            parts.append(f"{'+' if then else '-'}{kind} {number} {(then or now)[0]}")
    return "; ".join(parts)


def aim_reply(name, source, star):
    x, y, heading = end_of({**sources, name: source}, name)
    to_x, to_y = marks[star - 1][1] * MILLION - x, marks[star - 1][2] * MILLION - y
    shots = []
    for turn in range(-179, 181):
        # The best length is next to the point that's level with the star.
        dx, dy = stride(heading + turn)
        level = min(max((to_x * dx + to_y * dy) // (dx * dx + dy * dy), 0), 999)
        for length in (level, level + 1):
            gap = (to_x - length * dx) ** 2 + (to_y - length * dy) ** 2
            shots.append(((gap, length, abs(turn), -turn), turn, length, length * dx, length * dy))

    _, turn, length, dx, dy = min(shots)
    hits = [number for number, mark in enumerate(marks, 1) if touches(mark, x, y, dx, dy)]
    ponds = "".join(f"; pond {hit}" for hit in hits if marks[hit - 1][0] == "pond")
    return f"ok turn {turn} forward {length}{ponds}" + ("" if star in hits else "; misses")


def ask(client, request):
    """Waits for the allowance, which trials do use up."""
    while (reply := client.ask(request)).startswith("error busy"):
        time.sleep(0.1)
    return reply


def check_everyone(editor, source):
    """Checks what everyone has after an edit, or if source is None, that nothing has changed."""
    global traced
    before = traced
    if source is not None:
        sources[editor] = source
        traced = run_one_turtle(sources)
        for name in traced:
            if name not in before or before[name][0] != traced[name][0]:
                moved_by[name] = editor

    assert projector.news() == updates_between(before, traced), source
    check(projector, traced, moved_by)
    check(clients[rng.choice(names)], traced, moved_by)
    for name in sources:
        assert projector.ask(f"show {name}") == f"ok {sources[name]}", source


def promise(name, source):
    """Returns all that has to be the same at a keep as it was at the try."""
    return dict(reply=try_reply(name, source), program=sources.get(name), line=line_of(name, source))


def experiment(rounds, connections, make_source):
    """Has the children try, aim, preview, keep and draw. Counts the replies to keep, and each part
    of a promise that made one stale by itself."""
    trials, kept = {}, Counter()
    for _ in range(rounds):
        (name, client), drawn = rng.choice(connections), None
        verb = rng.choice(["try", "try", "try", "try", "aim", "keep", "keep", "draw"])
        source, promised = trials.get(client, (sources.get(name, ""), None))
        if verb == "aim":
            star = rng.choice([1, 3, 5, 7])
            assert ask(client, f"aim {star}") == aim_reply(name, source, star), (sources, source)
        elif verb == "keep":
            now = promised and promise(name, source)
            differs = [part for part in promised or () if promised[part] != now[part]]
            due = "error stale" if differs else "ok" if promised else "error missing"
            kept.update([due] + (differs if len(differs) == 1 else []))
            preview = ask(client, "preview")
            assert preview.startswith("ok <svg" if promised else due)
            assert ask(client, "keep").startswith(due), (sources, source)
            if due == "ok":
                drawn = source
                assert ask(client, "picture") == preview
        else:
            source = make_source(rng)
            reply = ask(client, f"{verb} {source}")
            assert reply.startswith(programs.verdict(source)), (source, reply)
            if verb == "try" and reply.startswith("ok"):
                assert reply == try_reply(name, source), (sources, source, reply)
                trials[client] = source, promise(name, source)
            elif reply == "ok":
                drawn = source

        if drawn:
            trials.pop(client, None)
        check_everyone(name, drawn)
    return kept


sources, traced, moved_by, verdicts = {}, {}, {}, Counter()
with club.server(names + ["projector"], marks):
    clients = {name: club.watcher(name) for name in names}
    projector = club.watcher("projector")
    for _ in range(500):
        editor, source = rng.choice(names), programs.random_source(rng)
        verdict = programs.verdict(source)
        verdicts[verdict] += 1
        reply = clients[editor].ask(f"draw {source}")
        assert reply.startswith(verdict), (source, reply)
        check_everyone(editor, source if verdict == "ok" else None)

    assert len(verdicts) == 4 and min(verdicts.values()) >= 10, verdicts

# That server was killed. The next has the same drawing, and finds its hits on a different page.
marks = [(kind, y, x, radius) for kind, x, y, radius in marks]
with club.server(names, marks) as process:
    check(club.watcher("ann"), run_one_turtle(sources), moved_by)
    process.terminate()
    assert process.wait(10) == 0

# Trials get a new drawing, so that some are made by children who have no stretch.
shutil.rmtree("data")
sources, traced, moved_by = {}, {}, {}
with club.server(names + ["projector"], marks):
    clients = {name: club.watcher(name) for name in names}
    projector = club.watcher("projector")
    kept = experiment(600, list(clients.items()), programs.random_source)
    assert all(kept[due] >= 10 for due in ("ok", "error stale", "error missing")), kept
    assert kept["reply"] >= 5, kept

    # With two connections each, and shapes that end where they began, there's often just one reason
    # for a trial to be stale.
    connections = [(name, club.Client(name)) for name in names * 2]
    kept = experiment(900, connections, programs.closed_shape)
    assert all(kept[why] >= 5 for why in ("ok", "program", "line")), kept
