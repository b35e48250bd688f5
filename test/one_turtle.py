#!/usr/bin/env python3
"""Makes random edits and trials, many of them spoiled, and compares the replies, the updates and the
mirrors with one turtle that runs every working program in turn."""
import os
import random
import shutil
import sys
import time
from collections import Counter
from decimal import Decimal

sys.dont_write_bytecode = True
sys.path.insert(0, os.path.join(os.path.dirname(__file__), "support"))
import club
import programs
from model import HOME, MILLION, Drawing, Mark, Point, Pose

rng = random.Random(7)

# There are enough children that their edits come nowhere near their allowance.
names = ["ann", "bo", "cy", "di", "zoë", "flo", "gus", "hal"]
marks = [
    Mark(kind, rng.randint(-150, 150), rng.randint(-150, 150), rng.randint(5, 40))
    for kind in ["star", "pond"] * 4
]


def end_in_mirror(start, path):
    """Follows the words of a stretch, as README.md tells a mirror to."""
    point, (turn, *strokes) = start.point, path

    def on_page(word):
        return int(word[1:]) if word.startswith("@") else (start.heading + int(word)) % 360

    for stroke in strokes:
        direction, length = stroke.split(":")
        point = point.ahead(on_page(direction), int(length))
    return Pose(point, on_page(turn))


def check_mirror(client, drawing):
    stretches, score = client.mirror()
    assert len(stretches) == len(drawing.stretches)
    end = HOME
    for number, (owner, due) in enumerate(drawing.stretches.items(), 1):
        held = stretches[str(number)]
        x, y, heading = map(Decimal, held["start"])
        assert Pose(Point(x * MILLION, y * MILLION), heading) == due.start, (held, due.start)
        assert (held["owner"], held["moved_by"], held["path"]) == (owner, due.moved_by, due.path), held
        assert [int(hit) for hit in held["hits"]] == due.hits, (held, due.hits)
        assert due.start == end, (held, end)
        end = end_in_mirror(due.start, held["path"])

    assert " ".join(score) == drawing.score_words()


def ask(client, request):
    """Waits for the allowance, which trials do use up."""
    while (reply := client.ask(request)).startswith("error busy"):
        time.sleep(0.1)
    return reply


def check_everyone(editor, source):
    """Checks what everyone has after an edit, or if source is None, that nothing has changed."""
    global drawing
    before = drawing
    if source is not None:
        drawing = drawing.edited(editor, source)

    assert projector.news() == drawing.updates_since(before), source
    check_mirror(projector, drawing)
    check_mirror(clients[rng.choice(names)], drawing)
    for owner, stretch in drawing.stretches.items():
        assert projector.ask(f"show {owner}") == f"ok {stretch.source}", source


def experiment(rounds, connections, make_source):
    """Has the children try, aim, preview, keep and draw. Counts the replies to keep, and each part
    of a promise that made one stale by itself."""
    trials, kept = {}, Counter()
    for _ in range(rounds):
        (name, client), drawn = rng.choice(connections), None
        verb = rng.choice(["try", "try", "try", "try", "aim", "keep", "keep", "draw"])
        source, promised = trials.get(client, (None, None))
        if verb == "aim":
            star = rng.choice([1, 3, 5, 7])
            seen = drawing.edited(name, source) if promised else drawing
            assert ask(client, f"aim {star}") == seen.aim_reply(name, star), (drawing, source)
        elif verb == "keep":
            now = promised and drawing.promise(name, source)
            differs = promised.differences(now) if promised else []
            due = "error stale" if differs else "ok" if promised else "error missing"
            kept.update([due] + (differs if len(differs) == 1 else []))
            preview = ask(client, "preview")
            assert preview.startswith("ok <svg" if promised else due)
            assert ask(client, "keep").startswith(due), (drawing, source)
            if due == "ok":
                drawn = source
                assert ask(client, "picture") == preview
        else:
            source = make_source(rng)
            reply = ask(client, f"{verb} {source}")
            assert reply.startswith(programs.verdict(source)), (source, reply)
            if verb == "try" and reply.startswith("ok"):
                assert reply == drawing.promise(name, source).reply, (drawing, source, reply)
                trials[client] = source, drawing.promise(name, source)
            elif reply == "ok":
                drawn = source

        if drawn:
            trials.pop(client, None)
        check_everyone(name, drawn)
    return kept


drawing, verdicts = Drawing(marks), Counter()
with club.server(names + ["projector"], marks):
    clients = {name: club.watcher(name) for name in names}
    projector = club.watcher("projector")
    for _ in range(500):
        editor, source = rng.choice(names), programs.random_source(rng)
        verdict = programs.verdict(source)
        verdicts[verdict] += 1
        reply = clients[editor].ask(f"draw {source}")
        assert reply.startswith(verdict), (source, reply)
        check_everyone(editor, source if verdict == "ok" else None)

    assert len(verdicts) == 4 and min(verdicts.values()) >= 10, verdicts

# That server was killed. The next has the same drawing, and finds its hits on a different page.
marks = [Mark(kind, y, x, radius) for kind, x, y, radius in marks]
with club.server(names, marks) as process:
    check_mirror(club.watcher("ann"), drawing.on_page(marks))
    process.terminate()
    assert process.wait(10) == 0

# Trials get a new drawing, so that some are made by children who have no stretch.
shutil.rmtree("data")
drawing = Drawing(marks)
with club.server(names + ["projector"], marks):
    clients = {name: club.watcher(name) for name in names}
    projector = club.watcher("projector")
    kept = experiment(600, list(clients.items()), programs.random_source)
    assert all(kept[due] >= 10 for due in ("ok", "error stale", "error missing")), kept
    assert kept["reply"] >= 5, kept

    # With two connections each, and shapes that end where they began, there's often just one reason
    # for a trial to be stale.
    connections = [(name, club.Client(name)) for name in names * 2]
    kept = experiment(900, connections, programs.closed_shape)
    assert all(kept[why] >= 5 for why in ("ok", "program", "line")), kept
