#!/usr/bin/env python3
"""Makes random edits and trials, many of them spoiled, and compares the replies, the updates and the
mirrors with one turtle that runs every working program in turn. support/model.py has that turtle,
and support/session.py has the checks."""
import os
import random
import shutil
import sys
from collections import Counter

sys.dont_write_bytecode = True
sys.path.insert(0, os.path.join(os.path.dirname(__file__), "support"))
import club
import programs
from model import Mark
from session import Connection, Session, check_mirror

# There are enough children that their edits come nowhere near their allowance.
NAMES = ["ann", "bo", "cy", "di", "zoë", "flo", "gus", "hal"]


def run_edits(rng, marks):
    """Returns the drawing that the edits made. The server is then killed."""
    with club.server(NAMES + ["projector"], marks):
        session, verdicts = Session(NAMES, marks, rng), Counter()
        for _ in range(500):
            editor, source = rng.choice(session.watchers), programs.random_source(rng)
            session.draw(editor, source, may_be_busy=False)
            verdicts[programs.verdict(source)] += 1

        assert len(verdicts) == 4 and min(verdicts.values()) >= 10, verdicts
        return session.drawing


def run_restart(drawing, marks):
    """The next server has the same drawing, and finds its hits on a different page."""
    with club.server(NAMES, marks) as process:
        check_mirror(club.watcher("ann"), drawing.on_page(marks))
        process.terminate()
        assert process.wait(10) == 0


def play(session, rng, rounds, connections, make_source):
    """Makes random requests. Returns a count of keep's verdicts, and one of the parts of a promise
    that made a trial stale by themselves."""
    verdicts, lone_reasons = Counter(), Counter()
    for _ in range(rounds):
        connection = rng.choice(connections)
        verb = rng.choice(["try", "try", "try", "try", "aim", "keep", "keep", "draw"])
        if verb == "try":
            session.try_out(connection, make_source(rng))
        elif verb == "draw":
            session.draw(connection, make_source(rng))
        elif verb == "aim":
            session.aim(connection, rng.choice(session.drawing.numbers_of("star")))
        else:
            if len(reasons := session.stale_parts(connection)) == 1:
                lone_reasons.update(reasons)
            verdicts[session.preview_and_keep(connection)] += 1
    return verdicts, lone_reasons


def run_trials(rng, marks):
    # Trials get a new drawing, so that some are made by children who have no stretch.
    shutil.rmtree("data")
    with club.server(NAMES + ["projector"], marks):
        session = Session(NAMES, marks, rng)
        verdicts, reasons = play(session, rng, 600, session.watchers, programs.random_source)
        assert all(verdicts[due] >= 10 for due in ("ok", "error stale", "error missing")), verdicts
        assert reasons["reply"] >= 5, reasons

        # With two connections each, and shapes that end where they began, there's often just one
        # reason for a trial to be stale.
        connections = [Connection(name, club.Client(name)) for name in NAMES * 2]
        verdicts, reasons = play(session, rng, 900, connections, programs.closed_shape)
        assert verdicts["ok"] >= 5, verdicts
        assert reasons["program"] >= 5 and reasons["line"] >= 5, reasons


def main():
    rng = random.Random(7)
    marks = [
        Mark(kind, rng.randint(-150, 150), rng.randint(-150, 150), rng.randint(5, 40))
        for kind in ["star", "pond"] * 4
    ]
    flipped = [mark._replace(x=mark.y, y=mark.x) for mark in marks]

    drawing = run_edits(rng, marks)
    run_restart(drawing, flipped)
    run_trials(rng, flipped)


main()
