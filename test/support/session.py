"""Makes requests of a running server, and checks each answer against the model's drawing."""
import time
from decimal import Decimal
from typing import NamedTuple

import club
import programs
from model import HOME, MILLION, Drawing, Point, Pose, Promise


def end_in_mirror(start, path):
    """Follows the words of a stretch, as README.md tells a mirror to."""
    point, (turn, *strokes) = start.point, path

    def on_page(word):
        return int(word[1:]) if word.startswith("@") else (start.heading + int(word)) % 360

    for stroke in strokes:
        direction, length = stroke.split(":")
        point = point.ahead(on_page(direction), int(length))
    return Pose(point, on_page(turn))


def check_mirror(client, drawing):
    stretches, score = client.mirror()
    assert len(stretches) == len(drawing.stretches)
    end = HOME
    for number, (owner, due) in enumerate(drawing.stretches.items(), 1):
        held = stretches[str(number)]
        x, y, heading = map(Decimal, held["start"])
        assert Pose(Point(x * MILLION, y * MILLION), heading) == due.start, (held, due.start)
        assert (held["owner"], held["moved_by"], held["path"]) == (owner, due.moved_by, due.path), held
        assert [int(hit) for hit in held["hits"]] == due.hits, (held, due.hits)
        assert due.start == end, (held, end)
        end = end_in_mirror(due.start, held["path"])

    assert " ".join(score) == drawing.score_words()


class Trial(NamedTuple):
    source: str
    promise: Promise


class Connection:
    """One of a child's connections, and the trial that it should have."""

    def __init__(self, name, client):
        self.name, self.client, self.trial = name, client, None

    def ask(self, request):
        """Waits for the allowance, which trials do use up."""
        while (reply := self.client.ask(request)).startswith("error busy"):
            time.sleep(0.1)
        return reply


class Session:
    """A new drawing, which each of these children and a projector watch."""

    def __init__(self, names, marks, rng):
        self.drawing, self.rng = Drawing(marks), rng
        self.watchers = [Connection(name, club.watcher(name)) for name in names]
        self.projector = club.watcher("projector")

    def draw(self, connection, source, may_be_busy=True):
        ask = connection.ask if may_be_busy else connection.client.ask
        verdict, reply = programs.verdict(source), ask(f"draw {source}")
        assert reply.startswith(verdict), (source, reply)
        if verdict == "ok":
            self.check_drawn(connection, source)
        else:
            self.check_unchanged()

    def try_out(self, connection, source):
        verdict, reply = programs.verdict(source), connection.ask(f"try {source}")
        assert reply.startswith(verdict), (source, reply)
        if verdict == "ok":
            promise = self.drawing.promise(connection.name, source)
            assert reply == promise.reply, (source, reply, promise.reply)
            connection.trial = Trial(source, promise)
        self.check_unchanged()

    def aim(self, connection, star):
        name, trial = connection.name, connection.trial
        drawing = self.drawing.edited(name, trial.source) if trial else self.drawing
        due, reply = drawing.aim_reply(name, star), connection.ask(f"aim {star}")
        assert reply == due, (trial, reply, due)
        self.check_unchanged()

    def stale_parts(self, connection):
        """Returns the parts of a trial's promise that no longer hold."""
        if not (trial := connection.trial):
            return []
        return trial.promise.differences(self.drawing.promise(connection.name, trial.source))

    def preview_and_keep(self, connection):
        """Returns how the reply to keep began."""
        trial = connection.trial
        if not trial:
            verdict = "error missing"
        else:
            verdict = "error stale" if self.stale_parts(connection) else "ok"

        preview = connection.ask("preview")
        assert preview.startswith("ok <svg" if trial else verdict), preview
        reply = connection.ask("keep")
        assert reply.startswith(verdict), (trial, reply, verdict)
        if verdict == "ok":
            assert connection.ask("picture") == preview
            self.check_drawn(connection, trial.source)
        else:
            self.check_unchanged()
        return verdict

    def check_drawn(self, connection, source):
        before, self.drawing = self.drawing, self.drawing.edited(connection.name, source)
        connection.trial = None
        assert self.projector.news() == self.drawing.updates_since(before), source
        self.check_everyone()

    def check_unchanged(self):
        assert self.projector.news() == []
        self.check_everyone()

    def check_everyone(self):
        check_mirror(self.projector, self.drawing)
        check_mirror(self.rng.choice(self.watchers).client, self.drawing)
        for owner, stretch in self.drawing.stretches.items():
            assert self.projector.ask(f"show {owner}") == f"ok {stretch.source}", stretch.source
