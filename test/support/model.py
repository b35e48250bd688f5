"""The drawing as README.md describes it: one turtle that runs every working program in turn.
Positions are in millionths of a step, and stretches and marks are numbered from 1."""
import math
from dataclasses import dataclass, field
from decimal import Decimal
from fractions import Fraction
from typing import NamedTuple

import programs

MILLION = 10**6


class Point(NamedTuple):
    x: int
    y: int

    def ahead(self, heading, length):
        dx, dy = stride(heading)
        return Point(self.x + length * dx, self.y + length * dy)


class Pose(NamedTuple):
    point: Point
    heading: int


HOME = Pose(Point(0, 0), 0)


def stride(heading):
    angle = math.radians(heading % 360)
    return round(math.sin(angle) * MILLION), round(math.cos(angle) * MILLION)


class Mark(NamedTuple):
    """A star or a pond, in whole steps, as a page gives it."""

    kind: str
    x: int
    y: int
    radius: int

    def offset_from(self, point):
        return self.x * MILLION - point.x, self.y * MILLION - point.y

    def is_touched(self, start, end):
        (to_x, to_y), dx, dy = self.offset_from(start), end.x - start.x, end.y - start.y
        along = min(max(Fraction(to_x * dx + to_y * dy, dx * dx + dy * dy or 1), 0), 1)
        return (to_x - along * dx) ** 2 + (to_y - along * dy) ** 2 <= (self.radius * MILLION) ** 2


def marks_on(marks, points):
    """Returns the number of each mark that a line touches, in order."""
    strokes = list(zip(points, points[1:]))
    return [
        number
        for number, mark in enumerate(marks, 1)
        if any(mark.is_touched(start, end) for start, end in strokes)
    ]


@dataclass(frozen=True)
class Stretch:
    source: str
    start: Pose
    moved_by: str
    points: list
    end: Pose
    path: tuple  # its TURN and then its strokes, in the words of an update
    hits: list


def trace(marks, source, start, moved_by):
    points, heading, has_faced, strokes = [start.point], start.heading, False, []

    def direction():
        return f"@{heading}" if has_faced else str((heading - start.heading) % 360)

    for verb, amount in programs.run(source):
        if verb == "face":
            heading, has_faced = amount % 360, True
        elif verb == "turn":
            heading = (heading + amount) % 360
        else:
            points.append(points[-1].ahead(heading, amount))
            strokes.append(f"{direction()}:{amount}")

    end, path = Pose(points[-1], heading), (direction(), *strokes)
    return Stretch(source, start, moved_by, points, end, path, marks_on(marks, points))


class Promise(NamedTuple):
    """All that has to be the same at a keep as it was at the try."""

    reply: str
    program: str  # or None, if the child had no stretch
    line: list

    def differences(self, other):
        return [part for part, was, now in zip(self._fields, self, other) if was != now]


@dataclass(frozen=True)
class Drawing:
    marks: list
    stretches: dict = field(default_factory=dict)  # by owner, in order

    def edited(self, editor, source):
        sources = {owner: stretch.source for owner, stretch in self.stretches.items()}
        stretches, start = {}, HOME
        for owner, commands in {**sources, editor: source}.items():
            was = self.stretches.get(owner)
            moved_by = was.moved_by if was and was.start == start else editor
            stretches[owner] = trace(self.marks, commands, start, moved_by)
            start = stretches[owner].end
        return Drawing(self.marks, stretches)

    def on_page(self, marks):
        stretches = {
            owner: trace(marks, was.source, was.start, was.moved_by)
            for owner, was in self.stretches.items()
        }
        return Drawing(marks, stretches)

    def end_for(self, name):
        """Returns where a child's stretch ends, or where a new one would begin."""
        if name in self.stretches:
            return self.stretches[name].end
        return list(self.stretches.values())[-1].end if self.stretches else HOME

    def numbers_of(self, kind):
        return [number for number, mark in enumerate(self.marks, 1) if mark.kind == kind]

    def first_to_hit(self, number):
        owners = (owner for owner, stretch in self.stretches.items() if number in stretch.hits)
        return next(owners, None)

    def score_words(self):
        hits = {hit for stretch in self.stretches.values() for hit in stretch.hits}
        stars, ponds = set(self.numbers_of("star")), set(self.numbers_of("pond"))
        verdict = "won" if hits == stars else "playing"
        return f"{len(hits & stars)} {len(stars)} {len(hits & ponds)} {verdict}"

    def updates_since(self, before):
        """Returns the kind and number of each update that a watcher who keeps up should get."""
        due = []
        for number, (owner, now) in enumerate(self.stretches.items(), 1):
            was = before.stretches.get(owner)
            has_same_path = was and was.path == now.path
            if not has_same_path:
                due.append(("stretch", number))
            elif was.start != now.start:
                due.append(("move", number))
            if now.hits != (was.hits if has_same_path else []):
                due.append(("hits", number))
        return due

    def promise(self, name, source):
        """Returns what a child would be promised if they tried this now."""
        after, had = self.edited(name, source), self.stretches.get(name)
        return Promise(try_reply(self, after, name), had and had.source, after.stretches[name].points)

    def aim_reply(self, name, star):
        start, heading = self.end_for(name)
        to_x, to_y = self.marks[star - 1].offset_from(start)
        shots = []
        for turn in range(-179, 181):
            # The best length is next to the point that's level with the star.
            dx, dy = stride(heading + turn)
            level = min(max((to_x * dx + to_y * dy) // (dx * dx + dy * dy), 0), 999)
            for length in (level, level + 1):
                gap = (to_x - length * dx) ** 2 + (to_y - length * dy) ** 2
                shots.append(((gap, length, abs(turn), -turn), turn, length))

        _, turn, length = min(shots)
        hits = marks_on(self.marks, [start, start.ahead(heading + turn, length)])
        ponds = "".join(f"; pond {hit}" for hit in hits if hit in self.numbers_of("pond"))
        return f"ok turn {turn} forward {length}{ponds}" + ("" if star in hits else "; misses")


def try_reply(before, after, editor):
    (x, y), heading = after.stretches[editor].end
    moves = sum(
        was.start != after.stretches[owner].start
        for owner, was in before.stretches.items()
        if owner != editor
    )
    parts = [
        f"ok score {after.score_words()}",
        f"end {Decimal(x) / MILLION:f} {Decimal(y) / MILLION:f} {heading}",
        f"moves {moves}",
    ]
    for number, mark in enumerate(after.marks, 1):
        was_hit_by, is_hit_by = before.first_to_hit(number), after.first_to_hit(number)
        if is_hit_by and not was_hit_by:
            parts.append(f"+{mark.kind} {number} {is_hit_by}")
        elif was_hit_by and not is_hit_by:
            parts.append(f"-{mark.kind} {number} {was_hit_by}")
    return "; ".join(parts)
