"""Reads pen commands as README.md describes them, and makes up programs, working or not."""
import re


class Broken(Exception):
    pass


def parse(source):
    """Returns a list of ("forward", n), ("turn", n), ("face", n) and ("repeat", n, body)."""
    words = iter(re.findall(r"[\[\]]|[^ \t\[\]]+", source))
    unclosed = [[]]
    for word in words:
        if word == "]" and len(unclosed) > 1:
            unclosed.pop()
            continue

        verb, digits = word.encode().lower(), next(words, "")
        if not re.fullmatch(r"[-+]?[0-9]+", digits) or not -(2**63) <= int(digits) < 2**63:
            raise Broken
        number = int(digits)
        if verb in (b"turn", b"face") or (verb == b"forward" and abs(number) <= 1000):
            unclosed[-1].append((verb.decode(), number))
        elif verb == b"repeat" and number >= 0 and next(words, "") == "[":
            unclosed[-1].append(("repeat", number, body := []))
            unclosed.append(body)
        else:
            raise Broken

    if len(unclosed) > 1:
        raise Broken
    return unclosed[0]


def count(commands):
    return sum(c[1] * (1 + count(c[2])) if c[0] == "repeat" else 1 for c in commands)


def unrolled(commands):
    for c in commands:
        if c[0] == "repeat":
            for _ in range(c[1]):
                yield from unrolled(c[2])
        else:
            yield c


def run(source):
    """Yields each forward, turn and face that a working program makes."""
    return unrolled(parse(source))


def verdict(source):
    """Returns how the reply to a draw has to begin."""
    if len(source.encode()) > 4000:
        return "error overlong a program can have"
    try:
        return "ok" if count(parse(source)) <= 5000 else "error overlong a program can run"
    except Broken:
        return "error broken"


# Making programs up

ODD_WORDS = [
    *"[ ] forward turn face repeat fd forwards turn90 face90 up - + --1 1.5 1e2 0x10 1_0 ٣ 5° é".split(),
    *"0 -0 +7 007 -1 1000 1001 -1000 -1001 5001".split(),
    *map(str, (2**63 - 1, 2**63, -(2**63), -(2**63) - 1)),
    "turn\u00a01",
    "turn\v1",
    "\x1b[2J",
    "\0",
]


def random_words(rng, depth):
    choices = [
        lambda: ["forward", rng.choice([0, 30, rng.randint(-60, 90)])],
        lambda: [rng.choice(["turn", "turn", "face"]), rng.choice([90, -90, rng.randint(-800, 800)])],
        lambda: ["repeat", rng.randint(0, 4), "[", *random_words(rng, depth - 1), "]"],
    ]
    commands = [rng.choice(choices[: 3 if depth else 2])() for _ in range(rng.randint(0, 4))]
    return [str(word) for command in commands for word in command]


def with_slip(rng, words):
    """Makes one slip anywhere in a program, which may or may not break it."""
    at = rng.randrange(len(words))
    head, word, tail = words[:at], words[at], words[at + 1 :]
    return rng.choice([
        head + tail,
        head + [word],
        head + [word, word] + tail,
        head + tail[:1] + [word] + tail[1:],
        head + [word + "".join(tail[:1])] + tail[1:],
        head + [word[:-1] or word] + tail,
        head + [rng.choice(ODD_WORDS)] + tail,
        head + [rng.choice(ODD_WORDS), word] + tail,
        words + ["]"],
        words + ["repeat", "5001", "[", "]"],
    ])


def written(rng, words):
    """Joins words with any case and spacing that's allowed."""
    source = words[0]
    for last, word in zip(words, words[1:]):
        gaps = [" ", " ", "  ", "\t"] + [""] * (last in "[]" or word in "[]")
        source += rng.choice(gaps) + rng.choice([word, word, word.upper(), word.title()])
    return source


def random_source(rng):
    words = random_words(rng, 2) or ["turn", "0"]
    kind = rng.choice(["plain", "plain", "plain", "slip", "slip", "slip", "busy", "long"])
    if kind == "slip":
        words = with_slip(rng, words)
    if kind == "busy":  # It runs about as many commands as it may.
        spare = 5000 - count(parse(" ".join(words)))
        words += ["repeat", str(spare + rng.choice([-1, 0, 1, 1, 2**40])), "[", "]"]

    source = written(rng, words)
    if kind == "long":  # It has about as many bytes as it may, or as a line may.
        source = source.ljust(rng.choice([3999, 4000, 4001, 4091, 4092, 9000]) - 7) + " turn 1"
    return source


def closed_shape(rng):
    shape = rng.choice(["", "forward 0 ", "forward 1 forward -1 ", "repeat 4 [forward 1 turn 90] "])
    return f"{shape}face {rng.choice([0, 180])}"
