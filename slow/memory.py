"""Checks README.md's figures for memory against the built program: python3 slow/memory.py PROGRAM

The figures are repeated in `estimate`. Run it by hand after a change to them, or to what the
program stores. It needs GNU time, 5 GB of memory and about five minutes.
"""
import random
import subprocess
import sys
import tempfile

MB = 1_000_000
GIB = 1 << 18  # In pages.
UNITS = {"M": GIB >> 10, "G": GIB, "T": GIB << 10}


def pages(word):
    return int(word[:-1]) * UNITS[word[-1]] if word[-1] in UNITS else int(word)


def span(word):
    first, _, end = word.partition("..")
    return pages(first), pages(end) if end else pages(first) + 1


def union_size(spans):
    size = reached = 0
    for first, end in sorted(spans):
        size += max(end - max(first, reached), 0)
        reached = max(reached, end)
    return size


class Guest:
    """What README.md's figures are counted by."""

    def __init__(self, words, options):
        settings = {key: pages(size) for key, size in (word.split("=") for word in words)}
        self.memory = settings["memory"]
        self.reach = min(settings.get(key, self.memory) for key in ("balloon", "speed"))
        if "--no-balloons" in options:
            self.reach = 0
        self.may_be_swapped = self.reach < self.memory - settings.get("minimum", 1)
        self.samples = int(options[-1]) if "--samples" in options else 100
        self.frees = False
        self.ranges = set()
        self.singles = []
        self.pieces = set()
        self.run_tick = None  # The tick of its latest line, if that was a single touch.
        self.other_lines = 0

    def add(self, ticks, action, named, offset):
        is_single = action == "touch" and ticks[1] - ticks[0] == named[1] - named[0] == 1
        self.other_lines += not (is_single and self.run_tick == ticks[0])
        self.run_tick = ticks[0] if is_single else None
        self.frees |= action == "free"
        if is_single:
            self.singles.append(named[0])
            self.pieces.add(offset >> 18)
        else:
            self.ranges.add(named)

    def estimate(self, ticks):
        scattered = set()
        if self.singles and max(self.singles) - min(self.singles) < 2 * len(self.singles):
            traced = {(min(self.singles), max(self.singles) + 1)}
        else:
            scattered = set(self.singles)
            traced = {(page, page + 1) for page in scattered}
        covered = union_size(self.ranges | traced)
        held = min(covered, self.memory)
        return (
            10_000
            + covered / GIB * MB * (0.2 + 1.4 * self.frees + 1.4 * self.may_be_swapped)
            + held / GIB * MB * (1.4 + 1.4 * self.may_be_swapped)
            + 16 * min(self.samples, held)
            + 8 * ticks * (self.may_be_swapped and self.reach > 0)
            + 120 * self.other_lines
            + (8 if scattered else 4) * len(self.singles)
            + 40 * len(scattered)
            + 200 * len(self.pieces)
        )


def estimate(lines, options):
    """The bytes that README.md says a scenario needs."""
    guests, ticks, offset = {}, set(), 0
    for line in lines:
        words = line.split()
        if words[0] == "guest":
            guests[words[1]] = Guest(words[2:], options)
        elif words[0] != "host":
            guests[words[1]].add(span(words[0]), words[2], span(words[3]), offset)
            ticks.update(span(words[0]))
        offset += len(line) + 1
    return 20 * MB + sum(guest.estimate(max(ticks) - min(ticks)) for guest in guests.values())


def peak(lines, options):
    """The most bytes that the program has resident."""
    with tempfile.NamedTemporaryFile("w") as file:
        file.writelines(line + "\n" for line in lines)
        file.flush()
        command = ["time", "-f", "%M", sys.argv[1], file.name, *options]
        return 1024 * int(subprocess.run(command, capture_output=True, check=True).stderr)


def wide(count):
    yield "host 64G"
    for guest in range(count):
        yield f"guest g{guest} memory=16G balloon=0"
        yield f"0..10 g{guest} random 0..1T 100"


def trace(order):
    yield "host 1G"
    yield "guest a memory=1G"
    for line in sorted(range(3_000_000), key=order):
        yield f"{line % 1000} a touch {line % 100_000}"


def drawn_guests(rng):
    """Few or many guests, with any driver, whose workloads are narrower or wider than they are."""
    count = rng.choice([1, 3, 20, 200, 20_000])
    memory = int(rng.uniform(20, 100) * GIB / count / (100 if count > 200 else 1))
    covered = int(memory * rng.choice([0.3, 1, 1.1, 4]))
    driver = rng.choice(["", "balloon=0", "speed=1", f"balloon={memory // 8}"])
    frees = rng.random() < 0.5
    yield f"host {int(count * memory * rng.choice([0.6, 1]))}"
    for guest in range(count):
        yield f"guest g{guest} memory={memory} minimum={memory // 2} {driver}"
        yield f"0..2 g{guest} random 0..{covered} {covered // 200}"
        yield f"2 g{guest} touch 0..{covered}"
        if frees:
            yield f"3..5 g{guest} free 0..{covered // 2}"


def drawn_trace(rng):
    """Few or many guests' lines, in or out of order, whose pages lie together or are scattered."""
    count = rng.choice([1, 4, 3000])
    size = rng.randrange(500_000, 2_500_000)
    tick_of = rng.choice([lambda line: line * 50 // size, lambda line: line % 50])
    spread, stride = rng.choice([(1000, 1), (size // count, 1), (size, 1 << 20), (1000, 1 << 50)])
    share_of_ranges = rng.choice([0, 0, 0.1, 1])
    yield "host 1T"
    for guest in range(count):
        yield f"guest g{guest} memory=8G"
    for line in range(size):
        page = rng.randrange(spread) * stride
        end = f"..{page + 2}" if rng.random() < share_of_ranges else ""
        yield f"{tick_of(line)} g{rng.randrange(count)} touch {page}{end}"


def cases():
    yield "a wide workload", wide(1)
    yield "four wide workloads", wide(4)
    yield "an interleaved trace", trace(lambda line: line)
    yield "that trace in order", trace(lambda line: line % 1000)
    for seed in range(40):
        rng = random.Random(seed)
        options = rng.choice([[], ["--lend"], ["--no-balloons"], ["--samples", "300000"]])
        yield f"guests {seed}", drawn_guests(rng), options
    for seed in range(20):
        yield f"trace {seed}", drawn_trace(random.Random(seed))


def fits(name, lines, options=()):
    lines = list(lines)
    used, said = peak(lines, options), estimate(lines, options)
    verdict = "" if used <= said else "  TOO LOW"
    print(f"{name:24} took {used / MB:6.0f} MB, and the figures give {said / MB:6.0f}{verdict}")
    return used <= said


sys.exit(0 if all([fits(*case) for case in cases()]) else 1)
