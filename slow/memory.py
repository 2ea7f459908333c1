"""Checks README.md's figures for memory against the built program: python3 slow/memory.py PROGRAM

Run it by hand after a change to what the program stores. It needs GNU time, and 5 GB of memory.
"""
import subprocess
import sys
import tempfile

MB = 1_000_000
GIB = 1 << 18  # In pages.
UNITS = {"M": GIB >> 10, "G": GIB, "T": GIB << 10}


def pages(word):
    return int(word[:-1]) * UNITS[word[-1]] if word[-1] in UNITS else int(word)


def span(word):
    first, _, end = word.partition("..")
    return pages(first), pages(end) if end else pages(first) + 1


def union_size(spans):
    size = reached = 0
    for first, end in sorted(spans):
        size += max(end - max(first, reached), 0)
        reached = max(reached, end)
    return size


class Guest:
    """What README.md's figures are counted by."""

    def __init__(self, words):
        settings = {key: pages(size) for key, size in (word.split("=") for word in words)}
        self.memory = settings["memory"]
        reach = min(settings.get(key, self.memory) for key in ("balloon", "speed"))
        self.may_be_swapped = reach < self.memory - settings.get("minimum", 1)
        self.frees = False
        self.lines = 0
        self.ranges = set()

    def add(self, ticks, action, named):
        self.frees |= action == "free"
        self.lines += 1
        self.ranges.add(named)

    def estimate(self):
        covered = union_size(self.ranges) / GIB
        held = min(covered, self.memory / GIB)
        return (0.13 * covered + (1 + 2 * self.may_be_swapped + self.frees) * held) * MB + 8 * self.lines


def estimate(lines):
    """The bytes that README.md says a scenario needs."""
    guests = {}
    for line in lines:
        words = line.split()
        if words[0] == "guest":
            guests[words[1]] = Guest(words[2:])
        elif words[0] != "host":
            guests[words[1]].add(span(words[0]), words[2], span(words[3]))
    return 10 * MB + sum(guest.estimate() for guest in guests.values())


def peak(lines):
    """The most bytes that the program has resident."""
    with tempfile.NamedTemporaryFile("w") as file:
        file.writelines(line + "\n" for line in lines)
        file.flush()
        command = ["time", "-f", "%M", sys.argv[1], file.name]
        return 1024 * int(subprocess.run(command, capture_output=True, check=True).stderr)


def wide(count):
    yield "host 64G"
    for guest in range(count):
        yield f"guest g{guest} memory=16G balloon=0"
        yield f"0..10 g{guest} random 0..1T 100"


def interleaved():
    yield "host 1G"
    yield "guest a memory=1G"
    for line in range(3_000_000):
        yield f"{line % 1000} a touch {line % 100_000}"


def cases():
    yield "a wide workload", wide(1)
    yield "four wide workloads", wide(4)
    yield "an interleaved trace", interleaved()


def fits(name, lines):
    lines = list(lines)
    used, said = peak(lines), estimate(lines)
    verdict = "" if used <= said else "  TOO LOW"
    print(f"{name:24} took {used / MB:6.0f} MB, and the figures give {said / MB:6.0f}{verdict}")
    return used <= said


sys.exit(0 if all([fits(*case) for case in cases()]) else 1)
