#!/usr/bin/env python3
"""A run of the built program, $PROGRAM, takes about as long wherever its pages lie."""
import os
import random
import resource
import subprocess
import sys

GUEST = "host 512G\nguest db memory=512G\n"
TICKS = "1..500 db"
HOT_PAGES = 1 << 14
ALL_PAGES = 1 << 27

# Each of these makes over 130,000 touches in a tick, among the hot pages from `at`.
HOT_SETS = {
    "random": lambda at: [f"{TICKS} random {at}..{at + HOT_PAGES} 140000"],
    "sweeps": lambda at: [f"{TICKS} touch {at}..{at + HOT_PAGES}"] * 9,
    "short lines": lambda at: [f"{TICKS} random {at}..{at + HOT_PAGES} 100"] * 1400,
}

# Each of these does very little, at pages that `draw` chooses.
STRAYS = {
    "touches": lambda draw: [f"{TICKS} touch {draw()}" for _ in range(50)],
    "ranges": lambda draw: [f"{TICKS} touch {at}..{at + 500}" for at in (draw(), draw())],
    "frees": lambda draw: [f"{TICKS} free {draw()}" for _ in range(2)],
    "no touches": lambda draw: [f"{TICKS} random {draw()} 0" for _ in range(2)],
    "random": lambda draw: [f"{TICKS} random {span(draw)} 3"],
    "trace": lambda draw: [f"{tick} db touch {draw()}" for tick in range(1, 500)],
}


def covering(end):
    """A line that makes no touches, but keeps the gaps between the other lines' pages open."""
    return f"0 db random 0..{end} 0"


def span(draw):
    pages = [draw() for _ in range(9)]
    return f"{min(pages)}..{max(pages) + 1}"


def seconds(lines):
    """Goes by CPU time, since other scripts run beside this one."""
    before = sum(resource.getrusage(resource.RUSAGE_CHILDREN)[:2])
    scenario = (GUEST + "\n".join(lines)).encode()
    subprocess.run([os.environ["PROGRAM"]], input=scenario, stdout=subprocess.DEVNULL, check=True)
    return sum(resource.getrusage(resource.RUSAGE_CHILDREN)[:2]) - before


def is_as_fast(name, near, far):
    """Allows for a noisy machine, by trying again."""
    for _ in range(3):
        near_time, far_time = seconds(near), seconds(far)
        if far_time < 3 * near_time + 0.2:
            return True
    print(f"{name}: {far_time:.2f} s far apart, and {near_time:.2f} s close together")
    return False


def drawn(seed, hot_set, strays, end):
    """The same lines for any `end`, in the same random order, but with their pages below it."""
    rng = random.Random(seed)

    def draw():
        return int(rng.random() * (end - HOT_PAGES))

    lines = [covering(end)] + hot_set(draw()) + strays(draw)
    rng.shuffle(lines)
    return lines


def cases():
    hot = [covering("512G"), f"{TICKS} random 0..64M 140000"]
    yield "one page", hot + [f"{TICKS} touch 64M"], hot + [f"{TICKS} touch 511G"]
    hot = [covering("512G"), f"{TICKS} touch 0..512M"]
    yield "a range", hot + [f"{TICKS} touch 512M..520M"], hot + [f"{TICKS} touch 511G..523272M"]
    for hot_name, hot_set in HOT_SETS.items():
        for stray_name, strays in STRAYS.items():
            name = f"{hot_name} with stray {stray_name}"
            yield name, *(drawn(name, hot_set, strays, end) for end in (4 * HOT_PAGES, ALL_PAGES))


sys.exit(0 if all([is_as_fast(*case) for case in cases()]) else 1)
