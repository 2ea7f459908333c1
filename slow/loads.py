"""Writes the scenarios that the program is timed on: python3 slow/loads.py FOLDER

host.txt and trace.txt are a full host and a recorded trace. The others are there so that tuning
isn't fitted to those two.
"""
import random
import sys

PAGES_PER_GIB = 262144


def host(no_driver, slow_driver):
    """Every sixth guest has no balloon driver, and every sixth has a slow one."""
    yield "host 128G"
    for guest in range(24):
        gib = [4, 8, 8, 16][guest % 4]
        pages = gib * PAGES_PER_GIB
        driver = {no_driver: "balloon=0", slow_driver: "speed=64M"}.get(guest % 6, "")
        busy = 4 + 4 * guest
        yield f"guest g{guest} memory={gib}G minimum={gib * 256}M {driver}"
        yield f"0 g{guest} touch 0..{pages * 9 // 10}"
        yield f"0..120 g{guest} random 0..{pages // 5} 200000"
        yield f"{busy}..{busy + 20} g{guest} random 0..{pages * 95 // 100} 800000"


def trace(pages_of):
    rng = random.Random(1)
    pages = [pages_of(guest, rng) for guest in range(4)]
    yield "host 2G"
    for guest in range(4):
        yield f"guest vm{guest} memory=1G minimum=256M"
    for line in range(5_000_000):
        guest = rng.randrange(4)
        page = pages[guest][rng.randrange(40_000 if rng.random() < 0.7 else 300_000)]
        yield f"{line // 50_000} vm{guest} touch {page}"


def small_guests():
    """Many small guests that free pages, with workloads that are larger than their memory."""
    yield "host 1000000"
    for guest in range(1000):
        yield f"guest g{guest} memory={500 + 7 * guest} minimum=100 speed={guest % 50 * 200}"
        yield f"0..100 g{guest} random 0..{10 * guest + 1} 1000"
        yield f"0..100 g{guest} free {guest}..{guest + 50}"


def mixed_trace():
    """A trace with one line in each tick, some of which are ranges or frees."""
    rng = random.Random(2)
    yield "host 3000\nguest a memory=4000 balloon=500"
    for tick in range(300_000):
        page = 0x7F0000000 + 3 * rng.randrange(5000)
        step = [f"free {page}", f"touch {page}..{page + 4}"] + [f"touch {page}"] * 8
        yield f"{tick} a {rng.choice(step)}"


LOADS = {
    "host": lambda: host(no_driver=5, slow_driver=2),
    "host_large_slow": lambda: host(no_driver=2, slow_driver=5),
    "trace": lambda: trace(lambda guest, _: range(0x7F3A00000 + guest * 0x1234567, 1 << 36)),
    "trace_scattered": lambda: trace(lambda _, rng: rng.sample(range(1 << 35), 300_000)),
    "small_guests": small_guests,
    "mixed_trace": mixed_trace,
    "tiny": lambda: ["host 1", "guest a memory=4", "0 a touch 0..4"],
}

for name, lines in LOADS.items():
    with open(f"{sys.argv[1]}/{name}.txt", "w") as file:
        file.writelines(line + "\n" for line in lines())
