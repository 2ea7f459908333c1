#!/usr/bin/env python3
"""A run of the built program, $PROGRAM, takes about as long wherever its pages lie."""
import os
import resource
import subprocess
import sys

# The guest has just one line that covers all of its memory, and needn't fill it to be slowed.
GUEST = "host 512G\nguest db memory=512G\n0 db random 0..512G 0\n"
TICKS = "1..500 db"


def seconds(lines):
    """Goes by CPU time, since other scripts run beside this one."""
    before = sum(resource.getrusage(resource.RUSAGE_CHILDREN)[:2])
    scenario = (GUEST + "\n".join(lines)).encode()
    subprocess.run([os.environ["PROGRAM"]], input=scenario, stdout=subprocess.DEVNULL, check=True)
    return sum(resource.getrusage(resource.RUSAGE_CHILDREN)[:2]) - before


def is_as_fast(name, near, far):
    """Allows for a noisy machine, by trying again."""
    for _ in range(3):
        near_time, far_time = seconds(near), seconds(far)
        if far_time < 3 * near_time + 0.2:
            return True
    print(f"{name}: {far_time:.2f} s far apart, and {near_time:.2f} s close together")
    return False


def cases():
    hot = f"{TICKS} random 0..64M 140000"
    yield "one page", [hot, f"{TICKS} touch 64M"], [hot, f"{TICKS} touch 511G"]
    sweep = f"{TICKS} touch 0..512M"
    yield "a range", [sweep, f"{TICKS} touch 512M..520M"], [sweep, f"{TICKS} touch 511G..523272M"]


sys.exit(0 if all([is_as_fast(*case) for case in cases()]) else 1)
