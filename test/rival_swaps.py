#!/usr/bin/env python3
"""Whatever shape a catalog's rival swaps take, the built page opens the trip within 5 seconds."""
import itertools
import random
import sys
import time

sys.dont_write_bytecode = True
from support.browser import Tab
from support.registers import forks, register_for, swap, type_at


def ladders(stations, types):
    """At each station, a swap of each type for each later one."""
    return [swap(at, *pair) for at in range(stations)
            for pair in itertools.combinations(range(types), 2)]


def with_ranges(bulletins):
    return [{**it, "serials": [{"first": 1001 + at, "last": 2001 + at}]}
            for at, it in enumerate(bulletins)]


def modifications(count):
    return [{"target": type_at(at % 9, at // 9 % 4), "remedy": "modify"} for at in range(count)]


def seesaw(rounds):
    """The same two rivals come up again, for each step that another station takes."""
    return [it for step in range(rounds) for it in [swap(9, step, step + 1)] + [
        swap(0, *pair, together_with=[type_at(9, step)])
        for pair in ([(1, 0), (2, 0)] if step % 2 else [(0, 1), (0, 2)])]]


def drawn(seed):
    rng = random.Random(seed)
    bulletins = []
    for _ in range(400):
        at, other = rng.sample(range(10), 2)
        conditions = {rng.choice(["together_with", "unless"]): [type_at(other, rng.randrange(4))]}
        first = rng.randrange(3000)
        serials = [{"first": first, "last": first + rng.randrange(1500)}]
        bulletins.append(swap(at, *rng.sample(range(4), 2), serials=serials, **conditions))
    return bulletins


# Each has a name, its bulletins, the machine's serial number and its count of recorded stations.
TRIPS = [
    ("eight stations of five types", ladders(8, 5), 1200, 10),
    ("ten stations of four types, with ranges", with_ranges(ladders(10, 4)), None, 10),
    ("one station of 28 types", ladders(1, 28), 1200, 10),
    ("40 rivals at each station", forks(*[40] * 10), 1200, 10),
    ("rivals that only come up later", forks(*[1] * 10) + forks(*[9] * 10, old=1), 1200, 10),
    ("rivals that keep coming back", seesaw(44), 1200, 10),
    ("a long chain after 2,000 combinations",
     forks(5, 5, 5, 4, 4) + [swap(9, at, at + 1) for at in range(10)] + modifications(400), 1200, 10),
    ("a few rivals, and 400 ranges", forks(5, 5, 2, 2) + with_ranges(modifications(400)), None, 10),
    ("a few rivals, 400 ranges and an unrecorded station",
     forks(5, 5, 2, 2, 1) + [swap(4, 1, 2, together_with=[type_at(9, 0)])]
     + with_ranges(modifications(400)), None, 9),
    ("two rivals, 400 ranges and an unrecorded station",
     forks(2, 1) + [swap(1, 1, 2, together_with=[type_at(9, 0)])]
     + with_ranges(modifications(400)), None, 9),
    *((f"400 drawn bulletins, seed {seed}", drawn(seed), serial, 10)
      for seed, serial in enumerate([1200, None, None])),
]

for name, bulletins, serial, recorded in TRIPS:
    with Tab() as tab:
        tab.restore(register_for(bulletins, [serial], recorded))
        start = time.monotonic()
        tab.visit("/sites/1", ".job")
        seconds = time.monotonic() - start
        print(f"{name}: {seconds:.1f} s, figures {tab.texts('.stats dd')}", flush=True)
        assert seconds < 5, "the trip took over 5 seconds to open"
