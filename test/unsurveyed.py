#!/usr/bin/env python3
"""A trip to machines that nobody has surveyed opens about as quickly as one to surveyed machines.

Times depend on the computer, so each site is compared with itself once every station is recorded.
"""
import random
import sys

sys.dont_write_bytecode = True
from support.browser import Tab
from support.registers import forks, register_for, swap, type_at


def staggered(count):
    """Bulletins for five models, each with its own range. Every third is a swap."""
    def bulletin(n):
        target = type_at(n % 10, n // 10 % 7)
        return {"target": target, "remedy": "modify" if n % 3 else {"swap": target + 1},
                "models": [n // 2 % 5], "serials": [{"first": 1000 + 10 * n, "last": 1500 + 10 * n}]}

    return [bulletin(n) for n in range(count)]


def drawn(seed):
    """A site whose visit could take hundreds of courses, each of which comes to a swap that hangs on
    the last station. They come from nameplates, rival swaps or both, after a round of sure swaps.
    Most bulletins are for types that are never fitted, so both trips have about the same jobs."""
    rng = random.Random(seed)
    serials, rivals, ranges = [
        ([None] * 4, [], 500), ([None] * 4, [2, 2], 125), (range(4), [5, 5, 5, 4], 0)][seed % 3]
    bulletins = forks(1, *rivals) + [swap(0, 1, 2, together_with=[type_at(9, 0)])]
    for n in range(500):
        at, old = rng.randrange(5, 8), rng.randrange(1, 7)
        bulletins.append({
            **rng.choice([swap(at, old, old + 1), {"target": type_at(at, old), "remedy": "modify"}]),
            "models": rng.sample(range(5), rng.randrange(6)),
            "serials": [{"first": rng.randrange(5000), "last": None}] if n < ranges else []})
    return bulletins, serials, 9


def plan_trip(tab, bulletins, serials, recorded):
    """The trip's figures, and the least time that "Plan a trip" took in three tries."""
    tab.restore(register_for(bulletins, serials, recorded, versions=8, models=5))
    times = []
    for _ in range(3):
        tab.visit("/", "[aria-label^='Plan a trip']")
        start = tab.busy_seconds()
        tab.press("[aria-label^='Plan a trip']")
        tab.wait_for(".stop")
        times.append(tab.busy_seconds() - start)
    return " ".join(tab.texts(".stats dd")), min(times)


def figures_in_time(name, bulletins, serials, recorded, allowance):
    """Notes the trip as slow if it takes over `allowance` times as long as the surveyed one."""
    with Tab() as tab:
        figures, seconds = plan_trip(tab, bulletins, serials, recorded)
        ratio = seconds / plan_trip(tab, bulletins, serials, 10)[1]
    print(f"{name}: {seconds:.2f} s, {ratio:.1f} times as long, figures {figures}", flush=True)
    if ratio > allowance:
        slow.append(name)
    return figures


UNKNOWN = [None] * 10

# Each has a name, its count of bulletins, the serial numbers, the count of recorded stations and the
# figures. Their allowance is larger, since their unrecorded stations bring more jobs to show.
TRIPS = [
    ("nothing recorded", 300, UNKNOWN, 0, "0 540 0 10 600"),
    ("five stations recorded", 300, UNKNOWN, 5, "0 330 0 10 366"),
    ("nothing recorded, and 600 bulletins", 600, UNKNOWN, 0, "0 940 0 10 1200"),
    ("every station recorded", 300, UNKNOWN, 10, "0 120 0 10 134"),
    ("only serial numbers recorded", 300, range(1200, 1210), 0, "0 42 0 0 42"),
]

slow = []
for name, count, serials, recorded, expected in TRIPS:
    assert figures_in_time(name, staggered(count), serials, recorded, allowance=4) == expected

for seed in range(3):
    figures_in_time(f"drawn site, seed {seed}", *drawn(seed), allowance=2.5)

assert not slow, f"these trips took too long, beside surveyed ones: {slow}"
