#!/usr/bin/env python3
"""A trip to machines that nobody has surveyed opens about as quickly as one to surveyed machines.

Times depend on the computer, so each site is compared with itself once every station is recorded.
"""
import sys

sys.dont_write_bytecode = True
from support.browser import Tab
from support.registers import register_for, type_at

# How many times as long a trip may take for its unrecorded stations.
ALLOWANCE = 4


def staggered(count):
    """Bulletins for five models, each with its own range. Every third is a swap."""
    def bulletin(n):
        target = type_at(n % 10, n // 10 % 7)
        return {"target": target, "remedy": "modify" if n % 3 else {"swap": target + 1},
                "models": [n // 2 % 5], "serials": [{"first": 1000 + 10 * n, "last": 1500 + 10 * n}]}

    return [bulletin(n) for n in range(count)]


def plan_trip(tab, bulletins, serials, recorded):
    """The trip's figures, and the least time that "Plan a trip" took in three tries."""
    tab.restore(register_for(bulletins, serials, recorded, versions=8, models=5))
    times = []
    for _ in range(3):
        tab.visit("/", "[aria-label^='Plan a trip']")
        start = tab.busy_seconds()
        tab.press("[aria-label^='Plan a trip']")
        tab.wait_for(".stop")
        times.append(tab.busy_seconds() - start)
    return " ".join(tab.texts(".stats dd")), min(times)


UNKNOWN = [None] * 10

# Each has its bulletins, the machines' serial numbers, and the figures to expect for some counts of
# recorded stations.
SITES = {
    "300 bulletins": (
        staggered(300), UNKNOWN, {0: "0 540 0 10 600", 5: "0 330 0 10 366", 10: "0 120 0 10 134"}),
    "600 bulletins": (staggered(600), UNKNOWN, {0: "0 940 0 10 1200"}),
    "known serial numbers": (staggered(300), range(1200, 1210), {0: "0 42 0 0 42"}),
}

slow = []
for name, (bulletins, serials, expected) in SITES.items():
    with Tab() as tab:
        trips = {recorded: plan_trip(tab, bulletins, serials, recorded) for recorded in {*expected, 10}}
    for recorded, wanted in expected.items():
        figures, seconds = trips[recorded]
        ratio = seconds / trips[10][1]
        print(f"{name}, {recorded} recorded: {seconds:.2f} s, {ratio:.1f} times as long", flush=True)
        assert figures == wanted, f"the figures are {figures}, and not {wanted}"
        if ratio > ALLOWANCE:
            slow.append(f"{name}, {recorded} recorded")

assert not slow, f"these trips took over {ALLOWANCE} times as long as surveyed ones: {slow}"
