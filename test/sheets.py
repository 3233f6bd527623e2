#!/usr/bin/env python3
"""Prints the built page on A4, and reads back what's on each sheet."""
import copy
import sys

sys.dont_write_bytecode = True
from support.browser import Tab
from support.pdf import sheets_of, squeezed


def steps(count):
    return [f"Step {number}." for number in range(1, count + 1)]


def with_instructions(sample, number, lines):
    register = copy.deepcopy(sample)
    next(it for _, it in register["bulletins"] if it["number"] == number)["details"] = "\n".join(lines)
    return register


def print_trip(tab, register):
    tab.restore(register)
    tab.visit("/sites/1", "#parts td")
    return sheets_of(tab.print_to_a4())


def sheet_with(sheets, text):
    return next(at for at, sheet in enumerate(sheets) if squeezed(text) in sheet)


def check_the_sample(tab, sample):
    sheets = print_trip(tab, sample)
    assert sheet_with(sheets, "Combined parts list") == sheet_with(sheets, "100-0620")


def check_a_long_job(tab, sample):
    sheets = print_trip(tab, with_instructions(sample, "SB-2304", steps(55)))
    assert all(sheets), "a sheet has no text"
    for text in ["Work on site", "Line 1 wrapper", "Swap SJ-40 for SJ-45", "Step 1."]:
        assert sheet_with(sheets, text) == 0, f"{text} isn't on the first sheet"
    assert all("".join(sheets).count(squeezed(step)) == 3 for step in steps(55))


with Tab() as tab:
    sample = tab.backup()
    check_the_sample(tab, sample)
    check_a_long_job(tab, sample)
