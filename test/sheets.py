#!/usr/bin/env python3
"""Prints the built page on A4, and reads back what's on each sheet."""
import copy
import sys

sys.dont_write_bytecode = True
from support.browser import Tab
from support.pdf import sheets_of, squeezed

# A job has to be whole if it fits on a sheet with these pixels to spare. They go with the print rules
# in site/src/screens/trip.css, but aren't read from there, so that a slip there shows here.
HEADING = 60  # "Work on site" and the space below it, above the first job. It's --heading there.
ROUNDING = 2  # The pixel that --job-frame spares, and one since the heights here are whole numbers.


def steps(count):
    return [f"Step {number}." for number in range(1, count + 1)]


def with_instructions(sample, number, lines):
    register = copy.deepcopy(sample)
    next(it for _, it in register["bulletins"] if it["number"] == number)["details"] = "\n".join(lines)
    return register


def print_trip(tab, register):
    tab.restore(register)
    tab.visit("/sites/1", "#parts td")
    return sheets_of(tab.print_to_a4())


def sheet_with(sheets, text):
    return next(at for at, sheet in enumerate(sheets) if squeezed(text) in sheet)


def check_the_sample(tab, sample):
    sheets = print_trip(tab, sample)
    assert sheet_with(sheets, "Combined parts list") == sheet_with(sheets, "100-0620")


def check_the_heading(tab):
    tab.visit("/sites/1", ".job")
    with tab.laid_out_for_a4():
        section, job = (tab.run(f"document.querySelector('{it}').getBoundingClientRect().top")
                        for it in ["section:has(.stop)", ".stop li"])
    assert job - section <= HEADING, '"Work on site" has outgrown HEADING, and --heading in trip.css'


def check_a_long_job(tab, sample):
    sheets = print_trip(tab, with_instructions(sample, "SB-2304", steps(55)))
    assert all(sheets), "a sheet has no text"
    for text in ["Work on site", "Line 1 wrapper", "Swap SJ-40 for SJ-45", "Step 1."]:
        assert sheet_with(sheets, text) == 0, f"{text} isn't on the first sheet"
    assert all("".join(sheets).count(squeezed(step)) == 3 for step in steps(55))


# Puts a tiny label at both ends of each heading and each job, by which to find them on paper. It
# returns the pairs of labels that have to share a sheet.
LABEL_PAIRS = """(heading_room, rounding) => {
  const all = selector => [...document.querySelectorAll(selector)], pairs = []
  let count = 0
  function label(element, at_end) {
    const texts = [], walker = document.createTreeWalker(element, NodeFilter.SHOW_TEXT)
    while (walker.nextNode()) texts.push(walker.currentNode)
    const shown = texts.filter(it => it.data.trim() && it.parentElement.checkVisibility())
    const text = shown.at(at_end ? -1 : 0), tag = document.createElement("i")
    tag.style.cssText = "font: 1px/0 sans-serif"
    tag.textContent = `[${++count}]`
    at_end ? text.after(tag) : text.before(tag)
    return tag.textContent
  }

  // What a heading heads starts with the next job, row or line of a list.
  const starts = all("main :is(li, .bulletin-line, tbody tr, .idle p, .reported > p, section > p)")
  for (const heading of all("main :is(h2, h3, h4)")) {
    const start = starts.find(it => heading.compareDocumentPosition(it) == 4)
    if (start && !heading.matches(".answer:has(+ :empty)")) {
      pairs.push([`"${heading.textContent}" is stranded`, label(heading), label(start)])
    }
  }

  // The first job needs room for "Work on site" too.
  for (const job of all(".stop li")) {
    const room = innerHeight - rounding - (job == all(".stop li")[0] ? heading_room : 0)
    if (job.offsetHeight <= room) pairs.push(["a job is split", label(job), label(job, true)])
  }

  return pairs
}"""


def check_the_rules(tab, register, name, path="/sites/1", ready="#parts td"):
    tab.restore(register)
    tab.visit(path, ready)
    with tab.laid_out_for_a4():
        pairs = tab.run(f"({LABEL_PAIRS})({HEADING}, {ROUNDING})")
    sheets = sheets_of(tab.print_to_a4())
    assert all(sheets), f"{name}: a sheet has no text"
    for fault, one, other in pairs:
        assert sheet_with(sheets, one) == sheet_with(sheets, other), f"{name}: {fault}"


def with_copies(sample, number, count):
    """The sample, with more modifications like one of its own."""
    register = {**sample, "next_id": 1000}
    original = next(it for _, it in sample["bulletins"] if it["number"] == number)
    register["bulletins"] = sample["bulletins"] + [
        [id, {**original, "id": id, "number": f"SB-{id}"}] for id in range(100, 100 + count)]
    return register


# Each length moves the ends of the sheets, so that they fall by every heading in turn.
def check_every_length(tab, sample):
    for count in [*range(1, 62, 4), 150]:
        for number in ["SB-2304", "SB-2609"]:
            register = with_instructions(sample, number, steps(count))
            check_the_rules(tab, register, f"{number} with {count} lines")

    check_the_rules(tab, with_instructions(sample, "SB-2304", [" ".join(steps(600))]), "a paragraph")
    for count in range(1, 24, 4):
        register = with_copies(sample, "SB-2507", count)
        check_the_rules(tab, register, f"{count} more jobs")
    for count in range(1, 60, 8):
        register = with_copies(sample, "SB-2507", count)
        check_the_rules(tab, register, f"a report of {count} more", "/sites/1/report", ".reported")


with Tab() as tab:
    sample = tab.backup()
    check_the_heading(tab)
    check_every_length(tab, sample)
    check_the_sample(tab, sample)
    check_a_long_job(tab, sample)
