#!/usr/bin/env python3
"""Runs the built program on a whole audit with --numbers, and reads each sheet's number back."""
import random
import re

from support import BLANK, HEIGHT, WIDTH, emboss_audit, make_audit

DIGITS = str.maketrans("1234567890", "⠁⠃⠉⠙⠑⠋⠛⠓⠊⠚")


def spell(number):
    return "⠼" + str(number).translate(DIGITS)


def with_number(page, number):
    """Returns None if the page has dots in the number's cells."""
    *lines, last = (page.splitlines() + [""] * HEIGHT)[:HEIGHT]
    start = WIDTH - len(spell(number))
    if len(last) > start:
        return None
    return "\n".join([*lines, last.ljust(start, BLANK) + spell(number), ""])


make_audit(random.Random(4))

# With no labels, the pages gain just their numbers, and the report just those that go without.
old_pages, old_report = emboss_audit(exit_code=0)
pages, report = emboss_audit("--numbers", exit_code=0)
numbered = [with_number(page, number) for number, page in enumerate(old_pages, 1)]
assert pages == [new or old for new, old in zip(numbered, old_pages)]
without = [number for number, page in enumerate(numbered, 1) if page is None]
listing = "".join(f"page {n} has no number: it would cover part of the drawing\n" for n in without)
assert without and report == old_report + listing

# Labels and keys cost no page its number, and each key is on the sheet that the report names.
pages, report = emboss_audit("--numbers", "--labels=audit.labels", "--keys", exit_code=1)
assert len(pages) > len(old_pages) and report.endswith(listing)
assert without == [n for n, page in enumerate(pages, 1) if not page.endswith(spell(n) + "\n")]
keyed = re.findall(r"^keyed .*: (\S+) on page (\d+)$", report, re.MULTILINE)
assert keyed and all(key in pages[int(number) - 1] for key, number in keyed)
