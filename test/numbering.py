#!/usr/bin/env python3
"""Runs the built program on a whole audit with --numbers, and reads each sheet's number back."""
import importlib.util
import os
import pathlib
import random
import re
import subprocess

WIDTH, HEIGHT = 40, 25
BLANK = "\u2800"
DIGITS = str.maketrans("1234567890", "⠁⠃⠉⠙⠑⠋⠛⠓⠊⠚")

source = pathlib.Path(__file__).resolve().parent.parent / "bench" / "audit.py"
spec = importlib.util.spec_from_file_location("load", source)
load = importlib.util.module_from_spec(spec)
spec.loader.exec_module(load)


def emboss(exit_code, *options):
    command = [os.environ["PROGRAM"], "audit.pbm", f"--width={WIDTH}", f"--height={HEIGHT}"]
    done = subprocess.run([*command, *options], capture_output=True, timeout=60)
    assert done.returncode == exit_code
    return done.stdout.decode().split("\f")[:-1], done.stderr.decode()


def spell(number):
    return "⠼" + str(number).translate(DIGITS)


def with_number(page, number):
    """Returns None if the page has dots in the number's cells."""
    *lines, last = (page.splitlines() + [""] * HEIGHT)[:HEIGHT]
    start = WIDTH - len(spell(number))
    if len(last) > start:
        return None
    return "\n".join([*lines, last.ljust(start, BLANK) + spell(number), ""])


rng = random.Random(4)
charts = [load.draw_chart(rng) for _ in range(60)]
load.write_audit("audit", 40, 40, lambda: rng.choice(charts), rng)

# With no labels, the pages gain just their numbers, and the report just those that go without.
old_pages, old_report = emboss(0)
pages, report = emboss(0, "--numbers")
numbered = [with_number(page, number) for number, page in enumerate(old_pages, 1)]
assert pages == [new or old for new, old in zip(numbered, old_pages)]
without = [number for number, page in enumerate(numbered, 1) if page is None]
listing = "".join(f"page {n} has no number: it would cover part of the drawing\n" for n in without)
assert without and report == old_report + listing

# Labels and keys cost no page its number, and each key is on the sheet that the report names.
pages, report = emboss(1, "--numbers", "--labels=audit.labels", "--keys")
assert len(pages) > len(old_pages) and report.endswith(listing)
assert without == [n for n, page in enumerate(pages, 1) if not page.endswith(spell(n) + "\n")]
keyed = re.findall(r"^keyed .*: (\S+) on page (\d+)$", report, re.MULTILINE)
assert keyed and all(key in pages[int(number) - 1] for key, number in keyed)
