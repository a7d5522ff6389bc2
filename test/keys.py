#!/usr/bin/env python3
"""Runs the built program on a whole audit with and without --keys, and reads the keys back.

Half of the labels are made wider than the paper, so that the keys need four letters.
"""
import itertools
import pathlib
import random
import re

from support import BLANK, HEIGHT, WIDTH, emboss_audit, make_audit

LETTERS = "⠁⠃⠉⠙⠑⠋⠛⠓⠊⠚⠅⠇⠍⠝⠕⠏⠟⠗⠎⠞⠥⠧⠺⠭⠽⠵"


def words(cells):
    return tuple(cells.replace(BLANK, " ").split())


def added_words(before, after):
    """Returns what a page has gained, in reading order. It has to keep all that it had."""
    for old, new in itertools.zip_longest(before.splitlines(), after.splitlines(), fillvalue=""):
        pairs = list(itertools.zip_longest(old, new, fillvalue=BLANK))
        assert len(pairs) <= WIDTH and all(was in (BLANK, now) for was, now in pairs)
        yield from words("".join(now if was == BLANK else BLANK for was, now in pairs))


def entries_on(page):
    heading, *lines = page.splitlines()
    assert heading == "⠠⠅⠑⠽" and not lines[0].startswith(BLANK)
    assert len(lines) < HEIGHT and max(map(len, lines)) <= WIDTH
    return [words(entry) for entry in re.split(f"\n(?!{BLANK})", "\n".join(lines))]


def listed(kind, report):
    found = re.findall(rf"^{kind} label .* \(line (\d+), at .*\): (.*)", report, re.MULTILINE)
    return [(int(line_number), outcome) for line_number, outcome in found]


rng = random.Random(3)
make_audit(rng)
labels = pathlib.Path("audit.labels").read_text(encoding="utf-8").splitlines()
labels[::2] = [label + " ⠅⠁⠁⠃ ⠺⠕⠗⠙⠎" * rng.randint(4, 9) for label in labels[::2]]
pathlib.Path("audit.labels").write_text("\n".join(labels) + "\n", encoding="utf-8")
texts = [words(label)[2:] for label in labels]

# Some labels have no room, even as keys.
old_pages, old_report = emboss_audit("--labels=audit.labels", exit_code=1)
pages, report = emboss_audit("--labels=audit.labels", "--keys", exit_code=1)
keyed = [(number, *outcome.split(" on page ")) for number, outcome in listed("keyed", report)]

# The breaks and the warnings stay, and each label that was unplaced is keyed or still listed.
unchanged = re.compile("^(?:the break|warning).*", re.MULTILINE)
assert unchanged.findall(report) == unchanged.findall(old_report)
accounted = sorted(entry[0] for entry in keyed + listed("unplaced", report))
assert accounted == [number for number, _ in listed("unplaced", old_report)]
assert keyed == sorted(keyed)

# The drawing's pages gain just the keys that the report lists.
on_drawing = [
    (key, number)
    for number, (before, after) in enumerate(zip(old_pages, pages), 1)
    if before != after
    for key in added_words(before, after)
]
assert sorted(on_drawing) == sorted((key, int(page)) for _, key, page in keyed)

# The entries are for those keys as they first appear, and each has its labels' words.
key_pages = pages[len(old_pages) :]
entries = [entry for page in key_pages for entry in entries_on(page)]
keys = [entry[0] for entry in entries]
assert keys == list(dict.fromkeys(key for key, _ in on_drawing))
assert set(entries) == {(key, *texts[number - 1]) for number, key, _ in keyed}
assert len({entry[1:] for entry in entries}) == len(entries) < len(keyed)
assert report.splitlines()[0] == f"{old_report.splitlines()[0]}, and {len(key_pages):,} key pages"

used = set(itertools.chain(*texts))
in_order = map("".join, itertools.product(LETTERS[10:], LETTERS, LETTERS, LETTERS))
assert keys == [key for key in in_order if key not in used][: len(keys)]
