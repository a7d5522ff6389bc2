#!/usr/bin/env python3
"""Runs the built program on an audit of 32,000 by 24,000 dots, on one core and on several.

The checksums are of all that the program wrote before it was tuned, when it worked a dot at a time.
The labels among that, and with --gap=4 the warnings, are from separate models that did the same.
"""
import os
import pathlib
import random
import signal
import subprocess
import zlib

from support import COMMAND, make_audit

CHECKSUMS = {
    "--dots=6": 0x51AD6801,
    "--dots=8": 0x3FE00EF3,
    "--format=brf": 0x1EE936C8,
    "--dots=6 --gap=4": 0x3BFD5A57,
    "--dots=8 --gap=4": 0xBB6A451B,
    "--format=brf --gap=4": 0x5AA764E3,
}

make_audit(random.Random(2))
command = [*COMMAND, "--labels=audit.labels"]


def checksum(drawing, options, cores, **stdin):
    done = subprocess.run(
        [*command, drawing, *options.split()],
        env={**os.environ, "STET_CORES": str(cores)},
        stdout=subprocess.PIPE,
        stderr=subprocess.STDOUT,
        timeout=60,
        **stdin,
    )
    assert done.returncode == 1, "some labels have no room"
    return zlib.crc32(done.stdout)


def interrupted(disturb):
    """Disturbs a run once its pages have begun, and returns its exit code and its report."""
    with open("report", "wb") as report:
        run = subprocess.Popen([*command, "audit.pbm"], stdout=subprocess.PIPE, stderr=report)
    run.stdout.read(1)
    disturb(run)
    return run.wait(timeout=60), pathlib.Path("report").read_bytes()


def change_drawing(run):
    with open("audit.pbm", "r+b") as drawing:
        drawing.seek(-1, os.SEEK_END)
        drawing.write(b"\xff")
    run.stdout.read()


for options, expected in CHECKSUMS.items():
    assert checksum("audit.pbm", options, 4) == expected, options

assert checksum("audit.pbm", "--dots=6", 1) == CHECKSUMS["--dots=6"]
with open("audit.pbm", "rb") as redirected:
    assert checksum("-", "--dots=6", 4, stdin=redirected) == CHECKSUMS["--dots=6"]
piped = pathlib.Path("audit.pbm").read_bytes()
assert checksum("-", "--dots=6", 4, input=piped) == CHECKSUMS["--dots=6"]

os.utime("audit.pbm", (0, 0))  # A change then shows, however coarse the disk's clock is.
_, whole_report = interrupted(lambda run: run.stdout.read())
assert interrupted(lambda run: run.stdout.close()) == (-signal.SIGPIPE, whole_report)
code, report = interrupted(change_drawing)
assert code == 3
assert report.startswith(whole_report + b"tactile: the output is incomplete: audit.pbm")
