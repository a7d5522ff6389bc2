#!/usr/bin/env python3
"""Runs the built program, and so its real vector code, on large drawings.

The pages are put back together by the reported breaks alone, and compared with the drawing.
"""
import random
import re
import subprocess

from support import BLANK, COMMAND, HEIGHT, WIDTH

DOT_NUMBERS = [(1, 4), (2, 5), (3, 6), (7, 8)]


def emboss(width, rows, dots):
    command = [*COMMAND, "-", f"--dots={dots}"]
    pbm = f"P4 {width} {len(rows)}\n".encode() + b"".join(rows)
    done = subprocess.run(command, input=pbm, capture_output=True, check=True, timeout=60)
    return done.stdout.decode(), done.stderr.decode()


def spans(report, axis, length, cell_length):
    breaks = [int(at) // cell_length for at in re.findall(rf"before {axis}=(\d+)", report)]
    edges = [0, *breaks, -(-length // cell_length)]
    return [end - start for start, end in zip(edges, edges[1:])]


def join_pages(output, widths, heights):
    assert max(widths) <= WIDTH and max(heights) <= HEIGHT
    pages = iter(output.split("\f"))
    for height in heights:
        band = [""] * height
        for width in widths:
            lines = next(pages).splitlines()
            assert len(lines) <= height and all(len(line) <= width for line in lines)
            lines += [""] * (height - len(lines))
            band = [left + line.ljust(width, BLANK) for left, line in zip(band, lines)]
        yield from band
    assert list(pages) == [""]


def dot_rows(lines, cell_height):
    tables = [
        {0x2800 + cell: f"{cell >> (left - 1) & 1}{cell >> (right - 1) & 1}" for cell in range(256)}
        for left, right in DOT_NUMBERS[:cell_height]
    ]
    for line in lines:
        assert ord(max(line)) < 0x2800 + 4**cell_height
        yield from (line.translate(table) for table in tables)


def check(width, rows, dots):
    output, report = emboss(width, rows, dots)
    widths, heights = spans(report, "x", width, 2), spans(report, "y", len(rows), dots // 2)
    embossed = dot_rows(join_pages(output, widths, heights), dots // 2)
    for y, row in enumerate(rows):
        drawn = f"{int.from_bytes(row, 'big'):0{8 * len(row)}b}"[:width]
        assert next(embossed).rstrip("0") == drawn.rstrip("0"), f"row {y} differs"
    assert not any("1" in row for row in embossed)


random.seed(1)
noise = [random.randbytes(251) for _ in range(2003)]
check(2001, noise, 6)
check(2001, noise, 8)

graph_paper = [b"\xff" * 1250 if y % 50 == 0 else b"\x80\0\0\0\0" * 250 for y in range(10_000)]
check(10_000, graph_paper, 6)
