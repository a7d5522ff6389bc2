"""Draws an audit's line charts, side by side in one raw PBM file, and writes their labels.

    python3 bench/audit.py tmp/audit

makes tmp/audit.pbm, of 32,000 by 24,000 dots, and tmp/audit.labels.
"""
import math
import random
import sys

WIDTH, HEIGHT = 800, 600
LEFT, RIGHT, TOP, BOTTOM = 70, 740, 40, 540


def draw_frame():
    """Returns a number for each row, in which the leftmost dot is the highest bit."""
    rows = [0] * HEIGHT
    fill(rows, LEFT - 1, TOP, 2, BOTTOM - TOP + 2)
    fill(rows, LEFT, BOTTOM, RIGHT - LEFT, 2)
    for step in range(10):
        fill(rows, LEFT - 7, TOP + 50 * step, RIGHT - LEFT + 7, 1)
        fill(rows, LEFT + 66 * (step + 1), BOTTOM, 1, 8)
    return rows


def fill(rows, left, top, width, height):
    dots = ((1 << width) - 1) << (WIDTH - left - width)
    for y in range(top, top + height):
        rows[y] |= dots


def smooth_series(rng, level):
    size, period, phase = rng.uniform(10, 36), rng.uniform(50, 130), rng.uniform(0, 7)
    return [round(level + size * math.sin(phase + x / period)) for x in range(RIGHT - LEFT)]


def jagged_series(rng, level):
    size, step = rng.uniform(8, 60), rng.randrange(15, 60)
    knots = [level + rng.uniform(-size, size) for _ in range((RIGHT - LEFT) // step + 2)]
    places = (divmod(x, step) for x in range(RIGHT - LEFT))
    return [round(knots[k] + (knots[k + 1] - knots[k]) * part / step) for k, part in places]


def draw_chart(rng):
    """Returns the chart's rows, and the x, y and size of each label."""
    rows = draw_frame()
    labels = [(WIDTH // 2, 15, rng.randint(12, 25))]
    labels += [(LEFT - 12, TOP + 100 * step, rng.randint(2, 5)) for step in range(6)]
    labels += [(LEFT + 132 * step, BOTTOM + 12, rng.randint(3, 8)) for step in range(6)]
    for _ in range(6):
        ys = rng.choice([smooth_series, jagged_series])(rng, rng.uniform(TOP + 190, BOTTOM - 190))
        thickness = rng.randint(1, 3)
        for x, (y, next_y) in enumerate(zip(ys, ys[1:]), LEFT):
            fill(rows, x, min(y, next_y + 1), thickness, thickness + max(abs(next_y - y) - 1, 0))
        labels.append((RIGHT, ys[-1], rng.randint(4, 16)))
        if rng.random() < 0.27:
            x = rng.randrange(len(ys))
            labels.append((LEFT + x, ys[x], rng.randint(2, 25)))
    return rows, labels


def write_audit(name, across, down, next_chart, rng):
    with open(f"{name}.pbm", "wb") as pbm, open(f"{name}.labels", "w", encoding="utf-8") as text:
        pbm.write(f"P4\n{across * WIDTH} {down * HEIGHT}\n".encode())
        for row in range(down):
            charts = [next_chart() for _ in range(across)]
            for y in range(HEIGHT):
                pbm.write(b"".join(rows[y].to_bytes(WIDTH // 8, "big") for rows, _ in charts))
            for column, (_, labels) in enumerate(charts):
                for x, y, size in labels:
                    cells = "".join(chr(0x2800 + rng.randint(1, 63)) for _ in range(size))
                    text.write(f"{column * WIDTH + x} {row * HEIGHT + y} {cells}\n")


if __name__ == "__main__":
    generator = random.Random(1)
    write_audit(sys.argv[1], 40, 40, lambda: draw_chart(generator), generator)
