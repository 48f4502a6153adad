#!/usr/bin/env python3
"""Times the built program on shots of rings, where each region has many others within reach.

Following may take at most four times as long as the same check without it. The times are the
processor's, and a pair that fails is tried again, since a busy machine can slow either one.
"""
import itertools
import math
import os
import random
import subprocess

from harness import PROGRAM, write
from shot_format import PAINT, run, shot_file

WIDTH, HEIGHT, DRAWINGS = 1920, 1080, 12
PALETTE = [("water", PAINT, "000080", "000040"), ("foam", PAINT, "ffffff", "ffffff")]


def drawing(outlines):
    """Each outline gives a row's left and right ends, or none, and is inside the one before it."""
    runs = []
    for y in range(HEIGHT):
        ends = [pair for pair in (outline(y) for outline in outlines) if pair]
        xs = [0, *[left for left, _ in ends], *[right for _, right in reversed(ends)], WIDTH]
        runs += [run(xs[i + 1] - xs[i], 1 + i % 2) for i in range(len(xs) - 1) if xs[i] < xs[i + 1]]
    return b"".join(runs)


def circle(radius):
    def outline(y):
        if abs(y - 540) < radius:
            half = math.isqrt(radius ** 2 - (y - 540) ** 2)
            return 960 - half, 960 + half
    return outline


def check(*options):
    """Returns the seconds that the check took, and its list."""
    command = [PROGRAM, "check", "in.shot", "-o", "/dev/null", *options]
    with subprocess.Popen(command, stdout=subprocess.PIPE) as process:
        printed = process.stdout.read()
        _, status, usage = os.wait4(process.pid, 0)
    assert os.waitstatus_to_exitcode(status) in (0, 1), status
    return usage.ru_utime + usage.ru_stime, printed


def expect_quick_following(name, drawings):
    """Returns the list without following, and the list with it."""
    write("in.shot", shot_file(WIDTH, HEIGHT, PALETTE, drawings * (DRAWINGS // len(drawings))))
    for _ in range(3):
        (plain, listed), (followed, also_listed) = check(), check("--follow", "60")
        if followed <= 4 * plain:
            return listed, also_listed
    raise AssertionError(f"{name}: following took {followed:.2f} s, against {plain:.2f} s")


def ripples():
    """85 thin rings that spread on water. Following finds nothing more in them."""
    def rings(phase):
        radii = [20 + phase + 6 * ring + width for ring in range(85) for width in (0, 2)]
        return drawing([circle(radius) for radius in reversed(radii)])

    plain, followed = expect_quick_following("ripples", [rings(0), rings(2), rings(4)])
    assert followed == plain


def random_rings(seed, power, middle):
    """Rings around row `middle`, of any spacing and slant. A power of 1 makes them diamonds, 2 ovals
    and 8 nearly boxes. They're lopsided, so that no two have quite the same center.
    """
    rng = random.Random(seed)
    gap, width = rng.choice([(6, 2), (8, 2), (9, 3), (12, 3)])
    stretch, slant, lean = rng.uniform(1, 1.4), rng.uniform(-0.2, 0.2), rng.uniform(0, 0.1)

    def ring(radius):
        def outline(y):
            if abs(y - middle) < radius:
                half = stretch * (radius ** power - abs(y - middle) ** power) ** (1 / power)
                x = 960 + slant * (y - middle)
                return round(x - half * (1 - lean)), round(x + half * (1 + lean))
        return outline

    def rings(phase):
        radii = [radius + each for radius in range(20 + phase * gap // 3, 520, gap) for each in (0, width)]
        return drawing([ring(radius) for radius in reversed(radii)])

    expect_quick_following(f"rings {seed}", [rings(0), rings(1), rings(2)])


ripples()

# The frame cuts the rings around the last row in half.
for seed, (power, middle) in enumerate(itertools.product([1, 2, 8], [540, HEIGHT])):
    random_rings(seed, power, middle)
