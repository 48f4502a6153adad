#!/usr/bin/env python3
"""Runs the built program on shots of a real size, and at the format's limits."""
import math

import harness
from harness import read, totals_of, write
from shot_format import INK, PAINT, run, shot_file

UNPAINTED, LINE, HAIR, SHADOW, SKIN, SHINE = range(6)
PALETTE = [
    ("line", INK, "101010", "080810"),
    ("hair", PAINT, "c08040", "403060"),
    ("hair shadow", PAINT, "805020", "201840"),
    ("skin", PAINT, "ffe0c0", "8080b0"),
    ("hair shine", PAINT, "c08040", "a0a0ff"),
]


def output(exit_code, *options):
    """Checks in.shot, and returns what was printed."""
    result = harness.run(["check", "in.shot", *options])
    assert (result.returncode, result.stderr) == (exit_code, b""), (result.returncode, result.stderr)
    return result.stdout


def check(original, expected_copy, exit_code, *options):
    """Checks the exit code and every byte of the copy, and returns the list's lines."""
    write("in.shot", original)
    printed = output(exit_code, "-o", "out.shot", *options)
    assert read("out.shot") == expected_copy, "the copy isn't as expected"
    return [line.strip() for line in printed.decode().splitlines() if line]


def check_saved_list(exit_code, *options):
    """Checks the last shot again with --list, which has to save what a plain check prints."""
    printed = output(exit_code, *options, "-o", "out.shot")
    assert output(exit_code, *options, "-o", "second.shot", "--list", "list.txt") == totals_of(printed)
    assert read("list.txt") == printed, "the saved list isn't the printed one"
    assert read("out.shot") == read("second.shot"), "the copies differ"


def heads(frame, speck, shadow, skin):
    """Draws five outlined heads that bob and drift. Each has a speck in its hair."""
    rows = []
    for y in range(1080):
        runs, x = [], 0
        for head in range(5):
            center = 180 + 320 * head + frame
            dy = y - 540 - round(30 * math.sin(frame / 5 + head))
            if abs(dy) >= 400:
                continue
            half = 12 + round(140 * math.sqrt(1 - (dy / 400) ** 2))
            inside = 2 * half - 8
            if abs(dy) > 390 or abs(dy) < 2:
                middle = [(inside, LINE)]
            elif dy > 0:
                middle = [(inside, skin if head == 0 else SKIN)]
            else:
                shaded = inside // 4
                middle = [(inside - shaded, HAIR), (shaded, shadow if head == 0 else SHADOW)]
                if dy in (-100, -101):
                    middle[:1] = [(50, HAIR), (2, speck), (inside - shaded - 52, HAIR)]
            runs += [(center - half - x, UNPAINTED), (4, LINE), *middle, (4, LINE)]
            x = center + half
        rows += [run(*each) for each in runs + [(1920 - x, UNPAINTED)]]
    return b"".join(rows)


def full_hd_shot():
    """Ten seconds at 24 drawings a second. Only the planted mistakes may be listed."""
    def shot(speck):
        drawings = [
            heads(frame, speck, HAIR if frame == 99 else SHADOW, SHINE if frame == 199 else SKIN)
            for frame in range(240)
        ]
        return shot_file(1920, 1080, PALETTE, drawings)

    lines = check(shot(UNPAINTED), shot(HAIR), 1)
    assert lines[-1] == "240 drawings, 1,200 holes filled, 2 places to check.", lines[-1]
    assert lines[lines.index("Drawing 100 (A100)") + 1].endswith(
        '"hair" here, but a patch of "hair shadow" on either side')
    assert lines[lines.index("Drawing 200 (A200)") + 1].endswith(
        '"hair shine" here, but "skin" on either side')
    assert check(shot(UNPAINTED), shot(HAIR), 1, "--follow", "60") == lines
    check_saved_list(1, "--follow", "60")


def fast_figures():
    """A hundred outlined blocks of hair and shadow, or 301 regions, that jump 30 or 60 pixels."""
    def drawing(frame):
        left = 10 + 30 * (frame % 3)

        def row(*inside):
            block = run(2, LINE) + b"".join(run(*each) for each in inside) + run(2, LINE)
            return run(left, UNPAINTED) + (block + run(136, UNPAINTED)) * 10 + run(120 - left, UNPAINTED)

        def band(hair, shadow):
            lid = row((40, LINE)) * 2
            return run(1920, UNPAINTED) * 44 + lid + row((28, hair), (12, shadow)) * 60 + lid

        first = band(SKIN if frame == 100 else HAIR, HAIR if frame == 199 else SHADOW)
        return first + band(HAIR, SHADOW) * 9

    shot = shot_file(1920, 1080, PALETTE, [drawing(frame) for frame in range(240)])
    lines = check(shot, shot, 1, "--follow", "60")
    wrong = '(1,680 pixels): "skin" here, but "hair" on either side'
    lost = '(720 pixels): "hair" here, but a patch of "hair shadow" on either side'
    assert lines == [
        "Drawing 101 (A101)",
        *[f"follow  x {42 + 180 * block}, y 46 {wrong}" for block in range(10)],
        "Drawing 200 (A200)",
        *[f"follow  x {70 + 180 * block}, y 46 {lost}" for block in range(10)],
        "240 drawings, 0 holes filled, 20 places to check.",
    ], lines


def moving_pattern():
    """A quarter of a million dots, all within the largest reach of most others, and all wrong."""
    side = 500

    def drawing(left, dot):
        row = run(left, LINE) + (run(1, dot) + run(1, LINE)) * side + run(3 - left, LINE)
        return (row + run(2 * side + 3, LINE)) * side

    shot = shot_file(2 * side + 3, 2 * side, PALETTE, [drawing(1, HAIR), drawing(2, SKIN), drawing(1, HAIR)])
    lines = check(shot, shot, 1, "--limit", "1", "--follow", "500")
    assert lines[1] == 'follow  x 2, y 0 (1 pixel): "skin" here, but "hair" on either side', lines[1]
    assert lines[-1] == "3 drawings, 0 holes filled, 250,000 places to check.", lines[-1]


def many_paints():
    """Every paint has one dot, and each has the next one's color in the second drawing."""
    count, across, gap = 65534, 302, 100
    palette = PALETTE[:1] + [(f"paint {number}", PAINT, "000000", "000000") for number in range(count)]

    def drawing(left, shift):
        dots = [run(left, LINE) + run(1, 2 + (dot + shift) % count) + run(gap - left - 1, LINE) for dot in range(count)]
        rows = [b"".join(dots[first:first + across]) for first in range(0, count, across)]
        return (run(gap * across, LINE) * (gap - 1)).join(rows)

    height = (count // across - 1) * gap + 1
    shot = shot_file(gap * across, height, palette, [drawing(1, 0), drawing(31, 1), drawing(61, 0)])
    lines = check(shot, shot, 1, "--limit", "1", "--follow", "60")
    assert lines[1] == 'follow  x 31, y 0 (1 pixel): "paint 1" here, but "paint 0" on either side', lines[1]
    assert lines[-1] == "3 drawings, 0 holes filled, 65,534 places to check.", lines[-1]


def largest_canvas_and_palette():
    """One hole of over four billion pixels, in a frame of the last palette entry."""
    side = 65535
    palette = [(f"paint {number}", PAINT, "000000", "000000") for number in range(1, side + 1)]

    def shot(inside):
        row = run(1, side) + run(side - 2, inside) + run(1, side)
        return shot_file(side, side, palette, [run(side, side) + row * (side - 2) + run(side, side)] * 3)

    pixels = (side - 2) ** 2
    lines = check(shot(UNPAINTED), shot(UNPAINTED), 1, "--limit", str(pixels))
    assert lines[1] == f'bare    x 1, y 1 ({pixels:,} pixels): touches "paint 65535"', lines[1]
    assert lines[-1] == "3 drawings, 0 holes filled, 3 places to check.", lines[-1]
    lines = check(shot(UNPAINTED), shot(side), 0, "--limit", str(pixels + 1))
    assert lines[1] == f'filled  x 1, y 1 ({pixels:,} pixels): now "paint 65535"', lines[1]


def longest_outline():
    """A leak into a patch that's as tall as the largest canvas allows."""
    side = 65535

    def drawing(inside, gap):
        def row(wall, middle):
            return run(50000, SKIN) + run(1, wall) + run(side - 50003, middle) + run(1, LINE) + run(1, SKIN)
        return row(LINE, LINE) + row(gap, inside) + row(LINE, inside) * (side - 3) + row(LINE, LINE)

    right = drawing(HAIR, LINE)
    shot = shot_file(side, side, PALETTE, [right, drawing(SKIN, SKIN), right])
    pixels = (side - 50003) * (side - 2)
    assert check(shot, shot, 1) == check(shot, shot, 1, "--follow", "500") == [
        "Drawing 2 (A2)",
        f'lost    x 50001, y 1 ({pixels:,} pixels): "skin" here, but a patch of "hair" on either side',
        "3 drawings, 0 holes filled, 1 place to check.",
    ]


def many_leaks():
    """Sixty thousand outlined buttons, which the skin around them all leaks into at once."""
    across, down = 12000, 5

    def drawing(inside, gap):
        cell = [
            run(5, SKIN),
            run(1, SKIN) + run(3, LINE) + run(1, SKIN),
            run(1, SKIN) + run(1, gap) + run(1, inside) + run(1, LINE) + run(1, SKIN),
            run(1, SKIN) + run(3, LINE) + run(1, SKIN),
        ]
        return b"".join(row * across for row in cell) * down

    right = drawing(HAIR, LINE)
    shot = shot_file(5 * across, 4 * down, PALETTE, [right, drawing(SKIN, SKIN), right])
    lines = check(shot, shot, 1)
    assert lines[-1] == "3 drawings, 0 holes filled, 60,000 places to check.", lines[-1]
    assert check(shot, shot, 1, "--limit", "1", "--follow", "500") == lines


def long_hold():
    """A shadow that's lost for 5,000 drawings, each split afresh, between two of 500,000 runs."""
    width, height, length = 50000, 10, 5000

    def drawing(top, rest):
        return run(2, top) + run(width - 2, HAIR) + rest * height

    right = drawing(SHADOW, (run(1, HAIR) + run(1, LINE)) * (width // 2))
    held = [drawing(HAIR, run(split, HAIR) + run(width - split, HAIR)) for split in range(1, length + 1)]
    shot = shot_file(width, height + 1, PALETTE, [right, *held, right])
    lines = check(shot, shot, 1)
    lost = 'lost    x 0, y 0 (2 pixels): "hair" here, but a patch of "hair shadow" on either side'
    assert lines[1:-1:2] == [lost] * length, lines[:4]
    assert lines[-1] == "5,002 drawings, 0 holes filled, 5,000 places to check.", lines[-1]
    assert check(shot, shot, 1, "--limit", "1", "--follow", "500") == lines


def long_bare_hold():
    """A patch at the edge that's unpainted for 5,000 drawings, between two of 500,000 runs."""
    width, height, length = 50000, 10, 5000
    right = run(width, HAIR) + (run(1, HAIR) + run(1, SKIN)) * (width // 2) * height
    wrong = run(width, HAIR) + run(width, UNPAINTED) * height
    moved = run(width, HAIR) + (run(1, SKIN) + run(1, HAIR)) * (width // 2) * height
    shot = shot_file(width, height + 1, PALETTE, [right, *[wrong] * length, moved])
    lines = check(shot, shot, 1)
    bare = 'bare    x 0, y 1 (500,000 pixels): touches "hair" and the edge of the drawing'
    assert lines[1:-1:2] == [bare] * length, lines[:4]


def many_hidden_slips():
    """Forty thousand wrong colors, each beside a pinhole that joins its region to a larger one."""
    across, down = 8000, 5

    def drawing(gap, lock):
        def row(wall):
            return (run(1, LINE) + run(4, HAIR) + run(1, wall) + run(2, lock)) * across
        return (run(8 * across, LINE) + row(gap) + row(LINE)) * down

    def shot(gap):
        right = drawing(gap, HAIR)
        return shot_file(8 * across, 3 * down, PALETTE, [right, drawing(LINE, SKIN), right])

    lines = check(shot(UNPAINTED), shot(HAIR), 1)
    assert lines[lines.index("Drawing 2 (A2)") + 1] == (
        'color   x 6, y 1 (4 pixels): "skin" here, but "hair" on either side')
    assert lines[-1] == "3 drawings, 80,000 holes filled, 40,000 places to check.", lines[-1]


def checkerboard():
    """Every pixel is a region, and every other one is a hole."""
    side = 500

    def shot(inside):
        def number(x, y):
            if (x + y) % 2:
                return HAIR
            return inside if 0 < x < side - 1 and 0 < y < side - 1 else UNPAINTED
        drawing = b"".join(run(1, number(x, y)) for y in range(side) for x in range(side))
        return shot_file(side, side, PALETTE, [drawing] * 3)

    lines = check(shot(UNPAINTED), shot(HAIR), 1)
    assert lines[-1] == "3 drawings, 372,006 holes filled, 2,994 places to check.", lines[-1]
    check_saved_list(1)
    lines = check(shot(UNPAINTED), shot(UNPAINTED), 1, "--limit", "1")
    assert lines[-1] == "3 drawings, 0 holes filled, 372,006 places to check.", lines[-1]


full_hd_shot()
fast_figures()
moving_pattern()
many_paints()
largest_canvas_and_palette()
longest_outline()
many_leaks()
long_hold()
long_bare_hold()
many_hidden_slips()
checkerboard()
