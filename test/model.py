#!/usr/bin/env python3
"""Compares the sheets of the built program, $PROGRAM, with a plain reading of the spec."""
import math
import os
import random
import subprocess
from pathlib import Path


def fits(length, width, shape):
    if shape[0] == "circle":
        return shape[1] / 2 - math.sqrt(length**2 + width**2) / 2 >= 30
    return (shape[1] - length) / 2 >= 30 and (shape[2] - width) / 2 >= 30


def area(shape):
    return math.pi * (shape[1] / 2) ** 2 if shape[0] == "circle" else shape[1] * shape[2]


def millimetres(sizes):
    return " x ".join(f"{size / 10:.1f}" for size in sizes)


def expected_sheet(catalog, kit):
    placed, too_large = [], []
    for name, length, width in kit:
        turns = {0: (length, width), 90: (width, length), 180: (length, width), 270: (width, length)}
        choices = [
            (area(shape), number, degrees)
            for number, shape in catalog.items()
            for degrees, footprint in turns.items()
            if fits(*footprint, shape)
        ]
        part = f"{name} {millimetres((length, width))}"
        if choices:
            _, number, degrees = min(choices)
            kind, *sizes = catalog[number]
            placed.append(f"{part} {degrees} {number} {kind} {millimetres(sizes)}")
        else:
            too_large.append(part)

    def section(title, headings, rows):
        count = f"{title}: {len(rows):,} part{'' if len(rows) == 1 else 's'}"
        return [count, headings, *rows] if rows else [count]

    return [
        *section("Placed", "Part Size (mm) Turn Cutout Shape (mm)", placed),
        "",
        *section("Too large", "Part Size (mm)", too_large),
    ]


def check(seed, cutout_count, part_count, step=20, numbers=range(10_000), quantities=None):
    rng = random.Random(seed)

    # Round sizes make many ties, and many parts that fit or miss by a tenth of a millimetre.
    def cutout_size():
        return step * rng.randint(1, 16)

    def part_size():
        # Its clearance brings it up to a round size.
        return cutout_size() - 60 % step + rng.choice([-1, 0, 0, 1])

    catalog = {
        number: ("circle", cutout_size())
        if rng.random() < 0.3
        else ("rectangle", cutout_size(), cutout_size())
        for number in rng.sample(numbers, cutout_count)
    }
    kit = [(f"part{index}", part_size(), part_size()) for index in range(part_count)]

    lines = [" ".join(map(str, (number, *shape))) for number, shape in catalog.items()]
    Path("catalog").write_text("\n".join(lines))
    if quantities:
        rows = [(*part, rng.choice(quantities)) for part in kit]
        kit = [tuple(part) for *part, quantity in rows for _ in range(quantity or 1)]
        kit_text = "name,length,width,quantity\n" + "".join("%s,%d,%d,%s\n" % row for row in rows)
    else:
        kit_text = "name,length,width\n" + "".join("%s,%d,%d\n" % part for part in kit)
    Path("kit").write_text(kit_text)
    sheet = subprocess.check_output([os.environ["PROGRAM"], "catalog", "kit"], text=True)
    printed = [" ".join(line.split()) for line in sheet.splitlines()]
    expected = expected_sheet(catalog, kit)
    for line, expected_line in zip(printed, expected):
        assert line == expected_line, f"seed {seed}: got {line!r}, expected {expected_line!r}"
    assert len(printed) == len(expected), f"seed {seed}: the sheet has the wrong number of lines"


for seed in range(100):
    check(seed, cutout_count=seed, part_count=100)
check(seed=100, cutout_count=5000, part_count=200)
check(seed=101, cutout_count=10, part_count=100_000)

# Sizes and catalog numbers of up to 31 bits, which have to survive the C library and its glue.
for seed in range(102, 112):
    check(seed, cutout_count=60, part_count=200, step=2**27 - 1, numbers=range(2**31))

# A row with a quantity gives the sheet of that many copies of it, and a blank quantity is 1.
for seed in range(112, 122):
    check(seed, cutout_count=20, part_count=100, quantities=["", 1, 2, 3, 10])
check(seed=122, cutout_count=10, part_count=100, quantities=[1000])
