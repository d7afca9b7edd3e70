#!/usr/bin/env python3
"""Compares the sheets of the built program with a plain reading of the spec."""
import math
import random
from pathlib import Path

from program import output_of


def fits(length, width, shape):
    if width == "round":
        return all((size - length) / 2 >= 30 for size in shape[1:])
    if shape[0] == "circle":
        return shape[1] / 2 - math.sqrt(length**2 + width**2) / 2 >= 30
    return (shape[1] - length) / 2 >= 30 and (shape[2] - width) / 2 >= 30


def area(shape):
    return math.pi * (shape[1] / 2) ** 2 if shape[0] == "circle" else shape[1] * shape[2]


def millimetres(sizes):
    return " x ".join(f"{size / 10:.1f}" for size in sizes)


def size_cell(length, width):
    return f"round {millimetres([length])}" if width == "round" else millimetres((length, width))


def choose(catalog, length, width):
    """Returns the catalog number and the turn that a part gets, or None."""
    turns = {0: (length, width), 90: (width, length), 180: (length, width), 270: (width, length)}
    if width == "round":
        turns = {0: (length, width)}
    choices = [
        (area(shape), number, degrees)
        for number, shape in catalog.items()
        for degrees, footprint in turns.items()
        if fits(*footprint, shape)
    ]
    return min(choices)[1:] if choices else None


def describe(shape):
    return f"{shape[0]} {millimetres(shape[1:])}"


def counted(count, noun):
    return f"{count:,} {noun}{'' if count == 1 else 's'}"


def section(title, headings, rows):
    title_line = f"{title}: {counted(len(rows), 'part')}"
    return [title_line, headings, *rows] if rows else [title_line]


def expected_sheet(catalog, kit):
    placed, too_large = [], []
    for name, length, width in kit:
        part = f"{name} {size_cell(length, width)}"
        if choice := choose(catalog, length, width):
            number, degrees = choice
            placed.append(f"{part} {degrees} {number} {describe(catalog[number])}")
        else:
            too_large.append(part)

    return [
        *section("Placed", "Part Size (mm) Turn Cutout Shape (mm)", placed),
        "",
        *section("Too large", "Part Size (mm)", too_large),
    ]


def best_spot(boxes, sides, tray, wall):
    """Returns the box as (x, y, along_x, along_y), or None if the tray has no free spot for it."""
    # The best spot can't slide toward 0, so each way it's just the wall from an edge or a box.
    for y in sorted({wall} | {y + along_y + wall for _, y, _, along_y in boxes}):
        near = [box for box in boxes if y - box[3] - wall < box[1] < y + max(sides) + wall]
        for x in sorted({wall} | {x + along_x + wall for x, _, along_x, _ in near}):
            for along_x, along_y in [sorted(sides, reverse=True), sorted(sides)]:
                if min(tray[0] - x - along_x, tray[1] - y - along_y) >= wall and all(
                    max(bx - x - along_x, x - bx - bl, by - y - along_y, y - by - bw) >= wall
                    for bx, by, bl, bw in near
                ):
                    return x, y, along_x, along_y
    return None


def expected_layout(catalog, kit, tray, wall):
    choices = [choose(catalog, length, width) for _, length, width in kit]
    numbers = {at: choice[0] for at, choice in enumerate(choices) if choice}
    sides = {at: (catalog[number][1], catalog[number][-1]) for at, number in numbers.items()}
    trays = []  # Each maps a place in the kit to its box.
    for at in sorted(sides, key=lambda at: -math.prod(sides[at])):
        for boxes in [*trays, {}]:
            if box := best_spot(boxes.values(), sides[at], tray, wall):
                if not boxes:
                    trays.append(boxes)
                boxes[at] = box
                break

    def part(at):
        return f"{kit[at][0]} {size_cell(*kit[at][1:])}"

    def tray_row(at, box):
        shape = catalog[numbers[at]]
        pocket = shape if shape[0] == "circle" else ("rectangle", *box[2:])
        turn = 0 if fits(*kit[at][1:], pocket) else 90
        spot = f"{box[0] / 10:.1f} {box[1] / 10:.1f}"
        return f"{part(at)} {turn} {numbers[at]} {describe(pocket)} {spot}"

    laid = {at for boxes in trays for at in boxes}
    lines = [
        f"Placed: {counted(len(laid), 'part')} on {counted(len(trays), 'tray')}"
        f" ({millimetres(tray)} mm, walls {millimetres([wall])} mm)"
    ]
    for number, boxes in enumerate(trays, 1):
        rows = [tray_row(at, boxes[at]) for at in sorted(boxes)]
        headings = "Part Size (mm) Turn Cutout Shape (mm) X (mm) Y (mm)"
        lines += ["", *section(f"Tray {number}", headings, rows)]

    off_tray = [
        f"{part(at)} {number} {describe(catalog[number])}"
        for at, number in numbers.items()
        if at not in laid
    ]
    too_large = [part(at) for at in range(len(kit)) if at not in numbers]
    return [
        *lines,
        "",
        *section("Too large for the tray", "Part Size (mm) Cutout Shape (mm)", off_tray),
        "",
        *section("Too large", "Part Size (mm)", too_large),
    ]


class Draw:
    """Draws a catalog and a kit from a seed.

    Each cutout's size is a multiple of the step, and so is each part's with its clearance, give or
    take a tenth of a millimetre. That makes many ties, and many parts that only just fit or miss.
    """

    def __init__(self, seed, step=20):
        self.rng = random.Random(seed)
        self.step = step

    def cutout_size(self):
        return self.step * self.rng.randint(1, 16)

    def part_size(self):
        return self.cutout_size() - 60 % self.step + self.rng.choice([-1, 0, 0, 1])

    def catalog(self, count, numbers=range(10_000)):
        return {
            number: ("circle", self.cutout_size())
            if self.rng.random() < 0.3
            else ("rectangle", self.cutout_size(), self.cutout_size())
            for number in self.rng.sample(numbers, count)
        }

    def rows(self, count, quantities=None, round_share=0):
        """Each is a name, a length and a width, and then one of the quantities if there are any."""
        rows = [(f"part{index}", self.part_size(), self.part_size()) for index in range(count)]
        for at in self.rng.sample(range(count), int(round_share * count)):
            rows[at] = (*rows[at][:2], "round")
        return [(*row, self.rng.choice(quantities)) for row in rows] if quantities else rows


def pieces(rows):
    """A row with a quantity stands for that many copies of it, and a blank quantity is 1."""
    return [row[:3] for row in rows for _ in range(row[3] if len(row) > 3 and row[3] else 1)]


def write_files(catalog, rows):
    lines = [" ".join(map(str, (number, *shape))) for number, shape in catalog.items()]
    Path("catalog").write_text("\n".join(lines))
    headings = ("name", "length", "width", "quantity")[: len(rows[0])]
    Path("kit").write_text("".join(",".join(map(str, row)) + "\n" for row in [headings, *rows]))


def printed_lines(foam):
    """Runs the program on those files, and returns its sheet without the padding."""
    options = ["--tray", "%dx%d" % foam[0], "--wall", str(foam[1])] if foam else []
    return [" ".join(line.split()) for line in output_of("catalog", "kit", *options).splitlines()]


def check(seed, catalog, rows, foam=None):
    """Compares the program's sheet with the model's. The foam is a tray's size and a wall."""
    write_files(catalog, rows)
    printed = printed_lines(foam)
    kit = pieces(rows)
    expected = expected_layout(catalog, kit, *foam) if foam else expected_sheet(catalog, kit)
    for line, expected_line in zip(printed, expected):
        assert line == expected_line, f"seed {seed}: got {line!r}, expected {expected_line!r}"
    assert len(printed) == len(expected), f"seed {seed}: the sheet has the wrong number of lines"


HUGE_STEP = 2**27 - 1  # This gives sizes of up to 31 bits.

for seed in range(100):
    draw = Draw(seed)
    check(seed, draw.catalog(seed), draw.rows(100))

# A long catalog, and a long kit.
for seed, cutout_count, row_count in (100, 5000, 200), (101, 10, 100_000):
    draw = Draw(seed)
    check(seed, draw.catalog(cutout_count), draw.rows(row_count))

# Sizes and catalog numbers of up to 31 bits, which have to survive the C library and its glue.
for seed in range(102, 112):
    draw = Draw(seed, HUGE_STEP)
    check(seed, draw.catalog(60, numbers=range(2**31)), draw.rows(200))

# Quantities, from blank to the largest.
for seed in range(112, 122):
    draw = Draw(seed)
    check(seed, draw.catalog(20), draw.rows(100, quantities=["", 1, 2, 3, 10]))
draw = Draw(122)
check(122, draw.catalog(10), draw.rows(100, quantities=[1000]))

# Trays from less than one pocket to more than the kit, which many boxes fit or miss by a tenth.
for seed in range(200, 400):
    rng = random.Random(seed)
    limits = rng.choices([20, 60, 120], k=2)
    tray = tuple(20 * rng.randint(8, limit) - rng.choice([0, 0, 1]) for limit in limits)
    wall = rng.choice([1, 10, 20, 20, 40])
    draw = Draw(seed)
    check(seed, draw.catalog(seed % 100), draw.rows(30, quantities=[1, 1, 4]), (tray, wall))

# Crowded trays, with few boxes that line up.
for seed in range(400, 404):
    draw = Draw(seed, step=67)
    check(seed, draw.catalog(200), draw.rows(150), foam=((7001, 5003), 7))

# Trays, walls and spots of up to 31 bits.
for seed in range(404, 414):
    foam = (2**31 - 1, 2**31 - 1), 8 ** (seed - 404)
    draw = Draw(seed, HUGE_STEP)
    check(seed, draw.catalog(60), draw.rows(60), foam)

# Round parts among others, with and without trays.
for seed in range(500, 560):
    draw = Draw(seed)
    check(seed, draw.catalog(seed - 500), draw.rows(100, round_share=0.5))
    foam = (1200 - seed % 2, 340 + 20 * (seed % 7)), 20
    draw = Draw(seed)
    check(seed, draw.catalog(40), draw.rows(30, quantities=["", 1, 4], round_share=0.5), foam)
for seed in range(560, 570):
    draw = Draw(seed, HUGE_STEP)
    check(seed, draw.catalog(60), draw.rows(200, round_share=0.5))
draw = Draw(570)
check(570, draw.catalog(10), draw.rows(100, quantities=[1000], round_share=0.5))
