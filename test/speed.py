#!/usr/bin/env python3
"""Times the built program on kits of 2,000 pieces, and checks the walls as printed."""
import itertools
import random
import re
import time
from pathlib import Path

from program import output_of

PIECES = 2000
LARGEST = 2**31 - 1
ROW = re.compile(r"(\d+) .* rectangle (\S+) x (\S+) +(\S+) +(\S+)")


def check(title, pockets, tray, wall, tray_counts):
    """Lays out a kit that has a part for each pocket, which fits it exactly."""
    assert len(pockets) == PIECES
    Path("catalog").write_text(
        "".join(f"{n} rectangle {a} {b}\n" for n, (a, b) in enumerate(sorted(set(pockets))))
    )
    rows = "".join(f"{n},{a - 60},{b - 60}\n" for n, (a, b) in enumerate(pockets))
    Path("kit").write_text("name,length,width\n" + rows)
    options = ["--tray", "%dx%d" % tray, "--wall", str(wall)]
    started = time.monotonic()
    sheet = output_of("catalog", "kit", *options)
    seconds = time.monotonic() - started
    sections = sheet.split("\n\n")[1:-2]
    print(f"{title}: {seconds:.1f} s, {len(sections)} trays")
    assert seconds < 10, title
    assert len(sections) in tray_counts, title

    names = []
    for section in sections:
        boxes = []
        for line in section.splitlines()[2:]:
            cells = ROW.fullmatch(line).groups()
            name, length, width, x, y = (int(cell.replace(".", "")) for cell in cells)
            assert min(x, y, tray[0] - x - length, tray[1] - y - width) >= wall, line
            names.append(name)
            boxes.append((x, y, x + length, y + width))
        for a, b in itertools.combinations(boxes, 2):
            assert max(a[0] - b[2], b[0] - a[2], a[1] - b[3], b[1] - a[3]) >= wall, (title, a, b)
    assert sorted(names) == list(range(PIECES)), title


rng = random.Random(1)
mixed = [(rng.randint(100, 3000), rng.randint(100, 1500)) for _ in range(PIECES)]
check("one crowded tray", mixed, (60_000, 60_000), 80, [1])
check("one long row", mixed, (LARGEST, LARGEST), 80, [1])
check("one narrow strip", mixed, (3200, LARGEST), 80, [1])
check("small trays", mixed, (4250, 2840), 80, range(200, 1000))
check("equal pockets", [(500, 300)] * PIECES, (30_000, 30_000), 100, [1])
check("a tray each", [(500, 300)] * PIECES, (700, 500), 100, [PIECES])

# With large sizes, hardly any two boxes end at the same X or Y, so there are the most spots to try.
large = [(rng.randint(100_000, 130_000), rng.randint(100_000, 130_000)) for _ in range(PIECES)]
check("a few long rows", large, (60_000_000, LARGEST), 1, [1])
check("many short rows", large, (400_000, LARGEST), 1, [1])

# Needles of different heights stand side by side, with no gap that's wide enough for a square.
needles = [(100, 100_000_000 - n) for n in range(1300)]
squares = [(99_000, 99_000)] * (PIECES - len(needles))
check("squares on needles", needles + squares, (101 * len(needles) + 1, LARGEST), 1, [1])
