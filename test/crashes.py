#!/usr/bin/env python3
"""Crashes the real catalog library under the built program, $PROGRAM. It runs in an empty folder."""
import os
import re
import subprocess
import time
from pathlib import Path

from library import crash_library

PROGRAM = os.environ["PROGRAM"]
CATALOG = "".join(f"{n} rectangle {100 + 7 * n} {2200 - 7 * n}\n" for n in range(300))

# No two parts have the same size, so the library is asked about each, right to the end of the kit.
KIT = "name,length,width\n" + "".join(
    f"part {n},{1 + n * 37 % 1500},{1 + n * 91 % 1301}\n" for n in range(30_000)
)


def start(catalog=CATALOG, options=()):
    """Starts the program, and returns once it has loaded the catalog and is waiting for its kit."""
    Path("catalog").write_text(catalog)
    with open("out", "w") as out, open("err", "w") as err:
        program = subprocess.Popen([PROGRAM, "catalog", "kit", *options], stdout=out, stderr=err)
    return program, open("kit", "w")  # This is a named pipe, so opening it waits for the reader.


def finish(program, kit, crashes_meanwhile=0, parts=KIT):
    """Sends the kit, and returns the program's exit code, its output and its errors."""
    with kit:
        kit.write(parts)
    for _ in range(crashes_meanwhile):
        time.sleep(0.1)
        crash_library(program)
    code = program.wait(timeout=50)

    # A development build adds a note about how long its checks take.
    errors = re.sub(r"note: Testing a `guarded claim`.*\n", "", Path("err").read_text())
    return code, Path("out").read_text(), errors


os.mkfifo("kit")
code, calm_sheet, errors = finish(*start())
assert (code, errors) == (0, ""), errors
assert calm_sheet.count("\npart ") == 30_000

# One crash before the first part, and more while the kit is being fitted.
program, kit = start()
assert crash_library(program)
code, sheet, errors = finish(program, kit, crashes_meanwhile=4)
assert code == 0, errors
assert "killed by signal 9" in errors, errors
assert sheet == calm_sheet

# Nor does a crash change a layout on trays.
TRAY = ["--tray", "4250x2840"]
SHORT_KIT = "".join(KIT.splitlines(keepends=True)[:501])
code, calm_layout, errors = finish(*start(options=TRAY), parts=SHORT_KIT)
assert (code, errors) == (0, ""), errors
assert "\nTray 2: " in calm_layout

program, kit = start(options=TRAY)
assert crash_library(program)
code, sheet, errors = finish(program, kit, crashes_meanwhile=1, parts=SHORT_KIT)
assert (code, sheet) == (0, calm_layout), errors

# The catalog can't be reloaded.
program, kit = start()
os.remove("catalog")
assert crash_library(program)
code, sheet, errors = finish(program, kit)
assert (code, sheet) == (1, ""), errors
assert errors.endswith("foamfit: the catalog library keeps failing, so there's no sheet\n"), errors

# The catalog's file is edited, which only matters if it has to be reloaded.
program, kit = start()
Path("catalog").write_text(CATALOG + "999 circle 900\n")
assert finish(program, kit) == (0, calm_sheet, "")

program, kit = start()
Path("catalog").write_text(CATALOG + "999 circle 900\n")
assert crash_library(program)
code, sheet, errors = finish(program, kit)
assert (code, sheet) == (1, ""), errors
assert errors.endswith("its file has changed since it was loaded, so there's no sheet\n"), errors


def reload_as(before, after):
    """Loads one list of cutouts, and has the library find another when it's reloaded."""

    def text(cutouts):
        return "".join(" ".join(map(str, cutout)) + "\n" for cutout in cutouts)

    program, kit = start(text(before))
    Path("catalog").write_text(text(after))
    assert crash_library(program)
    return finish(program, kit, parts="name,length,width\npliers,1000,400\n")


def edits(cutouts):
    """Yields each catalog that's one small edit away, down to one bit of a number or a size."""
    for at, cutout in enumerate(cutouts):
        number, kind, *sizes = cutout
        others = cutouts[:at] + cutouts[at + 1 :]
        yield others
        for field in [0, *range(2, len(cutout))]:
            for bit in range(31):
                yield others + [(*cutout[:field], cutout[field] ^ 1 << bit, *cutout[field + 1 :])]
        if kind == "circle":
            yield others + [(number, "rectangle", *sizes, *sizes)]
        else:
            yield others + [(number, kind, *reversed(sizes))]

    # Two cutouts trade numbers.
    first, second, *rest = cutouts
    yield [(second[0], *first[1:]), (first[0], *second[1:]), *rest]


# Any edit to a cutout is noticed, even to one that the part doesn't get.
CUTOUTS = [(101, "rectangle", 1060, 460), (202, "circle", 560)]
for edited in edits(CUTOUTS):
    code, sheet, errors = reload_as(CUTOUTS, edited)
    assert (code, sheet) == (1, ""), edited
    assert errors.endswith("its file has changed since it was loaded, so there's no sheet\n"), errors

# The same cutouts in another order are still the same catalog.
code, sheet, errors = reload_as(CUTOUTS, [*reversed(CUTOUTS), ("# Reordered.",)])
assert code == 0, errors
assert "pliers  100.0 x 40.0     0     101  rectangle 106.0 x 46.0\n" in sheet, sheet
