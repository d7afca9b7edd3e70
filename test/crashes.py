#!/usr/bin/env python3
"""Crashes the real catalog library under the built program, so that it has to be reloaded."""
import functools
import os
import time
from pathlib import Path

from program import PausedRun

CATALOG = "".join(f"{n} rectangle {100 + 7 * n} {2200 - 7 * n}\n" for n in range(300))

# No two parts have the same size, so the library is asked about each, right to the end of the kit.
KIT = "name,length,width\n" + "".join(
    f"part {n},{1 + n * 37 % 1500},{1 + n * 91 % 1301}\n" for n in range(30_000)
)
SHORT_KIT = "".join(KIT.splitlines(keepends=True)[:501])
TRAY = ["--tray", "4250x2840"]

CUTOUTS = [(101, "rectangle", 1060, 460), (202, "circle", 560)]
EDITED = "its file has changed since it was loaded, so there's no sheet\n"


def load(catalog, *options):
    Path("catalog").write_text(catalog)
    return PausedRun("catalog", *options)


def crash_and_fit(run, kit, later_crashes=0):
    """Crashes the library before the first part, and then this often while the kit is fitted."""
    assert run.crash_library()
    run.send_kit(kit)
    for _ in range(later_crashes):
        time.sleep(0.1)
        run.crash_library()
    return run.finish()


@functools.cache
def calm_sheet(kit, *options):
    run = load(CATALOG, *options)
    run.send_kit(kit)
    code, sheet, errors = run.finish()
    assert (code, errors) == (0, ""), errors
    return sheet


def expect_no_sheet(result, message, case=""):
    assert (result.code, result.output) == (1, ""), (case, result.errors)
    assert result.errors.endswith(message), (case, result.errors)


def reload_as(before, after):
    """Loads one list of cutouts, and has the library find another when it's reloaded."""

    def text(cutouts):
        return "".join(" ".join(map(str, cutout)) + "\n" for cutout in cutouts)

    run = load(text(before))
    Path("catalog").write_text(text(after))
    return crash_and_fit(run, "name,length,width\npliers,1000,400\n")


def edits(cutouts):
    """Yields each catalog that's one small edit away, down to one bit of a number or a size."""
    for at, cutout in enumerate(cutouts):
        number, kind, *sizes = cutout
        others = cutouts[:at] + cutouts[at + 1 :]
        yield others
        for field in [0, *range(2, len(cutout))]:
            for bit in range(31):
                yield others + [(*cutout[:field], cutout[field] ^ 1 << bit, *cutout[field + 1 :])]
        if kind == "circle":
            yield others + [(number, "rectangle", *sizes, *sizes)]
        else:
            yield others + [(number, kind, *reversed(sizes))]

    # Two cutouts trade numbers.
    first, second, *rest = cutouts
    yield [(second[0], *first[1:]), (first[0], *second[1:]), *rest]


def crashes_dont_change_the_sheet():
    expected = calm_sheet(KIT)
    assert expected.count("\npart ") == 30_000
    code, sheet, errors = crash_and_fit(load(CATALOG), KIT, later_crashes=4)
    assert (code, sheet) == (0, expected), errors
    assert "killed by signal 9" in errors, errors


def crashes_dont_change_a_layout():
    expected = calm_sheet(SHORT_KIT, *TRAY)
    assert "\nTray 2: " in expected
    code, sheet, errors = crash_and_fit(load(CATALOG, *TRAY), SHORT_KIT, later_crashes=1)
    assert (code, sheet) == (0, expected), errors


def a_removed_catalog_cant_be_reloaded():
    run = load(CATALOG)
    os.remove("catalog")
    message = "foamfit: the catalog library keeps failing, so there's no sheet\n"
    expect_no_sheet(crash_and_fit(run, KIT), message)


def an_edit_doesnt_matter_without_a_reload():
    expected = calm_sheet(KIT)
    run = load(CATALOG)
    Path("catalog").write_text(CATALOG + "999 circle 900\n")
    run.send_kit(KIT)
    assert run.finish() == (0, expected, "")


def an_added_cutout_is_noticed_on_a_reload():
    run = load(CATALOG)
    Path("catalog").write_text(CATALOG + "999 circle 900\n")
    expect_no_sheet(crash_and_fit(run, KIT), EDITED)


def any_edit_is_noticed_even_to_a_cutout_that_no_part_gets():
    for edited in edits(CUTOUTS):
        expect_no_sheet(reload_as(CUTOUTS, edited), EDITED, edited)


def reordered_cutouts_are_the_same_catalog():
    code, sheet, errors = reload_as(CUTOUTS, [*reversed(CUTOUTS), ("# Reordered.",)])
    assert code == 0, errors
    assert "pliers  100.0 x 40.0     0     101  rectangle 106.0 x 46.0\n" in sheet, sheet


crashes_dont_change_the_sheet()
crashes_dont_change_a_layout()
a_removed_catalog_cant_be_reloaded()
an_edit_doesnt_matter_without_a_reload()
an_added_cutout_is_noticed_on_a_reload()
any_edit_is_noticed_even_to_a_cutout_that_no_part_gets()
reordered_cutouts_are_the_same_catalog()
