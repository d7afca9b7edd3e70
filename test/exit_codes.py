#!/usr/bin/env python3
"""Checks the exit code of the built program when the library fails at an awkward time."""
import functools
import random
import time
from pathlib import Path
from signal import SIGABRT, SIGKILL, SIGSEGV, SIGSTOP, SIGTERM

from program import Run, output_of

TRAY = ["--tray", "4250x2840"]
HEADINGS = "name,length,width,quantity\n"

Path("catalog").write_text("101 rectangle 1060 460\n102 rectangle 400 2200\n")
Path("kit").write_text(HEADINGS + "pliers,1000,400,1000\nscrewdriver,2100,300,1000\n")

# The library is asked about each of these sizes, so that takes a good share of the run.
Path("varied-kit").write_text(HEADINGS + "".join(f"bit,{n},300,1\n" for n in range(1, 501)))

# Its sheet is too large for a pipe, so the program can't finish until that's been read.
Path("wordy-kit").write_text(HEADINGS + "pliers" * 1000 + ",1000,400,1000\n")


@functools.cache
def calm_sheet(*arguments):
    sheet = output_of("catalog", *arguments)
    assert sheet.endswith("\nToo large: 0 parts\n")
    return sheet


def crash_while_printing(signal, *arguments):
    """Returns whether the library was still there to be sent the signal."""
    expected = calm_sheet(*arguments)
    run = Run("catalog", *arguments)
    run.wait_for_output()
    was_sent = run.crash_library(signal)
    code, sheet, errors = run.finish()
    assert (code, sheet) == (0, expected), (signal, code, errors)
    return was_sent


def check_crashed_run(run, expected):
    """There's the whole sheet and 0, or else no sheet and README.md's code for what went wrong."""
    code, sheet, errors = run.finish()
    assert sheet == (expected if code == 0 else ""), (code, errors)
    if errors.startswith("stopped: the foreign module src/catalog can't start: "):
        assert code == 2, errors  # The runtime chooses this, before main begins.
    else:
        assert code in (0, 1, 101), (code, errors)


def crash_at_any_moment(rng, *arguments):
    started = time.monotonic()
    expected = calm_sheet(*arguments)
    seconds = time.monotonic() - started
    for _ in range(100):
        run = Run("catalog", *arguments)
        signal = rng.choice([SIGSEGV, SIGKILL, SIGABRT, SIGTERM])

        # The last moments are short, so half of the runs wait for the sheet to begin.
        if rng.random() < 0.5:
            run.wait_for_output()
            time.sleep(rng.uniform(0, 0.0005))
        else:
            time.sleep(rng.uniform(0, seconds))
        run.crash_library(signal)
        check_crashed_run(run, expected)


# The library crashes as soon as its process appears.
for _ in range(40):
    run = Run("catalog", "kit")
    while not run.crash_library(SIGSEGV) and run.is_running():
        pass
    check_crashed_run(run, calm_sheet("kit"))

for seed, options in enumerate([[], TRAY]):
    crash_at_any_moment(random.Random(seed), "varied-kit", *options)

# A crash here races with the program's exit, so it takes many runs to show.
for _ in range(40):
    crash_while_printing(SIGSEGV, "kit", *TRAY)

# The library hangs.
assert crash_while_printing(SIGSTOP, "wordy-kit", *TRAY)
