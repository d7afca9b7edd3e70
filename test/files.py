#!/usr/bin/env python3
"""Runs the built program on real files, pipes and devices, which a simulated machine can't show."""
import os
from pathlib import Path

from program import Run, output_of


def expect_error(run, code, message):
    result = run.finish(timeout=30)
    assert result.code == code and message in result.errors, result


Path("catalog").write_text("5 rectangle 460 1060\n")
Path("kit").write_text("name,length,width\npliers,1000,400\n")
with open("out", "w") as out:
    assert Run("catalog", "kit", stdout=out).finish().code == 0
assert "pliers  100.0 x 40.0    90       5  rectangle 46.0 x 106.0" in Path("out").read_text()

expect_error(Run("missing", "kit"), 2, "foamfit: missing: No such file or directory")

# The library has no standard input, so there it would find an empty catalog.
with open("catalog") as catalog:
    expect_error(Run("/dev/stdin", "kit", stdin=catalog), 2, "a catalog has to be a real file")

# Reloading from a pipe would wait forever.
os.mkfifo("pipe")
expect_error(Run("pipe", "kit"), 2, "a catalog has to be a real file")

with open("/dev/full", "w") as full:
    expect_error(Run("catalog", "kit", stdout=full), 3, "the sheet is incomplete")

help_text = output_of("--help")
assert "usage: foamfit" in help_text and "the word round as its width" in help_text, help_text
