#!/usr/bin/env python3
"""Gives the built program ten seconds for 2,000 pieces of two sizes, and a very large catalog."""
import itertools
import re
from pathlib import Path

from program import output_of

# A rectangle for every whole millimetre, which is 109,200 cutouts.
sizes = itertools.product(range(100, 4000, 10), range(100, 2900, 10))
Path("catalog").write_text("".join(f"{n} rectangle {a} {b}\n" for n, (a, b) in enumerate(sizes)))
Path("kit").write_text("name,length,width,quantity\nbit,250,60,1000\nbit2,500,60,1000\n")
for options in [], ["--tray", "4250x2840"]:
    sheet = output_of("catalog", "kit", *options, timeout=10)

    # Cutouts 581 and 606 are 12 x 31 and 12 x 56 mm. Their twins, 31 x 12 and 56 x 12, come later.
    assert len(re.findall(r"\nbit +25\.0 x 6\.0 +9?0 +581 ", sheet)) == 1000, options
    assert len(re.findall(r"\nbit2 +50\.0 x 6\.0 +9?0 +606 ", sheet)) == 1000, options
