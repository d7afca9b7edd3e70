#!/usr/bin/env python3
"""Saves the catalog again and again, with the same cutouts, while the built program is run."""
import os
import subprocess
import threading
import time
from pathlib import Path

PROGRAM = os.environ["PROGRAM"]
CATALOG = "101 rectangle 1060 460\n"
KIT = "name,length,width\npliers,1000,400\n"
CHANGED = "foamfit: the catalog's file has changed since the command started, so there's no sheet\n"


def run(catalog):
    done = subprocess.run([PROGRAM, catalog, "kit"], capture_output=True, text=True, timeout=50)
    return done.returncode, done.stdout, done.stderr


def rename_over(name, text):
    Path("copy").write_text(text)
    os.rename("copy", name)


def check_while_saving(catalog, save):
    """Each run gives the sheet, or else says that the catalog's file changed."""
    is_done = threading.Event()

    def keep_saving():
        while not is_done.is_set():
            save()
            time.sleep(0.003)

    saver = threading.Thread(target=keep_saving)
    saver.start()
    try:
        for _ in range(100):
            code, sheet, errors = run(catalog)
            assert (code, sheet) == (0, calm_sheet) or (code, sheet, errors) == (1, "", CHANGED), (
                catalog, code, errors
            )
    finally:
        is_done.set()
        saver.join()


Path("catalog").write_text(CATALOG)
Path("kit").write_text(KIT)
code, calm_sheet, errors = run("catalog")
assert code == 0 and calm_sheet.startswith("Placed: 1 part\n"), errors

check_while_saving("catalog", lambda: rename_over("catalog", CATALOG))
