#!/usr/bin/env python3
"""Runs the built program while its files are saved again with the same contents."""
import itertools
import os
import threading
import time
from pathlib import Path

from program import PausedRun, Run, output_of

CATALOG = "101 rectangle 1060 460\n"
KIT = "name,length,width\npliers,1000,400\n"
CHANGED = "foamfit: the catalog's file has changed since the command started, so there's no sheet\n"


def rename_over(name, text):
    Path("copy").write_text(text)
    os.rename("copy", name)


def link_to(target, name):
    os.symlink(target, "new-link")
    os.rename("new-link", name)


def check_while_saving(catalog, save):
    """Each run gives the sheet, or else says that the catalog's file changed."""
    is_done = threading.Event()

    def keep_saving():
        while not is_done.is_set():
            save()
            time.sleep(0.003)

    saver = threading.Thread(target=keep_saving)
    saver.start()
    try:
        for _ in range(100):
            code, sheet, errors = Run(catalog, "kit").finish()
            assert (code, sheet) == (0, calm_sheet) or (code, sheet, errors) == (1, "", CHANGED), (
                catalog, code, errors
            )
    finally:
        is_done.set()
        saver.join()


def reload_after(catalog, save):
    """Saves the catalog once it's been loaded, and then crashes the library."""
    run = PausedRun(catalog)
    save()
    assert run.crash_library()
    run.send_kit(KIT)
    code, sheet, errors = run.finish()
    assert (code, sheet) == (0, calm_sheet) or (
        (code, sheet) == (1, "") and errors.endswith(CHANGED)
    ), (catalog, code, errors[-200:])


Path("catalog").write_text(CATALOG)
Path("kit").write_text(KIT)
calm_sheet = output_of("catalog", "kit")
assert calm_sheet.startswith("Placed: 1 part\n")

check_while_saving("catalog", lambda: rename_over("catalog", CATALOG))
check_while_saving("catalog", lambda: rename_over("kit", KIT))

# The catalog is reached by a link, which is pointed at one copy after another.
for folder in "a", "b":
    os.mkdir(folder)
    Path(folder, "catalog").write_text(CATALOG)
folders = itertools.cycle("ab")
link_to("a", "folder")
check_while_saving("folder/catalog", lambda: link_to(next(folders), "folder"))
link_to("a/catalog", "link")
check_while_saving("link", lambda: link_to(f"{next(folders)}/catalog", "link"))

reload_after("catalog", lambda: rename_over("catalog", CATALOG))
link_to("a/catalog", "link")
reload_after("link", lambda: link_to("b/catalog", "link"))

# A catalog that can't be read hasn't changed. Even under root, the library can't read these.
os.chmod("catalog", 0)
link_to("/proc/version", "link")
for catalog in "catalog", "/proc/version", "link", "/proc/self/cwd/b/catalog":
    result = Run(catalog, "kit").finish()
    assert result == (2, "", f"foamfit: {catalog}: Permission denied\n"), result
