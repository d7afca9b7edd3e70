"""Finds the catalog library's process under a running program, for the scripts that crash it."""
import os
import signal
from pathlib import Path


def children(pid):
    lists = Path(f"/proc/{pid}/task").glob("*/children")
    return [int(child) for path in lists for child in path.read_text().split()]


def crash_library(program, by=signal.SIGKILL):
    """Sends the library's process a signal, and returns whether there was one."""
    try:
        # The program's own child only starts the library's processes.
        libraries = [pid for starter in children(program.pid) for pid in children(starter)]
        for pid in libraries:
            os.kill(pid, by)
        return bool(libraries)
    except (FileNotFoundError, ProcessLookupError):
        return False  # The program has just finished.
