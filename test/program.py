"""Runs the built program, $PROGRAM, for the scripts here. Each starts in an empty folder."""
import os
import re
import subprocess
import tempfile
from pathlib import Path
from signal import SIGKILL
from typing import NamedTuple


class Result(NamedTuple):
    code: int
    output: str
    errors: str


class Run:
    """A run of the program that has been started."""

    def __init__(self, *arguments, stdin=None, stdout=subprocess.PIPE):
        self.printed = b""
        self.errors = tempfile.TemporaryFile(dir=".")  # A pipe could fill up, and stall the run.
        command = [os.environ["PROGRAM"], *arguments]
        self.process = subprocess.Popen(
            command, bufsize=0, stdin=stdin, stdout=stdout, stderr=self.errors
        )

    def is_running(self):
        return self.process.poll() is None

    def wait_for_output(self):
        self.printed += self.process.stdout.read(1)

    def crash_library(self, by=SIGKILL):
        """Sends the library's process a signal, and returns whether there was one."""
        try:
            # The program's own child only starts the library's processes.
            libraries = [pid for starter in children(self.process.pid) for pid in children(starter)]
            for pid in libraries:
                os.kill(pid, by)
            return bool(libraries)
        except (FileNotFoundError, ProcessLookupError):
            return False  # The program has just finished.

    def finish(self, timeout=50):
        try:
            rest, _ = self.process.communicate(timeout=timeout)
        finally:
            self.process.kill()
        with self.errors:
            self.errors.seek(0)
            errors = self.errors.read().decode(errors="replace")

        # A development build adds a note about how long its checks take.
        errors = re.sub(r"note: Testing a `guarded claim`.*\n", "", errors)
        return Result(self.process.returncode, (self.printed + (rest or b"")).decode(), errors)


class PausedRun(Run):
    """A run that has loaded its catalog, and goes no further until it's sent its kit."""

    def __init__(self, catalog, *options):
        if not Path("kit-pipe").exists():
            os.mkfifo("kit-pipe")
        super().__init__(catalog, "kit-pipe", *options)
        self.kit = open("kit-pipe", "w")  # Opening a named pipe waits for its reader.

    def send_kit(self, text):
        with self.kit:
            self.kit.write(text)


def output_of(*arguments, timeout=50):
    """Returns what's printed by a run that has to succeed."""
    result = Run(*arguments).finish(timeout)
    assert result.code == 0, (arguments, result.code, result.errors)
    return result.output


def children(pid):
    lists = Path(f"/proc/{pid}/task").glob("*/children")
    return [int(child) for path in lists for child in path.read_text().split()]
