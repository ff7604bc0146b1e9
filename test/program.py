"""Runs the built program for the scripts beside this file. Each starts in an empty folder."""
import contextlib
import os
import subprocess
from subprocess import PIPE
from typing import NamedTuple

PROGRAM = os.environ["PROGRAM"]
PATIENCE = 8  # Seconds, for what takes milliseconds.


class Outcome(NamedTuple):
    code: int
    stdout: str
    stderr: str


def attempt(arguments, text="", timeout=None):
    """Runs a command, such as "apply t", with the text as its standard input."""
    command = [PROGRAM, *arguments.split()]
    done = subprocess.run(command, input=text, capture_output=True, text=True, timeout=timeout)
    return Outcome(done.returncode, done.stdout, done.stderr)


def run(arguments, text="", timeout=None, may_wait=False):
    """Returns the output of a command that has to succeed.

    Its standard error has to be empty, unless it `may_wait`. A long wait is reported there.
    """
    outcome = attempt(arguments, text, timeout)
    assert outcome.code == 0 and (may_wait or outcome.stderr == ""), (arguments, outcome.stderr)
    return outcome.stdout


def run_promptly(arguments, text=""):
    """Like `run`, among other commands. It may wait for its turn, but not for long."""
    return run(arguments, text, PATIENCE, may_wait=True)


@contextlib.contextmanager
def started(*command, stdin=PIPE):
    """Leaves any command running until the end of the block."""
    with subprocess.Popen(command, stdin=stdin, stdout=PIPE, bufsize=0) as process:
        try:
            yield process
        finally:
            process.kill()
