#!/usr/bin/env python3
"""Changes a batch's file while it's read, through descriptors that a simulated machine lacks."""
import os
import pathlib
import shutil
import signal
import subprocess
from subprocess import PIPE

PROGRAM = os.environ["PROGRAM"]
COUNT = 1_000_000
HEADING = "# supplier dump\n"
AFTER_HEADING = '{ read -r heading; exec "$PROGRAM" apply t --end; } < day'


def dump(carrier):
    return HEADING + "".join(f"add {100_000_000 + n} {carrier}\n" for n in range(COUNT)) + "end\n"


def start(command):
    shutil.rmtree("t", ignore_errors=True)
    subprocess.check_call([PROGRAM, "create", "t"])
    return subprocess.Popen(command, shell=True, stdout=PIPE, stderr=PIPE, text=True)


def finish(writer):
    stdout, stderr = writer.communicate(timeout=60)
    return writer.returncode, stdout, stderr


def bytes_read(process):
    return int(pathlib.Path(f"/proc/{process.pid}/io").read_text().split()[1])


def interrupted(command, change):
    """Makes the change while the command is stopped in the first half of `day`."""
    for _ in range(100):
        subprocess.check_call("rm -f day; cp -p old day", shell=True)
        writer = start(command)
        while bytes_read(writer) < 200_000:
            assert writer.poll() is None, finish(writer)
        writer.send_signal(signal.SIGSTOP)
        os.waitid(os.P_PID, writer.pid, os.WSTOPPED | os.WEXITED | os.WNOWAIT)
        if bytes_read(writer) < os.path.getsize("old") // 2:
            subprocess.check_call(change, shell=True)
            writer.send_signal(signal.SIGCONT)
            return finish(writer)
        writer.kill()
        finish(writer)
    raise AssertionError("it was never stopped in time")


def listing():
    return subprocess.check_output([PROGRAM, "list", "t", "--end"], text=True)


def expect_refusal(outcome, case):
    code, stdout, stderr = outcome
    assert (code, stdout) == (2, "") and "it has changed" in stderr, (case, outcome)
    assert listing() == "end\n"


for name, carrier in (("old", "Old"), ("new", "New")):
    pathlib.Path(name).write_text(dump(carrier))

expect_refusal(interrupted(AFTER_HEADING, "cp new day"), AFTER_HEADING)
