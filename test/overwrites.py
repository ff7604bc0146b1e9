#!/usr/bin/env python3
"""Changes a batch's file while it's read, through descriptors that a simulated machine lacks."""
import itertools
import os
import pathlib
import shutil
import signal
import subprocess
import time
from subprocess import PIPE

from program import run

COUNT = 1_000_000
HEADING = "# supplier dump\n"
WAYS_TO_PASS = (
    'exec "$PROGRAM" apply t day --end',
    'exec "$PROGRAM" apply t link --end',
    'exec "$PROGRAM" apply t /dev/stdin --end < day',
    'exec "$PROGRAM" apply t --end < day',
    'exec "$PROGRAM" apply t --end <> day',
    '{ read -r heading; exec "$PROGRAM" apply t --end; } < day',
)
OVERWRITES = (
    "cp new day",
    "cp -p new day",
    "cp longer day",
    "head -c 12000001 new > day",
    "dd if=longer of=day bs=1M count=12 conv=notrunc status=none; touch -r old day",
    "cp -p new day; rm day",
)
HARMLESS = ("true", "chmod 600 day", "mv day done", "rm day", "cp new next; mv next day")


def dump(carrier):
    return HEADING + "".join(f"add {100_000_000 + n} {carrier}\n" for n in range(COUNT)) + "end\n"


def create_table():
    shutil.rmtree("t", ignore_errors=True)
    run("create t")


def start(command):
    return subprocess.Popen(command, shell=True, stdout=PIPE, stderr=PIPE, text=True)


def finish(writer):
    stdout, stderr = writer.communicate(timeout=60)
    return writer.returncode, stdout, stderr


def bytes_read(process):
    return int(pathlib.Path(f"/proc/{process.pid}/io").read_text().split()[1])


def interrupted(command, change):
    """Makes the change while the command is stopped in the first half of `day`."""
    for _ in range(100):
        subprocess.check_call("rm -f day; cp -p old day", shell=True)
        create_table()
        writer = start(command)

        # If it has ended already, it isn't reaped until its count has been read.
        while bytes_read(writer) < 200_000:
            if os.waitid(os.P_PID, writer.pid, os.WEXITED | os.WNOHANG | os.WNOWAIT):
                break
        os.kill(writer.pid, signal.SIGSTOP)
        os.waitid(os.P_PID, writer.pid, os.WSTOPPED | os.WEXITED | os.WNOWAIT)
        if bytes_read(writer) < os.path.getsize("old") // 2:
            subprocess.check_call(change, shell=True)
            writer.send_signal(signal.SIGCONT)
            return finish(writer)
        writer.kill()
        finish(writer)
    raise AssertionError("it was never stopped in time")


def listing():
    return run("list t --end")


def expect_refusal(outcome, case):
    code, stdout, stderr = outcome
    assert (code, stdout) == (2, "") and "it has changed" in stderr, (case, outcome)
    assert listing() == "end\n"


def copied_slowly(command):
    """The copy is cut mid-line at each moment, and has begun before the command does."""
    for _ in range(100):
        create_table()
        with open("day", "w") as day:
            times = [time.monotonic()]
            print("#\nadd 1 A", end="", file=day, flush=True)
            writer = start(command)
            while writer.poll() is None:
                time.sleep(0.02)
                print("\nadd 1 A", end="", file=day, flush=True)
                times.append(time.monotonic())
        outcome = finish(writer)

        # A busy machine may pause this for longer than README.md says that a copy may.
        if all(later - earlier < 0.2 for earlier, later in itertools.pairwise(times)):
            return outcome
    raise AssertionError("it never kept copying")


def an_untouched_file_is_read_from_where_the_script_left_it(redirect):
    command = f'{{ read -r heading; "$PROGRAM" apply t; cat; }} {redirect} day'
    create_table()
    pathlib.Path("day").write_text("add 1 Skipped\nadd 2 A\n")
    assert finish(start(command)) == (0, "1 added, 0 moved, 0 removed, 0 unchanged\n", "")
    assert listing() == "add 2 A\nend\n"

    pathlib.Path("day").write_text("heading\nadd x A\n")
    assert finish(start(command))[2] == "prefixes: line 1: a prefix is one or more digits\n"


for name, carrier in (("old", "Old"), ("new", "New"), ("longer", "Newer")):
    pathlib.Path(name).write_text(dump(carrier))
    os.utime(name, (1_700_000_000, 1_700_000_000))
os.symlink("day", "link")
whole = dump("Old").removeprefix(HEADING)

for way in WAYS_TO_PASS:
    for change in OVERWRITES:
        expect_refusal(interrupted(way, change), (way, change))
    expect_refusal(copied_slowly(way), way)
    for change in HARMLESS:
        outcome = interrupted(way, change)
        assert outcome[0] == 0 and listing() == whole, (way, change, outcome)

for each in ("<", "<>"):
    an_untouched_file_is_read_from_where_the_script_left_it(each)
