#!/usr/bin/env python3
"""Stalls commands on real pipes, which a simulated machine doesn't have, while a batch arrives."""
import contextlib
import fcntl
import itertools
import os
import pathlib
import struct
import subprocess
import threading
import time
from concurrent.futures import ThreadPoolExecutor
from subprocess import PIPE

PROGRAM = os.environ["PROGRAM"]
PATIENCE = 8  # Seconds, for what takes milliseconds.

# Each has a page of its own, so that both `list` and `pages` overfill a pipe.
prefixes = [f"{n:06}1" for n in range(50_000)]
listing = "".join(f"add {prefix} A\n" for prefix in prefixes)


def run(arguments, text=""):
    command = [PROGRAM, *arguments.split()]
    return subprocess.check_output(command, input=text, text=True, timeout=PATIENCE)


def attempt(arguments, text):
    command = [PROGRAM, *arguments.split()]
    return subprocess.run(command, input=text, capture_output=True, text=True, timeout=PATIENCE)


@contextlib.contextmanager
def started(*command, stdin=PIPE):
    with subprocess.Popen(command, stdin=stdin, stdout=PIPE, bufsize=0) as process:
        try:
            yield process
        finally:
            process.kill()


@contextlib.contextmanager
def arriving_batch():
    """Gives a batch the time to end or to begin waiting, and then expects it to end."""
    with started(PROGRAM, "apply", "t") as writer:
        writer.stdin.write(b"add 9999 B\n")
        writer.stdin.close()
        with contextlib.suppress(subprocess.TimeoutExpired):
            writer.wait(0.5)
        yield writer
        assert writer.wait(PATIENCE) == 0


def a_list_that_feeds_a_lookup_ends():
    with started(PROGRAM, "list", "t") as lister:
        lister.stdout.readline()
        with (
            arriving_batch(),
            started("cut", "-d ", "-f2", stdin=lister.stdout) as cutter,
            started(PROGRAM, "lookup", "t", stdin=cutter.stdout) as reader,
        ):
            rows = reader.communicate(timeout=PATIENCE)[0].decode()
            assert rows == "".join(f"{prefix}\tA\t{prefix}\t3\n" for prefix in prefixes[1:])


def calls_are_routed_while_nobody_reads(command, numbers=()):
    expected = run(" ".join([command, "t", *numbers]), "\n".join(prefixes))
    with open("dialed") as file, started(PROGRAM, command, "t", *numbers, stdin=file) as stalled:
        first = stalled.stdout.readline()
        with arriving_batch() as writer, started(PROGRAM, "check", "t") as checker:
            assert run("lookup t 0000001") == "0000001\tA\t0000001\t3\n"
            assert run("status t") == "no serial\n"
            if command == "lookup":
                assert writer.wait(PATIENCE) == 0

            # A `list` or `pages` that the batch had overtaken would end with its prefix.
            assert (first + stalled.stdout.read()).decode() == expected
            assert checker.communicate(timeout=PATIENCE)[0].startswith(b"ok: ")
    run("apply t", "remove 9999\n")


def a_list_that_feeds_a_batch_ends_behind_another_batch():
    with started(PROGRAM, "pages", "t") as stalled:
        stalled.stdout.readline()
        with (
            arriving_batch(),
            started(PROGRAM, "list", "t", "--end") as lister,
            started(PROGRAM, "apply", "t", "--end", stdin=lister.stdout) as writer,
        ):
            stalled.kill()
            tally = writer.communicate(timeout=PATIENCE)[0].decode()
            assert tally == f"0 added, 0 moved, 0 removed, {len(prefixes) + 1} unchanged\n"


def a_move_waits_for_a_list_and_holds_up_no_lookup():
    expected = run("list t")
    with started(PROGRAM, "list", "t") as stalled:
        first = stalled.stdout.readline()
        with started(PROGRAM, "move", "t", "A", "Z") as mover:
            with contextlib.suppress(subprocess.TimeoutExpired):
                mover.wait(0.5)
            assert run("lookup t 0000001") == "0000001\tA\t0000001\t3\n"
            assert (first + stalled.stdout.read()).decode() == expected
            assert mover.wait(PATIENCE) == 0
    assert run("list t") == expected.replace("A", "Z")


def a_batch_that_waits_during_a_swap_changes_neither_table(swap):
    run("create old")
    run("apply old", listing)
    run("create new")
    run("apply new", "add 1 Copy\n")
    os.link("old/pages", "old_pages")
    os.symlink("old", "link")
    before = pathlib.Path("old_pages").read_bytes()
    with started(PROGRAM, "list", "link") as stalled, ThreadPoolExecutor(1) as pool:
        stalled.stdout.readline()
        waiting = pool.submit(attempt, "apply link", "add 44 New\n")
        wait_for_queued_batch("old_pages")
        subprocess.check_call(swap, shell=True, timeout=PATIENCE)
        stalled.stdout.read()
        outcome = waiting.result()

    assert (outcome.returncode, outcome.stdout) == (2, "") and "swapped" in outcome.stderr, outcome
    assert run("list link") == "add 1 Copy\n" and os.listdir("link") == ["pages"]
    assert pathlib.Path("old_pages").read_bytes() == before
    subprocess.check_call(["rm", "-rf", "old", "new", "link", "old_pages", "aside"])


def wait_for_queued_batch(pages):
    """A place in a queue is a lock on a byte of the file."""
    deadline = time.monotonic() + PATIENCE
    any_lock = struct.pack("hhqqi4x", fcntl.F_WRLCK, os.SEEK_SET, 0, 0, 0)
    with open(pages) as file:
        while fcntl.fcntl(file, fcntl.F_GETLK, any_lock)[:2] == struct.pack("h", fcntl.F_UNLCK):
            assert time.monotonic() < deadline
            time.sleep(0.01)


def swapping_as_the_readme_says_stops_no_lookup():
    """Batches keep coming too, for a prefix that isn't dialed."""
    swap = "flock -s t/pages sh -c 'test ! -e t/journal && mv new/pages t/pages'"
    is_over = threading.Event()

    def keep_applying():
        for count in itertools.takewhile(lambda _: not is_over.is_set(), itertools.count()):
            done = attempt("apply t", f"add 9999 C{count}\n")
            assert done.returncode == 0 or (done.returncode == 2 and "swapped" in done.stderr), done
            time.sleep(0.005)

    with (
        started("sh", "-c", "while echo 0000001; do :; done") as dialer,
        started(PROGRAM, "lookup", "t", stdin=dialer.stdout) as reader,
        started("uniq", stdin=reader.stdout) as rows,
        ThreadPoolExecutor(1) as pool,
    ):
        applying = pool.submit(keep_applying)
        try:
            for _ in range(20):
                run("create new")
                run("apply new --end", run("list t --end"))
                subprocess.check_call(swap, shell=True, timeout=PATIENCE)
        finally:
            is_over.set()
        applying.result()
        dialer.kill()
        reader.wait(PATIENCE)
        assert rows.stdout.read() == b"0000001\tZ\t0000001\t3\n" and reader.returncode == 0
    assert run("check t").startswith("ok: ")


def a_batch_gets_in_between_overlapping_checks():
    is_over = threading.Event()

    def keep_checking():
        while not is_over.is_set():
            assert run("check t").startswith("ok: ")

    with ThreadPoolExecutor(8) as pool:
        loops = [pool.submit(keep_checking) for _ in range(8)]
        try:
            time.sleep(0.5)
            run("apply t", "add 9999 C\n")
        finally:
            is_over.set()
        for loop in loops:
            loop.result()


run("create t")
run("apply t", listing)
with open("dialed", "w") as file:
    file.write("\n".join(prefixes))

for each in ("list", "pages", "lookup"):
    calls_are_routed_while_nobody_reads(each)
calls_are_routed_while_nobody_reads("lookup", prefixes[:10_000])
a_list_that_feeds_a_lookup_ends()
a_list_that_feeds_a_batch_ends_behind_another_batch()
a_move_waits_for_a_list_and_holds_up_no_lookup()
for each in ("mv new/pages link/pages", "ln -sfn new link", "mv old aside; mv new old"):
    a_batch_that_waits_during_a_swap_changes_neither_table(each)
swapping_as_the_readme_says_stops_no_lookup()

# This makes a check take much longer than starting the next one does.
run("apply t", "".join(f"add 5{n:09} A\n" for n in range(500_000)))
a_batch_gets_in_between_overlapping_checks()
