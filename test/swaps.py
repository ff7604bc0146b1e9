#!/usr/bin/env python3
"""Swaps a table for its copy with the real `mv`, `ln` and `flock`, while commands have it open."""
import fcntl
import itertools
import os
import pathlib
import struct
import subprocess
import threading
import time
from concurrent.futures import ThreadPoolExecutor

from program import PATIENCE, PROGRAM, attempt, run_promptly, started

# This overfills a pipe, so a `list` that nobody reads keeps a batch waiting.
listing = "".join(f"add {n:06}1 A\n" for n in range(50_000))


def a_batch_that_waits_during_a_swap_changes_neither_table(swap):
    run_promptly("create old")
    run_promptly("apply old", listing)
    run_promptly("create new")
    run_promptly("apply new", "add 1 Copy\n")
    os.link("old/pages", "old_pages")
    os.symlink("old", "link")
    before = pathlib.Path("old_pages").read_bytes()
    with started(PROGRAM, "list", "link") as stalled, ThreadPoolExecutor(1) as pool:
        stalled.stdout.readline()
        waiting = pool.submit(attempt, "apply link", "add 44 New\n", PATIENCE)
        wait_for_queued_batch("old_pages")
        subprocess.check_call(swap, shell=True, timeout=PATIENCE)
        stalled.stdout.read()
        outcome = waiting.result()

    assert (outcome.code, outcome.stdout) == (2, "") and "swapped" in outcome.stderr, outcome
    assert run_promptly("list link") == "add 1 Copy\n" and os.listdir("link") == ["pages"]
    assert pathlib.Path("old_pages").read_bytes() == before
    subprocess.check_call(["rm", "-rf", "old", "new", "link", "old_pages", "aside"])


def wait_for_queued_batch(pages):
    """A place in a queue is a lock on a byte of the file."""
    deadline = time.monotonic() + PATIENCE
    any_lock = struct.pack("hhqqi4x", fcntl.F_WRLCK, os.SEEK_SET, 0, 0, 0)
    with open(pages) as file:
        while fcntl.fcntl(file, fcntl.F_GETLK, any_lock)[:2] == struct.pack("h", fcntl.F_UNLCK):
            assert time.monotonic() < deadline
            time.sleep(0.01)


def swapping_as_the_readme_says_stops_no_lookup():
    """Batches keep coming too, for a prefix that isn't dialed."""
    swap = "flock -s t/pages sh -c 'test ! -e t/journal && mv new/pages t/pages'"
    is_over = threading.Event()
    run_promptly("create t")
    run_promptly("apply t", listing)

    def keep_applying():
        for count in itertools.takewhile(lambda _: not is_over.is_set(), itertools.count()):
            done = attempt("apply t", f"add 9999 C{count}\n", PATIENCE)
            assert done.code == 0 or (done.code == 2 and "swapped" in done.stderr), done
            time.sleep(0.005)

    with (
        started("sh", "-c", "while echo 0000001; do :; done") as dialer,
        started(PROGRAM, "lookup", "t", stdin=dialer.stdout) as reader,
        started("uniq", stdin=reader.stdout) as rows,
        ThreadPoolExecutor(1) as pool,
    ):
        applying = pool.submit(keep_applying)
        try:
            for _ in range(20):
                run_promptly("create new")
                run_promptly("apply new --end", run_promptly("list t --end"))
                subprocess.check_call(swap, shell=True, timeout=PATIENCE)
        finally:
            is_over.set()
        applying.result()
        dialer.kill()
        reader.wait(PATIENCE)
        assert rows.stdout.read() == b"0000001\tA\t0000001\t3\n" and reader.returncode == 0
    assert run_promptly("check t").startswith("ok: ")


for each in ("mv new/pages link/pages", "ln -sfn new link", "mv old aside; mv new old"):
    a_batch_that_waits_during_a_swap_changes_neither_table(each)
swapping_as_the_readme_says_stops_no_lookup()
