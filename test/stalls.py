#!/usr/bin/env python3
"""Stalls commands on real pipes, which a simulated machine doesn't have, while a batch arrives."""
import contextlib
import subprocess
import threading
import time
from concurrent.futures import ThreadPoolExecutor

from program import PATIENCE, PROGRAM, run_promptly, started

# Each has a page of its own, so that both `list` and `pages` overfill a pipe.
prefixes = [f"{n:06}1" for n in range(50_000)]
listing = "".join(f"add {prefix} A\n" for prefix in prefixes)


@contextlib.contextmanager
def arriving_batch():
    """Gives a batch the time to end or to begin waiting, and then expects it to end."""
    with started(PROGRAM, "apply", "t") as writer:
        writer.stdin.write(b"add 9999 B\n")
        writer.stdin.close()
        with contextlib.suppress(subprocess.TimeoutExpired):
            writer.wait(0.5)
        yield writer
        assert writer.wait(PATIENCE) == 0


def a_list_that_feeds_a_lookup_ends():
    with started(PROGRAM, "list", "t") as lister:
        lister.stdout.readline()
        with (
            arriving_batch(),
            started("cut", "-d ", "-f2", stdin=lister.stdout) as cutter,
            started(PROGRAM, "lookup", "t", stdin=cutter.stdout) as reader,
        ):
            rows = reader.communicate(timeout=PATIENCE)[0].decode()
            assert rows == "".join(f"{prefix}\tA\t{prefix}\t3\n" for prefix in prefixes[1:])


def calls_are_routed_while_nobody_reads(command, numbers=()):
    expected = run_promptly(" ".join([command, "t", *numbers]), "\n".join(prefixes))
    with open("dialed") as file, started(PROGRAM, command, "t", *numbers, stdin=file) as stalled:
        first = stalled.stdout.readline()
        with arriving_batch() as writer, started(PROGRAM, "check", "t") as checker:
            assert run_promptly("lookup t 0000001") == "0000001\tA\t0000001\t3\n"
            assert run_promptly("status t") == "no serial\n"
            if command == "lookup":
                assert writer.wait(PATIENCE) == 0

            # A `list` or `pages` that the batch had overtaken would end with its prefix.
            assert (first + stalled.stdout.read()).decode() == expected
            assert checker.communicate(timeout=PATIENCE)[0].startswith(b"ok: ")
    run_promptly("apply t", "remove 9999\n")


def a_list_that_feeds_a_batch_ends_behind_another_batch():
    with started(PROGRAM, "pages", "t") as stalled:
        stalled.stdout.readline()
        with (
            arriving_batch(),
            started(PROGRAM, "list", "t", "--end") as lister,
            started(PROGRAM, "apply", "t", "--end", stdin=lister.stdout) as writer,
        ):
            stalled.kill()
            tally = writer.communicate(timeout=PATIENCE)[0].decode()
            assert tally == f"0 added, 0 moved, 0 removed, {len(prefixes) + 1} unchanged\n"


def a_move_waits_for_a_list_and_holds_up_no_lookup():
    expected = run_promptly("list t")
    with started(PROGRAM, "list", "t") as stalled:
        first = stalled.stdout.readline()
        with started(PROGRAM, "move", "t", "A", "Z") as mover:
            with contextlib.suppress(subprocess.TimeoutExpired):
                mover.wait(0.5)
            assert run_promptly("lookup t 0000001") == "0000001\tA\t0000001\t3\n"
            assert (first + stalled.stdout.read()).decode() == expected
            assert mover.wait(PATIENCE) == 0
    assert run_promptly("list t") == expected.replace("A", "Z")


def a_batch_gets_in_between_overlapping_checks():
    is_over = threading.Event()

    def keep_checking():
        while not is_over.is_set():
            assert run_promptly("check t").startswith("ok: ")

    with ThreadPoolExecutor(8) as pool:
        loops = [pool.submit(keep_checking) for _ in range(8)]
        try:
            time.sleep(0.5)
            run_promptly("apply t", "add 9999 C\n")
        finally:
            is_over.set()
        for loop in loops:
            loop.result()


run_promptly("create t")
run_promptly("apply t", listing)
with open("dialed", "w") as file:
    file.write("\n".join(prefixes))

for each in ("list", "pages", "lookup"):
    calls_are_routed_while_nobody_reads(each)
calls_are_routed_while_nobody_reads("lookup", prefixes[:10_000])
a_list_that_feeds_a_lookup_ends()
a_list_that_feeds_a_batch_ends_behind_another_batch()
a_move_waits_for_a_list_and_holds_up_no_lookup()

# This makes a check take much longer than starting the next one does.
run_promptly("apply t", "".join(f"add 5{n:09} A\n" for n in range(500_000)))
a_batch_gets_in_between_overlapping_checks()
