#!/usr/bin/env python3
"""Compares the built program with a dictionary on a large table, and kills it during batches."""
import os
import random
import subprocess
import time

from program import PROGRAM, run

rng = random.Random(1)
exchanges = [f"1{area}{office}" for area in range(200, 210) for office in range(200, 500)]


def numbers(count):
    return [f"{rng.choice(exchanges)}{rng.randrange(10000):04}" for _ in range(count)]


def with_carriers(prefixes):
    return {prefix: f"C{rng.randrange(2000)}" for prefix in prefixes}


def batch(changes):
    return "".join(
        f"add {prefix} {carrier}\n" if carrier else f"remove {prefix}\n"
        for prefix, carrier in changes
    )


def listing(table):
    return batch(sorted(table.items()))


def changed(table, changes):
    return {prefix: carrier for prefix, carrier in {**table, **changes}.items() if carrier}


def moved(table, old, new):
    return {prefix: new if carrier == old else carrier for prefix, carrier in table.items()}


def longest(table, number):
    for length in range(len(number), 0, -1):
        if number[:length] in table:
            return [number, table[number[:length]], number[:length]]
    return [number, "-", "-"]


def verify(table):
    dialed = numbers(20_000) + [str(rng.randrange(10**5)) for _ in range(5_000)] + [very_long]
    rows = run("lookup t", "\n".join(dialed)).splitlines()
    assert [row.split("\t")[:3] for row in rows] == [longest(table, each) for each in dialed]
    assert run("list t") == listing(table)
    run("check t")


def kill_once_journaled(arguments, delay=0):
    writer = subprocess.Popen([PROGRAM, *arguments.split()], stdout=subprocess.DEVNULL)
    while writer.poll() is None and not os.path.exists("t/journal"):
        time.sleep(0.0002)
    time.sleep(delay)
    writer.kill()
    writer.wait()


# The root gets every entry that a page can have.
full_root = [str(n).zfill(length) for length in (1, 2, 3) for n in range(10**length)]
full_root += [f"{n:03}5" for n in range(1000)]
very_long = "7" * 300_000
table = with_carriers(full_root + exchanges + numbers(300_000) + [very_long])
run("create t")
run("apply t", batch(table.items()))
verify(table)

# Each kill comes this long after the journal appears, so the batch has to survive.
for delay in (0, 0.002, 0.01):
    changes = with_carriers(numbers(30_000))
    changes.update({prefix: None for prefix in rng.sample(list(table), 30_000)})
    changes.pop(very_long, None)
    with open("batch", "w") as file:
        file.write(batch(changes.items()))

    kill_once_journaled("apply t batch", delay=delay)
    table = changed(table, changes)
    verify(table)
    run("apply t")
    assert os.listdir("t") == ["pages"]
    verify(table)

# A running lookup answers all that it has been given, and sees a batch, on any number of cores.
for cores in ("1", "4"):
    reader = subprocess.Popen(
        [PROGRAM, "lookup", "t"],
        stdin=subprocess.PIPE,
        stdout=subprocess.PIPE,
        text=True,
        env={**os.environ, "STET_CORES": cores},
    )
    for _ in range(3):
        dialed = numbers(2_000)
        changes = with_carriers(dialed[:500])
        run("apply t", batch(changes.items()))
        table.update(changes)
        for _ in range(4):
            print("\n".join(dialed), file=reader.stdin, flush=True)
            for number in dialed:
                assert reader.stdout.readline().split("\t")[:3] == longest(table, number)
    reader.stdin.close()
    assert reader.wait() == 0

# These carriers outgrow a page's two bytes, and then a change's own word.
changes = {prefix: f"Own{prefix}" for prefix in numbers(560_000) + ["1200", "120120"]}
run("apply t", batch(changes.items()))
table.update(changes)
verify(table)

# A carrier with prefixes everywhere takes the last id of all. That's killed, and then it merges.
changes = {prefix: "Wide" for prefix in rng.sample(list(table), 100_000) + [very_long]}
run("apply t", batch((prefix, "C0") for prefix in changes))
table = moved({**table, **changes}, "C0", "Wide")
kill_once_journaled("move t C0 Wide")
verify(table)
count = list(table.values()).count("Wide")
assert run("move t Wide C1") == f"0 added, {count} moved, 0 removed, 0 unchanged\n"
table = moved(table, "Wide", "C1")

# A numbered batch empties the table, and is killed. So is its undo, after a correction and a move.
run("apply t", "serial 1\n")
with open("batch", "w") as file:
    file.write("serial 2\n" + batch((prefix, None) for prefix in table))
kill_once_journaled("apply t batch")
assert run("list t --serial") == "serial 2\n"
assert run("apply t batch") == "serial 2 is already applied\n"

changes = with_carriers(numbers(30_000))
changes.update({prefix: None for prefix in rng.sample(list(table), 30_000) if prefix != very_long})
run("apply t", batch(changes.items()))
run("move t C1 C2")
kill_once_journaled("undo t 2")
assert run("status t") == "serial 1, 0 can be undone\n"
table = moved(changed(table, changes), "C1", "C2")
verify(table)

run("apply t", batch((prefix, None) for prefix in table))
assert run("check t").startswith("ok: 0 prefixes in 0 short lists and 0 direct tables")
