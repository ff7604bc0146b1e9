"""Times a program on the files of make_load.py, as in `time_load.py tmp/main FOLDER`.

It also prints a hash of all that the program answered, to compare with another build's.
"""
import hashlib
import os
import shutil
import subprocess
import sys
import time

program = os.path.abspath(sys.argv[1])
os.chdir(sys.argv[2])
shutil.rmtree("table", ignore_errors=True)
answers = hashlib.sha256()


def run(arguments, source=os.devnull):
    """Returns the command's seconds and its peak memory in MB."""
    with open(source) as stdin, open("output", "x+b") as stdout:
        os.remove("output")
        start = time.monotonic()
        child = subprocess.Popen([program, *arguments.split()], stdin=stdin, stdout=stdout)
        _, status, usage = os.wait4(child.pid, 0)
        seconds = time.monotonic() - start
        assert status == 0
        stdout.seek(0)
        while piece := stdout.read(1 << 20):
            answers.update(piece)
    return seconds, usage.ru_maxrss / 1024


def report(name, *runs):
    seconds, peaks = zip(*runs)
    print(f"{name:12} {sum(seconds):7.3f} s {max(peaks):5.0f} MB", flush=True)


run("create table")
report("load", run("apply table load"))
report("ten batches", *(run(f"apply table day{day}") for day in range(10)))
report("lookup", run("lookup table", "dialed"))
report("list", run("list table"))
report("pages", run("pages table"))
print(f"file {os.path.getsize('table/pages') >> 20} MB, answers {answers.hexdigest()[:16]}")

# The same days again with serials, and then taken back. The last is also sent as a correction.
shutil.rmtree("table")
for serial, name in enumerate(["load"] + [f"day{day}" for day in range(10)]):
    with open(name) as plain, open(f"numbered{serial}", "w") as numbered:
        numbered.write(f"serial {serial}\n")
        shutil.copyfileobj(plain, numbered)
os.sync()

run("create table")
report("serial load", run("apply table numbered0"))
report("ten serials", *(run(f"apply table numbered{serial}") for serial in range(1, 11)))
report("lookup", run("lookup table", "dialed"))
print(f"file {os.path.getsize('table/pages') >> 20} MB")
report("ten undos", *(run(f"undo table {serial}") for serial in range(10, 0, -1)))
for serial in range(1, 11):
    run(f"apply table numbered{serial}")
report("correction", run("apply table day9"))

# The two largest carriers go to a new name, with ten batches to undo.
report("move", run("move table Carrier884 Merged"))
report("merge", run("move table Carrier91 Merged"))
