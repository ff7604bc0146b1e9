# Reviews

## 2027-01-08, at 46a5753

One bug was found. It takes an unusual way of passing a batch, and a file that changes meanwhile.

### Bug: a batch file that's replaced while it's read can go in as a mix of both versions

This happens when standard input is the file and a script has already read some of it, as to skip a
supplier's heading. The two signals only make the timing certain.

    dump() { echo 'supplier dump'; seq 100000000 104999999 | sed "s/.*/add & $1/"; echo end; }
    dump Old > day.txt; dump New > new.txt
    prefixes create t
    (read -r heading; exec prefixes apply t --end) < day.txt &
    sleep 0.03; kill -STOP $!; cp new.txt day.txt; kill -CONT $!; wait $!
    prefixes list t | cut -d' ' -f3 | uniq -c

- **Right answer:** exit code 2 and an empty table. NOTES.md says "A batch whose file changes while
  it's read is refused with exit code 2", and that's what a plain `apply t --end < day.txt` does.
- **What it did:** it printed `5000000 added` and exited with 0, in three runs of three. In one, the
  table had 3,242,232 prefixes of Old's and 1,757,768 of New's. With no signals, and the file
  overwritten by `dd conv=notrunc`, four runs of five were mixed, and one gave a prefix to `Olw`,
  which is in neither file. A file that's opened by `<>` goes in mixed too.

### For the owner to decide

README.md or NOTES.md names each of these, so none counts as a bug. Each was seen.

1. **A batch that's waiting when a table is swapped for its compacted copy is lost.** With a `list`
   stalled on `t`, start `apply t` with `add 44 New`, run `mv t old; mv new t`, and let the `list`
   end. `apply` prints `1 added` and exits with 0, but only `old` has 44. NOTES.md says to hold
   batches back. Should a batch notice the swap?
2. **Without `--end`, a batch that's cut off at the end of a line goes in and uses up its serial.**
   The whole batch is then refused until the cut one is undone, and a table's first numbered batch
   can't be undone. Should a numbered batch need `end`?
3. **An undo after a move can send a prefix to neither FROM nor TO.** If batch 2 gave 1 from Old to
   Bay, then after `move t Bay Coast` and `undo t 2`, it's Old's. This is NOTES.md's open question.
4. **Lost writes can go unreported (rule 7).** In a table from before links had checksums, putting
   back the earlier header and root left half of a batch in force, and `check` said `ok`. In any
   table, so did putting back the whole file, with none of the batch. Should `check` say when a
   table is old enough to need rebuilding?
5. **After a killed `move`, lookups are slow until the next change.** On the national table, a
   running `lookup` took 13 ms for each number in place of 0.04 ms, and ten million numbers took
   6.7 s in place of 0.25 s. Nothing warns of the leftover journal.
6. **A loop that reads a large `list` and runs `apply` on the same table never ends**, as with
   `list t | while read -r _ p _; do echo "remove $p" | prefixes apply t; done`. Each waits for the
   other, and `apply` only prints that it's waiting for the lock.

### Tried, with nothing wrong

- About 400 random histories of batches, corrections, moves and undos, against a model that replays
  them: tallies, `list`, `pages`, `status`, `check` and both kinds of lookup, with thresholds from 0
  to 2,110 and up to 70,000 carriers. About 290 more began with a table from an earlier build.
- Large tables: millions of 11- to 13-digit prefixes, a million of 15 digits, full leaves, 1.2
  million carriers, and a prefix of a million digits. No command took over 4 s.
- A real disk error, kill or interrupt at the file calls of `apply`, `undo` and `move`, and a limit
  on file size. Each change went in whole or not at all, along with what can be undone, and the exit
  code never said otherwise.
- About 6,500 damaged files, each with a flipped bit, a zeroed or stale block, or a cut. Each was
  reported or changed no answer.
- Moves, batches, undos and lists at once, and a running `lookup` between moves, on one core and on
  four.
- Odd carriers' names, line endings and numbers, batches from pipes, a table piped into itself, one
  inside another, and one reached through a link.

Power cuts, other users' permissions, and the limits of 512 MiB and 128 GiB weren't tried.
