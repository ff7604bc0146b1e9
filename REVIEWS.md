# Reviews

## 2027-01-08, at 46a5753

One bug was found. It takes an unusual way of passing a batch, and a file that changes meanwhile.

### Bug: a batch file that's replaced while it's read can go in as a mix of both versions

This happens when standard input is the file and a script has already read some of it, as to skip a
supplier's heading. The two signals only make the timing certain.

    dump() { echo 'supplier dump'; seq 100000000 104999999 | sed "s/.*/add & $1/"; echo end; }
    dump Old > day.txt; dump New > new.txt
    prefixes create t
    (read -r heading; exec prefixes apply t --end) < day.txt &
    sleep 0.03; kill -STOP $!; cp new.txt day.txt; kill -CONT $!; wait $!
    prefixes list t | cut -d' ' -f3 | uniq -c

- **Right answer:** exit code 2 and an empty table. NOTES.md says "A batch whose file changes while
  it's read is refused with exit code 2", and that's what a plain `apply t --end < day.txt` does.
- **What it did:** it printed `5000000 added` and exited with 0, in three runs of three. In one, the
  table had 3,242,232 prefixes of Old's and 1,757,768 of New's. With no signals, and the file
  overwritten by `dd conv=notrunc`, four runs of five were mixed, and one gave a prefix to `Olw`,
  which is in neither file. A file that's opened by `<>` goes in mixed too.

### For the owner to decide

README.md or NOTES.md names each of these, so none counts as a bug. Each was seen.

1. **A batch that's waiting when a table is swapped for its compacted copy is lost.** With a `list`
   stalled on `t`, start `apply t` with `add 44 New`, run `mv t old; mv new t`, and let the `list`
   end. `apply` prints `1 added` and exits with 0, but only `old` has 44. NOTES.md says to hold
   batches back. Should a batch notice the swap?
2. **Without `--end`, a batch that's cut off at the end of a line goes in and uses up its serial.**
   The whole batch is then refused until the cut one is undone, and a table's first numbered batch
   can't be undone. Should a numbered batch need `end`?
3. **An undo after a move can send a prefix to neither FROM nor TO.** If batch 2 gave 1 from Old to
   Bay, then after `move t Bay Coast` and `undo t 2`, it's Old's. This is NOTES.md's open question.
4. **Lost writes can go unreported (rule 7).** In a table from before links had checksums, putting
   back the earlier header and root left half of a batch in force, and `check` said `ok`. In any
   table, so did putting back the whole file, with none of the batch. Should `check` say when a
   table is old enough to need rebuilding?
5. **After a killed `move`, lookups are slow until the next change.** On the national table, a
   running `lookup` took 13 ms for each number in place of 0.04 ms, and ten million numbers took
   6.7 s in place of 0.25 s. Nothing warns of the leftover journal.
6. **A loop that reads a large `list` and runs `apply` on the same table never ends**, as with
   `list t | while read -r _ p _; do echo "remove $p" | prefixes apply t; done`. Each waits for the
   other, and `apply` only prints that it's waiting for the lock.

### Tried, with nothing wrong

- About 400 random histories of batches, corrections, moves and undos, against a model that replays
  them: tallies, `list`, `pages`, `status`, `check` and both kinds of lookup, with thresholds from 0
  to 2,110 and up to 70,000 carriers. About 290 more began with a table from an earlier build.
- Large tables: millions of 11- to 13-digit prefixes, a million of 15 digits, full leaves, 1.2
  million carriers, and a prefix of a million digits. No command took over 4 s.
- A real disk error, kill or interrupt at the file calls of `apply`, `undo` and `move`, and a limit
  on file size. Each change went in whole or not at all, along with what can be undone, and the exit
  code never said otherwise.
- About 6,500 damaged files, each with a flipped bit, a zeroed or stale block, or a cut. Each was
  reported or changed no answer.
- Moves, batches, undos and lists at once, and a running `lookup` between moves, on one core and on
  four.
- Odd carriers' names, line endings and numbers, batches from pipes, a table piped into itself, one
  inside another, and one reached through a link.

Power cuts, other users' permissions, and the limits of 512 MiB and 128 GiB weren't tried.

## 2027-01-08, a second review, at 9a3e823

The code is the same as above, so that review's bug and questions stand. This one looked elsewhere,
and found three small bugs. None of them loses data or misroutes a call.

### Bug 1: a batch that's run again on a failing disk exits with 2, though it's in force

README.md says to run `apply` again after a kill or a disk error. Here the disk still fails, with a
limit on file size standing in for a full one.

    prefixes create t
    (echo serial 1; seq 100000000 7 100700000 | sed 's/.*/add & Old/') | prefixes apply t
    printf 'serial 2\nadd 442079460000 New\n' > day2
    (ulimit -f 100; prefixes apply t day2; echo $?; prefixes apply t day2; echo $?)
    prefixes lookup t 442079460000

- **Right answer:** 4 both times, or "already applied" the second time. README.md says that 4 means
  in force but only in the journal, and "After 1, 2 or 3, it isn't".
- **What it did:** it exited with 4 and then 2, and the second message was just `"t/pages": it's too
  large`. The number routes to New, and the serial is 2. `undo` and `move` do the same, and so does
  `apply` with an injected "disk full". If the first run was killed, 2 is the only answer that the
  user gets, for a batch that's routing calls.

### Bug 2: a batch file that's replaced while it's read is blamed for a bad line

The two signals only make the timing certain.

    dump() { seq 100000000 104999999 | sed "s/.*/add & $1/"; echo end; }
    dump Old > day.txt; dump Newer > new.txt
    prefixes create t
    prefixes apply t day.txt --end &
    sleep 0.03; kill -STOP $!; cp new.txt day.txt; kill -CONT $!; wait $!

- **Right answer:** exit code 2, with "it has changed since it was read". NOTES.md says "A batch
  whose file changes while it's read is refused with exit code 2".
- **What it did:** in six runs of eight it exited with 1, and a message such as ``line 2484928:
  expected `add PREFIX CARRIER` or `remove PREFIX` ``. Neither file has a bad line, so a script
  would reject a good batch that it should try again.

### Bug 3: most commands refuse a table whose path ends in `/.`

    prefixes create t/.; prefixes lookup t/. 1; prefixes list t/.

- **Right answer:** the same as for `t`, since it's the same folder. `create`, `lookup` and `status`
  accept it, and `.` and `t/./` work for `apply` too.
- **What it did:** `apply`, `undo`, `move`, `list`, `pages` and `check` exit with 2. The message is
  `"(an invalid path, such as one with a name that's empty, . or .., or contains a slash)": the path
  or the operation is invalid`. A script gets such a path from `"$PWD/$(dirname "$0")"`.

### For the owner to decide

Each of these was seen, and follows from something that README.md or NOTES.md says.

1. **A table that grows evenly fills with free room, and long lookups get 180 times slower.** Apply
   40 batches from `shuf -i 12000000000-12999999999 -n 1000000 | sed 's/.*/add & A/'`. The file is
   then 813 MB, of which 669 MB is free, so it's over the 512 MiB that a lookup loads. Ten million
   numbers from that range took 85 s, and 0.47 s in a copy, which is 144 MB. Nothing warns of it.
   Should free room count toward the limit?
2. **Swapping in a compacted copy can stop lookups.** NOTES.md doesn't say how to swap, and both of
   the obvious ways have a catch. Should it name a way, and should a batch notice the swap?
   - `mv t old; mv new t` ended a busy `lookup` with exit code 2, in five runs of five, with no
     batch about.
   - `mv new/pages t/pages` has a worse form of question 1 above. A batch that was waiting exits
     with 4, "in force", and leaves its journal beside the new file. Lookups then exit with 3 until
     someone removes the journal, and the batch is lost.
3. **A private table's contents can become public.** README.md's copy of a table with mode 600 gets
   644 under the usual umask. And after a killed batch, `chmod 600 t/pages` leaves the journal at
   644. Should README.md's recipe say to copy the mode?
4. **A batch file that's replaced by one of the same size and time goes in mixed.** In bug 2, use
   `dump New`, give both files one time, and copy with `cp -p`. Three runs of three exited with 0,
   with about half of the prefixes from each. Is it enough to go by the size and the time?

### Tried, with nothing wrong

- 2,886 imitation power cuts in `apply`, `undo` and `move`, each a real journal beside a random mix
  of old and new sectors. Every reader saw the whole change, before and after the next batch. Real
  power cuts weren't tried.
- 180 million prefixes, a file and a journal of 5 GB each, and batches, moves and undos at the
  128 GiB limit, in a sparse file. Undos, corrections and moves with over 800,000 carriers, against
  a model.
- The journal's owner, group, mode and ACL after 768 kills, with other owners, default ACLs, setgid
  folders and two umasks. These all ran as root, so running as another user still hasn't been tried.
- A running `lookup` whose table was swapped, restored, relinked or made again between its inputs.
- Signals, a reset socket and a hung-up terminal in the middle of a batch. Closed, full and
  non-blocking streams, named pipes, and odd paths and arguments.
- Up to 1,000 batches at once, and ten busy writers, among which no short lookup took over 0.15 s.
