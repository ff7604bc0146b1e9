# prefixes

`prefixes` tells you which carrier a telephone number belongs to. It keeps a table of prefixes on
disk, and routes each number by the longest one that begins it, so a single transferred number can
be an exception inside a large block. You change the table with batches, such as a supplier's daily
file. A batch goes in whole or not at all, and a numbered one can be undone.

## The daily job

`stet build` writes the program to tmp/main. Put that on your PATH as `prefixes`.

First make a table, which is a folder, and load it with a batch. The line `serial 41` numbers the
batch, and `end` shows that it's whole. With `--end`, a batch that lacks that line is refused.

    $ prefixes create routes
    $ printf 'serial 41\nadd 1 National\nadd 1415 Bay\nadd 44 Albion\nend\n' > load.txt
    $ prefixes apply routes load.txt --end
    3 added, 0 moved, 0 removed, 0 unchanged

Each day, apply the batch with the next serial. Adding a stored prefix moves it to the new carrier.

    $ printf 'serial 42\nadd 14155550100 Zed\nadd 44 Thames\nremove 1\nend\n' > day42.txt
    $ prefixes apply routes day42.txt --end
    1 added, 1 moved, 1 removed, 0 unchanged

A lookup prints each number, its carrier, the prefix that matched and how many pages it read. The
table is a tree of pages, with three digits to each.

    $ prefixes lookup routes 14155550100 14155550199 12125550123
    14155550100	Zed	14155550100	4
    14155550199	Bay	1415	4
    12125550123	-	-	1

That batch shouldn't have removed the prefix 1, so take it back.

    $ prefixes undo routes 42
    1 added, 1 moved, 1 removed, 0 unchanged
    $ prefixes lookup routes 14155550100 12125550123
    14155550100	Bay	1415	2
    12125550123	National	1	1
    $ prefixes status routes
    serial 41, 0 can be undone

## Commands

| Command | What it does |
|-|-|
| `create TABLE [--threshold N]` | Makes an empty table. A page with over N entries, 64 by default, is a direct table and not a short list. |
| `apply TABLE [BATCH] [--end]` | Applies a batch from a file or standard input, and prints a tally. |
| `lookup TABLE [NUMBERS...]` | Routes the numbers. With none, it answers lines of standard input as they arrive. |
| `undo TABLE N` | Takes back batch N, which has to be the table's serial, and prints a tally. |
| `move TABLE FROM TO` | Gives every prefix of the carrier FROM to the carrier TO, and prints a tally. |
| `status TABLE` | Prints the table's serial and how many batches can be undone, or `no serial`. |
| `list TABLE [--serial] [--end]` | Prints every prefix, as a batch. `--serial` begins it with the table's serial, if it has one. `--end` closes it with `end`, if all were listed. |
| `pages TABLE` | Prints each page's digits, form and entry count. |
| `check TABLE` | Verifies every page, the free lists and what's remembered for undo, and prints totals. |

## Exit codes

| Code | What it means | Is the batch, undo or move in force? |
|-|-|-|
| 0 | The command succeeded. | Yes |
| 1 | A line or a number is bad, `end` is missing, the serial is wrong, or the batch can't be undone. | No |
| 2 | The command line is bad, a file can't be read or written, the batch's file changed, or the table was swapped. `lookup` also gives it if its output can't be written. | No |
| 3 | The table is damaged. | No |
| 4 | The change is only in the journal. See "After a crash or a disk error". | Yes |
| 5 | The disk failed twice. | Perhaps |
| 101, 141 | A command other than `lookup` couldn't write its output. 141 is for a closed pipe. | Yes, unless it reports a crash |

A tally is only printed once its change is in force.

## Other jobs

### Serials, corrections and undo

A serial has 1 to 18 digits. A table with no serial accepts any, and after that only the next. If
the batch that gave the table its serial is sent again, byte for byte, nothing changes and the exit
code is 0. A batch with no serial is a *correction*, which leaves the serial alone.

An undo leaves the table as if its batch had never been sent, so it keeps later corrections. A table
remembers ten batches to undo, but never the one that gave it its first serial.

### Moving a carrier

When carriers merge or change their names, `move` hands over all of one's prefixes at once.

    $ prefixes move routes Bay Coast
    0 added, 1 moved, 0 removed, 0 unchanged

TO may be a new name, or a carrier that keeps the prefixes that it has. Names match whole, and their
case counts. One that a batch would refuse, or the same name twice, is a bad command line. If FROM
has no prefixes, the tally is all zeros.

A move takes no serial, and can't itself be undone. If you then undo an earlier batch, a prefix that
it took from FROM comes back as TO's. A move sets up no alias, so a later batch may give prefixes to
FROM again.

### Copying a table

A new table doesn't take the old one's owner or mode. So if the table is private, give the copy's
`pages` file the same mode before you fill it. Use `--end` on both sides, so that a listing that's
cut short is refused. With `--serial`, the copy takes the next day's batch, though it has nothing to
undo.

    $ prefixes create new
    $ chmod --reference=routes/pages new/pages
    $ prefixes list routes --serial --end | prefixes apply new --end
    3 added, 0 moved, 0 removed, 0 unchanged

### Swapping in a compacted copy

A table's file never shrinks, but a copy has no free room. Hold batches back, make the copy as
above, and then swap just its file in. A running `lookup` carries on, and answers from the copy.

    $ flock -s routes/pages sh -c 'test ! -e routes/journal && mv new/pages routes/pages'

The lock waits for a batch that's being written, but not for a `list`. A batch, undo or move that's
still waiting for its turn exits with 2, and changes neither table. These are the limits:
- A change that goes in between the copy and the swap is lost with the old file.
- Both folders have to be on one file system, so that `mv` renames the file. Never `cp` over it.
- Neither folder may have a journal. So the copy's `apply` has to exit with 0, and if the `test`
  fails, finish the journal with an empty batch.
- Without the lock, a batch that's just being written can leave its journal beside the new file.
- The copy keeps its own owner and mode, and has nothing to undo.
- A power cut can bring the old file back until you run `sync routes`.
- A `list`, `pages` or `check` that has begun may go on with the old table.
- A waiting batch also notices a repointed link or a renamed folder. But a `lookup` stops if it
  finds no table, as it may between two renames.

## When something goes wrong

### After a crash or a disk error

A change is saved in a file called `journal` before it's made in `pages`. If a command was killed or
met a disk error, run it again, or apply an empty batch to finish any journal. An `undo` that had
gone in then exits with 1. Lookups are right in the meantime, but slower. Whatever the umask, a
journal has the permissions of `pages`, and its owner and group as far as the system allows.

While the disk still fails, the journal can't be finished, and no other change goes in. A batch or a
move with nothing left to change, such as the same one again, then exits with 4. Whatever exits with
1 on a good disk still does, and anything else exits with 2. With 4 or 2, the message says that an
earlier change is in force, but only in the journal.

The code is 4 even if the journal's folder can't be synced. In that case, a power cut could still
take back the change of a run that was killed.

### A batch that's cut short or overwritten

Without `--end`, a batch that's cut off at the end of a line is applied as far as it goes.

A file that's overwritten while it's read is refused with exit code 2, whether it's named or is
standard input, and even if it keeps its size and time. Renaming or removing it does no harm, so the
safe way to deliver a batch is to write it under another name and `mv` it into place. Standard input
is read from where a script left it.

A file that was written in the last quarter of a second may be half copied. So `apply` waits out the
rest of that time if another program has it open to write. Where the system won't say, as of
standard input, a link or another user's file, it waits only if the batch is empty or would be
refused. It can't notice a change:
- that's over before `apply` starts, as just after a script has read a heading
- by a copy that pauses for all of the read and any wait. What's there is then taken for the batch,
  so use `--end`, which catches any copy that empties the file first
- that doesn't move the file's times meanwhile: a write through a memory mapping, a single long
  write that had already begun, or one on a network disk or a disk whose clock ticks in seconds
- to a file behind a pipe, as in `cat day.txt | prefixes apply routes`
- to standard input that's partly read or was opened by `<>`, if there's no /dev/stdin

## Limits

- A table has to be where byte locks and `flock` are independent, as they are on Linux's local
  disks. They aren't on NFS or a Mac.
- A batch has to fit in memory, and a table's file can't grow past about 128 GiB.
- The journal assumes that a power cut harms no bytes but those being written.
- A long lookup loads the table only if its pages take at most 512 MiB. Otherwise it reads them one
  by one, which is much slower. Free room and the room for undo don't count.
- Tables and journals that earlier versions wrote still open. Rebuild a table from before links had
  checksums by copying it, since lost writes can go unnoticed in it (rule 7 in NOTES.md). That also
  gives a first version's table the full speed and the smaller file. Versions from before serials
  refuse a table once it has one.

## Speed

bench/make_load.py writes a national table of 5.45 million prefixes, whose file has 30 MB, and
bench/time_load.py times it. These figures are for four cores, with input and output in files.

| Job | Time | Memory |
|-|-|-|
| Load it as one batch | 0.28 s | 88 MB |
| Apply ten batches of 100,000 changes | 1.05 s, or 1.3 s with serials | 40 MB |
| Undo those ten | 1.1 s | 40 MB |
| Look up ten million numbers | 0.21 s | 44 MB |
| Move a carrier with 1.5 million prefixes | 0.18 s | 52 MB |

A command that looks up one number takes 2 ms. Remembering the ten batches adds 13 MB to the file. A
correction rewrites the remembered records that have its prefixes, so a large one takes longer after
large numbered batches. A move reads all that's remembered, so after ten batches that each changed
every prefix, it takes 2 to 3 s and 770 MB.

## What's proved, and what's only tested

In short, the work inside one page is proved, and so are a lookup's way down the tree, the checks on
serials, and the order of the writes that make a change durable. That a batch, an undo or a move
leaves the whole table right is only tested, against a plain model. So is surviving a crash, a disk
error, damage or other commands that run at once.

The details follow. A proof doesn't rule out a crash unless it says so. A *leaf* is a short list
with no links, and is stored with the page above it. A page is *in order* if its links and leaves
are sorted and well formed. To *commit* is to write a change to the disk, through the journal.

**Pages.** These are proved:
- No bytes can crash the decoder, or the one for the first version's pages.
- If the decoder accepts some bytes, it returns the page that they describe, in order, and each slot
  of a direct table has the longest prefix in the page that covers it.
- A page is written as a direct table exactly if its entry count is over the threshold. If it's in
  order, its bytes describe the same page in either form.
- A lookup in such bytes finds the right link, and the longest prefix in the page and in its leaf.

That the decoder accepts all that's written is only tested, and so is converting the first format.

**Lookups.** It's proved that a lookup gives each number its longest prefix, that prefix's carrier
and the right page reads, in the tree that it has loaded, or from pages that each answer rightly.
Loading the tree, fetching pages through the cache, reading lines, naming carriers, printing rows
and noticing a new batch are only tested.

**Batches.** It's proved that `apply --end` only applies a batch in which the parser found `end`,
and that the check for a changed file runs after the read, whether the text is accepted or not.
These are proved for one page below the root and its leaves, if it's in order and its changes are
sorted:
- Each prefix ends with the carrier of its last change, or keeps its own. A link may instead be left
  as it was, with all of its changes passed down in order.
- The page stays in order, and if it's reported as unchanged, it is.
- Among the prefixes that end in the page itself, shorter blocks never take over an exception, a
  removal uncovers the next longest, and a number that no changed prefix begins isn't moved.
- Repointing some links leaves the others alone. Only a page with no links, and no more entries than
  the threshold, becomes a leaf, and it keeps them all.

The rest is only tested: parsing and sorting, printing `end` last, noticing a changed file,
numbering carriers, changing the root's prefixes of up to three digits, going from level to level,
giving records room, and keeping an edited leaf within the threshold.

**Serials and undo.** These are proved of the history that a command reads and the one it saves:
- A numbered batch is committed only if the table has no serial or it's the next, and its serial is
  then the table's. The next always passes that check. A correction leaves the serial alone.
- A batch is reported as already applied only if it has the table's serial and the saved hash.
- An undo is committed only for the table's serial, and only if a batch is remembered. It takes the
  serial back by one, and leaves one batch fewer to undo.
- At most ten batches are remembered, and only an eleventh makes it forget one, the oldest.

That an undo restores the right carriers and keeps corrections is only tested. So are hashing the
text, storing a history, and the locks that keep two commands from acting on the same one.

**Moves.** It's proved that within one page and its leaves, each number that matched a prefix of
FROM's matches it as TO's, that other numbers, links and entry counts stay the same, and that the
count of moved prefixes is right. The saved history keeps its serial and as many batches to undo.
Checking and finding the names, reaching and storing every page, adding up the tally and changing
what an undo restores are only tested.

**Files.** These are proved:
- A batch, an undo or a move commits at most once, after saving the history. It's only reported as
  done once it's committed, unless it found nothing to write.
- A read through the journal gives the latest write at each byte, and the file's own byte elsewhere.
  Applying the journal writes just those bytes, and all of them, before it syncs.
- A commit writes nothing in place until it has written a file, synced it, renamed it and synced a
  folder. Finishing a leftover journal syncs a folder first, and applying one syncs before it
  removes anything.
- A commit saves no journal until the check for a swap has passed, and none if it was noted that an
  earlier journal couldn't be finished.
- A page or the list of names is only accepted if it has its link's checksum, where there is one.

It's only tested that a journal reads back, that those calls name the right files, that a swap or an
unfinished journal is noticed, that no write is overlooked, and that links are kept up to date.

**At run time,** the program checks each record's and journal's checksum, the order of each list and
the owner of each slot that it reads. Random damage gets past a record's 32-bit checksum about once
in four billion times.

**The rest** is only tested:
- A change survives whole or vanishes, and its exit code says which. The tests try real kills, and
  simulate a kill, a power cut or a disk error at each file operation.
- A changed byte, a lost write or a journal from another time is reported or changes no answer,
  within rule 7 of NOTES.md. A running lookup relies on the time of `pages` to notice a lost header.
- Commands take turns, even if nobody reads their output, and a swap works as described.
- Journals get the right mode, owner and group, for simulated users and umasks.
- Older files open, room is reused, and the limits of 512 MiB and 128 GiB hold.

`stet prove --thorough` checks the proofs, and `stet test --thorough --scripts` runs the tests,
which need about 1.1 GB of disk. NOTES.md has the smaller rules, and AGENTS.md a map of the code.
