# prefixes

A storage engine that routes a telephone number to the carrier of its longest stored prefix, and a
command that drives it.

## Use

`stet build` writes the program to tmp/main. With that on your PATH as `prefixes`:

    $ prefixes create routes --threshold 2
    $ echo 'add 14155550100 Zed' | prefixes apply routes
    1 added, 0 moved, 0 removed, 0 unchanged
    $ printf 'add 1 National\nadd 1415 Bay\nadd 44 Albion\n' | prefixes apply routes
    3 added, 0 moved, 0 removed, 0 unchanged
    $ prefixes lookup routes 14155550100 12125550123 33123
    14155550100	Zed	14155550100	4
    12125550123	National	1	1
    33123	-	-	1
    $ echo 'remove 14155550100' | prefixes apply routes
    0 added, 0 moved, 1 removed, 0 unchanged
    $ prefixes lookup routes 14155550100
    14155550100	Bay	1415	2
    $ prefixes pages routes
    *	direct	3
    141*	list	1

| Command | What it does |
|-|-|
| `create TABLE [--threshold N]` | Makes an empty table in a folder. A page with over N entries, 64 by default, is a direct table |
| `apply TABLE [BATCH] [--end]` | Applies the `add PREFIX CARRIER` and `remove PREFIX` lines of a file or standard input, all or none. With `--end`, they have to close with the line `end` |
| `undo TABLE N` | Takes back batch N, which has to be the table's serial, and prints a tally of what that did |
| `move TABLE FROM TO` | Gives every prefix of the carrier FROM to the carrier TO, all or none, and prints a tally |
| `lookup TABLE [NUMBERS...]` | Prints each number, its carrier, the prefix that matched and the page reads. With no numbers, it answers lines of standard input as they arrive |
| `status TABLE` | Prints the table's serial and how many batches can be undone, or `no serial` |
| `list TABLE [--serial] [--end]` | Prints every prefix, as a batch. With `--serial`, it begins with the table's serial, if it has one. With `--end`, it then prints `end`, if it listed them all |
| `pages TABLE` | Prints each page's digits, form and entry count |
| `check TABLE` | Verifies every page and free list and what's remembered for undo, and prints totals |

It exits with 1 for a bad line or number, a missing `end`, a wrong serial or a batch that can't be
undone, 2 for a bad command line, a file that can't be read or written or a table that was swapped,
and 3 for a damaged table. 4 means that the batch, undo or move is in force, but only in the
journal, and 5 that the disk failed twice, so it may be in force or not. After 1, 2 or 3, it isn't.
If its output can't be written, `lookup` exits with 2, and the others with 101, or 141 for a closed
pipe. `apply`, `undo` and `move` print their tally only once the change is in force.

Any batch may close with `end`, to show that it's whole. Without `--end`, `apply` doesn't ask for
that, so a batch that's cut off at the end of a line is applied as far as it goes. To copy a table
safely, use the option on both sides. With `--serial`, the copy takes the next day's batch, though
it has nothing to undo:

    $ prefixes create new --threshold 2
    $ prefixes list routes --serial --end | prefixes apply new --end
    3 added, 0 moved, 0 removed, 0 unchanged

After an `apply` that was killed or met a disk error, run it again, or apply an empty batch. Lookups
are right in the meantime, but slower, since they read any journal that's left. Whatever the umask,
a journal has the permissions of `pages`, and its owner and group as far as the system allows.

While the disk still fails, the journal can't be finished, and no other change goes in. A batch or a
move with nothing left to change, such as the same one again, then exits with 4. Whatever exits with
1 on a good disk still does, such as the same undo again. Anything else exits with 2. With 4 or 2,
the message says that an earlier change is in force, but only in the journal.

### A batch file that changes

A file that's overwritten while it's read is refused with exit code 2, whether it's named or is
standard input, and even if it keeps its size and time. Renaming or removing it does no harm, so the
safe way to deliver a batch is to write it under another name and `mv` it into place. Standard input
is read from where a script left it.

A file that was written in the last quarter of a second may be half copied. So `apply` waits out the
rest of that time if another program has it open to write. Where the system won't say, as of
standard input, a link or another user's file, it waits only if the batch is empty or would be
refused. These changes can't be noticed:
- One that's over before `apply` starts, as just after a script has read a heading.
- A copy that pauses for all of the read and any wait. What's there is then taken for the batch, so
  use `--end`, which catches any copy that empties the file first.
- One that doesn't move the file's times meanwhile: a write through a memory mapping, a single long
  write that had already begun, or one on a network disk or a disk whose clock ticks in seconds.
- One to a file behind a pipe, as in `cat day.txt | prefixes apply routes`.
- Without /dev/stdin, one to standard input that's partly read or was opened by `<>`.

### Swapping in a compacted copy

A table's file never shrinks, but a copy has no free room. Hold batches back, make the copy as
above, and then swap just its file in. A running `lookup` carries on, and answers from the copy:

    $ flock -s routes/pages sh -c 'test ! -e routes/journal && mv new/pages routes/pages'

The lock waits for a batch that's being written, but not for a `list`. A batch, undo or move that's
still waiting for its turn exits with 2, and changes neither table. The limits are:
- A change that goes in between the copy and the swap is lost with the old file.
- Both folders have to be on one file system, so that `mv` renames the file. Never `cp` over it.
- Neither folder may have a journal. So the copy's `apply` has to exit with 0, and if the `test`
  fails, finish the journal with an empty batch.
- Without the lock, a batch that's just being written can leave its journal beside the new file.
- The copy has its own owner and mode, and nothing to undo. A power cut can bring the old file back
  until you run `sync routes`.
- A `list`, `pages` or `check` that has begun may go on with the old table.

A waiting batch also notices a repointed link or a renamed folder. But a `lookup` stops if it finds
no table, as it may between two renames.

### Serials and undo

A batch may begin with `serial N`, where N is 1 to 18 digits. A table with no serial accepts any N,
and after that only the next. If the batch that gave the table its serial is sent again, byte for
byte, nothing changes and the exit code is 0. A batch with no serial is a *correction*, which leaves
the serial alone.

    $ echo 'serial 41' | prefixes apply routes
    0 added, 0 moved, 0 removed, 0 unchanged
    $ printf 'serial 42\nremove 1415\nadd 44 Wrong\n' | prefixes apply routes
    0 added, 1 moved, 1 removed, 0 unchanged
    $ echo 'serial 44' | prefixes apply routes
    prefixes: serial 44 is out of order, since serial 43 is expected next
    $ echo 'add 44 Thames' | prefixes apply routes
    0 added, 1 moved, 0 removed, 0 unchanged
    $ prefixes status routes
    serial 42, 1 can be undone
    $ prefixes undo routes 42
    1 added, 0 moved, 0 removed, 0 unchanged

The table is now what it would be had batch 42 never been sent: 1415 is back, 44 keeps its
correction, and the serial is 41. A table remembers ten batches to undo, but never the one that gave
it its first serial. An `undo` that was killed can be run again, and exits with 1 if it had gone in.

### Moving a carrier

When carriers merge or change their names, `move` hands over all of one's prefixes at once. TO may
be a new name, or a carrier that keeps the prefixes that it has. Names match whole, and their case
counts. One that a batch would refuse, or the same name twice, is a bad command line.

    $ printf 'serial 42\nremove 1415\nadd 1212 Bay\n' | prefixes apply routes
    1 added, 0 moved, 1 removed, 0 unchanged
    $ prefixes move routes Bay Coast
    0 added, 1 moved, 0 removed, 0 unchanged
    $ prefixes undo routes 42
    1 added, 0 moved, 1 removed, 0 unchanged
    $ prefixes lookup routes 14155550100
    14155550100	Coast	1415	2

A move takes no serial, and can't itself be undone. An undo after it still leaves the table as if
that batch had never been sent, so here 1212 is gone, and 1415 comes back as Coast's. It sets up no
alias, so a later batch may give prefixes to FROM again. If FROM has none, the tally is all zeros,
so a `move` that was killed can be run again.

## How it works

- **Pages** (src/packed_page.stet). Each page of the digit tree consumes three digits. A sparse one
  is a short sorted list. A crowded one is a direct table, with 10, 100 or 1,000 slots as its
  longest prefix needs, and each short prefix copied into the slots that no longer one owns. It
  keeps the originals, to restore them after a removal. A short list with no links is a *leaf*, and
  is stored with the page above it.
- **Records** (src/records.stet). Pages and carriers' names are checksummed records in
  `TABLE/pages`. One is rewritten where it is unless it needs another size of room, and freed room
  is reused. Each link, and the header, holds the checksum of the record that it leads to, so an old
  record that a lost write left behind is reported.
- **Batches** (src/update.stet, src/journaled_file.stet). A batch is parsed, sorted and worked out
  on all cores. Its writes are saved as `TABLE/journal`, made in place and synced, and then the
  journal is removed. This assumes that a power cut harms no bytes but those being written. A batch
  has to fit in memory.
- **History** (src/history.stet, src/reversal.stet). One record has the serial, the SHA-256 of its
  batch, and links to what each remembered batch replaced: about 14 bytes for each changed prefix,
  in records of 16 KiB. A correction takes its prefixes out of those, and an undo applies what's
  left as a batch. They're all in `pages`, so one journal covers them and the tree.
- **Moves** (src/handover.stet). A move goes down the tree as a batch does, but visits every page,
  and rewrites those that have the carrier. It makes the same change in the history's records.
- **Lookups** (src/lookup_command.stet). A short one reads just the pages that it visits, through a
  cache. A long one loads the whole table, if its pages take at most 512 MiB, and answers on all
  cores until a batch changes it. Free room and the room for undo don't count. Where that may
  matter, it first adds up the pages' sizes (src/survey.stet).
- **Turns** (src/turns.stet). A batch queues with `list`, `pages` and `check` in order of arrival,
  and only then with lookups. The queues are byte locks on `pages`, beside its flock. So a table has
  to be where the two kinds are independent, as on Linux's local disks, and not on NFS or a Mac.

Tables and journals that earlier versions wrote still open. A batch converts the pages that it
changes, and gives the links to them checksums. Rebuild a table from before those checksums, by
copying it as above, since lost writes can go unnoticed in it (rule 7 in NOTES.md). That also gives
a first version's table the full speed and the smaller file. Versions from before serials refuse a
table once it has one.

## Speed

bench/make_load.py writes a national table of 5.45 million prefixes, and bench/time_load.py times
it. These are for four cores, with input and output in files:

| Job | Time | Memory | On one core | The first version |
|-|-|-|-|-|
| Load it as one batch | 0.28 s | 88 MB | 0.50 s | 4.4 s, 837 MB |
| Ten batches of 100,000 changes | 1.05 s | 40 MB | 1.6 s | 9.2 s, 258 MB |
| Look up ten million numbers | 0.21 s | 44 MB | 0.63 s | 38 s, 65 MB |

The file is 30 MB, and was 267 MB. Over half of a daily batch's time goes to writing and syncing. A
command that looks up one number takes 2 ms.

A table that grew to 39 million prefixes in 40 batches has a file of 813 MB, of which 669 MB is
free. A million lookups take about 0.5 s in it, as they do in its compacted copy.

With serials, the ten batches take about 1.3 s and their undos 1.1 s, and remembering them adds
13 MB to the file. A correction also rewrites the remembered records that have its prefixes, so a
large one takes longer after large numbered batches.

Moving a carrier with 1.5 million prefixes takes 0.18 s and 52 MB, with those ten batches to undo. A
move reads all that's remembered, so after ten batches that each changed every prefix, it takes 2 to
3 s and 770 MB.

## What's proved, and what isn't

The proofs cover parts of each command. That a batch, an undo or a move leaves the whole table right
is only tested. A proof about a result covers the calls that return, so it doesn't rule out a crash
unless it says so.

Below, a page is *in order* if its links and leaves are sorted and well formed, and to *commit* is
to write a change to the disk, through the journal. The claims' main terms are in
src/page_meaning.stet, src/tree_meaning.stet and src/edit_meaning.stet, and the lemmas are in
src/proofs/.

**A page's bytes.** Proved:
- No bytes can crash the decoder, or the one for the first version's pages.
- If the decoder accepts some bytes, it returns the page that they describe. That page is in order,
  and every slot of a direct table has the longest prefix in the page that covers it.
- A page is written as a direct table exactly if its entry count is over the threshold. If it's in
  order, its bytes describe the same page in either form.
- A lookup in such bytes finds the longest prefix in the page, the right link, and the longest
  prefix in the leaf below it.

That the decoder accepts all that's written is only tested, and so is converting the first format.

**A lookup.** Proved:
- A lookup that has loaded the table gives each number its longest stored prefix, that prefix's
  carrier and the right page reads, in the tree that it has in memory. That loading puts the file's
  tree there is only tested.
- A lookup that reads pages one by one does the same, if each of them answers rightly. Fetching
  those pages through the cache is only tested.

Reading the lines, naming the carriers, printing the rows and noticing a new batch are only tested.

**A batch.** It's proved that `apply --end` only applies a batch in which the parser found `end`.
Finding it is only tested, and so is that `list --end` prints it only after every prefix. It's also
proved that the check for a changed file runs after the text has been read, whether that's accepted
or refused. What that check notices is only tested.

Proved, for one page below the root and its leaves, if it's in order and its changes are sorted:
- Each prefix there ends with the carrier of its last change, or keeps its own if it has none. A
  link may instead be left as it was, with all of its changes passed in order to the page below.
- The page stays in order, and if it's reported as unchanged, it is.
- Among the prefixes that end in the page itself, shorter blocks never take over an exception, a
  removal uncovers the next longest, and a number that no changed prefix begins isn't moved.
- Pointing some links at new pages leaves the others alone. Only a page with no links, and no more
  entries than the threshold, becomes a leaf, and it keeps all of its entries.

The rest of a batch is only tested: parsing and sorting it, numbering its carriers, applying it to
the root, which has the prefixes of up to three digits, carrying it from level to level, giving
records their room, and keeping a leaf that's edited in place within the threshold. Random batches
are compared with a flat map: the prefixes, the tally, each page's form, and both kinds of lookup.

**Serials and undo.** Proved, of the history that a command reads and the one that it saves:
- A numbered batch is committed only if the table has no serial or it's the next, and its serial is
  then the table's. The check on the serial always passes the next. A correction leaves the serial
  alone.
- A batch is reported as already applied only if it has the table's serial and the saved hash.
- An undo is committed only for the table's serial, and only if a batch is remembered. It takes the
  serial back by one, and leaves one batch fewer to undo.
- At most ten batches are remembered. Adding one forgets only the oldest, and only if there were
  ten.
- `apply` and `undo` each commit at most once, after saving the history.

That an undo restores the right carriers and keeps corrections is only tested, against a model that
replays all the other batches. So are parsing the serial, hashing the text, storing a history and
reading it back, and the locks that keep two commands from acting on the same one.

**A move.** Proved:
- Within one page and its leaves, each number that matched a prefix of FROM's matches the same
  prefix, as TO's, and every other number matches as it did. The links and entry counts stay the
  same, and the count of moved prefixes is the number that FROM had there.
- It commits at most once, and the history that it saves has the same serial and as many batches to
  undo.

That it finds the names' ids, reaches and stores every page, adds up the tally, and changes what an
undo restores is only tested, against the model that replays batches and moves. So is refusing bad
names.

**The files.** Proved:
- However a batch's writes overlap, a read through the journal gives the latest at each byte, and
  the file's own byte elsewhere. Applying the journal writes just those bytes, and all of them,
  before it syncs. Saving a journal and reading it back is only tested.
- A commit writes nothing in place until it has written a file, synced it, renamed it and synced a
  folder. Finishing a leftover journal writes nothing until it has synced a folder. Applying a
  journal syncs before it removes anything. That those calls name the right files is only tested.
- A commit saves no journal until the check for a swapped table has passed, and none if it was noted
  that an earlier journal couldn't be finished. Noticing either of those is only tested.
- A batch, an undo or a move is only reported as done once it's committed, unless it found nothing
  to write. That it never overlooks something to write is only tested.
- A page or the list of names is only accepted from the file if it has the checksum that its link
  holds, where the link has one. That a batch brings every link up to date is only tested.

**Checked at run time:** the checksum of each record and journal that's read, the order of every
list, and the owner of every slot in each direct table that's read. A record's checksum has 32 bits,
so random damage gets past it about once in four billion times.

**Also only tested:**
- That a batch, an undo or a move survives whole or vanishes, along with the serial and what can be
  undone, with a simulated kill, power cut or disk error at each file operation, and with real
  kills.
- That a changed byte or a lost write is reported or changes no answer. NOTES.md has the limits.
- That the exit code says whether a batch, an undo or a move is in force, whichever disk call fails,
  and behind a journal that can't be finished.
- That a journal is refused beside pages from another time. A running lookup relies on the time of
  `pages` to notice a lost header.
- That a swap, made as above, stops no lookup, and that a waiting batch harms neither table.
- That batches and numbers are parsed as a plain parser would, and that older files open.
- The mode, owner and group of each file that `apply` makes, wherever it's killed, with simulated
  users and umasks.
- Commands that run at once, even if nobody reads their output, and who waits for whom.
- The reuse of room, and that free room doesn't keep a table from being loaded.
- Long lookups in files just under and over 512 MiB, and the refusal at 128 GiB, in a sparse file.
  test/limits.py needs about 1.1 GB of disk for these.
