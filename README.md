# prefixes

A storage engine that routes a telephone number to the carrier of its longest stored prefix, and a
command that drives it.

## Use

`stet build` writes the program to tmp/main. With that on your PATH as `prefixes`:

    $ prefixes create routes --threshold 2
    $ echo 'add 14155550100 Zed' | prefixes apply routes
    1 added, 0 moved, 0 removed, 0 unchanged
    $ printf 'add 1 National\nadd 1415 Bay\nadd 44 Albion\n' | prefixes apply routes
    3 added, 0 moved, 0 removed, 0 unchanged
    $ prefixes lookup routes 14155550100 12125550123 33123
    14155550100	Zed	14155550100	4
    12125550123	National	1	1
    33123	-	-	1
    $ echo 'remove 14155550100' | prefixes apply routes
    0 added, 0 moved, 1 removed, 0 unchanged
    $ prefixes lookup routes 14155550100
    14155550100	Bay	1415	2
    $ prefixes pages routes
    *	direct	3
    141*	list	1

| Command | What it does |
|-|-|
| `create TABLE [--threshold N]` | Makes an empty table in a folder. A page with over N entries, 64 by default, is a direct table |
| `apply TABLE [BATCH]` | Applies the `add PREFIX CARRIER` and `remove PREFIX` lines of a file or standard input, all or none |
| `lookup TABLE [NUMBERS...]` | Prints each number, its carrier, the prefix that matched and the page reads. With no numbers, it answers lines of standard input as they arrive |
| `list TABLE` | Prints every prefix, as a batch |
| `pages TABLE` | Prints each page's digits, form and entry count |
| `check TABLE` | Verifies every page and free list, and prints totals |

It exits with 1 for a bad line or number, 2 for a bad command line or a file that can't be read or
written, and 3 for a damaged table. 4 means that the batch is in force, but only in the journal.

After an `apply` that was killed or met a disk error, run it again, or apply an empty batch. Lookups
are right in the meantime, but slower, since they read any journal that's left.

## How it works

- **Pages** (src/page.stet). Each page of the digit tree consumes three digits. A sparse one is a
  short sorted list. A crowded one is a direct table of 1,000 slots, with each short prefix copied
  into the slots that no longer one owns. It keeps the originals, to restore them after a removal.
- **Records** (src/records.stet). Pages and carriers' names are checksummed records in
  `TABLE/pages`. One is rewritten where it is unless it needs another size of room, and freed room
  is reused.
- **Batches** (src/update.stet, src/journaled_file.stet). A batch's writes are saved as
  `TABLE/journal`, made in place and synced, and then the journal is removed. This assumes that a
  power cut harms no bytes but those being written. A batch has to fit in memory.

On one core, loading ten million transferred numbers as one batch took 7 s and 1.4 GB of memory, and
made a file of 470 MB. A batch of 100,000 more took 1.2 s. Lookups spread evenly over that table,
which mostly miss the program's cache, ran at 130,000 a second in 63 MB.

## What's proved, and what isn't

Proved for one page in memory, in either form:
- A lookup finds the longest prefix in the page that begins the dialed digits, if there is one.
- Every slot of a direct table holds the longest prefix in the page that covers it.
- A change affects only its own entry. A block never takes over a longer exception, a removal
  uncovers the next longest prefix, and a number that the prefix doesn't begin isn't moved.
- Changing an entry never changes the page's form. Once its form is settled, the page is a direct
  table exactly if its entry count is over the threshold, and it has the same entries as before.

Proved of the files: a commit writes nothing in place until its journal is saved, and applying a
journal syncs `pages` before it removes the journal. No bytes can crash the page decoder.

Checked at run time: the checksum of each record and journal that's read, and the owner of every
slot in each direct table that's read.

Only tested:
- All that spans pages, including the longest match in the whole tree, the page reads, and that a
  batch settles each page that it changes. Random batches are compared with a flat map.
- That a batch survives whole or vanishes, with a simulated kill, power cut or disk error at each
  file operation, and with real kills.
- Commands that run at once, parsing, the file format, the reuse of room and reports of damage.
