# prefixes

A storage engine that routes a telephone number to the carrier of its longest stored prefix, and a
command that drives it.

## Use

`stet build` writes the program to tmp/main. With that on your PATH as `prefixes`:

    $ prefixes create routes --threshold 2
    $ echo 'add 14155550100 Zed' | prefixes apply routes
    1 added, 0 moved, 0 removed, 0 unchanged
    $ printf 'add 1 National\nadd 1415 Bay\nadd 44 Albion\n' | prefixes apply routes
    3 added, 0 moved, 0 removed, 0 unchanged
    $ prefixes lookup routes 14155550100 12125550123 33123
    14155550100	Zed	14155550100	4
    12125550123	National	1	1
    33123	-	-	1
    $ echo 'remove 14155550100' | prefixes apply routes
    0 added, 0 moved, 1 removed, 0 unchanged
    $ prefixes lookup routes 14155550100
    14155550100	Bay	1415	2
    $ prefixes pages routes
    *	direct	3
    141*	list	1

| Command | What it does |
|-|-|
| `create TABLE [--threshold N]` | Makes an empty table in a folder. A page with over N entries, 64 by default, is a direct table |
| `apply TABLE [BATCH]` | Applies the `add PREFIX CARRIER` and `remove PREFIX` lines of a file or standard input, all or none |
| `lookup TABLE [NUMBERS...]` | Prints each number, its carrier, the prefix that matched and the page reads. With no numbers, it answers lines of standard input as they arrive |
| `list TABLE` | Prints every prefix, as a batch |
| `pages TABLE` | Prints each page's digits, form and entry count |
| `check TABLE` | Verifies every page and free list, and prints totals |

It exits with 1 for a bad line or number, 2 for a bad command line or a file that can't be read or
written, and 3 for a damaged table. 4 means that the batch is in force, but only in the journal.

After an `apply` that was killed or met a disk error, run it again, or apply an empty batch. Lookups
are right in the meantime, but slower, since they read any journal that's left.

## How it works

- **Pages** (src/packed_page.stet). Each page of the digit tree consumes three digits. A sparse one
  is a short sorted list. A crowded one is a direct table, with 10, 100 or 1,000 slots as its longest
  prefix needs, and each short prefix copied into the slots that no longer one owns. It keeps the
  originals, to restore them after a removal. A short list with no links is a *leaf*, and is stored
  with the page above it.
- **Records** (src/records.stet). Pages and carriers' names are checksummed records in
  `TABLE/pages`. One is rewritten where it is unless it needs another size of room, and freed room
  is reused. Each link, and the header, holds the checksum of the record that it leads to, so an old
  record that a lost write left behind is reported.
- **Batches** (src/update.stet, src/journaled_file.stet). A batch is parsed, sorted and worked out
  on all cores. Its writes are saved as `TABLE/journal`, made in place and synced, and then the
  journal is removed. This assumes that a power cut harms no bytes but those being written. A batch
  has to fit in memory.
- **Lookups** (src/lookup_command.stet). A short one reads just the pages that it visits, through a
  cache. A long one loads the whole table, if the file is at most 512 MiB, and answers on all cores
  until a batch changes it.

Tables and journals that the first version wrote still open, and a batch converts the pages that it
changes. For the full speed and the smaller file, apply such a table's `list` to a new one.

## Speed

bench/make_load.py writes a national table of 5.45 million prefixes, and bench/time_load.py times
it. These are for four cores, with input and output in files:

| Job | Time | Memory | On one core | The first version |
|-|-|-|-|-|
| Load it as one batch | 0.28 s | 88 MB | 0.50 s | 4.4 s, 837 MB |
| Ten batches of 100,000 changes | 1.05 s | 40 MB | 1.6 s | 9.2 s, 258 MB |
| Look up ten million numbers | 0.21 s | 44 MB | 0.63 s | 38 s, 65 MB |

The file is 30 MB, and was 267 MB. Over half of a daily batch's time goes to writing and syncing. A
command that looks up one number takes 2 ms.

## What's proved, and what isn't

The tuned code that routes calls and edits pages is tested, and not yet proved. What's proved is the
plain page (src/page.stet) that the tests compare it with, in either form:
- A lookup finds the longest prefix in the page that begins the dialed digits, if there is one.
- Every slot of a direct table holds the longest prefix in the page that covers it.
- A change affects only its own entry. A block never takes over a longer exception, a removal
  uncovers the next longest prefix, and a number that the prefix doesn't begin isn't moved.
- Changing an entry never changes the page's form. Once its form is settled, the page is a direct
  table exactly if its entry count is over the threshold, and it has the same entries as before.

Proved of the files: a commit writes nothing in place until its journal is saved, and applying a
journal syncs `pages` before it removes the journal. No bytes can crash the decoder for the first
version's pages.

Checked at run time: the checksum of each record and journal that's read, the order of every list,
and the owner of every slot in each direct table that's read.

Only tested:
- That a packed page reads back as it was and answers as a plain one does, and that no bytes crash
  its decoder.
- The longest match in the whole tree, the page reads, what a batch changes, and that each page has
  the form that the threshold calls for. Random batches are compared with a flat map, both through
  the cache and with the whole table loaded.
- That a batch survives whole or vanishes, with a simulated kill, power cut or disk error at each
  file operation, and with real kills.
- That batches and numbers are parsed as the first version parsed them, and that its files open.
- Commands that run at once, the reuse of room and reports of damage.
