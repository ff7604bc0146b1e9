# Notes

## Rules that must always hold
An undo or a move is a batch under all of these rules, and those below. A move isn't a correction.

1. A call goes to the carrier of the longest stored prefix of its number.
2. Adding a block never takes over a more specific exception.
3. Removing a prefix hands its numbers to the next longest, and moves no others.
4. A page changes form only when its entry count crosses the threshold, and that moves no number.
5. Whatever fails, a batch survives whole or vanishes: all of its prefixes, the serial and what can
   be undone change together or not at all. One that was reported as done survives.
6. Nobody sees half of a batch, and two batches at once don't lose each other's changes.
7. A damaged file is reported, and never routes a call to the wrong carrier. This has two limits:
   - There's no witness on another disk. So if the disk loses every write of the latest batches,
     `pages` is a sound table from before them. If it loses the header's and all those that a lookup
     visits, that lookup gets the earlier answer, though `check` reports the file.
   - In a table from before links had checksums, if the disk loses both the header and the root of
     the first batch since, half of that batch can be in force, and `check` passes. Rebuilding the
     table rules that out, but `apply` doesn't insist on it.
8. Wherever the output of `list --end` is cut short, `apply --end` refuses it and changes nothing.
9. No file that a batch makes shows a table's contents to someone who can't read `pages`, and its
   umask never shuts out someone who can.
10. Readers that start later never keep a waiting batch out, and a batch that waits for `list`,
    `pages` or `check` never holds up a lookup.
11. No numbered batch goes in twice or out of order, even when several are sent at once.
12. After an undo, every number routes as if that batch had never been sent, whatever has been
    corrected or moved since.
13. After a move, each number that went to FROM goes to TO, by the same prefix, and every other
    number goes where it did.
14. A batch that was waiting during a swap is never reported as done or in force, and never harms
    either table.
15. A batch or move that's wholly in force doesn't exit with 2 because its journal can't be
    finished. It exits with 4, even if the journal's folder can't be synced.
16. A batch goes in as one version of its file or not at all, within the limits that README.md
    gives.

## Other rules
These are the rules that neither SPEC.md nor README.md gives.

### A batch's text
- A prefix or a number is one or more digits, of any length. A leading `+` is dropped, and leading
  zeros count. There's no empty prefix, so a default route is the ten prefixes 0 to 9.
- A carrier's name is one word with no control characters, and isn't `-`. Its case counts.
- Changes to one prefix take effect in the batch's order. Removing one that isn't stored changes
  nothing, so a batch can be run again.
- A batch may have blank lines, and comment lines that begin with `#`. One bad line refuses all of
  it, and so does a last line with no newline, which may have been cut short.
- `end` and `serial N` are spaced like any other line, need their newlines, and aren't in the tally.
  Only blank lines and comments may follow `end` or come before `serial N`, or it's a bad line.
- A serial has no sign, and may be 0. Its leading zeros don't count toward its 18 digits.
- A change to a batch's file is reported first, then a bad line, a missing `end`, a swap, and last
  anything about the serial.
- If a batch is empty or bad anyway, even a rename or a chmod of its file counts as a change. A
  change after the file has been read doesn't.

### Undo and move
- Once batch N is undone, it's batch N-1 that is "already applied". On a copy, that's the listing
  that made it.
- An undo leaves alone each prefix that a later correction named, even in a line that was tallied as
  unchanged. Its tally counts each prefix once, and leaves out one that the batch changed back.
- A batch that has been forgotten doesn't come back after an undo, and its room is reused.
- Under rule 12, a prefix that a batch gave to FROM goes back to its earlier carrier when the batch
  is undone, though a move has given it to TO.
- A move whose tally is all zeros still gives TO the prefixes that an undo would have given back to
  FROM. If there are none of those either, it writes nothing.
- A move's names are checked before its table is opened. One that looks like an option goes after
  `--`.

### Pages and lookups
- One threshold, set when the table is created, serves both directions. A page that hovers around it
  changes form each time that it crosses.
- A page's entries are the prefixes that end in it and its links, and not the copies in its slots.
- A page's form goes by its entry count at the end of a batch. A page with no entries is dropped.
- Page reads are the pages of the tree that a lookup visits, whether or not they're cached.
- A number with no matching prefix isn't an error. Input that isn't a number gets a row of dashes,
  so that rows still line up with inputs, and the exit code is 1 once the rest are answered.

### Waiting and swaps
- Commands wait for each other. A running `lookup` lets batches in between its inputs and sees
  them. A batch waits for the runs of `list`, `pages` and `check` that were under way when it began
  to wait, for earlier batches, and then a moment for the lookups in hand. Later runs of those three
  wait behind it, so whatever reads a `list` shouldn't wait for one of them on the same table.
  `status` waits as a lookup does.
- A batch that's still reading its input during a swap isn't waiting yet, so it goes into the new
  table.
- A swap is reported even by a batch with nothing to change. A batch that's being worked out notices
  one too, until it begins to write.

### Files and journals
- Only `create`, `apply`, `undo` and `move` write to a table's folder.
- A killed batch may leave `journal.draft`. Nothing reads it, and the next batch removes it.
- Where a journal can't have the group of `pages`, its own group and everyone else get only what
  `pages` gives to both, and `apply` warns if that's less. A later chmod of `pages` doesn't reach a
  journal that's already there.
- A batch or a move has "nothing left to change" if neither the serial nor any prefix would differ,
  now or after any undo. So behind a journal, a correction that an undo would reverse exits with 2,
  even if it routes nothing differently today. Damage that it meets there exits with 3.
- The file keeps the names of carriers that are no longer used, and a copy doesn't.
- A batch that would start a record past 128 GiB is refused.
- A batch converts the older pages that it changes, and gives the links to them checksums.
- Once a batch has changed a table, versions whose links had no checksums take it for damaged.
  Versions from before serials do that only if it has a serial.

### Damage
- A lookup fails for damage only in a record that it visits. A page shares one with its leaves.
  In an empty table, every command also reads the first record of each free list.
- A move reads every page, so damage in any of them stops it.
- Damage to what's remembered of a batch stops `check`, that batch's undo, every move, and a
  correction that needs the damaged record, until the batch is forgotten. Damage to the record of
  the serial also stops `status`, `list --serial` and every batch. Neither stops a lookup or a plain
  `list`.
- A journal beside `pages` from another time, as after a restore, is damage, and neither is changed.
  Remove the journal to use those pages. One that an earlier version wrote is trusted.
