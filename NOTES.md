# Notes

## Open questions
- Is a batch that's still reading its input "waiting" during a swap? It's taken not to be, since it
  hasn't opened the table. So it goes into the new one, as a batch that's started later does.
- Should a batch behind a journal exit with 4 if the journal's folder can't be synced? It does, as
  the ticket says for any journal that can't be finished. But if the run that left the journal was
  killed before its own sync, a power cut could still take that change back.

## Rules that must always hold
1. A call goes to the carrier of the longest stored prefix of its number.
2. Adding a block never takes over a more specific exception.
3. Removing a prefix hands its numbers to the next longest, and moves no others.
4. A page changes form only when its entry count crosses the threshold, and that moves no number.
5. Whatever fails, a batch survives whole or vanishes, and one that was reported as done survives.
6. Nobody sees half of a batch, and two batches at once don't lose each other's changes.
7. A damaged file is reported, and never routes a call to the wrong carrier. This has two limits:
   - There's no witness on another disk. So if the disk loses every write of the latest batches,
     `pages` is a sound table from before them. If it loses the header's and all those that a lookup
     visits, that lookup gets the earlier answer, though `check` reports the file.
   - In a table from before links had checksums, if the disk loses both the header and the root of
     the first batch since, half of that batch can be in force, and `check` passes. Rebuilding the
     table rules that out, but `apply` doesn't insist on it.
8. Wherever the output of `list --end` is cut short, `apply --end` refuses it and changes nothing.
9. No file that a batch makes shows a table's contents to someone who can't read `pages`, and its
   umask never shuts out someone who can.
10. Readers that start later never keep a waiting batch out, and a batch that waits for `list`,
    `pages` or `check` never holds up a lookup.
11. No numbered batch goes in twice or out of order, even when several are sent at once.
12. After an undo, every number routes as if that batch had never been sent.
13. Whatever fails, the prefixes, the serial and what can be undone change together or not at all.
14. After a move, each number that went to FROM goes to TO, by the same prefix, and every other
    number goes where it did.
15. Whatever fails, all of FROM's prefixes move or none do.
16. A batch that was waiting during a swap is never reported as done or in force, and never harms
    either table.
17. A batch or move that's wholly in force doesn't exit with 2 because its journal can't be
    finished.
18. A batch goes in as one version of its file or not at all, within the limits that README.md
    gives.

An undo or a move is a batch under all of these rules, and those below. A move isn't a correction.

## Other rules
- A prefix or a number is one or more digits, of any length. A leading `+` is dropped, and leading
  zeros count. There's no empty prefix, so a default route is the ten prefixes 0 to 9.
- A carrier's name is one word with no control characters, and isn't `-`. Its case counts.
- Changes to one prefix take effect in the batch's order. Adding a stored prefix moves it to the new
  carrier, and removing one that isn't stored changes nothing, so a batch can be run again.
- A batch may have blank lines, and comment lines that begin with `#`. One bad line refuses all of
  it, and so does a last line with no newline, which may have been cut short.
- A change to a batch's file is reported before a bad line or a missing `end`. If the batch is empty
  or bad anyway, even a rename or a chmod counts as one. A change after it has been read doesn't.
- `end` is spaced like any other line, needs its newline, and isn't in the tally. Anything after it
  but blank lines and comments is a bad line. A bad line is reported before a missing `end`.
- `serial N` is spaced like any other line, and isn't in the tally. N has no sign, and may be 0.
  Its leading zeros don't count toward its 18 digits. After anything but blank lines and comments,
  it's a bad line. A bad line or a missing `end` is reported before a wrong serial.
- A numbered batch is known by the SHA-256 of all its bytes, comments included. Once batch N is
  undone, it's batch N-1 that is "already applied". On a copy, that's the listing that made it.
- An undo leaves alone each prefix that a later correction named, even in a line that was tallied as
  unchanged. Its tally counts each prefix once, and leaves out one that the batch changed back.
- A table remembers ten batches to undo, never the one that gave it its first serial. One that it
  has forgotten doesn't come back after an undo, and its room is reused.
- An undo that's run again exits with 1, since its N is no longer the table's serial.
- An undo after a move follows rule 12. A prefix that the batch took from FROM comes back as TO's,
  and one that it gave to FROM goes back to its earlier carrier.
- A move whose tally is all zeros still gives TO the prefixes that an undo would have given back to
  FROM. If there are none of those either, it writes nothing.
- A move's names are checked before its table is opened. One that looks like an option goes after
  `--`.
- A move reads every page, so damage in any of them stops it.
- Damage to what's remembered of a batch stops `check`, that batch's undo, every move, and a
  correction that needs the damaged record, until the batch is forgotten. Damage to the record of
  the serial also stops `status`, `list --serial` and every batch. Neither stops a lookup or a plain
  `list`.
- One threshold, set when the table is created, serves both directions. A page that hovers around it
  changes form each time that it crosses.
- A page's entries are the prefixes that end in it and its links, and not the copies in its slots.
- A page's form goes by its entry count at the end of a batch. A page with no entries is dropped.
- Page reads are the pages of the tree that a lookup visits, whether or not they're cached.
- A number with no matching prefix isn't an error. Input that isn't a number gets a row of dashes,
  so that rows still line up with inputs, and the exit code is 1 once the rest are answered.
- Commands wait for each other. A running `lookup` lets batches in between its inputs and sees
  them. A batch waits for the runs of `list`, `pages` and `check` that were under way when it began
  to wait, for earlier batches, and then a moment for the lookups in hand. Later runs of those three
  wait behind it, so whatever reads a `list` shouldn't wait for one of them on the same table.
  `status` waits as a lookup does.
- A journal beside `pages` from another time, as after a restore, is damage, and neither is changed.
  Remove the journal to use those pages. One that an earlier version wrote is trusted.
- Where a journal can't have the group of `pages`, its own group and everyone else get only what
  `pages` gives to both, and `apply` warns if that's less. A later chmod of `pages` doesn't reach a
  journal that's already there.
- A batch or a move has "nothing left to change" if neither the serial nor any prefix would differ,
  now or after any undo. So behind a journal, a correction that an undo would reverse exits with 2,
  even if it routes nothing differently today. Damage that it meets there still exits with 3.
- A killed batch may leave `journal.draft`. Nothing reads it, and the next batch removes it.
- Only `create`, `apply`, `undo` and `move` write to a table's folder.
- The file keeps the names of carriers that are no longer used, and a copy doesn't.
- A swap is reported before anything about the serial, and even by a batch with nothing to change.
  A batch that's being worked out notices one too, until it begins to write.
- A batch that would start a record past 128 GiB is refused.
- A table or a journal that an earlier version wrote still opens. Once a batch has changed the
  table, versions whose links had no checksums take it for damaged. A write that they lost isn't
  noticed. Versions from before serials take a table that has one for damaged, and still open
  others.
- A lookup fails for damage only in a record that it visits. A page shares one with its leaves.
  In an empty table, every command also reads the first record of each free list.
