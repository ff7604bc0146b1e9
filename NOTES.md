# Notes

## Open questions
- SPEC.md speaks of "a set threshold". I took that as one number for both directions, set when the
  table is created. A page that hovers around it changes form each time that it crosses.
- SPEC.md doesn't say what a page's entries are. I count the prefixes that end in the page and its
  links to deeper pages, and not the copies in its slots.

## Rules that must always hold
1. A call goes to the carrier of the longest stored prefix of its number.
2. Adding a block never takes over a more specific exception.
3. Removing a prefix hands its numbers to the next longest, and moves no others.
4. A page changes form only when its entry count crosses the threshold, and that moves no number.
5. Whatever fails, a batch survives whole or vanishes, and one that was reported as done survives.
6. Nobody sees half of a batch, and two batches at once don't lose each other's changes.
7. A damaged file is reported, and never routes a call to the wrong carrier.
