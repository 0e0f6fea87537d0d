# Notes

## Open questions
- **What is the registry's file format?** SPEC.md gives none, so the program has its own. Each file
  declares its pools and what they refer to, so no list of pools is built in.
- **Are two equal records duplicates?** We say no: only pool entries are deduplicated, and a record
  that comes in twice goes out twice. So naming a file twice doubles its records.
- **Which matters more, the fewest files or keeping related records together?** We keep them
  together, even where cutting through a group would save a file.

## Rules that must always hold
1. No record is lost or doubled: each one is in exactly one output file.
2. A record reads the same after the merge as before, from its own output file alone.
3. Each pool of an output is sorted, and has no duplicate entry and no unused one.
4. No pool of an output has more entries than a two-byte index can name.
5. The output is split only when everything can't fit in one file.
6. A damaged input is refused. It never crashes the program, and is never merged.
7. The output is there whole or not at all, and no existing file is changed.
