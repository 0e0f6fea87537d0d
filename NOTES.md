# Notes

## Rules that must always hold
1. No record is lost or doubled: each one is in exactly one output file.
2. A record reads the same after the merge as before, from its own output file alone.
3. Each pool of an output is sorted, has no duplicate or unused entry, and has no more entries than a
   two-byte index can name.
4. The output is split only when everything can't fit in one file.
5. A damaged pooled file is refused. It never crashes the program, and is never merged. One whose pool
   is out of order or has a duplicate counts as damaged.
6. The output is there whole or not at all. No file or folder that existed before a run is changed or
   replaced, or has its group or mode changed. The one exception is .partial-tree-of-FOLDER, which a
   killed run may leave, and the next run to FOLDER removes.
7. A listing that's cut short inside a line is never packed. Its last line is refused if it has no
   line feed, even if it's a note, and whatever else is wrong with it. A carriage return alone is no
   ending. A mistake on an earlier line is reported first.
8. Adding notes and blank lines to a listing changes no byte of what `pack` saves, unless a note is
   refused for a carriage return.
9. A warning changes no byte of what's saved, and a run that saves nothing gives none. Once the output
   is saved the exit code is 0, even if standard error can't be written.
10. With `--keep-together`, if an entry's records fit in one file, they're all in one part.
11. Without it, records that are linked by shared entries stay in one part if they fit in one. Where
    they don't, links give way by the pools' sizes and never by their names: through the smallest
    first, until only pools that overflow are left. So a street is kept whole before an owner category
    where the categories fit in one file and are fewer than the streets. Once a pool has given way,
    nothing that it refers to links records through it. So a category's address doesn't link its
    parcels, though their part needs room for it.
12. Records that overflowing pools alone link into more than a file are cut, by those pools alone.
    They take no more parts than filling one after another in the inputs' order would. Groups that
    fit stay whole, and may need further parts.

## Other rules

### Pooled files
- The program's own file format is the registry's format. Each file declares its pools and what they
  refer to, so no list of pools is built in.
- All inputs need the same layout: the same table names and references, in the same order.
- A pool refers only to pools before it, so never to itself. A reference is never absent.
- Pools are sorted by their texts' bytes, and then by each reference. Texts that differ in any byte,
  as in case or spacing, are different entries.
- An input may have unused entries, which never cause a split.

### The output
- Within a part, records keep the order of the inputs. The same inputs give the same bytes.
- Inputs with no records give one file, with empty pools.
- Keeping linked records together comes before the fewest parts. So towns that each fill just over
  half a file get a part each.
- A record that alone needs more entries than `--max-entries` allows is refused. Its number in the
  message counts from 1, through all the inputs, and counts only records.
- A part's number has at least four digits.
- A link counts as having the output's name, even if it leads nowhere. `.`, `..` and `/` are refused
  as invalid paths.

### `--keep-together` and `where`
- For a given pool, a record belongs to the entry that it leads to, directly or through other pools.
  If it leads there in several ways, only the first counts, in the order that `show` prints its fields.
- With `--keep-together POOL`, unless everything fits in one file:
  - The entries that have records are taken in the pool's order. All of an entry's records join the
    current part if every pool there stays within the limit, with shared entries counted once.
    Otherwise they begin the next part. An earlier part is never gone back to.
  - An entry whose records can't fit in one file gets consecutive parts of its own, at its place in
    that order: those that its records alone would get without the option. The next entry begins a
    new part.
  - The line about such an entry is as in
    `poolmerge: too large for one part, so in parts 3 to 4: Briggate, Leeds`. Its fields are written
    as by `show`, and never shortened.
- `where` prints no heading, and a line for each entry and each file that has records belonging to it.
  Lines are in the pool's order across all the files, and for one entry in the order that the files
  were named. A file that's named twice is listed twice. Its name is as typed, escaped like a field.
- `where` refuses the files that `show` refuses, in the same way, and then prints nothing.
- POOL has to name a pool that the layout's references lead to from the records, even if everything
  fits or there are no records. Anything else, even the records' own name, exits with 2 and
  `poolmerge: the records lead to no pool named POOL`, and nothing is written. A bad input is
  reported before that. A record that's too large for `--max-entries`, and an output that exists,
  are reported after it.
- `where` and `--keep-together` take about as long as a plain merge, even for a pool with millions of
  entries.

### Listings
- A note may hold backslashes, and bytes that aren't UTF-8. One that has a carriage return anywhere
  but in its CR LF ending is refused with `a note can't hold a carriage return`. In a record, a
  carriage return is text.
- A blank line has nothing before its LF or CR LF.
- Line numbers in messages count notes and blank lines.
- A listing that's empty, or has only notes and blank lines, is refused for its missing heading, at
  the line after its last.
- `show` escapes backslashes, ASCII control characters and a `#` that begins a record's line. Other
  bytes are printed as they are. No `#` is escaped by `where` or in a message.
- `\-` stands for an empty record only as a whole line. Within a longer one, it's a bad escape.

### Warnings
- Warnings go to standard error once the output is saved, in the input's order. The lines about large
  entries follow, in the pool's order. A file is named as it was typed, with what a terminal would act
  on escaped as in a refusal.
- An input repeats an earlier one only if it has records, and their unused entries are the same too.
  The warning names that input and the first such one, as in
  `poolmerge: ./a.pool: repeats a.pool, so its records are saved again`.
- A note looks like a record by its number of fields, whatever they hold. The warning is as in
  `poolmerge: north.txt: line 3: skipped a note that looks like a record`.
