# Notes

## Rules that must always hold
1. No record is lost or doubled: each one is in exactly one output file.
2. A record reads the same after the merge as before, from its own output file alone.
3. Each pool of an output is sorted, and has no duplicate entry and no unused one.
4. No pool of an output has more entries than a two-byte index can name.
5. The output is split only when everything can't fit in one file.
6. A damaged pooled file is refused. It never crashes the program, and is never merged.
7. The output is there whole or not at all, and no existing file is changed.
8. A listing that's cut short inside a line is never packed.
9. No file or folder that existed before a run is replaced, or has its group or mode changed, apart
   from what a killed run left behind.
10. With `--keep-together`, if an entry's records fit in one file, they're all in one part. The rules
    above hold with that option too.
11. Adding notes and blank lines to a listing changes no byte of what `pack` saves, unless a note
    is refused for a carriage return.
12. `pack` is no slower for allowing notes and blank lines, on a listing that has neither.
13. A warning changes no byte of what's saved, and a run that saves nothing gives none.
14. Links give way by the pools' sizes, never by their names. So a street is kept whole before an owner
    category where the categories fit in one file and are fewer than the streets, even if the
    categories refer to streets.
15. Records that have to be cut take no more parts than filling in order would.

## Other rules
- The program's own file format is the registry's format. Each file declares its pools and what they
  refer to, so no list of pools is built in.
- Equal records are all kept, and only pool entries are deduplicated. So naming a file twice doubles
  its records.
- `merge` warns of each input that has records, and the same pools and records as an earlier one. Unused
  entries count, and the same records in another order get no warning. It names that input and the first
  such one, as in `poolmerge: ./a.pool: repeats a.pool, so its records are saved again`.
- All inputs need the same layout: the same table names and references, in the same order.
- A pool refers only to pools before it, so never to itself. A reference is never absent.
- Pools are sorted by their texts' bytes, and then by each reference. Texts that differ in any byte,
  as in case or spacing, are different entries.
- An input may have unused entries, which are dropped and never cause a split. One whose pool is out
  of order or has a duplicate is refused as damaged.
- Within an output, records keep the order of the inputs. The same inputs give the same bytes.
- Without `--keep-together`:
  - Keeping related records together comes before the fewest files, and a cut isn't always the best
    one. So towns that each fill just over half a file get a file each.
  - Records that are linked by shared entries stay in one file if they fit in one. Where they don't,
    links through the smallest pool give way first, so a street is kept whole before an owner
    category.
  - Once a pool's links give way, nothing that it refers to links records through it either. So a
    category's address doesn't link its parcels, though their file needs room for it.
  - Records that overflowing pools alone link into more than a file are divided by those pools alone.
    These are the records that have to be cut. If it takes fewer parts, they fill one part after
    another in the inputs' order. Groups that fit stay whole, and may need further parts.
- For a given pool, a record belongs to the entry that it leads to, directly or through other pools.
  If it leads there in several ways, only the first counts, in the order that `show` prints its fields.
- With `--keep-together POOL`, unless everything fits in one file:
  - The entries that have records are taken in the pool's order. All of an entry's records join the
    current part if every pool there stays within the limit, with shared entries counted once.
    Otherwise they begin the next part. An earlier part is never gone back to.
  - An entry whose records can't fit in one file gets consecutive parts of its own, at its place in
    that order: those that its records alone would get without the option. The next entry begins a
    new part.
  - Once the output is saved, each such entry gets a line on standard error, in order, as in
    `poolmerge: too large for one part, so in parts 3 to 4: Briggate, Leeds`. Its fields are written
    as by `show`, and never shortened. The exit code is 0, even if the line can't be written.
- `where` prints no heading, and a line for each entry and each file that has records belonging to it.
  Lines are in the pool's order across all the files, and for one entry in the order that the files
  were named. A file that's named twice is listed twice. Its name is as typed, escaped like a field.
- `where` refuses the files that `show` refuses, in the same way, and then prints nothing.
- POOL has to name a pool that the layout's references lead to from the records, even if everything
  fits or there are no records. Anything else, even the records' own name, exits with 2 and
  `poolmerge: the records lead to no pool named POOL`, and nothing is written. A bad input is
  reported before that. A record that's too large for `--max-entries`, and an output that exists,
  are reported after it.
- `where` and `--keep-together` take about as long as a plain merge, even for a pool with millions of
  entries.
- Inputs with no records give one file, with empty pools.
- A record that alone needs more entries than `--max-entries` allows is refused. Its number in the
  message counts from 1, through all the inputs, and counts only records. If there are several, the
  first is named.
- `pack` skips notes and blank lines anywhere in a listing, even before or inside the heading. Line
  numbers in messages count them.
  - A note is a line whose first byte is `#`. It may hold backslashes, and bytes that aren't UTF-8.
  - A note that has a carriage return anywhere but in its CR LF ending is refused, with exit 1 and
    `a note can't hold a carriage return`. In a record, a carriage return is text.
  - A blank line has nothing before its LF or CR LF. A line of spaces isn't blank.
  - A note after the heading that has a tab, and exactly as many fields as a record, gets a warning,
    whatever its fields hold: `poolmerge: north.txt: line 3: skipped a note that looks like a record`.
- Warnings go to standard error once the output is saved, in the input's order, and before any line
  about a large entry. The exit code is 0, even if they can't be written. A file is named as it was
  typed, with what a terminal would act on escaped as in a refusal.
- A listing's last line is refused if it has no line feed, even if it's a note, and whatever else is
  wrong with it. A carriage return alone is no ending. A mistake on an earlier line is reported first.
- A listing that's empty, or has only notes and blank lines, is refused for its missing heading, at
  the line after its last.
- The format allows 255 pools, and 255 references in a row. One run takes up to 4,294,967,295 records
  and entries in all.
- A link counts as having the output's name, even if it leads nowhere. The refusal names the output
  as it was typed, and leaves nothing beside it. `.`, `..` and `/` are refused as invalid paths.
- `show` escapes backslashes and ASCII control characters. Other bytes are printed as they are, except
  that it never prints a record as a note or a blank line, which `pack` would lose:
  - A `#` that begins a record's line is printed as `\x23`. No other `#` is escaped, and none is by
    `where` or in a message.
  - A record with no text and no references is printed as the line `\-`, which `pack` reads back.
    Within a longer line, that's a bad escape.
- A part's number has at least four digits, and the umask decides who may read the part.
- A run that's killed may leave a folder .partial-tree-of-FOLDER, which the next run to FOLDER removes.
