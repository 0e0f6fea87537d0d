# poolmerge

Merges files whose records refer to sorted pools by two-byte indexes, such as a land registry's
district files. It merges one pool at a time in dependency order, drops duplicate and unused
entries, and renumbers every reference. If a pool would pass 65,536 entries, it divides the records
among several self-contained files, keeping together those that share entries.

## Running it

Build it with `stet build -o tmp/poolmerge`, and then:

    tmp/poolmerge pack examples/north.txt -o tmp/north
    tmp/poolmerge pack examples/south.txt -o tmp/south
    tmp/poolmerge merge tmp/north/* tmp/south/* -o tmp/all
    tmp/poolmerge show tmp/all/*

    # A lower limit shows a split on these six records.
    tmp/poolmerge merge tmp/north/* tmp/south/* -o tmp/split --max-entries 3
    tmp/poolmerge show tmp/split/part-0001.pool

    # Keep each town in one part, and print which part that is.
    tmp/poolmerge merge tmp/north/* tmp/south/* -o tmp/atlas --max-entries 3 --keep-together towns
    tmp/poolmerge where towns tmp/atlas/*

- `merge FILE... -o FOLDER` creates the folder, with part-0001.pool and any further parts. It
  appears whole or not at all.
- `show FILE...` prints records as tab-separated text, and `pack LISTING -o FOLDER` makes files from
  such text. src/listing.stet describes the text, and src/format.stet the binary format.
- To write a note in a listing, begin a line with `#`, as in `# Surveyed in May`. `pack` skips notes
  and blank lines wherever they are, and doesn't save them. A `#` later in a line is ordinary text, as
  in `Flat #2`, and a line of spaces isn't blank.
- So if a record begins with `#`, write that as `\x23`. If it has no text and no references, write the
  line `\-`. `show` does both.
- `--keep-together POOL` makes `merge` or `pack` fill the parts in that pool's order, like the volumes
  of an atlas, with all the records of an entry in one part. That may take more parts. An entry
  that's too large for one gets several of its own, and a line on standard error says which.
- `where POOL FILE...` prints the index of any pooled files. A line has an entry's fields, how many
  records of one file belong to it, and that file's name, with tabs between them. NOTES.md has the
  exact rules for this and for `--keep-together`.
- `pack` refuses a listing whose last line has no ending, since it may be cut short. So a listing
  typed by hand needs its final newline, even after a note. A cut exactly between two lines can't be
  noticed once the heading is over: the records before the cut are packed.
- Both `merge` and `pack` only ever create their folder. If anything has its name, even an empty
  folder, they exit with 3 and leave that alone.
- It exits with 1 for a bad input, 2 for a wrong command line or a file that can't be read, and 3 if
  the output can't be written.

To share an output with a group, prepare a folder for that group, and put the output inside it. The
new folder and its parts inherit the group, and your umask decides their modes.

    mkdir tmp/national && chgrp users tmp/national && chmod 2770 tmp/national
    tmp/poolmerge merge tmp/north/* tmp/south/* -o tmp/national/2026

Everything is held in memory. On four cores, 200 files with ten million records in all (220 to
420 MB) took under 1 GB, and 2.5 s to merge into one file. With a split they took 5 to 18 s, the
longest being when references were random. A split of 430 MB whose descriptions all differ took
1.2 GB. On three such inputs, which a plain merge split in 2.5 to 9 s, `--keep-together` took 0.7 to
3.9 s and up to 1.7 GB, and `where` 0.3 to 2.6 s. That includes a pool of ten million descriptions.

## How sure it is

**Proved.** Whenever `merge` saves its output, this is true of the bytes that it saves, for the files
and the options on its command line:
- Every record is in exactly one file, and resolves there to the same value as before.
- Each pool is sorted, and has no duplicate or unused entry. Each file has the inputs' layout.
- If the records could fit in one file in any way at all, there's one file, with them in order.
- With `--keep-together`, if an entry's records could fit in one file, they're all in one. Finding the
  references that lead from a record to its entry is only tested.

The claim is at the top of src/main.stet, its rules are in src/output.stet and src/atlas.stet, and
src/meaning.stet says what a record resolves to. These are proved too:
- The reader of pooled files never panics. It accepts a file only if the checksum is right, each pool
  is sorted, has no duplicate and has at most 65,536 entries, and every reference names an entry.
- The writer follows the format, and the reader gives back just what any good file holds.
- `pack` saves nothing unless the listing's last byte is a line feed.
- `pack` builds as many tables and records as the listing has lines, apart from notes and blank lines.
- Only `save` writes files, it's given the folder that `--out` names, and the bytes that it's given
  have passed the audit below.
- `merge` and `pack` exit with 0 only if the library's save of that folder succeeded. It's asked to
  sync the folder, and never to replace one, even if it's empty.

The proofs stop there. They don't say that a run gets as far as saving, rather than panicking,
looping or running out of memory, or that `save` puts each part in the folder. For `pack`, those
about what a record holds begin after the listing has been read and pooled. They assume the claims of
Stet's own libraries.

**Checked on every run, before anything is saved.** If one of these checks fails, the program panics
and writes nothing. It's proved that they can't be skipped, and only tested that they pass.
- No pool of an output is over the limit. The code that divides the records is a heuristic, and
  nothing is proved about how full it makes a file.
- With `--keep-together`, entries that were given one part together really fit in it. The proof that
  an entry is kept together rests on this check.
- A record is refused as too large only if no file could hold it.
- What `pack` builds has sorted pools with no duplicate, and references that all name an entry.
- The audit reads each output back from its bytes. It's proved to pass them only if their pools are
  sorted, are within the limit and have no duplicate or unused entry, and if their records have the
  same count and the same sum of 64-bit hashes as the input's. For `pack`, it takes those from the
  listing's own text. That a changed record changes the hash is only tested. This guards against a
  bug, and not against an input made to collide.

**Only tested**
- That good inputs are merged or packed. Generated layouts and records are compared with a plain
  model, and test/large.py checks full-size pools with a reader and a writer of its own.
- Without `--keep-together`, records that are linked by shared entries stay in one file, if they fit
  in one. That holds too with the smallest pools set aside, until only those that overflow are left.
  A group that's still too large is cut by a heuristic, and the number of files isn't always the
  least possible.
- With it, which entries share a part, the order of the parts, those that a large entry gets, and
  its line on standard error. They're compared with a plain model, as is all that `where` prints.
- After a split, no file is empty, and each has its records in the inputs' order. Of several records
  that are too large, the first is named.
- Wide or deep records don't make a split slow. It's timed against packing the same records whole.
  `where` and `--keep-together` are timed against a plain merge, on a million entries.
- A pooled file that's truncated or has a flipped bit is refused. A listing has no checksum.
- Which line and mistake are reported for a bad listing, and that one which is cut between records
  gives the earlier ones unchanged.
- Adding notes and blank lines changes no byte of what `pack` saves.
- What `show` prints, and that `pack` undoes it, even for records that look like notes or blank lines.
- Each part is saved under its own name, and no existing file is changed. After a kill, a power cut
  or a disk failure, the output is whole or missing.
- Whatever has the output's name keeps its inode, group and mode, and nothing is left beside it. The
  refusal names it as it was typed. A new folder inside a prepared one inherits its group.
- The refusal of more than 4,294,967,295 records and entries, which is tried with a lower limit.
