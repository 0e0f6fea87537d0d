# poolmerge

Merges files whose records refer to sorted pools by two-byte indexes, such as a land registry's
district files. It merges one pool at a time in dependency order, drops duplicate and unused
entries, and renumbers every reference. If a pool would pass 65,536 entries, it divides the records
among several self-contained files, keeping together those that share entries.

## Running it

Build it with `stet build -o tmp/poolmerge`, and then:

    tmp/poolmerge pack examples/north.txt -o tmp/north
    tmp/poolmerge pack examples/south.txt -o tmp/south
    tmp/poolmerge merge tmp/north/* tmp/south/* -o tmp/all
    tmp/poolmerge show tmp/all/*

    # A lower limit shows a split on these six records.
    tmp/poolmerge merge tmp/north/* tmp/south/* -o tmp/split --max-entries 3
    tmp/poolmerge show tmp/split/part-0001.pool

    # Keep each town in one part, and print which part that is.
    tmp/poolmerge merge tmp/north/* tmp/south/* -o tmp/atlas --max-entries 3 --keep-together towns
    tmp/poolmerge where towns tmp/atlas/*

- `merge FILE... -o FOLDER` creates the folder, with part-0001.pool and any further parts. It
  appears whole or not at all.
- Equal records are all kept, so a file that's named twice has its records saved twice. `merge` warns
  of an input that has the same pools and records as an earlier one, as a copy or a link does. A partial
  overlap, such as last time's output among the districts, isn't noticed.
- `show FILE...` prints records as tab-separated text, and `pack LISTING -o FOLDER` makes files from
  such text. src/listing.stet describes the text, and src/format.stet the binary format.
- To write a note in a listing, begin a line with `#`, as in `# Surveyed in May`. `pack` skips notes
  and blank lines wherever they are, and doesn't save them. A `#` later in a line is ordinary text, as
  in `Flat #2`, and a line of spaces isn't blank. A note with a carriage return inside it is refused,
  since it could hide the record after it.
- So if a record begins with `#`, write that as `\x23`. If it has no text and no references, write the
  line `\-`. `show` does both.
- A record that's written with a plain `#`, such as parcel `#12`, is taken for a note and **left out**.
  `pack` warns of each note after the heading that has a tab and as many fields as a record, and still
  exits with 0. There's no warning where records have only one field.
- An older listing, from before notes were allowed, may have such records, or empty lines that were
  records. To mend it, run `show` again on its pooled files. Or change each `#` that begins a record
  to `\x23`, and each of those empty lines to `\-`.
- Records that are linked into more than a file holds have to be cut. They never take more parts than
  filling one after another, in the inputs' order, would give them. But a plain split can still
  scatter a town over many parts. To prevent that, use `--keep-together towns`.
- `--keep-together POOL` makes `merge` or `pack` fill the parts in that pool's order, like the volumes
  of an atlas, with all the records of an entry in one part. That may take more parts. An entry
  that's too large for one gets several of its own, and a line on standard error says which.
- `where POOL FILE...` prints the index of any pooled files. A line has an entry's fields, how many
  records of one file belong to it, and that file's name, with tabs between them. NOTES.md has the
  exact rules for this and for `--keep-together`.
- `pack` refuses a listing whose last line has no ending, since it may be cut short. So a listing
  typed by hand needs its final newline, even after a note. A cut exactly between two lines can't be
  noticed once the heading is over: the records before the cut are packed.
- Both `merge` and `pack` only ever create their folder. If anything has its name, even an empty
  folder, they exit with 3 and leave that alone.
- It exits with 1 for a bad input, 2 for a wrong command line or a file that can't be read, and 3 if
  the output can't be written.

To share an output with a group, prepare a folder for that group, and put the output inside it. The
new folder and its parts inherit the group, and your umask decides their modes.

    mkdir tmp/national && chgrp users tmp/national && chmod 2770 tmp/national
    tmp/poolmerge merge tmp/north/* tmp/south/* -o tmp/national/2026

Everything is held in memory. On four cores, 200 files with ten million records in all (220 to
420 MB) took under 1 GB, and 2.5 s to merge into one file. With a split they took 5 to 18 s, the
longest being when references were random. A split of 430 MB whose descriptions all differ took
1.2 GB. On three such inputs, which a plain merge split in 2.5 to 9 s, `--keep-together` took 0.7 to
3.9 s and up to 1.7 GB, and `where` 0.3 to 2.6 s. That includes a pool of ten million descriptions.

## How sure it is

**Proved.** Whenever `merge` gets as far as saving, this is true of the parts that it has made from
the files and the options on its command line:
- Every record is in exactly one part, and resolves there to the same values as before.
- Each pool is sorted, and has no duplicate or unused entry. Each part has the inputs' layout.
- If the records could fit in one file in any way at all, there's one part, with them in order.
- With `--keep-together`, if an entry's records could fit in one file, they're all in one part.
  Finding the references that lead from a record to its entry is only tested.

The same is proved for `pack`, starting from the records that it has read. That those say what the
listing says isn't proved, and is left to the audit below. These are proved too:
- Reading a pooled file never panics. A file is accepted only if its checksum is right, every
  reference names an entry, and each pool is sorted, has no duplicate and has at most 65,536 entries.
- Parts are written in the documented format, and any good file is read as just what it holds.
- `pack` saves nothing unless the listing's last byte is a line feed.
- `pack` reads as many heading lines and records, in all, as there are lines that aren't notes or
  blank. It saves nothing if a note has a carriage return other than that of a CR LF ending.
- The program saves nothing but the folder that `--out` names, and only once the audit has passed.
- `merge` and `pack` exit with 0 only if Stet's library reports that folder as saved. The library is
  told to sync it to disk, and never to replace a folder, even an empty one.
- No warning is written before the folder is saved. Once it's saved, the exit code is 0.

The proofs leave out two things, which are only tested. One is that a good input gets as far as
saving, with no refusal, panic or endless loop. The other is that each part is then put in the
folder, unchanged. They also assume that there's enough memory, and that Stet's own libraries do what
they claim. The main claim is at the top of src/main.stet, its rules are in src/output.stet and
src/atlas.stet, and src/meaning.stet says what a record resolves to.

**Checked on every run, before anything is saved.** If one of these checks fails, the program panics
and writes nothing. It's proved that they can't be skipped, and only tested that they pass.
- No pool of a part is over the limit. Nothing is proved about how full the parts are.
- With `--keep-together`, entries that were given one part together really fit in it. The proof that
  an entry is kept together rests on this check.
- A record is refused as too large only if no file could hold it.
- What `pack` builds has sorted pools with no duplicate, and references that all name an entry.
- The audit reads each part back from its bytes in memory. Its pools have to be sorted and within the
  limit, with no duplicate or unused entry. The parts' records have to match the input's in their
  count, and in a sum of 64-bit hashes.
  - Working out the input's count and sum is only tested. `pack` does it by reading the listing's
    text a second time.
  - That a changed record changes the sum is only tested too. The sum guards against a bug, and not
    against an input that's made to fool it.

**Only tested**
- That good inputs are merged or packed. Generated layouts and records are compared with a plain
  model, and test/large.py checks full-size pools with a reader and a writer of its own.
- Without `--keep-together`, records that are linked by shared entries stay in one file, if they fit
  in one. If they don't, links through the smallest pool are ignored, then the next smallest, until
  only pools that overflow are left. An ignored pool links nothing by what it refers to, such as an
  owner category's address.
- Groups that are still too large are cut, into no more files than filling in order would take. The
  number of files isn't always the least possible. test/scattering.py tries this rule and the one above on
  millions of parcels.
- With `--keep-together`, which entries share a part, the order of the parts, those that a large
  entry gets, and its line on standard error. They're compared with a plain model, as is all that
  `where` prints.
- After a split, no file is empty, and each has its records in the inputs' order. Of several records
  that are too large, the first is named.
- Wide or deep records don't make a split slow. It's timed against packing the same records whole.
  `where` and `--keep-together` are timed against a plain merge, on a million entries.
- A pooled file that's truncated or has a flipped bit is refused. A listing has no checksum.
- Which line and mistake are reported for a bad listing, and that one which is cut between records
  gives the earlier ones unchanged.
- Adding notes and blank lines changes no byte of what `pack` saves, if it accepts them.
- Which notes and which inputs get a warning, its words and their order, and that a full or closed
  standard error doesn't end the program.
- What `show` prints, and that `pack` undoes it, even for records that look like notes or blank lines.
- Each part is saved under its own name, and no existing file is changed. After a kill, a power cut
  or a disk failure, the output is whole or missing.
- Whatever has the output's name keeps its inode, group and mode, and nothing is left beside it. The
  refusal names it as it was typed. A new folder inside a prepared one inherits its group.
- The refusal of more than 4,294,967,295 records and entries, which is tried with a lower limit.
