# poolmerge

A land registry keeps each district's parcels in a file of its own. To save space, a file stores
each street, owner category and description once, in a sorted list that's called a *pool*, and its
records refer to those *entries* by two-byte indexes. An entry may refer to another pool in turn, as
a street does to its town.

poolmerge merges such files. It drops duplicate and unused entries, and renumbers every reference.
An index can name only 65,536 entries, so if a pool would have more, it divides the records among
several files. These are called *parts*, and each can be read without the others.

## An example

Build the program with `stet build -o tmp/poolmerge`, and run these commands in the project's folder.

Pooled files are binary, so the example starts from two *listings*, which hold the same data as text.
A listing's heading names each pool and then the records, along with the pools that each refers to.
Every line after that is a record, with tabs between its fields. Here those are the parcel, its
street, that street's town, its owner category and its description.

```console
$ cat examples/north.txt
pool towns
pool streets towns
pool owners
pool descriptions
records parcels streets owners descriptions
N-1	High Street	York	private	shop
N-2	Mill Lane	York	church	meadow
N-3	High Street	Ripon	private	house
$ tail -n 3 examples/south.txt
S-1	High Street	Bath	state	house
S-2	Mill Lane	York	private	meadow
S-3	High Street	York	state	shop
```

`pack` makes pooled files from a listing, `merge` merges them, and `show` prints them as a listing
again. Both `pack` and `merge` create the folder that `-o` names, and put the parts in it.

```console
$ tmp/poolmerge pack examples/north.txt -o tmp/north
$ tmp/poolmerge pack examples/south.txt -o tmp/south
$ tmp/poolmerge merge tmp/north/* tmp/south/* -o tmp/all
$ ls tmp/all
part-0001.pool
$ tmp/poolmerge show tmp/all/*
pool towns
pool streets towns
pool owners
pool descriptions
records parcels streets owners descriptions
N-1	High Street	York	private	shop
N-2	Mill Lane	York	church	meadow
N-3	High Street	Ripon	private	house
S-1	High Street	Bath	state	house
S-2	Mill Lane	York	private	meadow
S-3	High Street	York	state	shop
```

These six records fit in one part, but a lower limit shows a split. There are four streets, and
`--max-entries 3` leaves room for only three in a part. `where` then says which parts have each
town's records. Each of its lines has an entry's fields, how many records of one file belong to that
entry, and the file's name, with tabs between them. It works on any pooled files.

```console
$ tmp/poolmerge merge tmp/north/* tmp/south/* -o tmp/split --max-entries 3
$ tmp/poolmerge where towns tmp/split/*
Bath	1	tmp/split/part-0001.pool
Ripon	1	tmp/split/part-0001.pool
York	2	tmp/split/part-0001.pool
York	2	tmp/split/part-0002.pool
```

York is in both parts. To have each town in one, add `--keep-together towns`.

```console
$ tmp/poolmerge merge tmp/north/* tmp/south/* -o tmp/atlas --max-entries 3 --keep-together towns
$ tmp/poolmerge where towns tmp/atlas/*
Bath	1	tmp/atlas/part-0001.pool
Ripon	1	tmp/atlas/part-0001.pool
York	4	tmp/atlas/part-0002.pool
```

The program exits with 1 for a bad input, with 2 for a wrong command line or a file that can't be
read, and with 3 if the output can't be written.

## How records are divided

A plain split keeps records that are linked by shared entries in one part, if they fit in one. If
they don't, links through the smallest pool give way first, whatever its name is. So a street is
kept whole before an owner category only where the categories fit in one file and are fewer than the
streets.

Records that are still linked into more than a file holds have to be cut. They never take more parts
than they would by filling one after another, in the inputs' order. But a plain split can scatter a
town over many parts, and doesn't always give the fewest parts possible.

With `--keep-together POOL`, `merge` or `pack` fills the parts in that pool's order, like the volumes
of an atlas, with all the records of an entry in one part. That may take more parts. An entry that's
too large for one gets several of its own, and a line on standard error says which. NOTES.md has the
exact rules for this option and for `where`.

## Repeated inputs

Equal records are all kept, so a file that's named twice has its records saved twice. `merge` warns
of an input that has the same pools and records as an earlier one, as a copy or a link does. It
doesn't notice the same records in another order, or a partial overlap, such as last time's output
among the districts.

## The output folder

The folder appears whole or not at all, with part-0001.pool and any further parts. `merge` and `pack`
only ever create it. If anything has its name, even an empty folder, they leave that alone and exit
with 3. So to run the example again, first remove the folders that it made.

To share an output with a group, prepare a folder for that group, and put the output inside it. The
new folder and its parts inherit the group, and your umask decides their modes.

    mkdir tmp/national && chgrp users tmp/national && chmod 2770 tmp/national
    tmp/poolmerge merge tmp/north/* tmp/south/* -o tmp/national/2026

## Writing a listing

src/listing.stet describes a listing in full, and src/format.stet describes the binary format.

**Notes.** To write a note, begin a line with `#`, as in `# Surveyed in May`. `pack` skips notes and
blank lines wherever they are, and doesn't save them. A `#` later in a line is ordinary text, as in
`Flat #2`, and a line of spaces isn't blank. A note with a carriage return inside it is refused,
since it could hide the record after it.

**Records that look like notes.** If a record begins with `#`, write that as `\x23`. If it has no
text and no references, write the line `\-`. `show` does both. A record that's written with a plain
`#`, such as parcel `#12`, is taken for a note and **left out**. `pack` warns of each note after the
heading that has a tab and as many fields as a record, and still exits with 0. There's no warning
where records have only one field.

**Older listings.** A listing from before notes were allowed may have such records, or empty lines
that were records. To mend it, run `show` again on its pooled files. Or change each `#` that begins a
record to `\x23`, and each of those empty lines to `\-`.

**The last line.** `pack` refuses a listing whose last line has no ending, since it may be cut short.
So a listing that's typed by hand needs its final newline, even after a note. A cut exactly between
two lines can't be noticed once the heading is over, and the records before the cut are packed.

## Size and speed

A file may have up to 255 pools, and a record or an entry up to 255 references. One run takes up to
4,294,967,295 records and entries in all.

Everything is held in memory. On four cores, 200 files with ten million records in all (220 to
420 MB) took under 1 GB, and 2.5 s to merge into one file. With a split they took 5 to 18 s, the
longest being when references were random. A split of 430 MB whose descriptions all differ took
1.2 GB. On three such inputs, which a plain merge split in 2.5 to 9 s, `--keep-together` took 0.7 to
3.9 s and up to 1.7 GB, and `where` 0.3 to 2.6 s. That includes a pool of ten million descriptions.

## How sure it is

### What is proved

Whenever `merge` gets as far as saving, this is true of the parts that it has made from
the files and the options on its command line:
- Every record is in exactly one part, and resolves there to the same values as before.
- Each pool is sorted, and has no duplicate or unused entry. Each part has the inputs' layout.
- If the records could fit in one file in any way at all, there's one part, with them in order.
- With `--keep-together`, if an entry's records could fit in one file, they're all in one part.
  Finding the references that lead from a record to its entry is only tested.

The same is proved for `pack`, starting from the records that it has read. That those say what the
listing says isn't proved, and is left to the audit below. These are proved too:
- Reading a pooled file never panics. A file is accepted only if its checksum is right, every
  reference names an entry, and each pool is sorted, has no duplicate and has at most 65,536 entries.
- Parts are written in the documented format, and any good file is read as just what it holds.
- `pack` saves nothing unless the listing's last byte is a line feed.
- `pack` reads as many heading lines and records, in all, as there are lines that aren't notes or
  blank. It saves nothing if a note has a carriage return other than that of a CR LF ending.
- The program saves nothing but the folder that `-o` names, and only once the audit has passed.
- `merge` and `pack` exit with 0 only if Stet's library reports that folder as saved. The library is
  told to sync it to disk, and never to replace a folder, even an empty one.
- No warning is written before the folder is saved. Once it's saved, the exit code is 0.

The proofs leave out two things, which are only tested. One is that a good input gets as far as
saving, with no refusal, panic or endless loop. The other is that each part is then put in the
folder, unchanged. They also assume that there's enough memory, and that Stet's own libraries do what
they claim. The main claim is at the top of src/main.stet, its rules are in src/output.stet and
src/atlas.stet, and src/meaning.stet says what a record resolves to.

### What is checked on every run

These checks come before anything is saved. If one of them fails, the program panics and writes
nothing. It's proved that they can't be skipped, and only tested that they pass.
- No pool of a part is over the limit. Nothing is proved about how full the parts are.
- With `--keep-together`, entries that were given one part together really fit in it. The proof that
  an entry is kept together rests on this check.
- A record is refused as too large only if no file could hold it.
- What `pack` builds has sorted pools with no duplicate, and references that all name an entry.
- An audit reads each part back from its bytes in memory. Its pools have to be sorted and within the
  limit, with no duplicate or unused entry. The parts' records have to match the input's in their
  count, and in a sum of 64-bit hashes.
  - Working out the input's count and sum is only tested. `pack` does it by reading the listing's
    text a second time.
  - That a changed record changes the sum is only tested too. The sum guards against a bug, and not
    against an input that's made to fool it.

### What is only tested

- Good inputs are merged or packed. Generated layouts and records are compared with a plain model,
  and test/large.py checks full-size pools with a separate reader and writer.
- A plain split keeps linked records together and cuts the rest as "How records are divided" says. A
  pool that has given way links nothing by what it refers to, such as an owner category's address.
  test/scattering.py tries these rules on millions of parcels.
- With `--keep-together`, the right entries share a part, the parts come in order, and a large entry
  gets its own parts and its line on standard error. These are compared with a plain model, as is all
  that `where` prints.
- After a split, no file is empty, and each has its records in the inputs' order. Of several records
  that are too large, the first is named.
- Wide or deep records don't make a split slow. It's timed against packing the same records whole.
  `where` and `--keep-together` are timed against a plain merge, on a million entries.
- A pooled file that's truncated or has a flipped bit is refused. A listing has no checksum.
- The right line and mistake are reported for a bad listing, and one that's cut between records gives
  the earlier ones unchanged.
- Adding notes and blank lines changes no byte of what `pack` saves, if it accepts them.
- The right notes and inputs get a warning, in the right words and order. A full or closed standard
  error doesn't end the program.
- `show` prints each record's values, and `pack` undoes it, even for records that look like notes or
  blank lines.
- Each part is saved under its own name, and no existing file is changed. After a kill, a power cut
  or a disk failure, the output is whole or missing.
- Whatever has the output's name keeps its inode, group and mode, and nothing is left beside it. The
  refusal names it as it was typed. A new folder inside a prepared one inherits its group.
- More than 4,294,967,295 records and entries are refused. That's tried with a lower limit.
- The example above prints what's shown.
