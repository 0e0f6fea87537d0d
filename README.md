# poolmerge

Merges files whose records refer to sorted pools by two-byte indexes, such as a land registry's
district files. It merges one pool at a time in dependency order, drops duplicate and unused
entries, and renumbers every reference. If a pool would pass 65,536 entries, it divides the records
among several self-contained files, keeping together those that share entries.

## Running it

Build it with `stet build -o tmp/poolmerge`, and then:

    tmp/poolmerge pack examples/north.txt -o tmp/north
    tmp/poolmerge pack examples/south.txt -o tmp/south
    tmp/poolmerge merge tmp/north/* tmp/south/* -o tmp/all
    tmp/poolmerge show tmp/all/*

    # A lower limit shows a split on these six records.
    tmp/poolmerge merge tmp/north/* tmp/south/* -o tmp/split --max-entries 3
    tmp/poolmerge show tmp/split/part-0001.pool

- `merge FILE... -o FOLDER` creates the folder, with part-0001.pool and any further parts. The
  folder has to be new or empty, and it appears whole or not at all.
- `show FILE...` prints records as tab-separated text, and `pack LISTING -o FOLDER` makes files from
  such text. src/listing.stet describes the text, and src/format.stet the binary format.
- It exits with 1 for a bad input, 2 for a wrong command line or a file that can't be read, and 3 if
  the output can't be written.

Everything is held in memory. On four cores, 200 files with ten million records in all (220 to
420 MB) took under 1 GB, and 2.5 s to merge into one file. With a split they took 5 to 18 s, the
longest being when references were random.

## How sure it is

**Proved**
- No bytes can make the reader of pooled files panic. In a file that it accepts, each pool is sorted,
  has no duplicate and has at most 65,536 entries, and every reference names an entry that exists.
  That it accepts every good file is only tested.
- When the records are divided, each is assigned to exactly one file. They aren't divided if each
  merged pool is within the limit. That the merged pools hold nothing needless is only tested.
- Nothing is saved unless those same bytes have passed the audit below.

**Checked on every run, before anything is saved.** The audit reads each output back from its bytes.
Its pools have to be sorted, be within the limit, and have no duplicate or unused entry. The outputs
together have to have as many records as the inputs, and the same sum of 64-bit hashes of their
resolved values. That guards against a bug, and not against an input made to collide. If the audit
fails, the program panics and writes nothing.

**Only tested**
- Merging, renumbering and the audit itself. Generated layouts and records are compared with a plain
  model, and test/large.py checks full-size pools with a reader and a writer of its own.
- Records that are linked by entries of an overflowing pool stay in one file, if they fit in one. A
  larger group is cut by a heuristic, so the number of files isn't always the least possible.
- A flipped bit or a truncated file is refused, and `pack` undoes `show`.
- After a kill, a power cut or a disk failure, the output is whole or missing.
