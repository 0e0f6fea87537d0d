# Reviews

## 2027-01-09, at c456bbf

**One bug found, in how a split groups records.** No record is lost or changed by it.

### Bug: if owner categories refer to streets, a split keeps the categories whole and scatters the streets
Here each category has an office address. Pack this with `--max-entries 4` (→ is a tab), and run
`where streets` on the parts:

    pool streets
    pool owners streets
    pool descriptions
    records parcels streets owners descriptions
    1→Ash→church→Hall→a
    2→Ash→state→Hall→b
    3→Elm→church→Hall→c
    4→Elm→state→Hall→d
    5→Oak→church→Hall→e
    6→Oak→state→Hall→f

- **The right answer** has each street's parcels in one part, as in 1 to 4 and then 5 and 6. Only the
  descriptions overflow, and the owners are the smallest pool. NOTES.md says that "links through the
  smallest pool give way first, so a street is kept whole before an owner category". Without the
  addresses, the program gives just that.
- **The program** gives 1, 3, 5 and then 2, 4, 6, and exits with 0. Both categories are whole, and Ash,
  Elm and Oak are each in both parts.
- **At full size, with no options:** a million parcels with descriptions that all differ, in 200 towns
  of 240 streets. Each has one of 20 categories at random, and each category has an address on a random
  street. That gave 20 parts, one for each category, with every town in all 20 and the average street
  in 13. Without the addresses there were 16 parts, with each town and street in one.
- One could say that the parcels of a category also share its office's street, and so are linked
  through the larger pool. But NOTES.md makes no such exception, and the example's streets can all be
  kept whole in the same two parts. `--keep-together streets` does keep them whole.

### For the owner to decide
README.md or NOTES.md allows each of these. All were tried, and each exits with 0 and says nothing.
The four in the review below are still open.

1. **A merge can give many more files than it was given.** Eight districts had one file each, of
   500,000 parcels on 50,000 streets, with 60,000 descriptions of their own. They shared only 100 stock
   descriptions, which a tenth of the parcels had. `merge` gave 14 parts that were 12% larger in all,
   with the average town in 10 of them. `--keep-together towns` gave 8. Should a plain merge never give
   more parts than it has inputs?
2. **A note that ends with a lone carriage return takes the next record with it,** since that's no
   ending. Should `pack` refuse a note that has a carriage return inside it?

### What was tried
The review below compared random inputs with a model, so this one looked elsewhere.
- Grouping where a small pool refers to a larger one, and 16 sets of districts that share more or less.
- Six million records in 12 patterns, such as chains, stars, grids, skewed use and empty texts. `pack`
  took at most 21 s, and `merge` 8 s. Also 60,000 input files, and a split of 255 pools in a chain.
- 152 runs with an error injected into a write, sync, close, rename, mkdir or unlink. The output was
  always whole or missing, it was whole after every exit with 0, and a missing one could be made again.
- Low limits on file size and open files, odd umasks, and one, three and four cores.
- An input that's replaced or rewritten while it's read, 600 times. It was read whole or refused.
- Twenty named pipes with one writer, a non-blocking output pipe, and `..` after a link.
- A file, a link or a folder of the user's own named .partial-tree-of-FOLDER. Each was left alone.
- Every Unicode space in a heading, 961 forms of `\xHH`, two files joined by `cat`, and odd options.

### Noticed, and not counted as bugs
- A listing with a byte order mark, which some editors add, is refused at line 1 for a bad heading,
  even if that line is a note. The message doesn't mention the mark, which an editor doesn't show.
- If the last sync fails, the exit code is 3 although the folder is there and whole.
- A save that ran out of open files left .partial-tree-of-FOLDER behind, as a killed run does.
- `-o missing/../out` is rightly refused, but as "access is denied", with a line about package.stet.

## 2027-01-09, at 8dfb356

**No bug found.**

### For the owner to decide
README.md or NOTES.md names each of these. All were tried, and each exits with 0 and says nothing.

1. **A record that begins with `#` is lost.** Under `pool towns` and `records parcels towns`, the
   lines `#12→York` and `13→Bath` (→ is a tab) pack to one record. The same happens to what `show`
   printed before notes were allowed, at b92d5fa. Should `pack` warn of a note that has just the
   fields of a record?
2. **A listing that's cut between two lines is packed as if whole, and that isn't rare.** `show` of
   two million records into a file was stopped by SIGTERM 60 times. In 11 the file ended on a line
   feed, and `pack` took it. Should `show` end a listing with a line that `pack` can check?
3. **A file that's named twice has its records doubled.** A wildcard makes that easy:
   `merge */*.pool -o new` takes in last time's output along with the districts. Should `merge` at
   least warn of the same file twice?
4. **When two pools overflow, a plain split scatters towns.** A million parcels, in 200 towns of 500
   streets, with descriptions drawn at random from 200,000, gave 5 parts with every town in all 5.
   `--keep-together towns` gave 14 parts, with each town in one. No record is harmed.

### What was tried
- About 78,000 random layouts and inputs, 23,000 of them split, against a separate model: `merge` of
  up to 35 files, `pack` with notes and CR LF, `show`, `where`, `--keep-together`, the grouping rules
  and odd bytes. There was no difference.
- 15,000 garbled listings, and 8,000 garbled pooled files with a right checksum. None panicked.
- The edges: 255 and 256 pools or references, a 4.4 GB file, and 500,000 parts.
- Four million records in five patterns. `merge` and `where` took under 3 s, and `pack` under 10 s.
  `pack` was no slower than before notes.
- Outputs through links, with odd or long names, or made by someone else during the save. Four runs
  into one folder at once. Runs that were killed or paused while saving, and then run again. Slow
  pipes in and out, `show` piped into `pack`, and closed standard streams.

### Noticed, and not counted as bugs
- With a tiny `--max-entries`, a split can grow faster than its input. With six pools, and 200,000
  unlinked groups of up to 20 records, `pack` took 10 s by default, 19 s at 256 and 60 s at 32, which
  makes 74,000 parts. A quarter of that input took 6 s at 32.
- If `-o` or `--keep-together` is given twice, there's no complaint.
