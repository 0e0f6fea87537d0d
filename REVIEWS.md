# Reviews

## 2027-01-09, at 8dfb356

**No bug found.**

### For the owner to decide
README.md or NOTES.md names each of these. All were tried, and each exits with 0 and says nothing.

1. **A record that begins with `#` is lost.** Under `pool towns` and `records parcels towns`, the
   lines `#12→York` and `13→Bath` (→ is a tab) pack to one record. The same happens to what `show`
   printed before notes were allowed, at b92d5fa. Should `pack` warn of a note that has just the
   fields of a record?
2. **A listing that's cut between two lines is packed as if whole, and that isn't rare.** `show` of
   two million records into a file was stopped by SIGTERM 60 times. In 11 the file ended on a line
   feed, and `pack` took it. Should `show` end a listing with a line that `pack` can check?
3. **A file that's named twice has its records doubled.** A wildcard makes that easy:
   `merge */*.pool -o new` takes in last time's output along with the districts. Should `merge` at
   least warn of the same file twice?
4. **When two pools overflow, a plain split scatters towns.** A million parcels, in 200 towns of 500
   streets, with descriptions drawn at random from 200,000, gave 5 parts with every town in all 5.
   `--keep-together towns` gave 14 parts, with each town in one. No record is harmed.

### What was tried
- About 78,000 random layouts and inputs, 23,000 of them split, against a separate model: `merge` of
  up to 35 files, `pack` with notes and CR LF, `show`, `where`, `--keep-together`, the grouping rules
  and odd bytes. There was no difference.
- 15,000 garbled listings, and 8,000 garbled pooled files with a right checksum. None panicked.
- The edges: 255 and 256 pools or references, a 4.4 GB file, and 500,000 parts.
- Four million records in five patterns. `merge` and `where` took under 3 s, and `pack` under 10 s.
  `pack` was no slower than before notes.
- Outputs through links, with odd or long names, or made by someone else during the save. Four runs
  into one folder at once. Runs that were killed or paused while saving, and then run again. Slow
  pipes in and out, `show` piped into `pack`, and closed standard streams.

### Noticed, and not counted as bugs
- With a tiny `--max-entries`, a split can grow faster than its input. With six pools, and 200,000
  unlinked groups of up to 20 records, `pack` took 10 s by default, 19 s at 256 and 60 s at 32, which
  makes 74,000 parts. A quarter of that input took 6 s at 32.
- If `-o` or `--keep-together` is given twice, there's no complaint.
