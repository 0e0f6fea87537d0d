#!/usr/bin/env python3
"""Merges and packs files with full-size pools, and checks the parts with pooled.py's reader."""
import filecmp
import random
import subprocess
from collections import Counter

import tool
from pooled import fields, merge, pack, parcel, read

LIMIT = 65536


def test_the_limit():
    first = [parcel(n, 0, n) for n in range(LIMIT)]
    assert merge("full", [first, first[-9:]]) == [[1, 1, 7, LIMIT]]
    assert pack("packed-full", first + first[-9:]) == [[1, 1, 7, LIMIT]]

    # With one description more, one owner's parcels go in a second file.
    split = [[1, 1, 6, LIMIT + 1 - 9362], [1, 1, 1, 9362]]
    assert merge("over", [first, [parcel(0, 0, LIMIT)]]) == split
    assert pack("packed-over", first + [parcel(0, 0, LIMIT)]) == split


def test_notes():
    # The listing is split, and long enough for the audit to read it on several threads.
    pack("plain", [parcel(n, n, n) for n in range(LIMIT + 1)])
    with open("plain.txt", "rb") as plain, open("noted.txt", "wb") as noted:
        noted.writelines(b"#\xff\\\n" + line + b"\r\n" for line in plain)
    tool.make("noted", "pack", "noted.txt")
    subprocess.run(["diff", "-r", "plain", "noted"], check=True)


def check_index(name, pool, entry_of):
    """Compares `where` with the parts themselves, and returns each entry's parts, numbered from 1."""
    paths = tool.parts_in(name)
    counts = Counter((entry_of(record), i) for i, path in enumerate(paths) for record in read(path)[-1])
    lines, parts = [], {}
    for (entry, i), count in sorted(counts.items()):
        lines.append(b"\t".join([*fields(entry), b"%d" % count, paths[i].encode()]) + b"\n")
        parts.setdefault(entry, []).append(i + 1)
    assert tool.run("where", pool, *paths) == b"".join(lines)
    return list(parts.values())


def test_keeping_together():
    # Each parcel has its own description. The first two towns exactly fill a part, the fourth is one
    # too large for a part, and the last would fit in the room that it leaves.
    towns = [town for town, size in enumerate([LIMIT - 9, 9, 1, LIMIT + 1, 5]) for _ in range(size)]
    random.Random(3).shuffle(towns)
    records = [parcel(n, town * 500 + n % 500, n) for n, town in enumerate(towns)]
    districts = [records[i::3] for i in range(3)]
    merge("atlas", districts, "--keep-together", "towns")
    assert check_index("atlas", "towns", lambda record: record[1][1]) == [[1], [1], [2], [3, 4], [5]]

    # That town's parts are those that it would get alone.
    merge("alone", [[record for record in each if record[1][1] == (b"Town 3",)] for each in districts])
    assert filecmp.cmp("alone/part-0001.pool", "atlas/part-0003.pool", shallow=False)
    assert filecmp.cmp("alone/part-0002.pool", "atlas/part-0004.pool", shallow=False)

    # The pool that's kept together has more entries than two bytes can number.
    merge("plots", districts, "--keep-together", "descriptions")
    assert check_index("plots", "descriptions", lambda record: record[3]) == [
        [n // LIMIT + 1] for n in range(len(records))
    ]


if __name__ == "__main__":
    test_the_limit()
    test_notes()
    test_keeping_together()
