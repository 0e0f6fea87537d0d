#!/usr/bin/env python3
"""Merges files with full-size pools through the built program, $PROGRAM, in an empty folder.

The files are written and read here, from the description of the format, with none of its code.
"""
import filecmp
import glob
import os
import random
import struct
import subprocess
import zlib
from collections import Counter

LIMIT = 65536

# Each table's name, and the pools that it refers to. A value is its text and then its references.
LAYOUT = [("towns", []), ("streets", [0]), ("owners", []), ("descriptions", []), ("parcels", [1, 2, 3])]


def varint(n):
    return bytes([n]) if n < 128 else bytes([n & 127 | 128]) + varint(n >> 7)


def needed(records):
    """Returns the sorted values of each pool that these records need, and then the records."""
    tables = [set() for _ in LAYOUT[:-1]] + [records]
    for number, (_, targets) in reversed(list(enumerate(LAYOUT))):
        for column, pool in enumerate(targets, 1):
            tables[pool].update(value[column] for value in tables[number])
    return [sorted(pool) for pool in tables[:-1]] + [records]


def write(path, records):
    tables = needed(records)
    out = b"POOL\x01" + bytes([len(LAYOUT) - 1])
    for (name, targets), rows in zip(LAYOUT, tables):
        out += bytes([len(name), *name.encode(), len(targets), *targets]) + varint(len(rows))
        for column, pool in enumerate(targets, 1):
            index = {value: i for i, value in enumerate(tables[pool])}
            out += struct.pack(f"<{len(rows)}H", *(index[row[column]] for row in rows))
        out += b"".join(varint(len(row[0])) for row in rows) + b"".join(row[0] for row in rows)
    with open(path, "wb") as file:
        file.write(out + struct.pack("<I", zlib.crc32(out)))


def read(path):
    """Returns the values of each pool, and then the records."""
    with open(path, "rb") as file:
        data = file.read()
    assert data[:5] == b"POOL\x01" and data[-4:] == struct.pack("<I", zlib.crc32(data[:-4]))
    at = 6

    def take(size):
        nonlocal at
        at += size
        return data[at - size : at]

    def take_varint():
        byte = take(1)[0]
        return byte if byte < 128 else byte & 127 | take_varint() << 7

    tables = []
    for name, targets in LAYOUT:
        assert take(take(1)[0]).decode() == name and list(take(take(1)[0])) == targets
        rows = take_varint()
        columns = [[tables[pool][i] for i in struct.unpack(f"<{rows}H", take(2 * rows))] for pool in targets]
        sizes = [take_varint() for _ in range(rows)]
        tables.append(list(zip([take(size) for size in sizes], *columns)))
    assert at == len(data) - 4
    return tables


def merge(name, districts, *options):
    """Checks the rules of the spec, and returns how many entries each output's pools have."""
    inputs = [f"{name}-{i}.pool" for i in range(len(districts))]
    for path, records in zip(inputs, districts):
        write(path, records)
    return run(name, ["merge", *inputs, *options], [record for records in districts for record in records])


def fields(value):
    return [value[0], *(field for part in value[1:] for field in fields(part))]


def pack(name, records):
    """Does the same for a listing."""
    with open(f"{name}.txt", "wb") as file:
        for number, (table, targets) in enumerate(LAYOUT, 1):
            kind = "pool" if number < len(LAYOUT) else "records"
            file.write(" ".join([kind, table, *(LAYOUT[pool][0] for pool in targets)]).encode() + b"\n")
        file.writelines(b"\t".join(fields(record)) + b"\n" for record in records)
    return run(name, ["pack", f"{name}.txt"], records)


def run(name, arguments, records):
    subprocess.run([os.environ["PROGRAM"], *arguments, "-o", name], check=True)
    outputs = [read(path) for path in sorted(glob.glob(f"{name}/*"))]
    assert Counter(record for tables in outputs for record in tables[-1]) == Counter(records)
    assert all(tables == needed(tables[-1]) for tables in outputs)
    return [[len(pool) for pool in tables[:-1]] for tables in outputs]


def parcel(number, street, description):
    street_value = (b"Street %d" % (street % 500), (b"Town %d" % (street // 500),))
    return (b"P-%d" % number, street_value, (b"owner %d" % (number % 7),), (b"Plot %d" % description,))


def test_the_limit():
    first = [parcel(n, 0, n) for n in range(LIMIT)]
    assert merge("full", [first, first[-9:]]) == [[1, 1, 7, LIMIT]]
    assert pack("packed-full", first + first[-9:]) == [[1, 1, 7, LIMIT]]

    # With one description more, one owner's parcels go in a second file.
    split = [[1, 1, 6, LIMIT + 1 - 9362], [1, 1, 1, 9362]]
    assert merge("over", [first, [parcel(0, 0, LIMIT)]]) == split
    assert pack("packed-over", first + [parcel(0, 0, LIMIT)]) == split


def test_notes():
    # The listing is split, and long enough for the audit to read it on several threads.
    pack("plain", [parcel(n, n, n) for n in range(LIMIT + 1)])
    with open("plain.txt", "rb") as plain, open("noted.txt", "wb") as noted:
        noted.writelines(b"#\xff\\\n" + line + b"\r\n" for line in plain)
    subprocess.run([os.environ["PROGRAM"], "pack", "noted.txt", "-o", "noted"], check=True)
    subprocess.run(["diff", "-r", "plain", "noted"], check=True)


def test_shuffled_regions():
    # Six regions of 30,000 descriptions and 20,000 streets each are scattered over eight inputs. A
    # few records link them, and one description is used everywhere. Dividing the records in the
    # order they come would take six files, and store the average description more than twice.
    rng = random.Random(1)
    records = []
    for n in range(450_000):
        region = n % 6
        street = region * 20_000 + rng.randrange(20_000)
        description = region * 30_000 + rng.randrange(30_000)
        if n % 1001 == 0:
            description = rng.randrange(180_000)
        records.append(parcel(n, street, 0 if n % 19 == 0 else description))
    rng.shuffle(records)

    sizes = merge("regions", [records[i::8] for i in range(8)])
    stored = sum(pools[3] for pools in sizes)
    distinct = len({record[3] for record in records})
    assert len(sizes) == 3 and stored < 1.05 * distinct, (sizes, distinct)


def test_districts():
    # Only the descriptions overflow. Each district is a town of 500 streets, and the owners link
    # them all. No street has to be stored twice.
    rng = random.Random(2)
    descriptions = rng.sample(range(180_000), 180_000)
    records = [parcel(n, n % 6 * 500 + rng.randrange(500), descriptions[n]) for n in range(180_000)]
    sizes = merge("districts", [records[i::6] for i in range(6)])
    assert len(sizes) == 3 and sum(pools[1] for pools in sizes) == 3000, sizes

    # With more towns than owners, sharing a town counts for more, so each district stays whole.
    records = [parcel(n, n % 12 * 500 + rng.randrange(500), descriptions[n]) for n in range(180_000)]
    sizes = merge("towns", [records[i::12] for i in range(12)])
    assert sizes == [[4, 2000, 7, 60_000]] * 3, sizes

    # Now a tenth of the parcels are just houses, which links every street too. Those parcels stay
    # together, so their file has every street. The others should need each street about once more.
    records = [parcel(n, n % 3000, 0 if rng.random() < 0.1 else descriptions[n]) for n in range(180_000)]
    sizes = merge("houses", [records[i::6] for i in range(6)])
    assert len(sizes) == 3 and sum(pools[1] for pools in sizes) < 2 * 3000, sizes


def check_index(name, pool, entry_of):
    """Compares `where` with the parts themselves, and returns each entry's parts, numbered from 1."""
    paths = sorted(glob.glob(f"{name}/*"))
    counts = Counter((entry_of(record), i) for i, path in enumerate(paths) for record in read(path)[-1])
    lines, parts = [], {}
    for (entry, i), count in sorted(counts.items()):
        lines.append(b"\t".join([*fields(entry), b"%d" % count, paths[i].encode()]) + b"\n")
        parts.setdefault(entry, []).append(i + 1)
    assert subprocess.check_output([os.environ["PROGRAM"], "where", pool, *paths]) == b"".join(lines)
    return list(parts.values())


def test_keeping_together():
    # Each parcel has its own description. The first two towns exactly fill a part, the fourth is one
    # too large for a part, and the last would fit in the room that it leaves.
    towns = [town for town, size in enumerate([LIMIT - 9, 9, 1, LIMIT + 1, 5]) for _ in range(size)]
    random.Random(3).shuffle(towns)
    records = [parcel(n, town * 500 + n % 500, n) for n, town in enumerate(towns)]
    districts = [records[i::3] for i in range(3)]
    merge("atlas", districts, "--keep-together", "towns")
    assert check_index("atlas", "towns", lambda record: record[1][1]) == [[1], [1], [2], [3, 4], [5]]

    # That town's parts are those that it would get alone.
    merge("alone", [[record for record in each if record[1][1] == (b"Town 3",)] for each in districts])
    assert filecmp.cmp("alone/part-0001.pool", "atlas/part-0003.pool", shallow=False)
    assert filecmp.cmp("alone/part-0002.pool", "atlas/part-0004.pool", shallow=False)

    # The pool that's kept together has more entries than two bytes can number.
    merge("plots", districts, "--keep-together", "descriptions")
    assert check_index("plots", "descriptions", lambda record: record[3]) == [
        [n // LIMIT + 1] for n in range(len(records))
    ]


if __name__ == "__main__":
    test_the_limit()
    test_notes()
    test_shuffled_regions()
    test_districts()
    test_keeping_together()
