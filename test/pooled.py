"""Writes and reads pooled files, to check the program against the rules of the spec.

This follows the description of the format, and shares none of the program's code.
"""
import functools
import gc
import struct
import zlib
from collections import Counter

import tool

# There are millions of tuples and no cycles, so looking for those would only take time.
gc.disable()

# Each table's name, and the pools that it refers to. A value is its text and then its references.
LAYOUT = [("towns", []), ("streets", [0]), ("owners", []), ("descriptions", []), ("parcels", [1, 2, 3])]


def varint(n):
    return bytes([n]) if n < 128 else bytes([n & 127 | 128]) + varint(n >> 7)


def needed(records):
    """Returns the sorted values of each pool that these records need, and then the records."""
    tables = [set() for _ in LAYOUT[:-1]] + [records]
    for number, (_, targets) in reversed(list(enumerate(LAYOUT))):
        for column, pool in enumerate(targets, 1):
            tables[pool].update(value[column] for value in tables[number])
    return [sorted(pool) for pool in tables[:-1]] + [records]


def write(path, records):
    tables = needed(records)
    out = b"POOL\x01" + bytes([len(LAYOUT) - 1])
    for (name, targets), rows in zip(LAYOUT, tables):
        out += bytes([len(name), *name.encode(), len(targets), *targets]) + varint(len(rows))
        for column, pool in enumerate(targets, 1):
            index = {value: i for i, value in enumerate(tables[pool])}
            out += struct.pack(f"<{len(rows)}H", *(index[row[column]] for row in rows))
        out += b"".join(varint(len(row[0])) for row in rows) + b"".join(row[0] for row in rows)
    with open(path, "wb") as file:
        file.write(out + struct.pack("<I", zlib.crc32(out)))


def read(path):
    """Returns the values of each pool, and then the records."""
    with open(path, "rb") as file:
        data = file.read()
    assert data[:5] == b"POOL\x01" and data[-4:] == struct.pack("<I", zlib.crc32(data[:-4]))
    at = 6

    def take(size):
        nonlocal at
        at += size
        return data[at - size : at]

    def take_varint():
        byte = take(1)[0]
        return byte if byte < 128 else byte & 127 | take_varint() << 7

    tables = []
    for name, targets in LAYOUT:
        assert take(take(1)[0]).decode() == name and list(take(take(1)[0])) == targets
        rows = take_varint()
        columns = [[tables[pool][i] for i in struct.unpack(f"<{rows}H", take(2 * rows))] for pool in targets]
        sizes = [take_varint() for _ in range(rows)]
        tables.append(list(zip([take(size) for size in sizes], *columns)))
    assert at == len(data) - 4
    return tables


# Parcels share these, which saves much time and memory.
@functools.cache
def entry(pattern, number, *references):
    return (pattern % number, *references)


def parcel(number, street, description):
    street_value = entry(b"Street %d", street % 500, entry(b"Town %d", street // 500))
    return (b"P-%d" % number, street_value, entry(b"owner %d", number % 7), entry(b"Plot %d", description))


def fields(value):
    return [value[0], *(field for part in value[1:] for field in fields(part))]


def check(parts, records):
    """Checks the rules of the spec, and returns how many entries each part's pools have."""
    outputs = [read(path) for path in parts]
    assert Counter(record for tables in outputs for record in tables[-1]) == Counter(records)
    assert all(tables == needed(tables[-1]) for tables in outputs)
    return [[len(pool) for pool in tables[:-1]] for tables in outputs]


def merge(name, districts, *options):
    """Merges a file for each district into the folder `name`, and returns what `check` does."""
    inputs = [f"{name}-{i}.pool" for i in range(len(districts))]
    for path, records in zip(inputs, districts):
        write(path, records)
    parts = tool.make(name, "merge", *inputs, *options)
    return check(parts, [record for records in districts for record in records])


def pack(name, records):
    """Does the same for a listing."""
    tables = [" ".join([table, *(LAYOUT[pool][0] for pool in targets)]) for table, targets in LAYOUT]
    lines = (b"\t".join(fields(record)).decode() for record in records)
    return check(tool.pack(name, tables, lines), records)
