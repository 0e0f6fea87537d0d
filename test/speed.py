#!/usr/bin/env python3
"""Checks that a split takes time in proportion to its input.

It's compared with packing the same records into one file, so the machine's speed doesn't matter.
For a large pool, `where` and `--keep-together` are compared with a plain merge.
"""
import math
import random
import resource
import shutil

import tool


def time_command(*arguments):
    before = resource.getrusage(resource.RUSAGE_CHILDREN).ru_utime
    tool.run(*arguments)
    shutil.rmtree("out", ignore_errors=True)
    return resource.getrusage(resource.RUSAGE_CHILDREN).ru_utime - before


def cpu_seconds(*options):
    return time_command("pack", "listing", "-o", "out", *options)


def check_split(rng, tables, limit):
    """`tables` has the number of rows and columns of each pool, and then of the records.

    Each refers at random to the one before it.
    """
    declared, rows = [], []
    for number, (count, columns) in enumerate(tables):
        declared.append(f"t{number}" + f" t{number - 1}" * columns)
        rows = ["\t".join([str(row), *rng.choices(rows, k=columns)]) for row in range(count)]
    tool.write_listing("listing", declared, rows)

    whole = max(cpu_seconds(), 0.05)
    split = cpu_seconds("--max-entries", str(limit))
    assert split < 30 * whole, f"{tables}, limit {limit}: {split:.2f} s, and {whole:.2f} s unsplit"
    kept = cpu_seconds("--max-entries", str(limit), "--keep-together", "t0")
    assert kept < 30 * whole, f"{tables}, limit {limit}: {kept:.2f} s by t0, and {whole:.2f} s unsplit"


def test_wide_records():
    check_split(random.Random(1), [(4000, 0), (2000, 255)], limit=1000)


def test_a_small_pool_of_wide_entries():
    check_split(random.Random(4), [(4000, 0), (100, 255), (10_000, 1)], limit=1000)


def test_any_layout():
    rng = random.Random(2)
    for depth in [1, 2, 3] * 3:
        # A record needs up to `needs` entries of the first pool, and the listing has that many
        # fields for it. A file has room for a few records, and the pools for a few files.
        widths = [rng.randint(2, round(min(255, 2000 ** (1 / depth)))) for _ in range(depth)]
        needs = math.prod(widths)
        limit = needs * rng.randint(1, 8)
        sizes = [limit * rng.randint(2, 8) for _ in widths] + [min(500_000 // needs, 10_000)]
        check_split(rng, list(zip((min(size, 65536) for size in sizes), [0, *widths])), limit)


def test_a_million_entries():
    rng = random.Random(3)
    lines = (f"{n}\t{rng.randrange(200)}\t{rng.getrandbits(40)}" for n in range(1_000_000))
    files = tool.pack("districts", ["towns", "descriptions", "parcels towns descriptions"], lines)

    plain = max(time_command("merge", *files, "-o", "out"), 0.05)
    for pool in ["towns", "descriptions"]:
        for command in [["merge", "-o", "out", "--keep-together", pool], ["where", pool]]:
            taken = time_command(*command, *files)
            assert taken < 5 * plain, f"{command}: {taken:.2f} s, and {plain:.2f} s for a plain merge"


if __name__ == "__main__":
    test_wide_records()
    test_a_small_pool_of_wide_entries()
    test_any_layout()
    test_a_million_entries()
