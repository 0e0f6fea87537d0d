#!/usr/bin/env python3
"""Checks that a split by the built program, $PROGRAM, takes time in proportion to its input.

It's compared with packing the same records into one file, so the machine's speed doesn't matter.
"""
import math
import os
import random
import resource
import shutil
import subprocess


def cpu_seconds(*options):
    before = resource.getrusage(resource.RUSAGE_CHILDREN).ru_utime
    subprocess.run([os.environ["PROGRAM"], "pack", "listing", "-o", "out", *options], check=True)
    shutil.rmtree("out")
    return resource.getrusage(resource.RUSAGE_CHILDREN).ru_utime - before


def check_split(rng, tables, limit):
    """`tables` has the number of rows and columns of each pool, and then of the records.

    Each refers at random to the one before it.
    """
    heading, rows = "", []
    for number, (count, columns) in enumerate(tables):
        kind = "records" if number == len(tables) - 1 else "pool"
        heading += f"{kind} t{number}{f' t{number - 1}' * columns}\n"
        rows = ["\t".join([str(row), *rng.choices(rows, k=columns)]) for row in range(count)]
    with open("listing", "w") as file:
        file.write(heading + "\n".join(rows) + "\n")

    whole = max(cpu_seconds(), 0.05)
    split = cpu_seconds("--max-entries", str(limit))
    assert split < 30 * whole, f"{tables}, limit {limit}: {split:.2f} s, and {whole:.2f} s unsplit"


def test_wide_records():
    check_split(random.Random(1), [(4000, 0), (2000, 255)], limit=1000)


def test_any_layout():
    rng = random.Random(2)
    for depth in [1, 2, 3] * 3:
        # A record needs up to `needs` entries of the first pool, and the listing has that many
        # fields for it. A file has room for a few records, and the pools for a few files.
        widths = [rng.randint(2, round(min(255, 2000 ** (1 / depth)))) for _ in range(depth)]
        needs = math.prod(widths)
        limit = needs * rng.randint(1, 8)
        sizes = [limit * rng.randint(2, 8) for _ in widths] + [min(500_000 // needs, 10_000)]
        check_split(rng, list(zip((min(size, 65536) for size in sizes), [0, *widths])), limit)


if __name__ == "__main__":
    test_wide_records()
    test_any_layout()
