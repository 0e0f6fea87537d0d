#!/usr/bin/env python3
"""Checks how far a plain split by the built program, $PROGRAM, scatters the towns of a large input."""
import glob
import os
import random
import subprocess


def run(*arguments):
    return subprocess.check_output([os.environ["PROGRAM"], *arguments])


def pack(name, owners, parcels):
    """`owners` declares that pool, and `parcels` has each record's line."""
    with open("listing", "w") as file:
        file.write(f"pool towns\npool streets towns\npool {owners}\npool descriptions\n")
        file.write("records parcels streets owners descriptions\n")
        file.writelines(parcels)
    run("pack", "listing", "-o", name)
    return sorted(glob.glob(f"{name}/*"))


def parts_per_town(parts):
    towns = [line.split(b"\t")[0] for line in run("where", "towns", *parts).splitlines()]
    return len(towns) / len(set(towns))


def test_office_addresses():
    # A million descriptions need 16 parts. The streets fit in one at first, and then they don't.
    for count in [48_000, 100_000]:
        rng = random.Random(count)
        streets = [f"Street {n // 200}\tTown {n % 200}" for n in range(count)]
        owners = [f"Category {n}\t{rng.choice(streets)}" for n in range(20)]
        parcels = (f"{n}\t{rng.choice(streets)}\t{rng.choice(owners)}\t{n}\n" for n in range(1_000_000))
        parts = pack(f"offices-{count}", "owners streets", parcels)
        assert (len(parts), parts_per_town(parts)) == (16, 1), (count, len(parts), parts_per_town(parts))


def test_stock_descriptions():
    # Each district has its own streets and descriptions, but a tenth of all parcels use 100 others.
    rng = random.Random(1)

    def parcel(district, n):
        street = rng.randrange(50_000)
        description = rng.randrange(100) if n % 10 == 0 else f"{rng.randrange(60_000)} of {district}"
        return f"{n}\tStreet {street // 100}\tTown {street % 100} of {district}\tprivate\t{description}\n"

    districts = [pack(f"district-{d}", "owners", (parcel(d, n) for n in range(500_000))) for d in range(8)]
    run("merge", *(file for [file] in districts), "-o", "merged")
    parts = sorted(glob.glob("merged/*"))
    assert len(parts) == 8 and parts_per_town(parts) <= 2, (len(parts), parts_per_town(parts))


if __name__ == "__main__":
    test_office_addresses()
    test_stock_descriptions()
