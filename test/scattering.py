#!/usr/bin/env python3
"""Checks how far a plain split of a large input scatters its towns, streets and descriptions."""
import random
from concurrent.futures import ProcessPoolExecutor

import tool
from pooled import merge, parcel


def test_shuffled_regions():
    # Six regions of 30,000 descriptions and 20,000 streets each are scattered over eight inputs. A
    # few records link them, and one description is used everywhere. Dividing the records in the
    # order they come would take six files, and store the average description more than twice.
    rng = random.Random(1)
    records = []
    for n in range(450_000):
        region = n % 6
        street = region * 20_000 + rng.randrange(20_000)
        description = region * 30_000 + rng.randrange(30_000)
        if n % 1001 == 0:
            description = rng.randrange(180_000)
        records.append(parcel(n, street, 0 if n % 19 == 0 else description))
    rng.shuffle(records)

    sizes = merge("regions", [records[i::8] for i in range(8)])
    stored = sum(pools[3] for pools in sizes)
    distinct = len({record[3] for record in records})
    assert len(sizes) == 3 and stored < 1.05 * distinct, (sizes, distinct)


def test_districts():
    # Only the descriptions overflow. Each district is a town of 500 streets, and the owners link
    # them all. No street has to be stored twice.
    rng = random.Random(2)
    descriptions = rng.sample(range(180_000), 180_000)
    records = [parcel(n, n % 6 * 500 + rng.randrange(500), descriptions[n]) for n in range(180_000)]
    sizes = merge("districts", [records[i::6] for i in range(6)])
    assert len(sizes) == 3 and sum(pools[1] for pools in sizes) == 3000, sizes

    # With more towns than owners, sharing a town counts for more, so each district stays whole.
    records = [parcel(n, n % 12 * 500 + rng.randrange(500), descriptions[n]) for n in range(180_000)]
    sizes = merge("towns", [records[i::12] for i in range(12)])
    assert sizes == [[4, 2000, 7, 60_000]] * 3, sizes

    # Now a tenth of the parcels are just houses, which links every street too. Those parcels stay
    # together, so their file has every street. The others should need each street about once more.
    records = [parcel(n, n % 3000, 0 if rng.random() < 0.1 else descriptions[n]) for n in range(180_000)]
    sizes = merge("houses", [records[i::6] for i in range(6)])
    assert len(sizes) == 3 and sum(pools[1] for pools in sizes) < 2 * 3000, sizes


def pack(name, owners, parcels):
    """`owners` declares that pool, and `parcels` has each record's line."""
    tables = ["towns", "streets towns", owners, "descriptions", "parcels streets owners descriptions"]
    return tool.pack(name, tables, parcels)


def parts_per_town(parts):
    towns = [line.split(b"\t")[0] for line in tool.run("where", "towns", *parts).splitlines()]
    return len(towns) / len(set(towns))


def test_office_addresses():
    # A million descriptions need 16 parts. The streets fit in one at first, and then they don't.
    for count in [48_000, 100_000]:
        rng = random.Random(count)
        streets = [f"Street {n // 200}\tTown {n % 200}" for n in range(count)]
        owners = [f"Category {n}\t{rng.choice(streets)}" for n in range(20)]
        parcels = (f"{n}\t{rng.choice(streets)}\t{rng.choice(owners)}\t{n}" for n in range(1_000_000))
        parts = pack(f"offices-{count}", "owners streets", parcels)
        assert (len(parts), parts_per_town(parts)) == (16, 1), (count, len(parts), parts_per_town(parts))


def test_stock_descriptions():
    # Each district has its own streets and descriptions, but a tenth of all parcels use 100 others.
    rng = random.Random(1)

    def line(district, n):
        street = rng.randrange(50_000)
        description = rng.randrange(100) if n % 10 == 0 else f"{rng.randrange(60_000)} of {district}"
        return f"{n}\tStreet {street // 100}\tTown {street % 100} of {district}\tprivate\t{description}"

    districts = [pack(f"district-{d}", "owners", (line(d, n) for n in range(500_000))) for d in range(8)]
    parts = tool.make("merged", "merge", *(file for [file] in districts))
    assert len(parts) == 8 and parts_per_town(parts) <= 2, (len(parts), parts_per_town(parts))


if __name__ == "__main__":
    # One after another, these would take most of a minute. No two of them use the same file.
    tests = [test_shuffled_regions, test_districts, test_office_addresses, test_stock_descriptions]
    with ProcessPoolExecutor(len(tests)) as workers:
        for started in [workers.submit(test) for test in tests]:
            started.result()
