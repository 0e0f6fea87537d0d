import random
import ./model

// Towns, streets in towns, owners who live on streets, and parcels with an owner and a street.
const owner_first: model.Shape = [[], [0], [1], [2, 1]]

test "the first way counts, even if a later one is shorter" {
  layout = model.registry_of(owner_first, [])
  expect find(layout, "t0") == Route { pool: 0, columns: [0, 0, 0] }
  expect find(layout, "t1") == Route { pool: 1, columns: [0, 0] }
}

test "there's no route to the records, or to a pool that they don't lead to" {
  expect find(model.registry_of([[], [0], [0]], []), each("t1", "t2", "t9", "T0", "")) is none
}

test "a layout with very many ways through it is searched at once" {
  // There are 2^253 ways to t1, and none leads on to t0.
  shape: model.Shape = [[], []] + List.filled_by(253, pool => List.filled(2, Size(pool + 1)))
  expect find(model.registry_of(shape + [[254, 0]], []), "t0") == Route { pool: 0, columns: [1] }
}

test "a record belongs to the first entry of the pool among its fields" (seed: u32) {
  var rng = random.new(seed)
  shape = model.random_shape(edit rng)
  records = model.random_records(edit rng, shape, 20)
  registry = model.registry_of(shape, records)
  for number, pool in registry.pools {
    found = find(registry, pool.name)
    expect (found is not none) == model.leads_to(shape, number)
    route = found else continue
    expect route.entries(registry).map(entry => model.value_of(registry, pool, entry))
      == records.map(record => model.entry_of(shape, number, record))
  }
}

test "an entry's members are its records, in order" (drawn: List<u8>) {
  entry_of = drawn.map(entry => u32(entry % 5))
  members = Members.new(entry_of, 6)
  rows = List.filled_by(entry_of.size, row => u32(row))
  expect members.entry_count() == 6
  for entry in 0..6 {
    expect members.of(entry) == rows.filter(row => entry_of[row] == entry)
  }
}
