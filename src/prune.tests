import random
import ./model

test "an entry that only an unused entry refers to is dropped too" {
  records = model.values(["p1,Oak,York,state"])
  full = model.registry_of(model.parcels, records, deleted: model.values(["p2,Elm,Bath,state"]))
  pruned = self_contained(full.pools, full.records)
  expect pruned.pools.map(pool => pool.size()) == [1, 1, 1]
  expect model.records_of(pruned) == records
}

test "pruning matches the model" (seed: u32) {
  var rng = random.new(seed)
  shape = model.random_shape(edit rng)
  records = model.random_records(edit rng, shape, 10)
  full = model.registry_of(shape, records, deleted: model.random_records(edit rng, shape, 10))
  expect self_contained(full.pools, full.records) == model.registry_of(shape, records)
}

test "indexes are renumbered across many words of the bit set" {
  all: List<model.Value> = List.filled_by(400, i => ["p{i}", i.zero_pad(3)])
  records = all[..70] + [all[127], all[128], all[399]]
  full = model.registry_of([[], [0]], records, deleted: all)
  expect self_contained(full.pools, full.records) == model.registry_of([[], [0]], records)
}
