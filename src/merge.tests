import random
import ./model { district }

test "entries are equal if what they refer to is, whatever their indexes" {
  // Elm Street is entry 0 in town 0 of both files, but they're different towns. Oak Street in York
  // is in both, with different indexes.
  north = district(["p1,Elm,Bath,state", "p2,Oak,York,state"])
  south = district(["p3,Elm,York,church", "p4,Oak,York,state"])
  merged = merge([north, south])
  expect model.values_of(merged, merged.pools[1])
    == model.values(["Elm,Bath", "Elm,York", "Oak,York"])
  expect merged.records.columns.map(column => column.indexes) == [[0, 2, 1, 2], [1, 1, 0, 1]]
}

test "equal records are all kept" {
  north = district(["p1,Elm,Bath,state"])
  expect merge([north, north]) == district(["p1,Elm,Bath,state", "p1,Elm,Bath,state"])
}

test "merging matches the model" (seed: u32) {
  var rng = random.new(seed), inputs = List<Registry>(), all = List<model.Value>()
  shape = model.random_shape(edit rng)
  for _ in 0..=rng.below(9) {
    records = model.random_records(edit rng, shape, 6)
    deleted = model.random_records(edit rng, shape, 3)
    inputs.push(model.registry_of(shape, records, deleted))
    all.extend(records)
  }

  expect merge(inputs) == model.registry_of(shape, all)
}

test "inputs that take several rounds keep their order" {
  count = each(batch_size, batch_size + 1, batch_size * batch_size + 1)
  records = List.filled_by(count, i => model.values(["p{i},{i % 7},{i % 5},{i % 3}"])[0])
  inputs = records.map(record => model.registry_of(model.parcels, [record]))
  expect merge(inputs) == model.registry_of(model.parcels, records)
}
