import random
import ./cut { RecordTooLarge }
import ./model { fits }

test "every record is in one file, every file fits, and no split is needless" (seed: u32) {
  var rng = random.new(seed)
  shape = model.random_shape(edit rng)
  records = model.random_records(edit rng, shape, 30)
  limit = 1 + rng.below(8)
  files = split(model.registry_of(shape, records), limit) catch RecordTooLarge { record } {
    expect not fits(shape, [records[record]], limit)
    return
  }

  expect files.flatten().sorted() == List.filled_by(records.size, row => u32(row))
  expect (files.size == 1) == fits(shape, records, limit)
  for rows in files {
    expect rows.is_sorted() and (records.is_empty() or not rows.is_empty())
    expect fits(shape, rows.map(row => records[row]), limit)
  }
}

test "a pool that's exactly full isn't split" {
  registry = model.registry_of([[], [0]], model.values(["1,a", "2,b", "3,c", "4,a"]))
  expect split(registry, 3) == [[0, 1, 2, 3]]
  expect split(registry, 2) == [[0, 1, 3], [2]]
}
