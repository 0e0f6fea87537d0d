import random
import ./model { fits }

// Returns the rows of each file's records, once it has seen that `split` puts just those there.
fn rows_of_files(registry: Registry, limit: Int) -> List<List<u32>> {
  files = split(registry, limit)
  records = model.records_of(registry)
  rows: List<List<u32>> = if files.size == 1 {
    [List.filled_by(records.size, row => u32(row))]
  } else {
    assign(registry, limit)
  }

  expect files.map(file => model.records_of(file))
    == rows.map(each => each.map(row => records[row]))
  rows
}

test "every record is in one file, every file fits, and no split is needless" (seed: u32) {
  var rng = random.new(seed)
  shape = model.random_shape(edit rng)
  records = model.random_records(edit rng, shape, 30)
  limit = 1 + rng.below(8)
  files = rows_of_files(model.registry_of(shape, records), limit) catch RecordTooLarge { record } {
    expect not fits(shape, [records[record]], limit)
    return
  }

  expect files.flatten().sorted() == List.filled_by(records.size, row => u32(row))
  expect (files.size == 1) == fits(shape, records, limit)
  for rows in files {
    expect rows.is_sorted() and (records.is_empty() or not rows.is_empty())
    expect fits(shape, rows.map(row => records[row]), limit)
  }
}

test "a pool that's exactly full isn't split" {
  registry = model.registry_of([[], [0]], model.values(["1,a", "2,b", "3,c", "4,a"]))
  expect rows_of_files(registry, 3) == [[0, 1, 2, 3]]
  expect rows_of_files(registry, 2) == [[0, 1, 3], [2]]
}

test "records on one street stay together when it's another pool that overflows" {
  records = model.values(["1,Elm,Bath,a", "2,Oak,York,b", "3,Elm,Bath,c", "4,Oak,York,d"])
  expect rows_of_files(model.registry_of(model.parcels, records), 2) == [[0, 2], [1, 3]]
}

// Returns the rows of each group of records that are linked by way of these pools alone.
fn linked_groups(shape: model.Shape, records: [model.Value], pools: [Int]) -> List<List<u32>> {
  links = records.map(record => Set.of(model.links(shape, shape.size - 1, record, pools)))
  var groups = List<List<u32>>()
  for row in 0..records.size {
    if groups.any(group => group.has(u32(row))) { continue }
    var group: List<u32> = [u32(row)], at = 0
    while at < group.size {
      for other in 0..records.size {
        if links[group[at]].has_any(links[other]) { group.push_unique(u32(other)) }
      }

      at += 1
    }

    groups.push(group)
  }

  groups
}

test "records that are linked by shared entries stay together if they fit" (seed: u32) {
  var rng = random.new(seed)
  shape = model.random_shape(edit rng)

  // Records are made in districts, whose texts mostly differ, and are then shuffled. A field's mark
  // may come last, so that a district's entries aren't next to each other in their pool, or be
  // missing, so that other districts share them.
  marks = List.filled_by(model.width(shape, shape.size - 1), _ => rng.below(4))
  var records = List<model.Value>()
  for _ in 0..6 {
    district = rng.below(10)
    for record in model.random_records(edit rng, shape, 4) {
      records.push(List.filled_by(record.size, field => match marks[field] {
        0 => record[field]
        1 => "{record[field]}{district}"
        else => "{district}{record[field]}"
      }))
    }
  }

  rng.shuffle(edit records)
  expect_groups_kept(shape, records, 2 + rng.below(8))
}

// Parcels have a street, an owner and a description. Owners have an address, or two, or a town.
const addressed: List<model.Shape> = [
  [[], [0], [], [0, 1, 2]],
  [[], [0], [1], [], [1, 2, 3]],
  [[], [0], [1, 1], [], [2, 3, 1]],
  [[], [0, 0], [0], [], [1, 2, 3]],
  [[], [0, 0], [1], [2, 2], [3]],
]

test "a pool that gives way links no records by what it refers to" (seed: u32) {
  var rng = random.new(seed)
  for shape in addressed + [model.random_shape(edit rng)] {
    expect_groups_kept(shape, model.random_pooled_records(edit rng, shape, 24), 2 + rng.below(10))
  }
}

fn expect_groups_kept(shape: model.Shape, records: [model.Value], limit: Int) {
  if records.any(record => not fits(shape, [record], limit)) { return }

  files = rows_of_files(model.registry_of(shape, records), limit)
  for rows in files { expect fits(shape, rows.map(row => records[row]), limit) }

  // First every pool counts. A small one may link too many records, so then only the larger ones
  // do, and last just those that overflow.
  sizes = model.needed(shape, records).map(pool => pool.size)
  for least in Set.of(sizes.map(size => min(size, limit + 1))) {
    pools = List.filled_by(sizes.size, pool => pool).filter(pool => sizes[pool] >= least)
    for group in linked_groups(shape, records, pools) {
      if fits(shape, group.map(row => records[row]), limit) {
        expect files.any(rows => group.all(row => rows.has(row)))
      }
    }
  }
}

// Counts the files if each record joins the current one when it fits, or else begins the next.
fn files_to_fill(shape: model.Shape, records: [model.Value], limit: Int) -> Int {
  var files = 0, first = 0
  for at in 0..records.size {
    if at == 0 or not fits(shape, records[first..=at], limit) {
      files += 1
      first = at
    }
  }

  files
}

test "records that have to be cut take no more files than filling in order would" (seed: u32) {
  var rng = random.new(seed)
  streets_and_descriptions: model.Shape = [[], [], [0, 1]]
  for shape in addressed + [streets_and_descriptions, model.random_shape(edit rng)] {
    // Records come a district at a time, and some of their texts are the district's own.
    var records = List<model.Value>()
    for district in 0..=rng.below(4) {
      for record in model.random_pooled_records(edit rng, shape, 10) {
        records.push(record.map(text => if text == "0" { text } else { "{text} of {district}" }))
      }
    }

    limit = 2 + rng.below(8)
    if records.any(record => not fits(shape, [record], limit)) { continue }

    sizes = model.needed(shape, records).map(pool => pool.size)
    overflowing = List.filled_by(sizes.size, pool => pool).filter(pool => sizes[pool] > limit)
    to_cut = linked_groups(shape, records, overflowing)
      .filter(group => not fits(shape, group.map(row => records[row]), limit))
      .flatten()
      .sorted()

    files = rows_of_files(model.registry_of(shape, records), limit)
    expect files.count(rows => rows.any(row => to_cut.has(row)))
      <= files_to_fill(shape, to_cut.map(row => records[row]), limit)
  }
}

// Makes a record for each street of each town.
fn streets_of(towns: [(Str, Int)]) -> Registry {
  var records = List<model.Value>()
  for (town, streets) in towns {
    for street in 0..streets { records.push(["", "{street}", town]) }
  }

  model.registry_of([[], [0], [1]], records)
}

test "small groups fill the room that large ones leave" {
  // Only York has to be cut.
  registry = streets_of([("Ayr", 1), ("Bath", 3), ("Deal", 1), ("Hull", 3), ("York", 6)])
  expect rows_of_files(registry, 4) == [[8, 9, 10, 11], [0, 4, 12, 13], [1, 2, 3], [5, 6, 7]]
}

test "a group that exactly fills a file isn't cut to use the room in another" {
  registry = streets_of([("York", 6), ("Bath", 4), ("Ayr", 1), ("Deal", 1), ("Hull", 1)])
  expect rows_of_files(registry, 4).has([6, 7, 8, 9])
}

test "the largest groups are placed first, which saves a file here" {
  registry = streets_of([("Ayr", 1), ("Bath", 1), ("Deal", 3), ("Hull", 3), ("York", 4)])
  expect rows_of_files(registry, 4) == [[8, 9, 10, 11], [0, 2, 3, 4], [1, 5, 6, 7]]
}

test "streets that leave room for one address fill their files" {
  records = List.filled_by(24, street => model.values(["{street},{street},state,Hall"])[0])
  files = rows_of_files(model.registry_of([[], [0], [0, 1]], records), 4)
  expect files.map(rows => rows.size) == List.filled(8, 3)
}
