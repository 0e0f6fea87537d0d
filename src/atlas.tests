import random
import ./model { Shape, fits }

fn divide_by(pool: Int, shape: Shape, records: [model.Value], limit: Int) -> Atlas {
  registry = model.registry_of(shape, records)
  divide(registry, routes.find(registry, "t{pool}") else panic("there's a route"), limit)
}

// Returns the texts of each file's records, for parcels that are kept together by town.
fn by_town(lines: [Str], limit: Int) -> List<Text> {
  atlas = divide_by(0, model.parcels, model.values(lines), limit)
  atlas.files.map(file => model.records_of(file).map(record => record[0]).join(" "))
}

test "towns join a file while it has room, and an entry that they share counts once" {
  expect by_town(["1,a,York,x", "2,a,Ely,x", "3,a,Bath,y", "4,a,Ely,y"], 2) == ["2 3 4", "1"]
}

test "an earlier file is never gone back to" {
  expect by_town(["1,a,Bath,x", "2,a,Ely,x", "3,b,Ely,x", "4,a,York,x"], 2) == ["1", "2 3", "4"]
}

test "a town that's too large shares no file with its neighbors, though there's room" {
  lines: [Str] = ["1,a,York,x", "2,a,Ely,x", "3,b,Ely,x", "4,c,Ely,x", "5,a,Bath,x"]
  expect by_town(lines, 2) == ["5", "2 3", "4", "1"]
  expect divide_by(0, model.parcels, model.values(lines), 2).large_entries
    == [LargeEntry { fields: "Ely".bytes, first_file: 2, last_file: 3 }]
}

test "the town after one that's too large begins a file, even if it needs little that's new" {
  expect by_town(["1,a,Ely,x", "2,a,Ely,y", "3,a,Ely,z", "4,a,York,x"], 2) == ["1 2", "3", "4"]
}

test "an entry that no record belongs to gets no file" {
  // Only a second reference names a or z, and m is too large.
  records = model.values(["1,m,a", "2,m,z"])
  expect divide_by(0, [[], [0, 0]], records, 2).files.map(file => model.records_of(file))
    == [[records[0]], [records[1]]]
}

test "of the records that are too large alone, the first in the inputs is refused" {
  records = model.values(["1,a,a", "2,z,z", "3,z,a", "4,a,z"])
  expect divide_by(0, [[], [0, 0]], records, 1) fails RecordTooLarge { record: 2 }
}

// A plain model of the rules that NOTES.md gives for `--keep-together`. Returns each file's
// records, and the entries that are too large.
fn expected_atlas(
  pool: Int,
  shape: Shape,
  records: [model.Value],
  limit: Int,
) -> (List<List<model.Value>>, List<(model.Value, Int, Int)>) {
  var files = List<List<model.Value>>()
  var large = List<(model.Value, Int, Int)>()
  var current = List<model.Value>()
  for entry in Set.of(records.map(record => model.entry_of(shape, pool, record))).keys().sorted() {
    own = records_of_entries(pool, shape, records, [entry])
    joined = records_of_entries(pool, shape, records, current + [entry])
    if not fits(shape, own, limit) {
      parts = split.split(model.registry_of(shape, own), limit)
      large.push((entry, files.size + 1, files.size + parts.size))
      files.append(parts.map(part => model.records_of(part)))
      current = []
    } else if not current.is_empty() and fits(shape, joined, limit) {
      files[files.size - 1] = joined
      current.push(entry)
    } else {
      files.push(own)
      current = [entry]
    }
  }

  (files, large)
}

fn records_of_entries(
  pool: Int,
  shape: Shape,
  records: [model.Value],
  entries: [model.Value],
) -> List<model.Value> {
  records.filter(record => entries.has(model.entry_of(shape, pool, record)))
}

test "the files match the model" (seed: u32) {
  var rng = random.new(seed)
  shape = model.random_shape(edit rng)
  records = model.random_records(edit rng, shape, 30)
  limit = 1 + rng.below(8)
  for pool in 0..shape.size - 1 {
    if not model.leads_to(shape, pool) { continue }
    if records.find_where(record => not fits(shape, [record], limit)) is some(record) {
      expect divide_by(pool, shape, records, limit) fails RecordTooLarge { record }
      expect split.split(model.registry_of(shape, records), limit) fails RecordTooLarge { record }
    } else if fits(shape, records, limit) {
      expect divide_by(pool, shape, records, limit)
        == Atlas { files: [model.registry_of(shape, records)] }
    } else {
      (files, large) = expected_atlas(pool, shape, records, limit)
      expect divide_by(pool, shape, records, limit) == Atlas {
        files: files.map(held => model.registry_of(shape, held)),
        large_entries: large.map(((entry, first_file, last_file)) => {
          LargeEntry { fields: model.shown(entry, "\t").into_bytes(), first_file, last_file }
        }),
      }
    }
  }
}
