import random
import ./model

fn with_checksum(take file: List<u8>) -> List<u8> {
  file.put_le32(crc.crc32(0, file))
  file
}

// A pool of "a" and "bc", and the records "x" and "", which refer to "bc" and to "a".
fn sample() -> List<u8> {
  concat([
    "POOL\x01\x01",
    "\x02t0\x00\x02\x01\x02abc",
    "\x02t1\x01\x00\x02\x01\x00\x00\x00\x01\x00x",
  ])
}

fn sample_with(part: Str, replacement: Str) -> List<u8> {
  with_checksum(sample().replace_first(part, replacement))
}

test "the format, worked by hand" {
  registry = model.registry_of([[], [0]], model.values(["x,bc", ",a"]))
  expect encode(registry) == with_checksum(sample())
  expect decode(with_checksum(sample())) == registry
}

test "decoding undoes encoding" (seed: u32) {
  var rng = random.new(seed)
  shape = model.random_shape(edit rng)
  registry = model.registry_of(shape, model.random_records(edit rng, shape, 20))
  expect decode(encode(registry)) == registry
}

test "each kind of damage is named" {
  expect decode("") fails :not_a_pool_file
  expect decode(sample_with("POOL\x01", "POOL\x02")) fails :unknown_version
  expect decode(sample_with("t1", "t0")) fails :bad_name
  expect decode(sample_with("t1", "t ")) fails :bad_name
  expect decode(with_checksum(sample().replace_first("t1", [0xff, '1']))) fails :bad_name
  expect decode(with_checksum(concat(["POOL\x01\x01\x02t0"]))) fails :truncated
  expect decode(sample_with("t1\x01\x00", "t1\x01\x01")) fails :bad_column
  expect decode(sample_with("\x02\x01\x00", "\x02\x02\x00")) fails :bad_index
  expect decode(sample_with("abc", "cba")) fails :unsorted_pool
  expect decode(sample_with("\x02abc", "\x01aa")) fails :unsorted_pool
  expect decode(sample_with("x", "")) fails :truncated
  expect decode(sample_with("x", "xx")) fails :trailing_bytes
}

test "a file is refused if it's cut short, or any bit is flipped" {
  file = with_checksum(sample())
  for at in 0..file.size {
    expect decode(file[..at]) fails _
    for bit in 0..8 {
      var damaged = copy file
      damaged[at] ^= u8(1) << bit
      expect decode(damaged) fails _
    }
  }
}

test "a count that the file can't hold is refused before any memory is reserved" {
  var file = concat(["POOL\x01\x00\x01r\x00"])
  leb128.put(edit file, 1 << 47)
  expect decode(with_checksum(file)) fails :truncated
}

fn numbered_table(rows: Int) -> Table {
  var table = Table { name: "numbers", columns: [] }
  for row in 0..rows { table.texts.push(u32(row).be_bytes()) }
  table
}

test "a pool may have 65,536 entries, and no more" {
  var records = Table { name: "r", columns: [Column { pool: 0, indexes: [65_535] }] }
  records.texts.push("last")
  full = Registry { pools: [numbered_table(65_536)], records }
  expect decode(encode(full)) == full

  var file = concat(["POOL\x01\x01"])
  write_table(numbered_table(65_537), edit file)
  write_table(records, edit file)
  expect decode(with_checksum(file)) fails :pool_too_large
}
