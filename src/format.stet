// Reads and writes a pooled record file. Fixed-width numbers are little-endian, and a varint is
// unsigned LEB128.
//
//   5 bytes   "POOL", and the version, which is 1
//   1 byte    the number of pools
//   a table   for each pool, in dependency order
//   a table   for the records
//   4 bytes   the CRC-32 of everything before it
//
// A table is:
//
//   1 byte    the size of its name, and then the name
//   1 byte    the number of columns, and then for each a byte: the position of an earlier pool
//   varint    the number of rows, which in a pool is at most 65,536
//   2 bytes   for each row of the first column, an index in its pool. Then the next column, and so on
//   varint    for each row, the size of its text
//   the texts, end to end
import crc
import cursor { Cursor }
import leb128
import ./meaning { is_sound, is_within_limit }
import ./tables { Column, Registry, Table, Texts, is_rectangular, resolves_in, rises }

pub const max_entries = 1 << 16
pub const max_pools = 255
pub const max_columns = 255

const magic = "POOL"
const version = 1
const name_characters = ascii_set_where(c => c is 'a'..='z' | 'A'..='Z' | '0'..='9' | '_' | '-')

pub table Damaged | message: Str {
  not_a_pool_file | "it isn't a pooled record file"
  unknown_version | "it's in an unknown version of the format"
  bad_checksum    | "its checksum is wrong, so it's damaged or cut short"
  truncated       | "a table is incomplete"
  trailing_bytes  | "there's more data after the records"
  bad_name        | "a table's name is invalid, or is used twice"
  bad_column      | "a column doesn't refer to an earlier pool"
  pool_too_large  | "a pool has more than 65,536 entries"
  bad_index       | "an index is past the end of its pool"
  unsorted_pool   | "a pool is out of order, or has an entry twice"
}

// Whether a table that follows these pools may have this name.
pub fn is_free_name(name: Str, pools: [Table]) -> Bool {
  1 <= name.size <= 255
    and name.bytes.all(c => name_characters.has(c))
    and not pools.any(pool => pool.name == name)
}

pub fn encode(registry: Registry) -> List<u8> {
  require registry.pools.all(pool => pool.size() <= max_entries)

  var out = copy magic.bytes
  out.extend([version, u8(registry.pools.size)])
  for pool in registry.pools { write_table(pool, edit out) }
  write_table(registry.records, edit out)
  out.put_le32(crc.crc32(0, out))
  out
}

fn write_table(table: Table, edit out: List<u8>) {
  out.push(u8(table.name.size))
  out.extend(table.name)
  out.push(u8(table.columns.size))
  for column in table.columns { out.push(u8(column.pool)) }
  leb128.put(edit out, u64(table.size()))
  for column in table.columns { out.put_le16s(column.indexes, index => u16(index)) }
  for row in 0..table.size() { leb128.put(edit out, u64(table.texts.at(row).size)) }
  out.extend(table.texts.bytes)
}

// Whether each pool is strictly sorted and not too large, and refers only to entries of earlier
// pools.
spec fn are_sound(pools: [Table]) -> Bool {
  every number, pool in pools {
    pool.size() <= 65_536
      and is_rectangular(pool)
      and resolves_in(pool, pools[..number])
      and rises(pool)
  }
}

pub fn decode(file: [u8]) -> Registry fails Damaged {
  claim never panics
  claim if succeeds { is_sound(result) and is_within_limit(result, 65_536) }

  if not file.starts_with(magic) { fail :not_a_pool_file }
  if file.get(magic.size) is some(found) and found != version { fail :unknown_version }
  body = file.slice(magic.size + 1, file.size - 4) else fail :bad_checksum
  if file.le32(file.size - 4) != crc.crc32(0, file[..file.size - 4]) { fail :bad_checksum }

  read_registry(body) catch cursor.Error(_) { fail :truncated }
}

fn read_registry(body: [u8]) -> Registry {
  claim never panics
  claim if succeeds { is_sound(result) and is_within_limit(result, 65_536) }

  var input = cursor.new(body), pools = List<Table>()
  for _ in 0..Int(input.u8()) {
    invariant are_sound(pools)

    pool = read_table(edit input, pools)
    if pool.size() > max_entries { fail Damaged.pool_too_large }
    if not pool.is_sorted() { fail Damaged.unsorted_pool }
    pools.push(pool)
  }

  records = read_table(edit input, pools)
  if not input.is_at_end() { fail Damaged.trailing_bytes }
  registry = Registry { pools, records }
  prove every number in 0..registry.pools.size + 1 {
    meaning.is_linked_at(meaning.tables_of(registry), number)
  }

  registry
}

fn read_table(edit input: Cursor, pools: [Table]) -> Table {
  claim never panics
  claim if succeeds { is_rectangular(result) and resolves_in(result, pools) }

  name = input.bytes(Int(input.u8())).utf8() else fail Damaged.bad_name
  if not is_free_name(name, pools) { fail Damaged.bad_name }
  targets = input.bytes(Int(input.u8()))

  // Each row takes at least a byte, so a small file can't ask for much memory.
  rows = input.varint_size()
  if rows > input.remaining() { fail Damaged.truncated }

  var columns = List<Column>()
  for target in targets {
    pool = pools.get(target) else fail Damaged.bad_column
    indexes = input.bytes(2 * rows).load_le16s(index => u32(index))
    if indexes.any(index => index >= pool.size()) { fail Damaged.bad_index }
    columns.push(Column { pool: target, indexes })
  }

  Table { name, texts: read_texts(edit input, rows), columns }
}

fn read_texts(edit input: Cursor, rows: Size) -> Texts {
  claim never panics
  claim if succeeds { result.count() == rows }

  var ends = List<Size>(), end: Size = 0
  ends.reserve(rows)
  for _ in 0..rows {
    size = input.varint_size()
    if size > input.remaining() - end { fail Damaged.truncated }
    end += size
    ends.push(end)
  }

  Texts.of(copy input.bytes(end), ends)
}
