// A slow and plain account of what a registry means, for the tests to compare with. It uses the
// program's types, and none of its logic.
import random { Rng }
import ./tables { Column, Registry, Table }

// What a row resolves to: its text, and then the value of each of its references.
pub type Value = List<Text>

// For each pool and then the records, the pools that it refers to.
pub type Shape = List<List<Size>>

// Towns, streets in towns, categories, and parcels that have a street and a category.
pub const parcels: Shape = [[], [0], [], [1, 2]]

pub fn value_of(registry: Registry, table: Table, row: Int) -> Value {
  var value: Value = [table.texts.at(row).utf8_lossy()]
  for column in table.columns {
    value.append(value_of(registry, registry.pools[column.pool], column.indexes[row]))
  }

  value
}

pub fn values_of(registry: Registry, table: Table) -> List<Value> {
  List.filled_by(table.size(), row => value_of(registry, table, row))
}

pub fn records_of(registry: Registry) -> List<Value> { values_of(registry, registry.records) }

pub fn width(shape: Shape, table: Int) -> Int { 1 + shape[table].sum(pool => width(shape, pool)) }

// Divides a value into those of its references.
fn references(shape: Shape, table: Int, value: Value) -> List<Value> {
  var parts = List<Value>(), at = 1
  for pool in shape[table] {
    parts.push(copy value[at..at + width(shape, pool)])
    at += width(shape, pool)
  }

  parts
}

// Returns for each pool the distinct values that these records need, in order.
pub fn needed(shape: Shape, records: [Value]) -> List<List<Value>> {
  var rows = List.filled(shape.size - 1, List<Value>())
  rows.push(copy records)
  for table in reverse 0..shape.size {
    for value in copy rows[table] {
      for i, part in references(shape, table, value) { rows[shape[table][i]].push_unique(part) }
    }
  }

  rows[..shape.size - 1].map(values => values.sorted())
}

pub fn fits(shape: Shape, records: [Value], limit: Int) -> Bool {
  needed(shape, records).all(pool => pool.size <= limit)
}

// Returns each entry that a row leads to by way of these pools alone, with its pool.
pub fn links(shape: Shape, table: Int, value: Value, pools: [Int]) -> List<(Int, Value)> {
  var found = List<(Int, Value)>()
  for i, part in references(shape, table, value) {
    pool = shape[table][i]
    if pools.has(pool) {
      found.append([(pool, part)] + links(shape, pool, part, pools))
    }
  }

  found
}

// Returns the table that each of a row's fields is from, in the order that `show` prints them.
fn tables_of_fields(shape: Shape, table: Int) -> List<Int> {
  [table] + shape[table].flat_map(pool => tables_of_fields(shape, pool))
}

pub fn leads_to(shape: Shape, pool: Int) -> Bool {
  tables_of_fields(shape, shape.size - 1)[1..].has(pool)
}

// Returns the entry of a pool that a record belongs to.
pub fn entry_of(shape: Shape, pool: Int, record: Value) -> Value {
  at = tables_of_fields(shape, shape.size - 1).find(pool) else panic("it leads to no such pool")
  copy record[at..at + width(shape, pool)]
}

// Returns the registry of these records. Its pools also have the entries that `deleted` would need.
pub fn registry_of(shape: Shape, records: [Value], deleted: [Value] = []) -> Registry {
  rows = needed(shape, records + deleted) + [copy records]
  var all = List<Table>()
  for number, targets in shape {
    var table = Table { name: "t{number}", columns: targets.map(pool => Column { pool }) }
    for value in rows[number] {
      table.texts.push(value[0])
      for i, part in references(shape, number, value) {
        table.columns[i].indexes.push(u32(rows[targets[i]].find(part) else panic("not pooled")))
      }
    }

    all.push(table)
  }

  Registry { pools: copy all[..all.size - 1], records: all[all.size - 1] }
}

// Makes values from lines such as "p1,Elm,Ash,state".
pub fn values(lines: [Str]) -> List<Value> {
  lines.map(line => line.split(',').map(field => "{field}"))
}

// Returns the registry of the `parcels` on such lines.
pub fn district(lines: [Str], deleted: [Str] = []) -> Registry {
  registry_of(parcels, values(lines), values(deleted))
}

// Writes the fields as `show` does, for the texts that these tests use.
pub fn shown(value: Value, separator: Str) -> Text {
  value.map(field => field.replace(`\`, `\\`).replace("\t", `\x09`)).join(separator)
}

// A record's line in a listing, which is never blank and never begins with #.
pub fn line_of(record: Value) -> Text {
  fields = shown(record, "\t")
  if fields.is_empty() { return "\\-\n" }
  if fields.starts_with("#") { "\\x23{fields[1..]}\n" } else { "{fields}\n" }
}

// Some pools may be named twice by one table, and some by none.
pub fn random_shape(edit rng: Rng) -> Shape {
  var shape: Shape = [[]]
  for table in 1..=rng.below(5) {
    shape.push(List.filled_by(rng.below(3) + Int(rng.chance(0.2)), _ => rng.below(table)))
  }

  shape
}

// There are few texts, so that records often share entries, and are sometimes equal.
pub fn random_records(edit rng: Rng, shape: Shape, most: Int) -> List<Value> {
  texts: List<Text> = ["", "a", "#", "ab", "b", "é", "a\t\\"]
  variety = 1 + rng.below(texts.size)
  List.filled_by(rng.below(most + 1), _ => {
    List.filled_by(width(shape, shape.size - 1), _ => texts[rng.below(variety)])
  })
}

// Each pool gets a size of its own first, so a small one often refers to a larger one.
pub fn random_pooled_records(edit rng: Rng, shape: Shape, most: Int) -> List<Value> {
  var rows = List<List<Value>>()
  for number, targets in shape {
    largest = if number == shape.size - 1 or rng.chance(0.6) { most } else { 3 }
    rows.push(List.filled_by(1 + rng.below(largest), row => {
      ["{row}"] + targets.flat_map(pool => rows[pool][rng.below(rows[pool].size)])
    }))
  }

  rows[shape.size - 1]
}
