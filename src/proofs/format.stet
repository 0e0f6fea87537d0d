// What's left to read at each stage of a good file.
part of format

spec fn column_fits(column: Column, rows: Int, pools: [Table]) -> Bool {
  column.indexes.size == rows
    and column.pool < pools.size
    and every index in column.indexes { index < pools[column.pool].size() }
}

spec fn fits_after(table: Table, pools: [Table]) -> Bool {
  is_rectangular(table) and resolves_in(table, pools) and is_valid_after(table, pools)
}

spec fn are_small(pools: [Table]) -> Bool {
  pools.size <= 255 and every pool in pools { pool.size() <= 65_536 }
}

spec fn comes_next(table: Table, pools: [Table], rest: [u8]) -> Bool {
  fits_after(table, pools) and are_small(pools) and rest.starts_with(table_bytes(table))
}

spec fn columns_come_next(
  columns: [Column],
  targets: [u8],
  rows: Int,
  pools: [Table],
  rest: [u8],
) -> Bool {
  are_small(pools)
    and columns.size == targets.size
    and (every i, column in columns {
      column.pool == targets[i] and column_fits(column, rows, pools)
    })
    and rest.starts_with(columns.flat_map(column_bytes))
}

// Whether `pools` are the registry's first pools, and `rest` is the bytes of its other tables.
spec fn is_next(held: Registry, pools: [Table], rest: [u8]) -> Bool {
  pools.size <= held.pools.size
    and pools == held.pools[..pools.size]
    and rest == held.pools[pools.size..].flat_map(table_bytes) + table_bytes(held.records)
}
