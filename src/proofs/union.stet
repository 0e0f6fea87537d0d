// Why the heap of heads yields every entry, in order.
part of union

spec fn are_comparable(sources: [Table]) -> Bool {
  every source in sources {
    is_rectangular(source) and rises(source) and source.columns.size == sources[0].columns.size
  }
}

spec fn row_of(head: Head) -> Row { head.table.row(head.row) }

spec fn is_head(sources: [Table], head: Head) -> Bool {
  head.source < sources.size and identical(head.table, sources[head.source])
}

spec fn is_queue(sources: [Table], heads: [Head]) -> Bool {
  (every head in heads { is_head(sources, head) })
    and is_heap(heads, (a, b) => precedes(row_of(a), row_of(b)))
}

spec fn count_from(heads: [Head], source: Int) -> Int { heads.count(head => head.source == source) }

// Whether each source that isn't finished has one head, which is its first row without a new index.
spec fn are_next(sources: [Table], heads: [Head], translations: [List<u32>]) -> Bool {
  translations.size == sources.size
    and (every head in heads {
      head.source < sources.size and head.row == translations[head.source].size
    })
    and every i, source in sources {
      translations[i].size <= source.size()
        and count_from(heads, i) == Int(translations[i].size < source.size())
    }
}

spec fn none_precedes(heads: [Head], row: Row) -> Bool {
  every head in heads { not precedes(row_of(head), row) }
}

spec fn has_advanced(sources: [Table], had: [Head], heads: [Head]) -> Bool {
  had.size > 0
    and (every i, source in sources {
      count_from(heads, i)
        == count_from(had, i) - Int(i == had[0].source and had[0].row + 1 >= source.size())
    })
    and every head in heads {
      (head.source == had[0].source and head.row == had[0].row + 1) or had[1..].has(head)
    }
}

proof fn heads_are_ordered(sources: [Table], heads: [Head]) {
  require are_comparable(sources), every head in heads { is_head(sources, head) }
  claim is_strict_weak_order(heads, (a, b) => precedes(row_of(a), row_of(b)))

  claim every a in heads {
    every b in heads { comes_first(a, b) returns _ }
  }

  claim is_strict_weak_order(heads, comes_first)

  prove every a in heads {
    every b in heads {
      every c in heads { is_weakly_ordered(row_of(a), row_of(b), row_of(c)) }
    }
  } by {
    rows_are_ordered(row_of(a), row_of(b), row_of(c))
  }
}

spec fn is_weakly_ordered(a: Row, b: Row, c: Row) -> Bool {
  not (precedes(a, b) and precedes(b, a))
    and (not precedes(a, c) or precedes(a, b) or precedes(b, c))
}

proof fn rows_are_ordered(a: Row, b: Row, c: Row) {
  require a.indexes.size == b.indexes.size
  claim is_weakly_ordered(a, b, c)

  tables.precedes_is_total(a, b)
}

proof fn first_is_least(sources: [Table], heads: [Head]) {
  require are_comparable(sources), is_queue(sources, heads), heads.size > 0
  claim none_precedes(heads, row_of(heads[0]))

  heads_are_ordered(sources, heads)
}

proof fn next_after_advancing(
  sources: [Table],
  had: [Head],
  heads: [Head],
  was: [List<u32>],
  now: [List<u32>],
) {
  require are_next(sources, had, was), has_advanced(sources, had, heads), now.size == was.size
  require every i in 0..now.size { now[i].size == was[i].size + Int(i == had[0].source) }
  claim are_next(sources, heads, now)
}

proof fn origins_are_kept(was: [List<u32>], now: [List<u32>], source: Int, place: Int) {
  require 0 <= source < was.size, now.size == was.size, 0 <= place <= 0xffff_ffff
  require every i in 0..now.size {
    now[i] == if i == source { was[i] + [u32(place)] } else { was[i] }
  }

  claim has_origin(now, place)
  claim every other in 0..place + 1 {
    if has_origin(was, other) { has_origin(now, other) }
  }
}
